// Editing a time while the clocks go back. In New York, 1:00 to 2:00 AM comes twice on 2027-11-07,
// from 05:00 and from 06:00 UTC.
import test_tabs { BrowserTab, css, open_blank_tab }
import time
import server/scenarios
import ./account { sign_in_by_form, signed_in }
import ./board_page { slip_by }
import ./crew { Crew }
import ./main { play }
import ./plans

with scenarios, test_tabs

const filter = "Filter check"

fn utc(at: Str) -> Moment { time.parse("{at}Z") else panic("not a time") }

// By then, everyone has to sign in again.
fn site_at(now: Moment) -> Crew {
  site = crew.set_up()
  site.set_clock(now)
  Crew { ..site, sam: signed_in("Sam"), ann: signed_in("Ann") }
}

fn open_board_in(zone: Str, site: Crew, name: Str) -> BrowserTab {
  tab = open_blank_tab()
  tab.set_time_zone(zone)
  tab.visit("/dryers/{site.dryer}")
  sign_in_by_form(tab, name, "a-password")
  tab
}

test "a finishing time that's changed and changed back stays in the second of the two hours" {
  play(() => {
    site = site_at(utc("2027-11-07T06:20:02"))
    site.ann.send(site.recording(filter))
    (entered, lines) = (site.work(filter), site.history().size)
    expect entered.finished_at.round_down(1s) == utc("2027-11-07T06:20:02")

    tab = open_board_in("America/New_York", site, "Ann")
    tab.click("Correct Filter check")
    for clock in ["01:15", "01:20"] { tab.type("Finished at", "2027-11-07T{clock}") }
    has_note = each(false, true)
    if has_note { tab.type("Reading or note", "3.1 bar") }
    tab.click("Save")
    expect tab.count(css("dialog")) == 0 and tab.is_visible("Corrected") == has_note
    expect site.work(filter).finished_at == entered.finished_at
    expect site.work(filter).note == if has_note { "3.1 bar" } else { "" }
    expect site.history().size == if has_note { lines + 1 } else { lines }
  })
}

// These are all the ways to open a field that has a time in it.
type Opening = correct | change | slip

// Returns the time that's saved, once the field has opened on `at`, and has had the texts that
// `typing` makes of what it first showed.
fn saved_after(opening: Opening, zone: Str, at: Moment, typing: fn(Text) -> List<Text>) -> Moment? {
  site = site_at(if opening is :correct { at + 1h } else { at - 3h })
  tab = open_board_in(zone, site, "Sam")
  match opening {
    :correct => site.sam.send(site.recording(filter, finished_at: at))
    :change => site.sam.send(Server.plans.add(site.dryer, "B-1041", at))
    :slip => site.sam.send(Server.plans.add(site.dryer, "B-1041", at - 1h))
  }

  tab.reload()
  if opening is :slip { slip_by(tab, 1h) }
  (button, field) = match opening {
    :correct => ("Correct Filter check", "Finished at")
    :change => ("Change", "Loading time")
    :slip => ("Make this the plan", "Loading time")
  }

  tab.click(button)
  for text in typing(tab.value(field)) { tab.type(field, text) }
  tab.click("Save")
  expect tab.count(css("dialog")) == 0
  if opening is :correct { site.work(filter).finished_at } else { site.board().plan?.at }
}

test "in any dialog, a time that's changed and changed back stays exactly as it was" {
  set_time_limit(2m)
  play(() => {
    // Lord Howe's clocks go back by only half an hour.
    (zone, going_back) = each(
      ("America/New_York", "2027-11-07T06:00:00"),
      ("Australia/Lord_Howe", "2027-04-03T15:00:00"),
    )

    at = utc(going_back) + each(-10m, 0s, 29m + 59s, 1h + 2s)
    opening = each(Opening.correct, Opening.change, Opening.slip)
    expect saved_after(opening, zone, at, shown => ["2027-03-01T12:00", shown]) == at
  })
}

test "any other time in the hour that comes twice is taken as the first" {
  play(() => {
    (opening, at) =
      (each(Opening.correct, Opening.change, Opening.slip), utc("2027-11-07T06:20:00"))
    expect saved_after(opening, "America/New_York", at, _ => ["2027-11-07T01:15"])
      == utc("2027-11-07T05:15:00")
  })
}

test "a slip that's changed back to the planned time leaves the plan as it was" {
  play(() => {
    planned = utc("2027-11-07T06:20:00")
    expect saved_after(:slip, "America/New_York", planned + 1h, _ => ["2027-11-07T01:20"])
      == planned
  })
}
