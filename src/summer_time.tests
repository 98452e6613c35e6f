// Editing a time while the clocks go back. In New York, 1:00 to 2:00 AM comes twice on 2027-11-07,
// from 05:00 and from 06:00 UTC.
import test_tabs { BrowserTab, css, open_blank_tab }
import time
import server/scenarios { move_clock }
import ./account { sign_in_by_form, signed_in }
import ./crew { Crew }
import ./history
import ./main { play }

with scenarios, test_tabs

const filter = "Filter check"

fn utc(at: Str) -> Moment { time.parse("{at}Z") else panic("not a time") }

// By then, everyone has to sign in again.
fn site_at(now: Moment) -> Crew {
  site = crew.set_up()
  move_clock(now - site.board().now)
  Crew { ..site, sam: signed_in("Sam"), ann: signed_in("Ann") }
}

fn open_board_in(zone: Str, site: Crew, name: Str) -> BrowserTab {
  tab = open_blank_tab()
  tab.set_time_zone(zone)
  tab.visit("/dryers/{site.dryer}")
  sign_in_by_form(tab, name, "a-password")
  tab
}

fn history_size(site: Crew) -> Int {
  site.sam.send(Server.history.list(site.dryer, none)).entries.size
}

test "a finishing time that's changed and changed back stays in the second of the two hours" {
  play(() => {
    site = site_at(utc("2027-11-07T06:20:02"))
    site.ann.send(site.recording(filter))
    (entered, lines) = (site.work(filter), history_size(site))
    expect entered.finished_at.round_down(1s) == utc("2027-11-07T06:20:02")

    tab = open_board_in("America/New_York", site, "Ann")
    tab.click("Correct Filter check")
    for clock in ["01:15", "01:20"] { tab.type("Finished at", "2027-11-07T{clock}") }
    has_note = each(false, true)
    if has_note { tab.type("Reading or note", "3.1 bar") }
    tab.click("Save")
    expect tab.count(css("dialog")) == 0 and tab.is_visible("Corrected") == has_note
    expect site.work(filter).finished_at == entered.finished_at
    expect site.work(filter).note == if has_note { "3.1 bar" } else { "" }
    expect history_size(site) == if has_note { lines + 1 } else { lines }
  })
}
