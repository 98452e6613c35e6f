// Correcting an entry on the page. Scenes begin on a Monday, just after 9:00.
import test_tabs { BrowserTab, css }
import server/scenarios { kill, start, wait }
import ./account { signed_in }
import ./crew { Crew, monday }
import ./main { play }

with scenarios, test_tabs

const filter = "Filter check"

fn correct(tab: BrowserTab, clock: Str? = none, note: Str? = none) {
  tab.click("Correct Filter check")
  if clock is some(time) { tab.type("Finished at", "2027-03-01T{time}") }
  if note is some(text) { tab.type("Reading or note", text) }
  tab.click("Save")
}

// What the board says of Filter check.
fn filter_row(tab: BrowserTab) -> List<Text> {
  tab.texts(css(".steps > :last-child :is(.badge, .signatures > *, .advice)"))
}

fn history(site: Crew, part: Str = "p") -> List<Text> {
  site.sam.open_tab("/dryers/{site.dryer}/history").texts(css(".history :is({part})"))
}

test "a correction changes the board and adds a line to the history, and outlasts a restart" {
  play(() => {
    site = crew.set_up_mistyped()
    earlier_lines = history(site)
    site.set_clock(monday("09:10"))
    tab = site.open_board(site.ann)
    expect filter_row(tab).last() == "Repeat: any time from now" and not tab.is_visible("Corrected")
    tab.click("Correct Filter check")
    tab.type("Reading or note", "Never mind")
    tab.click("Cancel")
    tab.click("Correct Filter check")
    expect tab.value("Finished at") == "2027-03-01T07:30"
      and tab.value("Reading or note") == "2.1 bar"
    tab.click("Cancel")
    correct(tab, clock: "08:30", note: "3.1 bar")
    if each(false, true) {
      kill()
      start([])
      tab.reload()
    }

    expect filter_row(tab) == [
      "Unverified, 3 h 19 min left",
      "Done by Ann, today 8:30 AM",
      "Corrected",
      "Expires today 12:30 PM",
      "3.1 bar",
      "Outlasts loading by 30 min",
    ]
    expect history(site)[1..] == earlier_lines
    expect history(site, part: "p, small, time")[..3] == [
      "Ann corrected Filter check",
      "Finished Mar 1, 2027, 7:30 AM, with the note “2.1 bar” → Finished Mar 1, 2027, 8:30 AM, with the note “3.1 bar”",
      "Mar 1, 2027, 9:10 AM",
    ]
  })
}

test "the verifier and the record have the first time and note, and no rejection" {
  play(() => {
    site = crew.set_up_mistyped()
    site.set_clock(monday("09:05"))
    site.ann.send(site.correcting(filter, finished_at: monday("08:15")))
    site.set_clock(monday("09:10"))
    site.ann.send(site.correcting(filter, finished_at: monday("08:30"), note: "3.1 bar"))
    tab = site.open_board(site.bo)
    tab.click("Verify Filter check")
    expect tab.texts(css(".facts > *")) == [
      "Done by",
      "Ann",
      "Finished",
      "today 8:30 AM",
      "Entered later",
      "today 9:00 AM",
      "Note",
      "3.1 bar",
      "Corrected",
      "It first said today 7:30 AM, with the note “2.1 bar”",
    ]
    expect tab.count(css("dialog .alert")) == 0
    tab.click("I verify this step")
    expect filter_row(tab)[2..4] == ["Corrected", "Verified by Bo"]

    tab.click("Record loading")
    tab.click("Load now")
    expect tab.texts(css("td:nth-child(2) :is(span, small)"))[9..]
      == ["Ann", "Mar 1, 2027, 8:30 AM", "Entered Mar 1, 2027, 9:00 AM"]
    expect tab.texts(css("td:nth-child(5)"))[3].starts_with("3.1 bar")
    expect tab.texts(css("td:nth-child(5) small"))
      == ["Corrected", "It first said Mar 1, 2027, 7:30 AM, with the note “2.1 bar”"]
    expect tab.texts(css(".record section > *")) == ["Rejections and removals", "None"]
  })
}

test "no role is offered a correction of someone else's entry" {
  play(() => {
    site = crew.set_up_mistyped()
    for other in [copy site.bo, copy site.sam, signed_in("admin")] {
      tab = site.open_board(other)
      expect tab.is_visible("Verify Filter check") and not tab.is_visible("Correct Filter check")
    }
  })
}

test "a time that's refused is explained at its field, and can be put right" {
  play(() => {
    site = crew.set_up_mistyped()
    site.set_clock(monday("09:10"))
    tab = site.open_board(site.ann)
    correct(tab, clock: "09:30")
    expect tab.texts(css(".field-error")) == ["That time hasn't come yet."]
    tab.type("Finished at", "2027-03-01T05:10")
    tab.click("Save")
    expect tab.texts(css(".field-error")) == ["Work from that long ago has already expired."]
    tab.type("Finished at", "2027-03-01T05:15")
    tab.click("Save")
    expect tab.count(css("dialog")) == 0 and site.work(filter).finished_at == monday("05:15")
  })
}

test "a verifier is stopped until they've seen a note that was corrected meanwhile" {
  play(() => {
    site = crew.set_up_mistyped()
    bo = site.open_board(site.bo)
    bo.click("Verify Filter check")
    if each(true, false) {
      site.ann.send(site.correcting(filter, note: "3.1 bar"))
      wait(3s)
      bo.click("I verify this step")
      expect bo.has_text(css("dialog"), "has changed since")
    } else {
      // Here his press is already on its way.
      bo.set_network(:late_request(5s))
      bo.click("I verify this step")
      site.ann.send(site.correcting(filter, note: "3.1 bar"))
      bo.set_network(:ok)
      wait(10s)
      expect bo.has_text(css("dialog"), "has been corrected since")
    }

    expect site.status(filter) is :unverified
    expect bo.texts(css(".facts dd")).has("3.1 bar")
    bo.click("I verify this step")
    expect site.status(filter) is :valid
  })
}

test "a correction is refused if the entry is verified while its dialog is open" {
  play(() => {
    site = crew.set_up_mistyped()
    ann = site.open_board(site.ann)
    ann.click("Correct Filter check")
    ann.type("Reading or note", "3.1 bar")
    site.bo.send(site.verifying(filter))
    wait(each(0s, 3s))
    ann.click("Save")
    expect ann.has_text(css("dialog"), "That has been verified, so it can't be corrected.")
    expect site.work(filter).note == "2.1 bar" and site.status(filter) is :valid
  })
}

test "a correction doesn't undo one that was made from another screen" {
  play(() => {
    site = crew.set_up_mistyped()
    ann = site.open_board(site.ann)
    ann.click("Correct Filter check")
    ann.type("Finished at", "2027-03-01T08:30")
    site.ann.send(site.correcting(filter, note: "3.1 bar"))
    wait(3s)
    ann.click("Save")
    expect site.work(filter).finished_at == monday("07:30")
    expect ann.value("Reading or note") == "3.1 bar"
    ann.click("Save")
    expect site.work(filter).finished_at == monday("08:30") and site.work(filter).note == "3.1 bar"
  })
}

test "what's typed for one entry isn't saved to its repeat" {
  play(() => {
    site = crew.set_up_mistyped()
    ann = site.open_board(site.ann)
    ann.click("Correct Filter check")
    ann.type("Finished at", "2027-03-01T08:30")
    site.ann.send(site.recording(filter))
    repeat = site.work(filter)
    wait(3s)
    ann.click("Save")
    expect ann.has_text(css("dialog"), "has changed since")
    ann.click("Save")
    expect site.work(filter) == repeat
  })
}

test "a time that's left alone keeps its seconds, and a repeat starts unmarked" {
  play(() => {
    site = crew.set_up_linked()
    site.set_clock(monday("09:00") + 40s)
    site.ann.send(site.recording(filter))
    (entered, lines) = (site.work(filter), history(site))
    tab = site.open_board(site.ann)
    correct(tab)
    expect tab.count(css("dialog")) == 0 and not tab.is_visible("Corrected")
    expect site.work(filter) == entered and history(site) == lines

    // A time that's changed and changed back counts as left alone.
    tab.click("Correct Filter check")
    if each(false, true) {
      for clock in ["08:00", "09:00"] { tab.type("Finished at", "2027-03-01T{clock}") }
    }

    tab.type("Reading or note", "3.1 bar")
    tab.click("Save")
    expect tab.is_visible("Corrected") and site.work(filter).finished_at == entered.finished_at
    expect history(site, part: "small")[0]
      == "Finished Mar 1, 2027, 9:00 AM, with no note → Finished Mar 1, 2027, 9:00 AM, with the note “3.1 bar”"

    tab.click("Repeat Filter check")
    tab.click("I did this step")
    expect site.work(filter).attempt == 2 and not tab.is_visible("Corrected")
  })
}

test "an entry is corrected once, whatever the network does" {
  play(() => {
    site = crew.set_up_mistyped()
    tab = site.open_board(site.ann)
    tab.set_network(each(:lost_request(1), :lost_reply(1), :repeat(5s)))
    correct(tab, note: "3.1 bar")
    wait(45s)
    expect history(site).count(it => it == "Ann corrected Filter check") == 1
    expect tab.count(css("dialog")) == 0
  })
}
