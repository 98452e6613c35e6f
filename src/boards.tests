// Scenes begin on a Monday, just after 9:00.
import test_tabs { css, open_blank_tab }
import server/scenarios { becomes_true, move_clock, wait }
import ../share/dryer { Life }
import ../share/preparation { Status }
import ./account { sign_in_by_form }
import ./crew { Crew }
import ./main { play }

with scenarios, test_tabs

test "one operator records a step, and another sees it arrive and verifies it" {
  play(() => {
    site = crew.set_up()
    (ann, bo) = (site.open_board(site.ann), site.open_board(site.bo))
    ann.click("Record Leak test")
    ann.click("I finished it earlier, and not just now")
    ann.type("Finished at", "2027-03-01T08:15")
    ann.type("Reading or note", "0.008 mbar·L/s")
    ann.click("I did this step")
    expect ann.texts(css(".step .badge")) == ["Not done", "Unverified, 7 h 14 min left", "Not done"]
    expect not ann.is_visible("Verify Leak test")

    expect becomes_true(5s, () => bo.is_visible("Verify Leak test"))
    wait(1s)
    bo.click("Verify Leak test")
    expect bo.texts(css(".facts dd")) == ["Ann", "today 8:15 AM", "today 9:00 AM", "0.008 mbar·L/s"]
    bo.click("I verify this step")
    expect becomes_true(5s, () => ann.is_visible("Verified, 7 h 14 min left"))
    expect ann.texts(css(".steps .signatures span"))
      == ["Done by Ann, today 8:15 AM", "Verified by Bo", "Expires today 4:15 PM"]
  })
}

test "a time is entered and shown in the device's zone" {
  play(() => {
    site = crew.set_up()
    tab = open_blank_tab()
    tab.set_time_zone("Asia/Tokyo")
    tab.visit("/dryers/{site.dryer}")
    sign_in_by_form(tab, "Ann", "a-password")
    tab.click("Record Filter check")
    tab.click("I finished it earlier, and not just now")
    tab.type("Finished at", "2027-03-01T19:00")
    tab.click("I did this step")
    expect tab.has_text(css("dialog"), "That time hasn't come yet.")
    tab.type("Finished at", "2027-03-01T17:00")
    tab.click("I did this step")
    expect tab.is_visible("Done by Ann, today 5:00 PM")
    expect tab.is_visible("Unverified, 2 h 59 min left")
  })
}

test "a rejected step says why, and a repeat warns that it needs verifying again" {
  play(() => {
    site = crew.set_up()
    for name in ["Cleaning", "Leak test"] { site.complete(name) }
    tab = site.open_board(site.bo)
    tab.click("Reject Cleaning")
    tab.type("Reason", "Residue on shelf 3")
    tab.click("Reject it")
    expect tab.is_visible("Rejected by Bo: Residue on shelf 3")

    tab.click("Repeat Leak test")
    expect tab.is_visible("This replaces what Ann did today 9:00 AM, and needs a new verification.")
    tab.click("I did this step")
    expect tab.texts(css(".step .badge")) == ["Rejected", "Unverified, 7 h 59 min left", "Not done"]
  })
}

test "a verifier is stopped if the step is repeated while their dialog is open" {
  play(() => {
    site = crew.set_up()
    site.ann.send(site.recording("Cleaning"))
    tab = site.open_board(site.bo)
    tab.click("Verify Cleaning")
    site.sam.send(site.recording("Cleaning"))
    wait(3s)
    tab.click("I verify this step")
    expect tab.has_text(css("dialog"), "has changed since")
    expect site.status("Cleaning") is :unverified
  })
}

test "a step expires on a screen that has lost its connection" {
  play(() => {
    site = crew.set_up()
    site.complete("Filter check", finished_at: site.board().now - 4h + 90s)
    tab = site.open_board(site.ann)
    expect tab.is_visible("Verified, 1 min left")
    tab.set_network(:offline)
    wait(3m)
    expect tab.is_visible("Expired 1 min ago")
  })
}

test "a board that's opened hours later says how long ago a step expired" {
  play(() => {
    site = crew.set_up()
    site.complete("Filter check")
    move_clock(5h + 30s)
    expect site.open_board(site.ann).is_visible("Expired 1 h ago")
  })
}

test "a step is recorded once, whatever the network does" {
  play(() => {
    site = crew.set_up()
    tab = site.open_board(site.ann)
    tab.click("Record Cleaning")
    tab.set_network(each(:lost_request(1), :lost_reply(1), :repeat(5s)))
    tab.click("I did this step")
    wait(45s)
    expect site.preparation("Cleaning").completion?.work.attempt == 1
    expect tab.count(css("dialog")) == 0
  })
}

test "work that has expired can be rejected, so that it doesn't come back with its life" {
  play(() => {
    site = crew.set_up()
    site.complete("Leak test", finished_at: crew.monday("07:00"))
    site.set_life("Leak test", Life { amount: 8, unit: :minutes })
    tab = site.open_board(site.bo)
    tab.click("Reject Leak test")
    tab.type("Reason", "The door was opened.")
    tab.click("Reject it")
    site.set_life("Leak test", Life { amount: 8 })
    expect site.status("Leak test") is :rejected
  })
}

// Leaves Ann's Filter check with that status.
fn bring_to(site: Crew, status: Status) {
  if status is not :not_done { site.ann.send(site.recording("Filter check")) }
  match status {
    :not_done | :unverified => {}
    :valid => site.bo.send(site.verifying("Filter check"))
    :rejected => site.bo.send(site.rejecting("Filter check"))
    :expired => move_clock(5h)
    :misdated => move_clock(-1h)
    :out_of_sequence => _ = site.sam.send(site.linking("Filter check", ["Cleaning"]))
  }

  expect site.status("Filter check") == status
}

test "the board offers a verification or a rejection exactly when the server would take it" {
  play(() => {
    site = crew.set_up()
    status = each(Status.all)
    bring_to(site, status)
    viewer = each(copy site.ann, copy site.bo)
    tab = site.open_board(viewer)
    offered = ["Verify", "Reject"].map(verb => tab.is_visible("{verb} Filter check"))
    if status is :not_done {
      expect offered == [false, false]
    } else {
      presses = [site.verifying("Filter check"), site.rejecting("Filter check")]
      expect offered == presses.map(call => viewer.post_call(call).status() < 300)
    }
  })
}

test "the board offers a correction to whoever made an entry that's still to be reviewed" {
  play(() => {
    site = crew.set_up()
    status = each(Status.all)
    bring_to(site, status)
    expect not site.open_board(site.bo).is_visible("Correct Filter check")
    is_offered = site.open_board(site.ann).is_visible("Correct Filter check")
    expect is_offered == (status is :unverified | :expired | :misdated | :out_of_sequence)
    if status is not :not_done {
      press = site.correcting("Filter check", note: "3.1 bar")
      expect is_offered == (site.ann.post_call(press).status() < 300)
    }
  })
}

test "each entry in the legend says what its bar means" {
  play(() => {
    site = crew.set_up()
    expect site.open_board(site.ann).texts(css(".legend li")) == [
      "Lasts until loading",
      "Expires too soon",
      "Not verified yet",
      "When to finish it",
      "All valid together",
      "Possible, if done as advised",
    ]
  })
}
