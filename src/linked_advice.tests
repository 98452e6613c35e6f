// What the board advises when Leak test must follow Steam, which must follow Clean.
import test_tabs { css }
import server/scenarios { move_clock }
import ../share/dryer { Life }
import ./board_page { captions, hints, instructions, possible, slip_by, warnings }
import ./crew { monday }
import ./main { play }

with scenarios, test_tabs

fn not_before(time: Str) -> Text {
  "Unless the work is already under way, it can't be finished before today {time}."
}

test "a slip that costs a step its life marks the steps that follow it too" {
  play(() => {
    site = crew.set_up_linked()
    site.prepare()
    tab = site.open_board(site.ann)
    slip_by(tab, 6h)
    expect tab.is_visible("To load today 6:00 PM, repeat Leak test and Filter check.")
    expect instructions(tab)
      == ["Repeat: finish after today 10:00 AM", "Repeat: finish after today 2:00 PM"]
    expect hints(tab) == ["Start by today 4:30 PM"]

    slip_by(tab, 8h)
    expect instructions(tab) == [
      "Repeat: any time from now",
      "Repeat: after Clean",
      "Repeat: after Steam, and finish after today 12:00 PM",
      "Repeat: finish after today 4:00 PM",
    ]
    expect hints(tab) == [
      "Start by today 11:30 AM",
      "Start between today 11:00 AM and today 1:30 PM",
      "Start between today 4:00 PM and today 6:30 PM",
    ]
    expect warnings(tab).is_empty()

    // The axis runs for 24 hours from 5:00, so this is from 9:00 to 13:30.
    expect tab.attribute(css(".steps > :first-child .useful"), "style")
      == "left: 16.67%; width: 18.75%;"
    expect tab.count(css(".track .short")) == 4
      and tab.texts(css(".legend li"))[1] == "Has to be repeated"
    expect tab.is_visible(
      "Possible between today 5:30 PM and tomorrow 12:00 AM, if steps are done as advised"
    )
  })
}

test "the list of dryers puts a step after those that it must follow, even if it lasts longer" {
  play(() => {
    site = crew.set_up_linked()
    _ = site.sam.send(site.linking("Steam", ["Clean", "Filter check"]))
    site.ann.send(site.recording("Steam"))
    expect site.bo.open_tab("/").texts(css(".next-up li > *")) == [
      "Clean",
      "To do: any time from now",
      "Filter check",
      "To do: any time from now",
      "Steam",
      "Repeat: after Clean and Filter check",
      "Leak test",
      "To do: after Steam",
    ]
  })
}

test "work stays verified when what it follows expires, but the whole chain has to be repeated" {
  play(() => {
    site = crew.set_up_linked()
    site.prepare()
    site.set_life("Clean", Life { amount: 48 })
    tab = site.open_board(site.ann)
    expect tab.texts(css(".step .badge")).map(it => Text(it.cut(',').0))
      == ["Expired 13 h ago", "Verified", "Verified", "Verified"]
    expect instructions(tab)
      == ["Repeat: any time from now", "Repeat: after Clean", "Repeat: after Steam"]
    expect warnings(tab) == ["{not_before("5:30 PM")} That means repeating Filter check too."]
  })
}

test "the warning goes by the longest chain, and steps that aren't linked are done side by side" {
  play(() => {
    site = crew.set_up_linked()
    _ = site.sam.send(site.replanning(plan => { plan.at = monday("14:30") }))
    tab = site.open_board(site.ann)
    expect warnings(tab) == [not_before("5:30 PM")]
    expect hints(tab) == ["2 h", "5 h", "1 h 30 min"].map(takes => {
      "Takes {takes}, so doing the linked steps in turn would delay loading"
    })

    expect tab.count(css(".steps > :first-child .useful")) == 0

    (minutes, soonest) = each((60, "5:30 PM"), (360, "6:30 PM"))
    _ = site.sam.send(site.linking("Filter check", ["Clean"]))
    _ = site.sam.send(site.editing("Filter check", details => { details.minutes_to_do = minutes }))
    _ = site.sam.send(site.linking("Leak test", ["Filter check", "Steam"]))
    tab.reload()
    expect instructions(tab)[2] == "To do: after Steam and Filter check"
    expect warnings(tab) == [not_before(soonest)]
  })
}

test "while the board warns that the work can't be finished in time, there's no forecast" {
  play(() => {
    site = crew.set_up_mistyped()
    site.ann.send(site.correcting("Filter check", finished_at: monday("08:30")))
    site.bo.send(site.verifying("Filter check"))
    site.complete("Clean")
    (board, dryers) = (site.open_board(site.ann), site.bo.open_tab("/"))
    for tab in [board, dryers] {
      expect captions(tab) == ["Not before today 3:30 PM, unless the work is under way"]
      expect tab.count(css(".track .possible")) == 0
    }

    expect warnings(board) == ["{not_before("3:30 PM")} That means repeating Filter check too."]
    slip_by(board, 4h)
    expect captions(board)
      == ["Possible between today 3:30 PM and today 8:00 PM, if steps are done as advised"]
    expect warnings(board).is_empty() and board.count(css(".track .possible")) == 1
  })
}

test "the forecast begins when the chain could be finished, and ends when its first step expires" {
  play(() => {
    site = crew.set_up_linked()
    site.set_life("Clean", Life { amount: 8 })
    site.set_life("Filter check", Life { amount: 24 })
    board = site.open_board(site.ann)
    slip_by(board, 8h)
    expect captions(board) == [possible("today 6:30 PM", "today 9:30 PM")]

    _ = site.sam.send(site.replanning(plan => { plan.at = monday("20:00") }))
    for tab in [site.open_board(site.ann), site.bo.open_tab("/")] {
      expect captions(tab) == [possible("today 6:30 PM", "today 9:30 PM")]

      // The axis runs for 24 hours from 5:00.
      expect tab.attribute(css(".track .possible"), "style") == "left: 56.25%; width: 12.5%;"
    }

    site.set_life("Clean", Life { amount: 72 })
    site.set_life("Filter check", Life { amount: 4 })
    expect captions(site.bo.open_tab("/")) == [possible("today 5:30 PM", "tomorrow 12:00 AM")]
  })
}

test "the forecast doesn't wait for a chain that keeps its work" {
  play(() => {
    site = crew.set_up_linked()
    site.prepare()
    board = site.open_board(site.ann)
    slip_by(board, 4h)
    expect captions(board).last() == possible("today 12:00 PM", "today 8:00 PM")
  })
}

test "with one step left to do, the forecast begins now and ends when the chain's work expires" {
  play(() => {
    site = crew.set_up_linked()
    site.complete_chain()
    board = site.open_board(site.ann)
    for tab in [board, site.bo.open_tab("/")] {
      expect captions(tab) == [possible("now", "today 3:00 PM")]
    }

    expect board.is_visible("1 step to finish before loading")
    slip_by(board, 4h)
    expect board.is_visible("To load today 4:00 PM, repeat Leak test, and do Filter check.")
  })
}

test "the caption has the warning's time, even if steps expire meanwhile or the plan is overdue" {
  play(() => {
    site = crew.set_up_linked()
    site.prepare()
    site.bo.send(site.rejecting("Leak test"))

    // Leak test alone would be done at 20:30, but by then Clean has expired.
    move_clock(10h)
    board = site.open_board(site.ann)
    expect warnings(board)[0].contains("before tomorrow 3:30 AM.")
    for tab in [board, site.bo.open_tab("/")] {
      expect captions(tab) == ["Not before tomorrow 3:30 AM, unless the work is under way"]
      expect tab.count(css(".track .possible")) == 0
    }
  })
}

test "steps that are valid together now still say so beside a repeat that would be too late" {
  play(() => {
    site = crew.set_up_linked()
    site.prepare()
    site.set_life("Clean", Life { amount: 63 })
    tab = site.open_board(site.ann)
    expect captions(tab) == [
      "Valid together until today 11:00 AM",
      "Not before today 5:30 PM, unless the work is under way",
    ]
    expect tab.count(css(".track .together")) == 1 and tab.count(css(".track .possible")) == 0
  })
}

test "no time will do for a step that lasts no longer than the chain after it" {
  play(() => {
    site = crew.set_up_linked()
    _ = site.sam.send(site.replanning(plan => { plan.at = monday("12:00") + 24h }))
    site.set_life("Clean", Life { amount: 390, unit: :minutes })
    reason: List<Text> = ["Clean doesn't last long enough for the steps that follow it."]
    expect site.bo.open_tab("/").texts(css(".dryer .signatures")) == reason
    tab = site.open_board(site.ann)
    expect warnings(tab) == reason and tab.texts(css(".together-row .signatures")) == reason
    expect hints(tab).is_empty() and tab.count(css(".track .possible")) == 0

    site.set_life("Clean", Life { amount: 391, unit: :minutes })
    tab.reload()
    expect warnings(tab).is_empty() and tab.count(css(".track .possible")) == 1
    expect instructions(tab)[0] == "To do: finish after tomorrow 5:29 AM"
    expect hints(tab) == [
      "Start between tomorrow 3:29 AM and tomorrow 3:30 AM",
      "Start between tomorrow 5:29 AM and tomorrow 5:30 AM",
      "Start between tomorrow 10:29 AM and tomorrow 10:30 AM",
    ]

    // This loading is too soon as well, but no later one would help.
    _ = site.sam.send(site.replanning(plan => { plan.at = monday("12:00") }))
    site.set_life("Clean", Life { amount: 390, unit: :minutes })
    tab.reload()
    expect warnings(tab) == reason and hints(tab).is_empty() and captions(tab) == reason
  })
}

test "a life that's too short for its chain is only warned of once a slip calls for that step" {
  play(() => {
    site = crew.set_up_linked()
    for (name, clock) in [
      ("Clean", "06:00"),
      ("Steam", "07:00"),
      ("Leak test", "08:00"),
      ("Filter check", "08:30"),
    ] {
      site.complete(name, finished_at: monday(clock))
    }

    site.set_life("Clean", Life { amount: 390, unit: :minutes })
    tab = site.open_board(site.ann)
    expect tab.is_visible("Ready to load") and tab.count(css("main .warning")) == 0

    slip_by(tab, 1h)
    reason = "Clean doesn't last long enough for the steps that follow it."
    expect warnings(tab) == [reason]
    expect captions(tab) == ["Valid together until today 12:30 PM", reason]
    expect hints(tab).is_empty() and tab.count(css(".track .possible")) == 0
  })
}

test "with nothing planned there's no advice, and a dialog's warning goes by the present" {
  play(() => {
    site = crew.set_up_linked()
    site.prepare()
    site.ann.send(site.recording("Filter check"))
    site.sam.send(site.calling_off())
    board = site.open_board(site.ann)
    expect captions(board) == ["Valid together until today 1:00 PM, once verified"]
    expect board.count(css(".slip, .advice, .track .possible")) == 0
    dryers = site.bo.open_tab("/")
    expect dryers.texts(css(".dryer .badge")) == ["Nothing planned"]
    expect dryers.texts(css(".next-up li > *")) == ["Filter check", "You can verify this"]

    board.click("Repeat Steam")
    expect not board.has_text(css("dialog"), "Clean")
    site.set_clock(monday("21:00"))
    later = site.open_board(site.bo)
    later.click("Repeat Steam")
    expect later.is_visible("Clean is still to be repeated, and this step must follow it.")
  })
}
