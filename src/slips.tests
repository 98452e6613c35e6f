// What the board advises as a loading slips. Scenes begin on a Monday, just after 9:00.
import test_tabs { BrowserTab, css }
import server/scenarios { becomes_true, move_clock }
import ./board_page { captions, hints, instructions, possible, slip_by, warnings }
import ./crew { monday }
import ./main { play }

with scenarios, test_tabs

test "as the loading slips, the board says what to repeat and the earliest useful time" {
  play(() => {
    site = crew.set_up()
    site.complete_all()
    plan = site.plan("12:00")
    tab = site.open_board(site.ann)
    expect tab.is_visible("To load today 12:00 PM, nothing needs repeating.")
    expect tab.texts(css(".steps .advice"))
      == ["Outlasts loading by 2 d 18 h", "Outlasts loading by 3 h", "Outlasts loading by 30 min"]

    // This lands on the very moment that the filter check expires.
    slip_by(tab, 30m)
    expect tab.is_visible("To load today 12:30 PM, repeat Filter check.")
    expect instructions(tab) == ["Repeat: any time from now"]

    slip_by(tab, 8h)
    expect tab.is_visible("To load today 8:00 PM, repeat Leak test and Filter check.")
    expect instructions(tab)
      == ["Repeat: finish after today 12:00 PM", "Repeat: finish after today 4:00 PM"]
    expect hints(tab) == ["Start between today 10:30 AM and today 6:30 PM"]
    expect not tab.is_visible("Make this the plan") and site.board().plan == plan

    tab.click("Back to the plan")
    expect tab.count(css(".advice strong")) == 0
  })
}

test "a supervisor plans a loading, moves it and calls it off, and an operator's board follows" {
  play(() => {
    site = crew.set_up()
    site.complete_all()
    (sam, ann) = (site.open_board(site.sam), site.open_board(site.ann))
    expect ann.is_visible("Nothing is planned") and not ann.is_visible("Plan a loading")
    sam.click("Plan a loading")
    sam.type("Batch", "B-1041")
    sam.type("Loading time", "2027-03-01T12:00")
    sam.click("Plan it")
    expect sam.is_visible("B-1041, today 12:00 PM") and sam.is_visible("In 2 h 59 min")
    expect sam.count(css(".verdict .warning")) == 0

    slip_by(sam, 2h)
    sam.click("Make this the plan")
    sam.click("Save")
    expect sam.is_visible("B-1041, today 2:00 PM") and sam.is_visible("No slip")
    expect becomes_true(5s, () => ann.is_visible("Repeat: finish after today 10:00 AM"))
    expect ann.texts(css(".verdict .warning")) == ["That isn't long enough for the planned time."]
    expect ann.count(css(".plan button")) == 0

    sam.click("Call off")
    sam.click("Call it off")
    expect becomes_true(5s, () => ann.is_visible("Nothing is planned"))
  })
}

test "once the planned time has passed, steps are judged against the present" {
  play(() => {
    site = crew.set_up()
    site.complete_all()
    _ = site.plan("12:00")
    move_clock(4h)
    tab = site.open_board(site.ann)
    expect tab.is_visible("Overdue by 1 h") and tab.is_visible("To load now, repeat Filter check.")
    expect tab.is_visible("2 of 3 valid now, with 1 to repeat.")
    expect site.bo.open_tab("/").texts(css(".next-up li > *"))
      == ["Filter check", "Repeat: any time from now"]
    expect site.sam.open_tab("/").texts(css(".flag")) == ["Loading now"]
    slip_by(tab, 2h)
    expect tab.is_visible("To load today 3:15 PM, repeat Leak test and Filter check.")
  })
}

test "the board says when a first attempt is useful, and warns of one that's too early" {
  play(() => {
    site = crew.set_up()
    _ = site.plan("14:00")
    tab = site.open_board(site.ann)
    expect instructions(tab) == [
      "To do: any time from now",
      "To do: any time from now",
      "To do: finish after today 10:00 AM",
    ]
    expect hints(tab) == ["Start by today 12:30 PM"]
    expect tab.is_visible("To load today 2:00 PM, do Cleaning, Leak test, and Filter check.")
    tab.click("Record Leak test")
    expect tab.count(css("dialog .alert")) == 0
    tab.click("Cancel")
    tab.click("Record Filter check")
    expect tab.texts(css("dialog .alert")) == [
      "This is too early for loading today 2:00 PM. It will have expired unless it's finished after today 10:00 AM.",
    ]

    move_clock(4h)
    expect site.open_board(site.bo)
      .is_visible("Takes 1 h 30 min, so starting now would delay loading")
  })
}

test "the verdict counts what's missing, and then says how long everything lasts" {
  play(() => {
    site = crew.set_up()
    site.complete("Cleaning")
    site.bo.send(site.rejecting("Cleaning"))
    site.ann.send(site.recording("Leak test"))
    tab = site.open_board(site.ann)
    expect tab.texts(css(".verdict h2, .verdict p"))
      == ["Not ready to load", "0 of 3 valid now, with 1 to do, 1 to repeat, and 1 to verify."]

    site.bo.send(site.verifying("Leak test"))
    site.complete("Cleaning")
    site.complete("Filter check", finished_at: monday("08:30"))
    expect becomes_true(5s, () => tab.is_visible("Ready to load"))
    expect tab.is_visible(
      "Everything is valid together until today 12:30 PM, when Filter check expires."
    )
  })
}

// Returns where each bar of a kind starts and how wide it is, as percentages of the axis.
fn bars(tab: BrowserTab, kind: Str, rows: [Int]) -> List<Text> {
  rows.map(row => tab.attribute(css(".steps > :nth-child({row}) .bar{kind}"), "style") else "")
}

test "the chart draws each life, their overlap and the loading where they fall" {
  play(() => {
    site = crew.set_up()
    site.complete_all()
    _ = site.plan("12:00")
    tab = site.open_board(site.ann)

    // The axis runs for 12 hours from 7:00.
    expect tab.texts(css(".tick"))
      == ["8:00 AM", "10:00 AM", "12:00 PM", "2:00 PM", "4:00 PM", "6:00 PM"]
    expect tab.attribute(css(".together-row .loading-line"), "style") == "left: 41.67%;"
    expect bars(tab, ".life", [1, 2, 3])
      == ["left: 0%; width: 100%;", "left: 0%; width: 66.67%;", "left: 12.5%; width: 33.33%;"]
    expect tab.attribute(css(".track .together"), "style") == "left: 12.5%; width: 33.33%;"
    expect tab.count(css(".track .short, .track .useful, .track .possible, .track .unverified"))
      == 0
    expect tab.texts(css(".together-row p"))
      == ["Valid together until today 12:30 PM", "30 min to spare at loading"]

    // For 16:00, the leak test is useful from now on, and the filter check from 12:00.
    slip_by(tab, 4h)
    expect tab.attribute(css(".together-row .loading-line"), "style") == "left: 75%;"
    expect tab.count(css(".track .short")) == 2
    expect bars(tab, ".useful", [2, 3])
      == ["left: 16.67%; width: 58.33%;", "left: 41.67%; width: 33.33%;"]
    expect tab.attribute(css(".track .possible"), "style") == "left: 41.67%; width: 58.33%;"
    expect tab.is_visible(
      "Possible between today 12:00 PM and today 8:00 PM, if steps are done as advised"
    )
    expect tab.is_visible("2 steps to finish before loading")
  })
}

test "an overlap that still lacks a verification is drawn as one" {
  play(() => {
    site = crew.set_up()
    tab = site.open_board(site.ann)
    expect tab.is_visible("The steps aren't valid together now")
    site.complete_all()
    site.ann.send(site.recording("Leak test"))
    expect becomes_true(
      5s,
      () => tab.is_visible("Valid together until today 12:30 PM, once verified"),
    )
    expect tab.count(css(".track .life.unverified, .track .together.unverified")) == 2
    expect tab.texts(css(".tick"))
      == ["8:00 AM", "12:00 PM", "4:00 PM", "8:00 PM", "Tue", "4:00 AM"]
  })
}

test "the board warns when waiting for a slow step will cost another its life" {
  play(() => {
    site = crew.set_up()
    site.complete("Cleaning")
    site.complete("Filter check", finished_at: monday("06:15"))
    _ = site.plan("10:00")
    tab = site.open_board(site.ann)
    warning = "Unless the work is already under way, it can't be finished before today 10:30 AM."
    expect warnings(tab) == ["{warning} That means repeating Filter check too."]
    slip_by(tab, 15m)
    expect warnings(tab) == [warning]
    slip_by(tab, 45m)
    expect tab.count(css(".slip .warning")) == 0
  })
}

test "with no links, the forecast still waits for the time that a step takes" {
  play(() => {
    site = crew.set_up()
    _ = site.plan("12:00")
    (other, forecast) = each(
      ("Filter check", possible("today 10:30 AM", "today 8:00 PM")),
      ("Leak test", possible("now", "today 4:00 PM")),
    )

    for name in ["Cleaning", other] { site.sam.send(site.removing(name)) }
    for tab in [site.open_board(site.ann), site.bo.open_tab("/")] {
      expect captions(tab) == [forecast]
    }
  })
}
