// Where rejections and removals are shown.
import tasks
import test_tabs { BrowserTab, css }
import server/scenarios { becomes_true, kill, move_clock, start }
import ../share/dryer { Life, StepDetails }
import ./boards
import ./checklists
import ./crew { Crew, monday }
import ./dryers
import ./main { play }
import ./records

with scenarios, test_tabs

// The lines of the list that's on the screen.
fn listed(tab: BrowserTab) -> List<Text> { tab.texts(css(".setbacks :is(p, small)")) }

fn planned_site() -> Crew {
  site = crew.set_up()
  _ = site.plan("12:00")
  site
}

// Leaves the dryer ready to load.
fn reject_and_remove_filter_check(site: Crew) {
  for name in ["Cleaning", "Leak test"] { site.complete(name) }
  site.ann.send(site.recording("Filter check"))
  move_clock(10m)
  site.bo.send(site.rejecting("Filter check", reason: "Bubble point too low"))
  move_clock(10m)
  site.sam.send(site.removing("Filter check"))
}

const filter_check_lines: List<Text> = [
  "Filter check was rejected by Bo, Mar 1, 2027, 9:10 AM: Bubble point too low",
  "Done by Ann, finished Mar 1, 2027, 9:00 AM",
  "Filter check was removed by Sam, Mar 1, 2027, 9:20 AM",
]

test "a step that was rejected and then removed is in the loading's dialog, and on its record" {
  play(() => {
    site = planned_site()
    reject_and_remove_filter_check(site)
    tab = site.open_board(site.sam)
    tab.click("Record loading")
    in_dialog = listed(tab)
    tab.click("Load now")
    expect tab.texts(css("td:nth-child(1) .two-lines span")) == ["Cleaning", "Leak test"]
    expect listed(tab) == filter_check_lines and in_dialog == filter_check_lines
    expect tab.is_visible("Rejections and removals")
  })
}

test "a record's list stays as it was, whatever comes after it" {
  play(() => {
    site = planned_site()
    reject_and_remove_filter_check(site)
    first = site.sam.send(site.loading())
    _ = site.plan("14:00")
    for name in ["Cleaning", "Leak test"] { site.complete(name) }
    second = site.sam.send(site.loading())
    site.ann.send(site.recording("Cleaning"))
    site.bo.send(site.rejecting("Cleaning"))
    kill()
    start([])

    tab = site.ann.open_tab(site.record_address(first))
    expect listed(tab) == filter_check_lines and not tab.is_visible("None")
    tab.visit(site.record_address(second))
    expect listed(tab).is_empty() and tab.is_visible("None")
  })
}

test "a rejection and a removal that come while the dialog is open don't hold the loading back" {
  play(() => {
    site = planned_site()
    site.complete_all()
    tab = site.open_board(site.ann)
    tab.click("Record loading")
    tab.set_network(:offline)
    seal = StepDetails { name: "Door seal", life: Life { amount: 4 } }
    site.sam.send(Server.checklists.add_step(site.dryer, seal))
    site.ann.send(site.recording("Door seal"))
    site.bo.send(site.rejecting("Door seal"))
    site.sam.send(site.removing("Door seal"))
    tab.set_network(:ok)
    expect becomes_true(1m, () => tab.count(css(".setbacks li")) == 2)
    tab.click("Load now")
    expect tab.texts(css("h1")) == ["Loading of B-1041"] and tab.count(css(".setbacks li")) == 2
  })
}

test "a removal that races a loading is on its record if it came first, and else waits for the next" {
  play(() => {
    site = planned_site()
    site.complete_all()
    simulate(only: [], () => {
      racing = [site.ann.new_call(site.loading()), site.sam.new_call(site.removing("Cleaning"))]
      _ = tasks.map_index(2, i => racing[i].send())

      // If the removal came first, the press was for another checklist, and was refused.
      was_loaded_first = site.board().last_loaded is not none
      id = site.board().last_loaded?.id else site.ann.send(site.loading())
      recorded = site.bo.send(Server.records.one(site.dryer, id))
      waiting = site.bo.send(Server.boards.one(site.dryer)).setbacks
      expect (recorded.setbacks.size, waiting.size)
        == if was_loaded_first { (0, 1) } else { (1, 0) }
    })
  })
}

test "a record has all of 60 rejections, oldest first, on the screen and in print" {
  set_time_limit(2m)
  play(() => {
    site = planned_site()
    reasons: List<Text> = List.filled_by(60, i => "Residue on shelf {i + 1}")
    for reason in reasons {
      site.ann.send(site.recording("Cleaning"))
      site.bo.send(site.rejecting("Cleaning", reason: reason))
    }

    site.complete_all()
    tab = site.open_board(site.sam)
    tab.click("Record loading")
    expect tab.texts(css(".setbacks q")) == reasons
    tab.click("Load now")
    tab.set_printing(each(false, true))
    expect tab.texts(css(".setbacks q")) == reasons

    // Nothing cuts the list off.
    (last, page) = (tab.bounding_box(css(".setbacks li:last-child")), tab.bounding_box(css("main")))
    expect last.y + last.height <= page.y + page.height
  })
}

// ## The verifier's dialog

test "a verifier is warned that their own work was rejected and entered again, and may still verify" {
  play(() => {
    site = planned_site()
    site.ann.send(site.recording("Leak test", finished_at: monday("08:00")))
    site.bo.send(site.rejecting("Leak test", reason: "Gauge not zeroed"))
    site.bo.send(site.recording("Leak test", finished_at: monday("08:00")))
    lines: List<Text> = [
      "Leak test was rejected by Bo, Mar 1, 2027, 9:00 AM: Gauge not zeroed",
      "Done by Ann, finished Mar 1, 2027, 8:00 AM",
    ]

    tab = site.open_board(site.ann)
    tab.click("Verify Leak test")
    expect listed(tab) == lines
    expect tab.has_text(css("dialog .alert"), "Earlier work on this step was rejected.")
    tab.click("I verify this step")
    expect site.status("Leak test") is :valid

    for name in ["Cleaning", "Filter check"] { site.complete(name) }
    tab.visit(site.record_address(site.sam.send(site.loading())))
    expect listed(tab) == lines
    expect tab.texts(css("td:nth-child(2) :is(span, small)"))[..5] == [
      "Ann", "Mar 1, 2027, 9:00 AM",
      "Bo", "Mar 1, 2027, 8:00 AM", "Entered Mar 1, 2027, 9:00 AM",
    ]
  })
}

// Returns the lines that Bo is warned of, in his dialog for that step.
fn warnings_for(site: Crew, name: Str) -> List<Text> {
  tab = site.open_board(site.bo)
  tab.click("Verify {name}")
  lines = tab.texts(css(".setbacks p"))
  expect tab.is_visible(css("dialog .alert", showing: "was rejected")) == not lines.is_empty()
  tab.close()
  lines
}

// Does every step, loads the dryer, and returns the lines on its record.
fn load_and_read(site: Crew) -> List<Text> {
  site.complete_all_now()
  site.ann.open_tab(site.record_address(site.sam.send(site.loading()))).texts(css(".setbacks p"))
}

test "a warning outlasts repeats, a new name and a new plan, and ends with the loading" {
  play(() => {
    site = planned_site()
    for reason in ["First", "Second"] {
      site.ann.send(site.recording("Leak test"))
      site.bo.send(site.rejecting("Leak test", reason: reason))
    }

    for name in ["Leak test", "Leak test", "Cleaning"] { site.ann.send(site.recording(name)) }
    site.rename_step("Leak test", "Vacuum test")
    site.sam.send(site.calling_off())
    _ = site.plan("13:00")

    lines: List<Text> = [
      "Leak test was rejected by Bo, Mar 1, 2027, 9:00 AM: First",
      "Leak test was rejected by Bo, Mar 1, 2027, 9:00 AM: Second",
    ]

    expect warnings_for(site, "Vacuum test") == lines
    expect warnings_for(site, "Cleaning").is_empty()
    expect load_and_read(site) == lines
    site.ann.send(site.recording("Vacuum test"))
    expect warnings_for(site, "Vacuum test").is_empty()
  })
}

// A checklist that's copied keeps its steps' ids.
test "a step doesn't get the rejections of one that had its name, or of its copy on another dryer" {
  play(() => {
    site = planned_site()
    site.ann.send(site.recording("Filter check"))
    site.bo.send(site.rejecting("Filter check", reason: "Torn"))
    details = site.step("Filter check").details
    site.sam.send(site.removing("Filter check"))
    site.sam.send(Server.checklists.add_step(site.dryer, details))
    site.ann.send(site.recording("Filter check"))
    other = Crew { ..site, dryer: site.sam.send(Server.dryers.add("Lyo 2", site.dryer)) }
    other.ann.send(other.recording("Filter check"))
    other.bo.send(other.rejecting("Filter check"))

    expect warnings_for(site, "Filter check").is_empty()
    expect load_and_read(site) == [
      "Filter check was rejected by Bo, Mar 1, 2027, 9:00 AM: Torn",
      "Filter check was removed by Sam, Mar 1, 2027, 9:00 AM",
    ]
  })
}

test "a link that's taken away is in the loading's dialog and on its record, and not on the next" {
  play(() => {
    site = crew.set_up_linked()
    site.prepare()
    site.complete("Clean")
    move_clock(10m)
    _ = site.sam.send(site.linking("Steam", []))
    lines: List<Text> = ["Sam stopped Steam having to follow Clean, Mar 1, 2027, 9:10 AM"]
    tab = site.open_board(site.ann)
    expect tab.is_visible("Ready to load")
    tab.click("Record loading")
    expect listed(tab) == lines
    tab.click("Load now")
    expect tab.is_visible("Loading of B-1041") and listed(tab) == lines

    _ = site.plan("12:00")
    for step in site.steps() {
      move_clock(1m)
      site.complete(step.details.name)
    }

    tab.visit(site.record_address(site.ann.send(site.loading())))
    expect listed(tab).is_empty() and tab.is_visible("None")
    tab.visit("/dryers/{site.dryer}/history")
    expect tab.is_visible("Sam stopped Steam having to follow Clean")
  })
}

test "just the links that an edit takes away are listed, and none of a step that's removed" {
  play(() => {
    site = crew.set_up_linked()
    site.prepare()
    _ = site.sam.send(site.linking("Filter check", ["Clean", "Steam", "Leak test"]))
    _ = site.sam.send(site.linking("Filter check", ["Steam"]))
    site.sam.send(site.removing("Leak test"))
    site.rename_step("Clean", "Wash")
    tab = site.open_board(site.ann)
    tab.click("Record loading")
    expect listed(tab) == [
      "Sam stopped Filter check having to follow Clean and Leak test, Mar 1, 2027, 9:00 AM",
      "Leak test was removed by Sam, Mar 1, 2027, 9:00 AM",
    ]
  })
}
