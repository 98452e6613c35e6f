// The dialog in which a supervisor changes the plan. Scenes begin on a Monday, just after 9:00.
import test_tabs { BrowserTab, css }
import server/scenarios { move_clock, wait }
import ../share/plan { Plan }
import ./board_page { slip_by }
import ./crew { Crew, monday }
import ./main { play }
import ./people { invited }

with scenarios, test_tabs

// Opens Sam's dialog, with the slider at that slip.
fn make_it_the_plan(site: Crew, slip: Duration) -> BrowserTab {
  tab = site.open_board(site.sam)
  slip_by(tab, slip)
  tab.click("Make this the plan")
  tab
}

fn latest_reason(site: Crew) -> Text? {
  if site.history()[0].happening is :plan_changed(_, _, reason) { reason } else { none }
}

test "a slip and its reason are saved beside a colleague's change of the batch" {
  play(() => {
    site = crew.set_up_linked()
    sue = invited("Sue", :supervisor).0
    sam = make_it_the_plan(site, 4h)
    sam.type("Reason", "QA hold")
    _ = sue.send(site.replanning(plan => { plan.batch = "B-1042" }))
    wait(3s)
    expect sam.value("Loading time") == "2027-03-01T16:00"
    sam.click("Save")
    expect sam.value("Batch") == "B-1042" and sam.value("Loading time") == "2027-03-01T16:00"
    sam.click("Save")
    expect site.board().plan == Plan { batch: "B-1042", at: monday("16:00") }
    expect latest_reason(site) == "QA hold"
  })
}

test "a slip is stopped if a colleague has moved the loading, and can still be kept" {
  play(() => {
    site = crew.set_up_linked()
    sue = invited("Sue", :supervisor).0
    sam = make_it_the_plan(site, 4h)
    sam.type("Reason", "QA hold")
    _ = sue.send(site.replanning(plan => { plan.at = monday("13:00") }))
    wait(3s)
    expect sam.value("Loading time") == "2027-03-01T16:00"
    sam.click("Save")
    expect site.board().plan?.at == monday("13:00")
    expect sam.has_text(css("dialog"), "This changed while you were editing.")
    sam.click("Keep mine")
    sam.click("Save")
    expect site.board().plan?.at == monday("16:00") and latest_reason(site) == "QA hold"
  })
}

test "a slip stays as it is when the planned time passes" {
  play(() => {
    site = crew.set_up_linked()
    site.set_clock(monday("11:59"))
    sam = make_it_the_plan(site, 1h)
    wait(2m)
    expect sam.value("Loading time") == "2027-03-01T13:00"
    sam.click("Save")
    expect site.board().plan?.at == monday("13:00")
  })
}

// None of these moves is to the time in Sam's dialog, or back to where the plan began.
type Meanwhile = new_batch | move_on | half_hour | lose_touch
type Meanwhiles = List<Meanwhile> where it.size <= 4

test "whatever happens meanwhile, the dialog closes only by saving the time that it opened with" (
  events: Meanwhiles,
  is_overdue: Bool,
  has_reason: Bool,
) {
  set_time_limit(2m)
  play(() => {
    site = crew.set_up_linked()
    sue = invited("Sue", :supervisor).0
    site.set_clock(monday(if is_overdue { "12:05" } else { "11:50" }))
    (clock, reason) =
      (if is_overdue { "16:15" } else { "16:00" }, if has_reason { "QA hold" } else { "" })
    sam = make_it_the_plan(site, 4h)
    if has_reason { sam.type("Reason", reason) }
    for i, event in events {
      match event {
        :new_batch => _ = sue.send(site.replanning(plan => { plan.batch = "B-{i}" }))
        :move_on => _ = sue.send(site.replanning(plan => { plan.at = monday("17:00") + 1h * i }))
        :half_hour => move_clock(30m)
        :lose_touch => sam.set_network(:offline, optional: true)
      }

      wait(6s)
      expect sam.value("Loading time") == "2027-03-01T{clock}"
    }

    theirs = site.board().plan else panic("nothing is planned")
    sam.set_network(:ok)
    sam.click("Save")
    wait(3s)
    if events.has(:move_on) {
      expect site.board().plan == theirs
      sam.click("Keep mine")
    }

    if sam.count(css("dialog")) > 0 { sam.click("Save") }
    expect sam.count(css("dialog")) == 0
    expect site.board().plan == Plan { batch: theirs.batch, at: monday(clock) }
    expect latest_reason(site) == reason
  })
}

test "a slip that's given up doesn't come back in a later dialog" {
  play(() => {
    site = crew.set_up_linked()
    sam = make_it_the_plan(site, 4h)
    if each(false, true) { sam.reload() } else { sam.click("Cancel") }
    sam.click("Change")
    expect sam.value("Loading time") == "2027-03-01T12:00"
    sam.click("Cancel")
    slip_by(sam, 1h)
    sam.click("Make this the plan")
    expect sam.value("Loading time") == "2027-03-01T13:00"
  })
}

test "a time that a supervisor hasn't touched follows a colleague's move" {
  play(() => {
    site = crew.set_up_linked()
    sam = site.open_board(site.sam)
    sam.click("Change")
    sue = invited("Sue", :supervisor).0
    _ = sue.send(site.replanning(plan => { plan.at = monday("13:00") }))
    wait(3s)
    expect sam.value("Loading time") == "2027-03-01T13:00"
  })
}
