// The people and the dryer that most scenes begin with.
import calls { Edit, ExportCall, Seen }
import test_tabs { BrowserTab }
import time
import server/scenarios { TestClient, move_clock }
import ../share/board { Board }
import ../share/plan { Plan }
import ../share/preparation { Preparation, Reason, Report, Status, Work }
import ../share/sequence
import ../share/dryer { Life, Note, Step, StepDetails }
import ./history { HistoryLine }
import ./loadings { Clearance }
import ./people { invited }
import ./dryers
import ./checklists
import ./boards
import ./work { Assignment }
import ./plans

// Sam supervises, and Ann and Bo are operators.
pub data Crew { sam: TestClient, ann: TestClient, bo: TestClient, dryer: Text }

// Lyo 1 needs Cleaning, which lasts 3 days, a Leak test, which lasts 8 hours and takes 90 minutes,
// and a Filter check, which lasts 4 hours.
pub fn set_up() -> Crew {
  sam = invited("Sam", :supervisor).0
  dryer = sam.send(Server.dryers.add("Lyo 1"))
  for details in [
    StepDetails { name: "Cleaning", life: Life { amount: 3, unit: :days }, procedure: "SOP-101" },
    StepDetails { name: "Leak test", life: Life { amount: 8 }, minutes_to_do: 90 },
    StepDetails { name: "Filter check", life: Life { amount: 4 } },
  ] {
    sam.send(Server.checklists.add_step(dryer, details))
  }

  Crew { sam, ann: invited("Ann").0, bo: invited("Bo").0, dryer }
}

// Here Leak test must follow Steam, which must follow Clean, and a loading is planned for 12:00.
pub fn set_up_linked() -> Crew {
  sam = invited("Sam", :supervisor).0
  dryer = sam.send(Server.dryers.add("Lyo 1"))
  site = Crew { sam, ann: invited("Ann").0, bo: invited("Bo").0, dryer }
  site.add_step("Clean", 72, minutes_to_do: 120)
  site.add_step("Steam", 48, minutes_to_do: 300, followed: ["Clean"])
  site.add_step("Leak test", 8, minutes_to_do: 90, followed: ["Steam"])
  site.add_step("Filter check", 4)
  _ = site.plan("12:00")
  site
}

fn Crew.add_step(
  self,
  name: Str,
  hours_of_life: Int,
  minutes_to_do: Int? = none,
  followed: [Str] = [],
) {
  (life, follows) = (Life { amount: hours_of_life }, followed.map(it => @step(it).id))
  @sam.send(Server.checklists.add_step(@dryer, StepDetails { name, life, minutes_to_do, follows }))
}

pub fn Crew.steps(self) -> List<Step> { @sam.send(Server.dryers.one(@dryer)).steps }

pub fn Crew.step(self, name: Str) -> Step {
  @steps().first_where(step => step.details.name == name) else panic("there's no such step")
}

pub fn Crew.board(self) -> Board { @sam.send(Server.boards.one(@dryer)).board }

pub fn Crew.preparation(self, name: Str) -> Preparation {
  @board().preparations.first_where(it => it.step.details.name == name) else panic("no such step")
}

pub fn Crew.work(self, name: Str) -> Work {
  @preparation(name).completion?.work else panic("not done")
}

pub fn Crew.status(self, name: Str) -> Status {
  board = @board()
  standings = sequence.standings(board.preparations)
  standing = standings.first_where(it => it.step().details.name == name) else panic("no such step")
  standing.status_at(board.now)
}

// Returns the first page of the dryer's history, newest first.
pub fn Crew.history(self) -> List<HistoryLine> {
  @sam.send(Server.history.list(@dryer, none)).entries
}

// These give the call that a page would make if it showed the dryer as it is now.

pub fn Crew.recording(
  self,
  name: Str,
  finished_at: Moment? = none,
  note: Note = "",
) -> ExportCall<()> {
  shown = @preparation(name)
  seen = Assignment { wording: shown.step.details.wording(), replaces: shown.completion?.work }
  Server.work.record(@dryer, shown.step.id, Seen.of(seen), finished_at, note)
}

// What isn't given stays as it is.
pub fn Crew.correcting(
  self,
  name: Str,
  finished_at: Moment? = none,
  note: Note? = none,
) -> ExportCall<()> {
  work = @work(name)
  report = Report { finished_at: finished_at else work.finished_at, note: note else work.note }
  Server.work.correct(@dryer, @step(name).id, Seen.of(work), report)
}

pub fn Crew.verifying(self, name: Str) -> ExportCall<()> {
  shown = @preparation(name)
  Server.work.verify(@dryer, shown.step.id, Seen.of(shown.completion?.work else panic("not done")))
}

pub fn Crew.rejecting(self, name: Str, reason: Reason = "The door was opened.") -> ExportCall<()> {
  shown = @preparation(name)
  work = shown.completion?.work else panic("not done")
  Server.work.reject(@dryer, shown.step.id, Seen.of(work), reason)
}

pub fn Crew.editing(self, name: Str, change: fn(edit StepDetails)) -> ExportCall<StepDetails> {
  step = @step(name)
  var details = copy step.details
  change(edit details)
  Server.checklists.change_step(@dryer, step.id, Edit.of(step.details, details))
}

// The step then follows these and no others.
pub fn Crew.linking(self, name: Str, followed: [Str]) -> ExportCall<StepDetails> {
  @editing(name, details => { details.follows = followed.map(it => @step(it).id) })
}

pub fn Crew.removing(self, name: Str) -> ExportCall<()> {
  Server.checklists.remove_step(@dryer, Seen.of(@step(name)))
}

pub fn Crew.replanning(self, change: fn(edit Plan)) -> ExportCall<Plan> {
  was = @board().plan else panic("nothing is planned")
  var plan = copy was
  change(edit plan)
  Server.plans.change(@dryer, Edit.of(was, plan))
}

pub fn Crew.calling_off(self, reason: Note = "") -> ExportCall<()> {
  plan = @board().plan else panic("nothing is planned")
  Server.plans.cancel(@dryer, Seen.of(plan), reason)
}

pub fn Crew.loading(self) -> ExportCall<Text> {
  board = @board()
  plan = board.plan else panic("nothing is planned")
  Server.loadings.record(@dryer, Seen.of(Clearance { plan, preparations: board.preparations }))
}

pub fn Crew.set_life(self, name: Str, life: Life) {
  _ = @sam.send(@editing(name, details => { details.life = life }))
}

pub fn Crew.rename_step(self, name: Str, new_name: Str) {
  _ = @sam.send(@editing(name, details => { details.name = new_name }))
}

// Ann does the step, and Bo verifies it.
pub fn Crew.complete(self, name: Str, finished_at: Moment? = none) {
  @ann.send(@recording(name, finished_at: finished_at))
  @bo.send(@verifying(name))
}

pub fn Crew.complete_all_now(self) {
  for step in @steps() { @complete(step.details.name) }
}

// Plans a batch and does every step just now. After the wait, Bo loads the dryer.
pub fn Crew.run_batch(self, batch: Str, waiting: Duration = 0s) {
  @sam.send(Server.plans.add(@dryer, batch, monday("23:00")))
  @complete_all_now()
  move_clock(waiting)
  _ = @bo.send(@loading())
}

// Cleaning then expires on Thursday at 6:00, Leak test today at 15:00, and Filter check at 12:30.
pub fn Crew.complete_all(self) {
  @complete("Cleaning", finished_at: monday("06:00"))
  @complete("Leak test", finished_at: monday("07:00"))
  @complete("Filter check", finished_at: monday("08:30"))
}

// Does the linked steps in sequence. Clean then expires today at 20:00, Steam on Wednesday at 2:00,
// and Leak test today at 15:00.
pub fn Crew.complete_chain(self) {
  @complete("Clean", finished_at: monday("20:00") - 72h)
  @complete("Steam", finished_at: monday("02:00"))
  @complete("Leak test", finished_at: monday("07:00"))
}

// Does Filter check too, which then expires at 12:30.
pub fn Crew.prepare(self) {
  @complete_chain()
  @complete("Filter check", finished_at: monday("08:30"))
}

// The same, but Ann has entered Filter check as finished at 7:30, and nobody has verified that.
pub fn set_up_mistyped() -> Crew {
  site = set_up_linked()
  site.complete_chain()
  site.ann.send(site.recording("Filter check", finished_at: monday("07:30"), note: "2.1 bar"))
  site
}

pub fn Crew.open_board(self, viewer: TestClient) -> BrowserTab {
  viewer.open_tab("/dryers/{@dryer}")
}

pub fn Crew.record_address(self, loading_id: Str) -> Text { "/loadings/{@dryer}/{loading_id}" }

// A time such as "14:00" on the Monday that every scene begins on, just after 9:00.
pub fn monday(clock: Str) -> Moment {
  time.parse("2027-03-01T{clock}:00Z") else panic("not a time")
}

// Sets the server's clock, and moves the devices' along with it.
pub fn Crew.set_clock(self, at: Moment) { move_clock(at - @board().now) }

pub fn Crew.plan(self, clock: Str) -> Plan {
  plan = Plan { batch: "B-1041", at: monday(clock) }
  @sam.send(Server.plans.add(@dryer, plan.batch, plan.at))
  plan
}
