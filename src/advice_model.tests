// Draws linked checklists and their work, and compares sequence and advice with a slow, plain model
// of NOTES.md. It counts in hours from now, so that ties are common.
import ../share/advice
import ../share/delays
import ../share/dryer { Life, Step, StepDetails }
import ../share/forecast
import ../share/links
import ../share/outlook { outlook_for }
import ../share/preparation { Preparation, Rejection, Review, done_at, hour, signed_by }
import ../share/readiness
import ../share/schedule { Start }
import ../share/sequence { Standing }

type Place = Int where 0 <= it <= 4
type Hours = Int where 0 <= it <= 12
type HoursOfLife = Int where 1 <= it <= 16
type HoursToDo = Int where 0 <= it <= 3
type Finish = Int where -6 <= it <= 1

// Without `in_turn`, few long chains would be in sequence.
type Entry = missing | rejected | finished(Finish) | in_turn

data Drawn { life: HoursOfLife, takes: HoursToDo, entry: Entry }
type Links = List<(Place, Place)> where it.size <= 12

// In each link, the first step follows the second.
data Model { steps: [Drawn; 5], links: List<(Int, Int)> = [] }

const places: List<Int> = [0, 1, 2, 3, 4]

fn Model.before(self, at: Int) -> List<Int> { places.filter(it => @links.has((at, it))) }
fn Model.after(self, at: Int) -> List<Int> { places.filter(it => @links.has((it, at))) }

fn Model.leads_to(self, at: Int, goal: Int) -> Bool {
  at == goal or @before(at).any(it => @leads_to(it, goal))
}

fn Model.depth(self, at: Int) -> Int { @before(at).map(it => @depth(it) + 1).max() else 0 }

fn Model.finish(self, at: Int) -> Int? {
  match @steps[at].entry {
    :missing | :rejected => none
    :finished(time) => time
    :in_turn => @depth(at) - 4
  }
}

fn Model.at_fault(self, at: Int) -> List<Int> {
  @before(at).filter(it => {
    not (@finish(it) is some(first)
      and @finish(at) is some(second)
      and first < second
      and @is_in_sequence(it))
  })
}

fn Model.is_in_sequence(self, at: Int) -> Bool {
  @finish(at) is not none and @at_fault(at).is_empty()
}

fn Model.spoiled_by(self, at: Int) -> List<Int> {
  var repeated = copy self
  repeated.steps[at].entry = :finished(0)
  places.filter(it => it != at and @is_in_sequence(it) and not repeated.is_in_sequence(it))
}

fn Model.is_marked(self, at: Int, loading: Int) -> Bool {
  finish = @finish(at) else return true
  finish > 0
    or finish + @steps[at].life <= loading
    or not @is_in_sequence(at)
    or @before(at).any(it => @is_marked(it, loading))
}

fn Model.marked(self, loading: Int) -> List<Int> { places.filter(it => @is_marked(it, loading)) }
fn Model.chain_from(self, at: Int) -> Int { @steps[at].takes + @chain_after(at) }
fn Model.chain_after(self, at: Int) -> Int { @after(at).map(it => @chain_from(it)).max() else 0 }

fn Model.soonest(self, loading: Int) -> Int {
  if @marked(loading).all(it => @chain_from(it) <= loading) {
    loading
  } else {
    @soonest(loading + 1)
  }
}

fn Model.earliest_start(self, at: Int, loading: Int) -> Int {
  var earliest = max(0, loading - @steps[at].life - @steps[at].takes)
  for it in @before(at).filter(it => @is_marked(it, loading)) {
    earliest = max(earliest, @earliest_start(it, loading) + @steps[it].takes)
  }

  earliest
}

fn Model.step(self, at: Int) -> Step {
  Drawn { life, takes, entry: _ } = @steps[at]
  details = StepDetails {
    name: "Step {at}",
    life: Life { amount: life },
    minutes_to_do: if takes > 0 { 60 * takes } else { none },
    follows: @before(at).map(it => "{it}"),
  }

  Step { id: "{at}", details }
}

fn Model.done(self, at: Int, finished_at: Moment, review: Review? = none) -> Preparation {
  Preparation { ..done_at(finished_at, @steps[at].life, review: review), step: @step(at) }
}

fn Model.preparation(self, at: Int) -> Preparation {
  if @finish(at) is some(time) { return @done(at, hour(time)) }
  if @steps[at].entry is :missing { return Preparation { step: @step(at) } }
  @done(at, hour(-7), review: :rejected(Rejection {
    reason: "No.",
    signed: signed_by("bo", hour(0)),
  }))
}

// Adds each link that makes no circle, and expects the server's check to agree about which do.
fn linked(steps: [Drawn; 5], wanted: Links) -> Model {
  var model = Model { steps }
  for (later, earlier) in wanted {
    is_circle = model.leads_to(earlier, later)
    model.links.push((later, earlier))
    expect (links.in_turn(places.map(it => model.step(it))) is none) == is_circle
    if is_circle { _ = model.links.pop() }
  }

  model
}

fn places_of(standings: [Standing]) -> List<Int> {
  standings.filter_map(it => it.step().id.to_int())
}

test "sequence and advice are as a plain model has them" (
  steps: [Drawn; 5],
  wanted: Links,
  ahead: Hours,
) {
  model = linked(steps, wanted)
  (all, now, loading) =
    (sequence.standings(places.map(it => model.preparation(it))), hour(0), hour(ahead))
  expect places_of(advice.outstanding(all, now, loading)) == model.marked(ahead)
  expect delays.soonest_loading(all, now, loading) == hour(model.soonest(ahead))
  hopeless =
    model.marked(model.soonest(ahead)).filter(it => steps[it].life <= model.chain_after(it))
  outlook = outlook_for(all, now, loading)
  expect outlook
    == if not hopeless.is_empty() {
      :hopeless(hopeless.map(at => all[at]))
    } else if model.soonest(ahead) > ahead {
      :too_late(hour(model.soonest(ahead)))
    } else if model.marked(ahead).is_empty() {
      :nothing_to_do
    } else {
      :in_time(forecast.possible_window(all, now, loading))
    }

  starts = outlook.starts(all, now, loading)
  for at, standing in all {
    expect standing.is_in_sequence() == model.is_in_sequence(at)
    expect places_of(sequence.at_fault(all, standing)) == model.at_fault(at)
    expect places_of(sequence.spoiled_by(all, standing.step(), now)) == model.spoiled_by(at)
    expect places_of(advice.awaited(all, standing, now, loading))
      == model.before(at).filter(it => model.is_marked(it, ahead))

    start = Start {
      earliest: hour(model.earliest_start(at, ahead)),
      latest: hour(ahead - model.chain_from(at)),
    }

    has_start = hopeless.is_empty() and model.is_marked(at, ahead)
    expect starts.get("{at}") == if has_start { some(start) } else { none }
  }
}

// Returns the work once each marked step has been started at one end of its hint. Even a step that
// takes no time has to be finished an instant after the one before it, so each hint needs 5 ms.
fn Model.following(self, starts: Map<Text, Start>, is_early: Bool) -> List<Preparation> {
  var work = places.map(it => @preparation(it))
  for at in places {
    start = starts.get("{at}") else continue
    expect hour(0) <= start.earliest <= start.latest

    instants = 1ms * (@depth(at) + 1)
    begun = min(if is_early { start.earliest } else { start.latest }, start.latest - 5ms) + instants
    expect start.earliest <= begun <= start.latest
    work[at] = @done(at, begun + 1h * @steps[at].takes)
  }

  work
}

// These don't use the model's advice, so they would notice if that were wrong too.
test "whoever starts each step at either end of its hint has the dryer ready in time" (
  steps: [Drawn; 5],
  wanted: Links,
  ahead: Hours,
  is_early: Bool,
) {
  model = linked(steps, wanted)
  all = sequence.standings(places.map(it => model.preparation(it)))
  loading = delays.soonest_loading(all, hour(0), hour(ahead)) + 5ms
  if outlook_for(all, hour(0), loading) is :hopeless(_) { return }

  work = model.following(schedule.starts(all, hour(0), loading), is_early)
  expect readiness.is_ready_at(work, loading)
}

test "the forecast is just the time in which following the hints can have the dryer ready" (
  steps: [Drawn; 5],
  wanted: Links,
  ahead: Hours,
) {
  model = linked(steps, wanted)
  all = sequence.standings(places.map(it => model.preparation(it)))
  loading = delays.soonest_loading(all, hour(0), hour(ahead)) + 5ms
  if outlook_for(all, hour(0), loading) is :hopeless(_) { return }

  starts = schedule.starts(all, hour(0), loading)
  outcomes = [model.following(starts, true), model.following(starts, false)]
  window = forecast.possible_window(all, hour(0), loading)
  expect window.has(loading)

  // Everything happens within instants of the hour, so the half hours tell the whole story.
  for at in List.filled_by(48, hours => hour(hours) + 30m) {
    expect window.has(at) == outcomes.any(work => readiness.is_ready_at(work, at))
  }
}
