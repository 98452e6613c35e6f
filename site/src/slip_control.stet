// Lets anyone see what a later loading would cost, and a supervisor make that the plan.
import ../../share/advice
import ../../share/outlook { Outlook }
import ../../share/plan { Plan }
import ../../share/sequence { Standing }
import ./advice_text { names, why_no_time_will_do }
import ./plan_card { PlanEditor }
import ./times { length, when }

// The slider's stops, which are closest together for the small slips that are most common.
const slips = [
  0m,
  15m,
  30m,
  45m,
  1h,
  90m,
  2h,
  3h,
  4h,
  5h,
  6h,
  8h,
  10h,
  12h,
  16h,
  20h,
  24h,
  36h,
  48h,
  72h,
]

// Returns the loading time at one of the slider's stops.
pub fn time_at(stop: Int, plan: Plan, now: Moment) -> Moment {
  if stop == 0 { return plan.loading_time(now) }

  // For an overdue plan, this keeps the time that's being tried from creeping on with the clock.
  from = if plan.at < now { now.round_up(15m) } else { plan.at }
  from + slips[stop]
}

pub view SlipControl(
  dryer_id: Str,
  standings: List<Standing>,
  outlook: Outlook,
  plan: Plan,
  may_change: Bool,
  now: Moment,
  edit stop: Int,
) {
  live loading = time_at(@stop, plan, now)
  live label = if @stop == 0 { "No slip" } else { "{length(slips[@stop])} later" }
  var is_moving = false

  <div class="slip" class.trying={@stop > 0}>
    <label>
      <span>"What if loading slips?"</span>
      <input type="range" min="0" max={slips.size - 1} aria-valuetext={@label} value={edit @stop}/>
    </label>
    <strong class="slip-amount">{@label}</strong>
    <p role="status">{consequence(standings, now, @loading)}</p>
    match outlook {
      :nothing_to_do | :in_time(_) => {}
      :too_late(soonest) => <p class="warning">{delay(standings, now, @loading, soonest)}</p>
      :hopeless(steps) => <p class="warning">{why_no_time_will_do(steps)}</p>
    }
    if @stop > 0 {
      <div class="row end">
        <button class="small ghost" on.click={@stop = 0}>"Back to the plan"</button>
        if may_change {
          <button class="small" on.click={@is_moving = true}>"Make this the plan"</button>
        }
      </div>
    }
  </div>
  if @is_moving {
    <PlanEditor dryer_id={dryer_id} plan={plan} suggested={@loading} on.close={@is_moving = false}/>
  }
}

fn consequence(standings: [Standing], now: Moment, loading: Moment) -> Text {
  steps = advice.outstanding(standings, now, loading)
  firsts = steps.filter(it => it.preparation.completion is none)
  repeats = steps.filter(it => it.preparation.completion is not none)
  work = match (firsts.is_empty(), repeats.is_empty()) {
    (true, true) => "nothing needs repeating"
    (true, false) => "repeat {names(repeats)}"
    (false, true) => "do {names(firsts)}"
    (false, false) => "repeat {names(repeats)}, and do {names(firsts)}"
  }

  if loading == now { "To load now, {work}." } else { "To load {when(loading, now)}, {work}." }
}

fn delay(standings: [Standing], now: Moment, loading: Moment, soonest: Moment) -> Text {
  casualties = advice.outstanding(standings, now, soonest)
    .filter(it => not advice.needs_doing(it, now, loading))

  warning =
    "Unless the work is already under way, it can't be finished before {when(soonest, now)}."
  if casualties.is_empty() { return warning }
  "{warning} That means repeating {names(casualties)} too."
}
