// The earliest and the latest that each marked step may be started and finished.
import ./advice { is_this_era, needs_doing, useful_after }
import ./delays { lives_outlast_chains, work_fits_before }
import ./dryer { Step }
import ./sequence { Standing }

// Work that's finished later than this leaves too little time for the steps that follow it.
pub fn finish_by(standing: Standing, loading: Moment) -> Moment {
  loading - 1m * standing.minutes_after
}

// When to start a step. If the earliest time is after the latest, the loading would be delayed.
pub data Start { earliest: Moment, latest: Moment }

// Returns when to start each marked step, by its id.
pub fn starts(standings: [Standing], now: Moment, loading: Moment) -> Map<Text, Start> {
  finishes = earliest_finishes(standings, now, loading)
  var found = Map<Text, Start>()
  for standing in standings {
    step = standing.step()
    finish = finishes.get(step.id) else continue
    takes = 1m * step.details.minutes()
    found[step.id] = Start {
      earliest: finish - takes,
      latest: finish_by(standing, loading) - takes,
    }
  }

  found
}

// Returns when each marked step would be finished if all were started at their earliest, by its id.
pub fn earliest_finishes(standings: [Standing], now: Moment, loading: Moment) -> Map<Text, Moment> {
  claim every it in standings {
    if needs_doing(it, now, loading) { result.has(it.step().id) }
  }

  claim if are_linked_soundly(standings) { are_earliest(result, standings, now, loading) }
  claim if are_linked_soundly(standings) and can_follow_advice(standings, now, loading) {
    are_by_their_latest(result, standings, loading)
  }

  var finishes = Map<Text, Moment>()
  ordered = sequence.in_turn(standings)
  for at, standing in ordered {
    invariant every i in 0..at {
      if needs_doing(ordered[i], now, loading) { finishes.has(ordered[i].step().id) }
    }

    invariant if are_linked_soundly(standings) {
      every it in standings {
        every earlier in standings {
          if finishes.has(it.step().id)
              and it.follows(earlier)
              and needs_doing(earlier, now, loading) {
            finishes.has(earlier.step().id)
          }
        }
      }
    }

    invariant every id: Text {
      if finishes.get(id) is some(it) {
        now <= it and any other in standings { other.step().id == id }
      }
    }

    invariant if are_linked_soundly(standings) { are_earliest(finishes, standings, now, loading) }
    invariant if are_linked_soundly(standings) and can_follow_advice(standings, now, loading) {
      are_by_their_latest(finishes, standings, loading)
    }

    if not needs_doing(standing, now, loading) { continue }
    finishes[standing.step().id] = earliest_finish(standing.step(), finishes, now, loading)
  }

  finishes
}

fn earliest_finish(
  step: Step,
  finishes: Map<Text, Moment>,
  now: Moment,
  loading: Moment,
) -> Moment {
  claim if every id: Text {
    if finishes.get(id) is some(it) { now <= it }
  } {
    is_earliest(result, step, finishes, now, loading)
  }

  its_turn = step.details.follows.filter_map(id => finishes.get(id)).max() else now
  max(its_turn + 1m * step.details.minutes(), useful_after(step, loading))
}

// The step is started neither in the past nor before those that it follows are finished, and isn't
// finished before it's useful. It waits for nothing else.
spec fn is_earliest(
  finish: Moment,
  step: Step,
  finishes: Map<Text, Moment>,
  now: Moment,
  loading: Moment,
) -> Bool {
  takes = 1m * step.details.minutes()
  now + takes <= finish
    and useful_after(step, loading) <= finish
    and (every id in step.details.follows {
      if finishes.get(id) is some(earlier) { earlier + takes <= finish }
    })
    and (finish == now + takes
      or finish == useful_after(step, loading)
      or any id in step.details.follows {
        finishes.get(id) is some(earlier) and earlier + takes == finish
      })
}

spec fn are_earliest(
  finishes: Map<Text, Moment>,
  all: [Standing],
  now: Moment,
  loading: Moment,
) -> Bool {
  every it in all {
    if finishes.get(it.step().id) is some(finish) {
      needs_doing(it, now, loading) and is_earliest(finish, it.step(), finishes, now, loading)
    }
  }
}

// Whether none of these finishing times is too late for the steps that follow it.
spec fn are_by_their_latest(finishes: Map<Text, Moment>, all: [Standing], loading: Moment) -> Bool {
  every it in all {
    if finishes.get(it.step().id) is some(finish) { finish <= finish_by(it, loading) }
  }
}

// This is so of whatever `sequence.standings` returns for a checklist.
spec fn are_linked_soundly(all: [Standing]) -> Bool {
  every it in all {
    every other in all {
      (other.step().id != it.step().id or other == it)
        and (not other.follows(it) or other.minutes_from() <= it.minutes_after)
    }
  }
}

// Whether the advice can be followed at all. If so, no step's earliest is after its latest.
spec fn can_follow_advice(all: [Standing], now: Moment, loading: Moment) -> Bool {
  is_this_era(now)
    and is_this_era(loading)
    and work_fits_before(all, now, loading)
    and lives_outlast_chains(all, now, loading)
}
