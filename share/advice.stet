// What has to be done, and when, for everything to be valid at a loading that's still to come.
import ./dryer { Step }
import ./preparation { Completion, Preparation, Signature, Span }
import ./readiness
import ./sequence { Standing }

// Whether the step has to be done, or done again. One that only lacks its verification doesn't.
pub fn needs_doing(standing: Standing, now: Moment, loading: Moment) -> Bool {
  // Nobody is told to leave a step that would stop the loading.
  claim if not result and standing.preparation.is_verified() {
    standing.preparation.counts_at(loading) and standing.is_in_sequence()
  }

  not (standing.holds_at(now) and standing.holds_at(loading))
}

// A step is marked for these reasons and no other.
pub proof fn marks_have_their_reasons(preparations: [Preparation], now: Moment, loading: Moment) {
  require sequence.have_distinct_ids(preparations)

  claim if sequence.standings(preparations) returns all {
    every it in all {
      needs_doing(it, now, loading)
        == (not (it.preparation.could_count_at(now) and it.preparation.could_count_at(loading))
          or not it.is_in_sequence()
          or any earlier in all { it.follows(earlier) and needs_doing(earlier, now, loading) })
    }
  }
}

// A step that's neither marked nor verified needs only a colleague's signature. Any of them may
// give it at any time up to the loading, and the step then counts.
pub proof fn verifying_is_enough(
  standing: Standing,
  now: Moment,
  loading: Moment,
  verifier: Signature,
) {
  claim if not needs_doing(standing, now, loading) and not standing.preparation.is_verified() {
    standing.preparation.completion is some(done)
      and if verifier.user_id != done.work.signed.user_id and now <= verifier.at <= loading {
        standing.awaits_verification_by(verifier.user_id, verifier.at)
          and Preparation {
            ..standing.preparation,
            completion: Completion { ..done, review: :verified(verifier) },
          }.counts_at(loading)
      }
  }
}

pub fn outstanding(standings: [Standing], now: Moment, loading: Moment) -> List<Standing> {
  claim every it in standings { result.has(it) == needs_doing(it, now, loading) }
  claim every it in result { standings.has(it) }

  standings.filter(it => needs_doing(it, now, loading))
}

// Returns the marked steps that this one directly follows.
pub fn awaited(
  standings: [Standing],
  standing: Standing,
  now: Moment,
  loading: Moment,
) -> List<Standing> {
  outstanding(sequence.followed(standings, standing), now, loading)
}

// Work that's finished at this time or earlier will have expired by the loading.
pub fn useful_after(step: Step, loading: Moment) -> Moment {
  loading - step.details.life.duration()
}

// A repeat that's finished and verified in time counts at the loading if it was finished after the
// advised time, and not otherwise. So that time is neither too early nor later than it need be.
pub proof fn advised_time_is_the_earliest_that_works(repeated: Preparation, loading: Moment) {
  claim if repeated.completion is some(done)
      and repeated.is_verified()
      and done.work.life == repeated.step.details.life
      and is_this_era(loading)
      and done.work.finished_at <= loading {
    repeated.counts_at(loading) == (done.work.finished_at > useful_after(repeated.step, loading))
  }
}

// Once the marked steps are done in sequence and as advised, and everything is verified, the dryer
// is ready at the loading. So no repeat that's advised spoils a step that isn't marked.
pub proof fn following_the_advice_is_enough(
  planned: [Preparation],
  done: [Preparation],
  now: Moment,
  loading: Moment,
) {
  require done.size == planned.size > 0
    and sequence.have_distinct_ids(planned)
    and is_this_era(loading)
  require every i in 0..done.size { done[i].step == planned[i].step and done[i].is_verified() }

  claim if sequence.standings(planned) returns all {
    if every i in 0..done.size { follows_advice(all[i], done[i], done, now, loading) } {
      readiness.is_ready_at(done, loading)
    }
  }

  if sequence.standings(planned) returns all
      and every i in 0..done.size { follows_advice(all[i], done[i], done, now, loading) } {
    // Each step lasts until the loading.
    prove every i in 0..done.size { done[i].counts_at(loading) }

    // An unmarked step only follows unmarked ones, whose work hasn't changed.
    prove every i in 0..done.size {
      needs_doing(all[i], now, loading) or every id in done[i].step.details.follows {
        any j in 0..done.size {
          done[j].step.id == id and done[j].was_finished_before(done[i])
        }
      }
    }
  }
}

// A step that isn't marked keeps its work. A marked one is finished between its advised time and
// the loading, and later than those that it follows.
spec fn follows_advice(
  planned: Standing,
  done: Preparation,
  all_done: [Preparation],
  now: Moment,
  loading: Moment,
) -> Bool {
  work = done.completion?.work else return false
  if not needs_doing(planned, now, loading) { return planned.preparation.completion?.work == work }
  work.life == done.step.details.life
    and useful_after(done.step, loading) < work.finished_at <= loading
    and every id in done.step.details.follows {
      any earlier in all_done { earlier.step.id == id and earlier.was_finished_before(done) }
    }
}

// With no links, a step's status and its mark go by its own work, and no chain comes after it.
pub proof fn unlinked_steps_stand_alone(preparations: [Preparation], now: Moment, loading: Moment) {
  require sequence.have_distinct_ids(preparations)
  require every it in preparations { it.step.details.follows.is_empty() }

  claim sequence.is_kept(preparations)
  claim if sequence.standings(preparations) returns all {
    every it in all {
      it.status_at(now) == it.preparation.status_at(now)
        and it.minutes_after == 0
        and needs_doing(it, now, loading)
          == not (it.preparation.could_count_at(now) and it.preparation.could_count_at(loading))
    }
  }
}

// A Moment's arithmetic stops at about 18,000 years from 1970. This is the years 1970 to 9999.
spec fn is_this_era(at: Moment) -> Bool { 0 <= at.seconds() < 253_402_300_800 }

// Returns the times at which everything can be valid together, if each marked step is started
// within its hint. How much of that comes true depends on when.
pub fn possible_window(standings: [Standing], now: Moment, loading: Moment) -> Span {
  claim if is_this_era(loading)
      and standings.size > 0
      and earliest_finishes(standings, now, loading) returns earliest {
    every at: Moment {
      result.has(at)
        == (now <= at and every it in standings { can_be_valid(it, earliest, now, loading, at) })
    }
  }

  finishes = earliest_finishes(standings, now, loading)
  var window = Span { from: now, until: loading + 9_999 * 24h }
  for done, standing in standings {
    invariant if is_this_era(loading) {
      every at: Moment {
        window.has(at)
          == (now <= at < loading + 9_999 * 24h
            and every i in 0..done { can_be_valid(standings[i], finishes, now, loading, at) })
      }
    }

    step = standing.step()
    if not needs_doing(standing, now, loading) and standing.preparation.span() is some(span) {
      window.until = min(window.until, span.until)
    } else {
      window.from = max(window.from, finishes.get(step.id) else panic("it's marked"))
      window.until = min(window.until, finish_by(standing, loading) + step.details.life.duration())
    }
  }

  window
}

// A repeat is valid soonest if it's started at its earliest start, and longest if it's finished as
// late as the chain after it allows.
spec fn can_be_valid(
  standing: Standing,
  earliest: Map<Text, Moment>,
  now: Moment,
  loading: Moment,
  at: Moment,
) -> Bool {
  if not needs_doing(standing, now, loading) { return standing.preparation.could_count_at(at) }
  earliest.get(standing.step().id) is some(finish)
    and finish
      <= at
      < loading - 1m * standing.minutes_after + standing.step().details.life.duration()
}

// Whenever the forecast is shown, it includes the loading, and following the advice can give any
// time in it.
pub proof fn forecast_promises_only_what_the_advice_gives(
  preparations: [Preparation],
  now: Moment,
  loading: Moment,
  at: Moment,
) {
  require preparations.size > 0 and sequence.have_distinct_ids(preparations)
  require now <= loading and is_this_era(now) and is_this_era(loading)

  claim if sequence.standings(preparations) returns all
      and delayed_until(all, now, loading) is none
      and too_short_lived(all, now, loading).is_empty()
      and earliest_finishes(all, now, loading) returns earliest
      and possible_window(all, now, loading) returns window {
    window.has(loading)
      and if window.has(at) {
        every it in all { is_alive_as_advised(it, all, earliest, now, loading, at) }
      }
  }
}

// For a time before the loading, each step is started as early as it may be, and otherwise as late.
spec fn finish_for(
  standing: Standing,
  earliest: Map<Text, Moment>,
  loading: Moment,
  at: Moment,
) -> Moment? {
  if at < loading { earliest.get(standing.step().id) } else { finish_by(standing, loading) }
}

// A marked step can really be finished then, from now on and after those that it follows.
spec fn is_alive_as_advised(
  standing: Standing,
  all: [Standing],
  earliest: Map<Text, Moment>,
  now: Moment,
  loading: Moment,
  at: Moment,
) -> Bool {
  if not needs_doing(standing, now, loading) { return standing.preparation.could_count_at(at) }
  finish = finish_for(standing, earliest, loading, at) else return false
  takes = 1m * standing.step().details.minutes()
  now + takes <= finish
    and useful_after(standing.step(), loading) <= finish <= loading
    and finish <= at < finish + standing.step().details.life.duration()
    and every earlier in all {
      if standing.follows(earlier) and needs_doing(earlier, now, loading) {
        finish_for(earlier, earliest, loading, at) is some(before) and before + takes <= finish
      }
    }
}

// However the marked steps are repeated within their hints, the dryer is only ever ready from now
// on inside the forecast.
pub proof fn forecast_holds_every_outcome(
  planned: [Standing],
  repeated: [Preparation],
  now: Moment,
  loading: Moment,
  at: Moment,
) {
  require repeated.size == planned.size and is_this_era(loading)
  require every i in 0..planned.size {
    repeated[i].step == planned[i].step()
      and (needs_doing(planned[i], now, loading) or repeated[i] == planned[i].preparation)
  }

  claim if now <= at
      and readiness.is_ready_at(repeated, at)
      and earliest_finishes(planned, now, loading) returns earliest
      and possible_window(planned, now, loading) returns window
      and every i in 0..planned.size {
        if needs_doing(planned[i], now, loading) {
          earliest.get(planned[i].step().id) is some(finish)
            and repeated[i].completion is some(done)
            and finish <= done.work.finished_at <= finish_by(planned[i], loading)
        }
      } {
    window.has(at)
  }
}

// Returns the first time from `loading` on by which the outstanding steps could be finished, if
// every chain of them were started now. Waiting for a slow chain can cost a step its life, whose
// chain may be slower yet.
pub fn soonest_loading(standings: [Standing], now: Moment, loading: Moment) -> Moment {
  claim result >= loading and is_reachable(standings, now, result)
  claim every at: Moment {
    if now <= loading <= at < result { not is_reachable(standings, now, at) }
  }

  claim terminates

  spec longest = standings.map(it => it.minutes_from()).max() else 0
  var soonest = loading
  loop {
    decreases max((now + 1m * longest).micros() - soonest.micros(), 0)

    steps = outstanding(standings, now, soonest)
    done = now + 1m * (steps.map(it => it.minutes_from()).max() else 0)
    if done <= soonest { return soonest }
    soonest = done
  }
}

// Returns the soonest loading, if the work can't be finished in time for this one.
pub fn delayed_until(standings: [Standing], now: Moment, loading: Moment) -> Moment? {
  claim if now <= loading { (result is none) == is_reachable(standings, now, loading) }

  soonest = soonest_loading(standings, now, loading)
  if soonest == loading { none } else { soonest }
}

// Whether every step that a loading at that time calls for would be finished by then, and the chain
// after it too.
spec fn is_reachable(standings: [Standing], now: Moment, at: Moment) -> Bool {
  every it in standings {
    if needs_doing(it, now, at) {
      now + 1m * ((it.step().details.minutes_to_do else 0) + it.minutes_after) <= at
    }
  }
}

// Returns the steps that the soonest loading calls for, and that would expire before the steps
// after them were finished. If there are any, no time will do.
pub fn too_short_lived(standings: [Standing], now: Moment, loading: Moment) -> List<Standing> {
  called_for = outstanding(standings, now, soonest_loading(standings, now, loading))
  called_for.filter(it => it.step().details.life.duration() <= 1m * it.minutes_after)
}

// Work that's finished later than this leaves too little time for the steps that follow it.
pub fn finish_by(standing: Standing, loading: Moment) -> Moment {
  loading - 1m * standing.minutes_after
}

// When to start a step. If the earliest time is after the latest, the loading would be delayed.
pub data Start { earliest: Moment, latest: Moment }

// Returns when to start each marked step, by its id. It's empty if no time will do.
pub fn starts(standings: [Standing], now: Moment, loading: Moment) -> Map<Text, Start> {
  if not too_short_lived(standings, now, loading).is_empty() { return Map() }
  finishes = earliest_finishes(standings, now, loading)
  var found = Map<Text, Start>()
  for standing in standings {
    step = standing.step()
    finish = finishes.get(step.id) else continue
    takes = 1m * step.details.minutes()
    found[step.id] = Start {
      earliest: finish - takes,
      latest: finish_by(standing, loading) - takes,
    }
  }

  found
}

// Returns when each marked step would be finished if all were started at their earliest, by its id.
fn earliest_finishes(standings: [Standing], now: Moment, loading: Moment) -> Map<Text, Moment> {
  claim every it in standings {
    if needs_doing(it, now, loading) { result.has(it.step().id) }
  }

  claim if are_linked_soundly(standings) { are_earliest(result, standings, now, loading) }
  claim if are_linked_soundly(standings) and is_in_time(standings, now, loading) {
    leave_time(result, standings, loading)
  }

  var finishes = Map<Text, Moment>()
  ordered = sequence.in_turn(standings)
  for at, standing in ordered {
    invariant every i in 0..at {
      if needs_doing(ordered[i], now, loading) { finishes.has(ordered[i].step().id) }
    }

    invariant if are_linked_soundly(standings) {
      every it in standings {
        every earlier in standings {
          if finishes.has(it.step().id)
              and it.follows(earlier)
              and needs_doing(earlier, now, loading) {
            finishes.has(earlier.step().id)
          }
        }
      }
    }

    invariant every id: Text {
      if finishes.get(id) is some(it) {
        now <= it and any other in standings { other.step().id == id }
      }
    }

    invariant if are_linked_soundly(standings) { are_earliest(finishes, standings, now, loading) }
    invariant if are_linked_soundly(standings) and is_in_time(standings, now, loading) {
      leave_time(finishes, standings, loading)
    }

    if not needs_doing(standing, now, loading) { continue }
    finishes[standing.step().id] = earliest_finish(standing.step(), finishes, now, loading)
  }

  finishes
}

fn earliest_finish(
  step: Step,
  finishes: Map<Text, Moment>,
  now: Moment,
  loading: Moment,
) -> Moment {
  claim if every id: Text {
    if finishes.get(id) is some(it) { now <= it }
  } {
    is_earliest(result, step, finishes, now, loading)
  }

  its_turn = step.details.follows.filter_map(id => finishes.get(id)).max() else now
  max(its_turn + 1m * step.details.minutes(), useful_after(step, loading))
}

// The step is started neither in the past nor before those that it follows are finished, and isn't
// finished before it's useful. It waits for nothing else.
spec fn is_earliest(
  finish: Moment,
  step: Step,
  finishes: Map<Text, Moment>,
  now: Moment,
  loading: Moment,
) -> Bool {
  takes = 1m * step.details.minutes()
  now + takes <= finish
    and useful_after(step, loading) <= finish
    and (every id in step.details.follows {
      if finishes.get(id) is some(earlier) { earlier + takes <= finish }
    })
    and (finish == now + takes
      or finish == useful_after(step, loading)
      or any id in step.details.follows {
        finishes.get(id) is some(earlier) and earlier + takes == finish
      })
}

spec fn are_earliest(
  finishes: Map<Text, Moment>,
  all: [Standing],
  now: Moment,
  loading: Moment,
) -> Bool {
  every it in all {
    if finishes.get(it.step().id) is some(finish) {
      needs_doing(it, now, loading) and is_earliest(finish, it.step(), finishes, now, loading)
    }
  }
}

spec fn leave_time(finishes: Map<Text, Moment>, all: [Standing], loading: Moment) -> Bool {
  every it in all {
    if finishes.get(it.step().id) is some(finish) { finish <= finish_by(it, loading) }
  }
}

// This is so of whatever `sequence.standings` returns for a checklist.
spec fn are_linked_soundly(all: [Standing]) -> Bool {
  every it in all {
    every other in all {
      (other.step().id != it.step().id or other == it)
        and (not other.follows(it) or other.minutes_from() <= it.minutes_after)
    }
  }
}

spec fn is_in_time(all: [Standing], now: Moment, loading: Moment) -> Bool {
  is_this_era(now)
    and is_this_era(loading)
    and is_reachable(all, now, loading)
    and every it in all {
      if needs_doing(it, now, loading) { 1m * it.minutes_after < it.step().details.life.duration() }
    }
}
