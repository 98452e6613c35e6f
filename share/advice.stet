// Which steps are marked to be done for a coming loading, and from when that's useful. The rest of
// the advice builds on this, in the order delays.stet, schedule.stet, forecast.stet and
// outlook.stet.
import ./dryer { Step }
import ./preparation { Completion, Preparation, Signature }
import ./readiness
import ./sequence { Standing }

// Whether the step has to be done, or done again. One that only lacks its verification doesn't.
pub fn needs_doing(standing: Standing, now: Moment, loading: Moment) -> Bool {
  // Nobody is told to leave a step that would stop the loading.
  claim if not result and standing.preparation.is_verified() {
    standing.preparation.counts_at(loading) and standing.is_in_sequence()
  }

  not (standing.holds_at(now) and standing.holds_at(loading))
}

// A step is marked for these reasons and no other.
pub proof fn marks_have_their_reasons(preparations: [Preparation], now: Moment, loading: Moment) {
  require sequence.have_distinct_ids(preparations)

  claim if sequence.standings(preparations) returns all {
    every it in all {
      needs_doing(it, now, loading)
        == (not (it.preparation.could_count_at(now) and it.preparation.could_count_at(loading))
          or not it.is_in_sequence()
          or any earlier in all { it.follows(earlier) and needs_doing(earlier, now, loading) })
    }
  }
}

// A step that's neither marked nor verified needs only a colleague's signature. Any of them may
// give it at any time up to the loading, and the step then counts.
pub proof fn verifying_is_enough(
  standing: Standing,
  now: Moment,
  loading: Moment,
  verifier: Signature,
) {
  claim if not needs_doing(standing, now, loading) and not standing.preparation.is_verified() {
    standing.preparation.completion is some(done)
      and if verifier.user_id != done.work.signed.user_id and now <= verifier.at <= loading {
        standing.awaits_verification_by(verifier.user_id, verifier.at)
          and Preparation {
            ..standing.preparation,
            completion: Completion { ..done, review: :verified(verifier) },
          }.counts_at(loading)
      }
  }
}

pub fn outstanding(standings: [Standing], now: Moment, loading: Moment) -> List<Standing> {
  claim every it in standings { result.has(it) == needs_doing(it, now, loading) }
  claim every it in result { standings.has(it) }

  standings.filter(it => needs_doing(it, now, loading))
}

// Returns the marked steps that this one directly follows.
pub fn awaited(
  standings: [Standing],
  standing: Standing,
  now: Moment,
  loading: Moment,
) -> List<Standing> {
  outstanding(sequence.followed(standings, standing), now, loading)
}

// Work that's finished at this time or earlier will have expired by the loading.
pub fn useful_after(step: Step, loading: Moment) -> Moment {
  loading - step.details.life.duration()
}

// A repeat that's finished and verified in time counts at the loading if it was finished after the
// advised time, and not otherwise. So that time is neither too early nor later than it need be.
pub proof fn advised_time_is_the_earliest_that_works(repeated: Preparation, loading: Moment) {
  claim if repeated.completion is some(done)
      and repeated.is_verified()
      and done.work.life == repeated.step.details.life
      and is_this_era(loading)
      and done.work.finished_at <= loading {
    repeated.counts_at(loading) == (done.work.finished_at > useful_after(repeated.step, loading))
  }
}

// Once the marked steps are done in sequence and as advised, and everything is verified, the dryer
// is ready at the loading. So no repeat that's advised spoils a step that isn't marked.
pub proof fn following_the_advice_is_enough(
  planned: [Preparation],
  done: [Preparation],
  now: Moment,
  loading: Moment,
) {
  require done.size == planned.size > 0
    and sequence.have_distinct_ids(planned)
    and is_this_era(loading)
  require every i in 0..done.size { done[i].step == planned[i].step and done[i].is_verified() }

  claim if sequence.standings(planned) returns all {
    if every i in 0..done.size { follows_advice(all[i], done[i], done, now, loading) } {
      readiness.is_ready_at(done, loading)
    }
  }

  if sequence.standings(planned) returns all
      and every i in 0..done.size { follows_advice(all[i], done[i], done, now, loading) } {
    // Each step lasts until the loading.
    prove every i in 0..done.size { done[i].counts_at(loading) }

    // An unmarked step only follows unmarked ones, whose work hasn't changed.
    prove every i in 0..done.size {
      needs_doing(all[i], now, loading) or every id in done[i].step.details.follows {
        any j in 0..done.size {
          done[j].step.id == id and done[j].was_finished_before(done[i])
        }
      }
    }
  }
}

// A step that isn't marked keeps its work. A marked one is finished between its advised time and
// the loading, and later than those that it follows.
spec fn follows_advice(
  planned: Standing,
  done: Preparation,
  all_done: [Preparation],
  now: Moment,
  loading: Moment,
) -> Bool {
  work = done.completion?.work else return false
  if not needs_doing(planned, now, loading) { return planned.preparation.completion?.work == work }
  work.life == done.step.details.life
    and useful_after(done.step, loading) < work.finished_at <= loading
    and every id in done.step.details.follows {
      any earlier in all_done { earlier.step.id == id and earlier.was_finished_before(done) }
    }
}

// With no links, a step's status and its mark go by its own work, and no chain comes after it.
pub proof fn unlinked_steps_stand_alone(preparations: [Preparation], now: Moment, loading: Moment) {
  require sequence.have_distinct_ids(preparations)
  require every it in preparations { it.step.details.follows.is_empty() }

  claim sequence.is_kept(preparations)
  claim if sequence.standings(preparations) returns all {
    every it in all {
      it.status_at(now) == it.preparation.status_at(now)
        and it.minutes_after == 0
        and needs_doing(it, now, loading)
          == not (it.preparation.could_count_at(now) and it.preparation.could_count_at(loading))
    }
  }
}

// A Moment's arithmetic stops at about 18,000 years from 1970. This is the years 1970 to 9999.
pub spec fn is_this_era(at: Moment) -> Bool { 0 <= at.seconds() < 253_402_300_800 }
