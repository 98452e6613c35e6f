// What has to be done, and when, for everything to be valid at a loading that's still to come.
import ./dryer { Step }
import ./preparation { Completion, Preparation, Signature, Span }
import ./readiness

// Whether the step has to be done, or done again. One that only lacks its verification doesn't.
pub fn needs_doing(preparation: Preparation, now: Moment, loading: Moment) -> Bool {
  claim result == not (preparation.could_count_at(now) and preparation.could_count_at(loading))

  // Nobody is told to leave a step that would stop the loading.
  claim if not result and preparation.is_verified() { preparation.counts_at(loading) }

  // Nobody is told to repeat one that's good now and would still be good then.
  claim if preparation.counts_at(now) and preparation.counts_at(loading) { not result }

  not (preparation.is_alive_at(now) and preparation.is_alive_at(loading))
}

// A step that's neither marked nor verified needs only a colleague's signature. Any of them may
// give it at any time up to the loading, and the step then counts.
pub proof fn verifying_is_enough(
  preparation: Preparation,
  now: Moment,
  loading: Moment,
  verifier: Signature,
) {
  claim if not needs_doing(preparation, now, loading) and not preparation.is_verified() {
    preparation.completion is some(done)
      and if verifier.user_id != done.work.signed.user_id and now <= verifier.at <= loading {
        preparation.awaits_verification_by(verifier.user_id, verifier.at)
          and Preparation {
            ..preparation,
            completion: Completion { ..done, review: :verified(verifier) },
          }.counts_at(loading)
      }
  }
}

pub fn outstanding(preparations: [Preparation], now: Moment, loading: Moment) -> List<Preparation> {
  claim every it in preparations { result.has(it) == needs_doing(it, now, loading) }
  claim every it in result { preparations.has(it) }

  preparations.filter(it => needs_doing(it, now, loading))
}

// Work that's finished at this time or earlier will have expired by the loading.
pub fn useful_after(step: Step, loading: Moment) -> Moment {
  loading - step.details.life.duration()
}

// A repeat that's finished and verified in time counts at the loading if it was finished after the
// advised time, and not otherwise. So that time is neither too early nor later than it need be.
pub proof fn advised_time_is_the_earliest_that_works(repeated: Preparation, loading: Moment) {
  claim if repeated.completion is some(done)
      and repeated.is_verified()
      and done.work.life == repeated.step.details.life
      and is_this_era(loading)
      and done.work.finished_at <= loading {
    repeated.counts_at(loading) == (done.work.finished_at > useful_after(repeated.step, loading))
  }
}

// A Moment's arithmetic stops at about 18,000 years from 1970. This is the years 1970 to 9999.
spec fn is_this_era(at: Moment) -> Bool { 0 <= at.seconds() < 253_402_300_800 }

// Returns the times at which everything can be valid together, if each outstanding step is finished
// between its earliest useful time and the loading. How much of that comes true depends on when.
pub fn possible_window(preparations: [Preparation], now: Moment, loading: Moment) -> Span {
  claim if now <= loading and is_this_era(now) and is_this_era(loading) and preparations.size > 0 {
    every at: Moment {
      result.has(at)
        == (now <= at and every it in preparations { can_be_valid(it, now, loading, at) })
    }
  }

  // The forecast never leaves out the loading that it's for.
  claim if now <= loading and is_this_era(now) and is_this_era(loading) { result.has(loading) }

  var window = Span { from: now, until: loading + 9_999 * 24h }
  for preparation in preparations {
    if not needs_doing(preparation, now, loading) and preparation.span() is some(span) {
      window.until = min(window.until, span.until)
    } else {
      window.from = max(window.from, useful_after(preparation.step, loading))
      window.until = min(window.until, loading + preparation.step.details.life.duration())
    }
  }

  window
}

// A repeat is valid soonest if it's finished at its earliest useful time, and longest if it's
// finished at the loading.
spec fn can_be_valid(preparation: Preparation, now: Moment, loading: Moment, at: Moment) -> Bool {
  if not needs_doing(preparation, now, loading) { return preparation.could_count_at(at) }
  life = preparation.step.details.life.duration()
  loading - life <= at < loading + life
}

// However the outstanding steps are repeated, if the dryer is then ready for the loading, it's only
// ever ready from now on inside the forecast.
pub proof fn forecast_holds_every_outcome(
  planned: [Preparation],
  repeated: [Preparation],
  now: Moment,
  loading: Moment,
  at: Moment,
) {
  require repeated.size == planned.size
    and now <= loading
    and is_this_era(now)
    and is_this_era(loading)
  require every i in 0..planned.size {
    repeated[i].step == planned[i].step
      and (needs_doing(planned[i], now, loading) or repeated[i] == planned[i])
  }

  claim if now <= at
      and readiness.is_ready_at(repeated, loading)
      and readiness.is_ready_at(repeated, at) {
    possible_window(planned, now, loading).has(at)
  }
}

// Returns the first time from `loading` on by which the outstanding steps could be finished, if
// they were all started now. Waiting for a slow step can cost another its life, which may be slower
// yet.
pub fn soonest_loading(preparations: [Preparation], now: Moment, loading: Moment) -> Moment {
  claim result >= loading and is_reachable(preparations, now, result)
  claim every at: Moment {
    if now <= loading <= at < result { not is_reachable(preparations, now, at) }
  }

  claim terminates

  var soonest = loading
  loop {
    decreases max(now.micros() + 9_999 * 60_000_000 - soonest.micros(), 0)

    steps = outstanding(preparations, now, soonest)
    done = now + 1m * (steps.filter_map(it => it.step.details.minutes_to_do).max() else 0)
    if done <= soonest { return soonest }
    soonest = done
  }
}

// Whether every step that a loading at that time calls for would be finished by then.
spec fn is_reachable(preparations: [Preparation], now: Moment, at: Moment) -> Bool {
  every it in preparations {
    if needs_doing(it, now, at) and it.step.details.minutes_to_do is some(minutes) {
      now + 1m * minutes <= at
    }
  }
}
