// What has to be done, and when, for everything to be valid at a loading that's still to come.
import ./dryer { Step }
import ./preparation { Preparation, Span }

// Whether the step has to be done, or done again. One that only lacks its verification doesn't.
pub fn needs_doing(preparation: Preparation, now: Moment, loading: Moment) -> Bool {
  // Nobody is told to leave a step that would stop the loading.
  claim if not result and preparation.is_verified() { preparation.counts_at(loading) }

  // Nobody is told to repeat one that's good now and would still be good then.
  claim if preparation.counts_at(now) and preparation.counts_at(loading) { not result }

  not (preparation.is_alive_at(now) and preparation.is_alive_at(loading))
}

pub fn outstanding(preparations: [Preparation], now: Moment, loading: Moment) -> List<Preparation> {
  preparations.filter(it => needs_doing(it, now, loading))
}

// Work that's finished at this time or earlier will have expired by the loading.
pub fn useful_after(step: Step, loading: Moment) -> Moment {
  loading - step.details.life.duration()
}

// A repeat that's finished and verified in time counts at the loading if it was finished after the
// advised time, and not otherwise. So that time is neither too early nor later than it need be.
pub proof fn advised_time_is_the_earliest_that_works(repeated: Preparation, loading: Moment) {
  claim if repeated.completion is some(done)
      and repeated.is_verified()
      and done.work.life == repeated.step.details.life
      and is_this_era(loading)
      and done.work.finished_at <= loading {
    repeated.counts_at(loading) == (done.work.finished_at > useful_after(repeated.step, loading))
  }
}

// A Moment's arithmetic stops at about 18,000 years from 1970. This is the years 1970 to 9999.
spec fn is_this_era(at: Moment) -> Bool { 0 <= at.seconds() < 253_402_300_800 }

// Returns the times at which everything can be valid together, if each outstanding step is finished
// between its earliest useful time and the loading. How much of that comes true depends on when.
pub fn possible_window(preparations: [Preparation], now: Moment, loading: Moment) -> Span {
  var window = Span { from: now, until: loading + 9_999 * 24h }
  for preparation in preparations {
    if not needs_doing(preparation, now, loading) and preparation.span() is some(span) {
      window.until = min(window.until, span.until)
    } else {
      window.from = max(window.from, useful_after(preparation.step, loading))
      window.until = min(window.until, loading + preparation.step.details.life.duration())
    }
  }

  window
}

// Returns the first time from `loading` on by which the outstanding steps could be finished, if
// they were all started now. Waiting for a slow step can cost another its life, which may be slower
// yet.
pub fn soonest_loading(preparations: [Preparation], now: Moment, loading: Moment) -> Moment {
  var soonest = loading
  loop {
    steps = outstanding(preparations, now, soonest)
    done = now + 1m * (steps.filter_map(it => it.step.details.minutes_to_do).max() else 0)
    if done <= soonest { return soonest }
    soonest = done
  }
}
