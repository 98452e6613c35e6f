// When everything can be valid together, if the marked steps are done as advised.
import ./advice { is_this_era, needs_doing }
import ./dryer { longest_life }
import ./preparation { Preparation, Span }
import ./readiness
import ./schedule { earliest_finishes, finish_by }
import ./sequence { Standing }

// Returns the times at which everything can be valid together, if each marked step is started
// within its hint. How much of that comes true depends on when.
pub fn possible_window(standings: [Standing], now: Moment, loading: Moment) -> Span {
  claim if is_this_era(loading)
      and standings.size > 0
      and earliest_finishes(standings, now, loading) returns earliest {
    every at: Moment {
      result.has(at)
        == (now <= at and every it in standings { can_be_valid(it, earliest, now, loading, at) })
    }
  }

  finishes = earliest_finishes(standings, now, loading)

  // Nothing that's finished by the loading can outlast this, so the steps alone decide the end.
  var window = Span { from: now, until: loading + longest_life }
  for done, standing in standings {
    invariant if is_this_era(loading) {
      every at: Moment {
        window.has(at)
          == (now <= at < loading + longest_life
            and every i in 0..done { can_be_valid(standings[i], finishes, now, loading, at) })
      }
    }

    step = standing.step()
    if not needs_doing(standing, now, loading) and standing.preparation.span() is some(span) {
      window.until = min(window.until, span.until)
    } else {
      window.from = max(window.from, finishes.get(step.id) else panic("it's marked"))
      window.until = min(window.until, finish_by(standing, loading) + step.details.life.duration())
    }
  }

  window
}

// A repeat is valid soonest if it's started at its earliest start, and longest if it's finished as
// late as the chain after it allows.
spec fn can_be_valid(
  standing: Standing,
  earliest: Map<Text, Moment>,
  now: Moment,
  loading: Moment,
  at: Moment,
) -> Bool {
  if not needs_doing(standing, now, loading) { return standing.preparation.could_count_at(at) }
  earliest.get(standing.step().id) is some(finish)
    and finish
      <= at
      < loading - 1m * standing.minutes_after + standing.step().details.life.duration()
}

// However the marked steps are repeated within their hints, the dryer is only ever ready from now
// on inside the forecast.
pub proof fn forecast_holds_every_outcome(
  planned: [Standing],
  repeated: [Preparation],
  now: Moment,
  loading: Moment,
  at: Moment,
) {
  require repeated.size == planned.size and is_this_era(loading)
  require every i in 0..planned.size {
    repeated[i].step == planned[i].step()
      and (needs_doing(planned[i], now, loading) or repeated[i] == planned[i].preparation)
  }

  claim if now <= at
      and readiness.is_ready_at(repeated, at)
      and earliest_finishes(planned, now, loading) returns earliest
      and possible_window(planned, now, loading) returns window
      and every i in 0..planned.size {
        if needs_doing(planned[i], now, loading) {
          earliest.get(planned[i].step().id) is some(finish)
            and repeated[i].completion is some(done)
            and finish <= done.work.finished_at <= finish_by(planned[i], loading)
        }
      } {
    window.has(at)
  }
}
