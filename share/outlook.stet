// Whether the work for a loading is in time, too late or hopeless. This is decided here alone, and
// the page only puts the answer into words and bars.
import ./advice { is_this_era, needs_doing, outstanding, useful_after }
import ./delays { lives_outlast_chains, soonest_loading, too_short_lived, work_fits_before }
import ./forecast { possible_window }
import ./preparation { Preparation, Span }
import ./schedule { Start, earliest_finishes, finish_by }
import ./sequence { Standing }

pub type Outlook =
  | nothing_to_do
  | in_time(forecast: Span)
  | too_late(soonest: Moment)
  | hopeless(too_short_lived: List<Standing>)  // No later loading would help.

pub fn outlook_for(standings: [Standing], now: Moment, loading: Moment) -> Outlook {
  claim if now <= loading {
    (result is :in_time(_) | :nothing_to_do)
      == (work_fits_before(standings, now, loading)
        and lives_outlast_chains(standings, now, loading))
  }

  claim if result is :too_late(soonest) and soonest_loading(standings, now, loading) returns first {
    soonest == first and soonest > loading
  }

  soonest = soonest_loading(standings, now, loading)
  short_lived = too_short_lived(standings, now, soonest)
  if not short_lived.is_empty() { return :hopeless(short_lived) }
  if soonest != loading { return :too_late(soonest) }
  if outstanding(standings, now, loading).is_empty() { return :nothing_to_do }
  :in_time(possible_window(standings, now, loading))
}

// Returns when to start each marked step, by its id. There are no hints if no time will do.
pub fn Outlook.starts(
  self,
  standings: [Standing],
  now: Moment,
  loading: Moment,
) -> Map<Text, Start> {
  if self is :hopeless(_) { Map() } else { schedule.starts(standings, now, loading) }
}

// Whenever the forecast is shown, it includes the loading, and following the advice can give any
// time in it. That's so of the window that isn't shown because there's nothing to do, too.
pub proof fn forecast_promises_only_what_the_advice_gives(
  preparations: [Preparation],
  now: Moment,
  loading: Moment,
  at: Moment,
) {
  require preparations.size > 0 and sequence.have_distinct_ids(preparations)
  require now <= loading and is_this_era(now) and is_this_era(loading)

  claim if sequence.standings(preparations) returns all
      and outlook_for(all, now, loading) returns outlook
      and outlook is :in_time(_) | :nothing_to_do
      and earliest_finishes(all, now, loading) returns earliest
      and possible_window(all, now, loading) returns window {
    (outlook is :nothing_to_do or outlook == :in_time(window))
      and window.has(loading)
      and if window.has(at) {
        every it in all { is_alive_as_advised(it, all, earliest, now, loading, at) }
      }
  }
}

// For a time before the loading, each step is started as early as it may be, and otherwise as late.
spec fn finish_for(
  standing: Standing,
  earliest: Map<Text, Moment>,
  loading: Moment,
  at: Moment,
) -> Moment? {
  if at < loading { earliest.get(standing.step().id) } else { finish_by(standing, loading) }
}

// A marked step can really be finished then, from now on and after those that it follows.
spec fn is_alive_as_advised(
  standing: Standing,
  all: [Standing],
  earliest: Map<Text, Moment>,
  now: Moment,
  loading: Moment,
  at: Moment,
) -> Bool {
  if not needs_doing(standing, now, loading) { return standing.preparation.could_count_at(at) }
  finish = finish_for(standing, earliest, loading, at) else return false
  takes = 1m * standing.step().details.minutes()
  now + takes <= finish
    and useful_after(standing.step(), loading) <= finish <= loading
    and finish <= at < finish + standing.step().details.life.duration()
    and every earlier in all {
      if standing.follows(earlier) and needs_doing(earlier, now, loading) {
        finish_for(earlier, earliest, loading, at) is some(before) and before + takes <= finish
      }
    }
}
