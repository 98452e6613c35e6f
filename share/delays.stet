// How soon the marked steps can be finished, and whether they last long enough to be any use.
import ./advice { needs_doing, outstanding }
import ./sequence { Standing }

// Returns the first time from `loading` on by which the outstanding steps could be finished, if
// every chain of them were started now. Waiting for a slow chain can cost a step its life, whose
// chain may be slower yet.
pub fn soonest_loading(standings: [Standing], now: Moment, loading: Moment) -> Moment {
  claim result >= loading and work_fits_before(standings, now, result)
  claim every at: Moment {
    if now <= loading <= at < result { not work_fits_before(standings, now, at) }
  }

  claim if now <= loading {
    (result == loading) == work_fits_before(standings, now, loading)
  }

  claim terminates

  spec longest = standings.map(it => it.minutes_from()).max() else 0
  var soonest = loading
  loop {
    decreases max((now + 1m * longest).micros() - soonest.micros(), 0)

    steps = outstanding(standings, now, soonest)
    done = now + 1m * (steps.map(it => it.minutes_from()).max() else 0)
    if done <= soonest { return soonest }
    soonest = done
  }
}

// Returns the steps that a loading at that time calls for, and that would expire before the steps
// after them were finished.
pub fn too_short_lived(standings: [Standing], now: Moment, at: Moment) -> List<Standing> {
  claim result.is_empty() == lives_outlast_chains(standings, now, at)

  called_for = outstanding(standings, now, at)
  called_for.filter(it => it.step().details.life.duration() <= 1m * it.minutes_after)
}

// Whether every step that a loading at that time calls for would be finished by then, and the chain
// after it too. This goes by how long steps take, and not by how long they last.
pub spec fn work_fits_before(standings: [Standing], now: Moment, at: Moment) -> Bool {
  every it in standings {
    if needs_doing(it, now, at) {
      now + 1m * ((it.step().details.minutes_to_do else 0) + it.minutes_after) <= at
    }
  }
}

// Whether every such step would still be alive once the chain after it was finished.
pub spec fn lives_outlast_chains(standings: [Standing], now: Moment, at: Moment) -> Bool {
  every it in standings {
    if needs_doing(it, now, at) { 1m * it.minutes_after < it.step().details.life.duration() }
  }
}
