// When all of a dryer's preparations are valid together.
import ./preparation { Preparation, Span }
import ./sequence

// An empty checklist is one that hasn't been written yet, so it's never ready.
pub fn is_ready_at(preparations: [Preparation], at: Moment) -> Bool {
  claim result
    == (preparations.size > 0
      and every it in preparations { it.counts_at(at) }
      and sequence.is_kept(preparations))

  not preparations.is_empty()
    and preparations.all(it => it.status_at(at) is :valid)
    and sequence.is_kept(preparations)
}

// Returns the time that all the lives have in common, whether or not they've been verified yet.
// There's none while any work is out of sequence.
pub fn overlap(preparations: [Preparation]) -> Span? {
  claim if result is some(common) { common.from < common.until }
  claim every at: Moment {
    (result is some(common) and common.has(at))
      == (preparations.size > 0
        and every it in preparations { it.is_alive_at(at) }
        and sequence.is_kept(preparations))
  }

  var common = try (try preparations.first()).span()
  for preparation in preparations {
    span = try preparation.span()
    common = Span { from: max(common.from, span.from), until: min(common.until, span.until) }
  }

  if common.from < common.until and sequence.is_kept(preparations) { common } else { none }
}

// The window that the page draws never promises a loading that the server would refuse, and never
// hides one that it would take.
pub proof fn window_is_when_loading_is_allowed(preparations: [Preparation], at: Moment) {
  claim is_ready_at(preparations, at)
    == (overlap(preparations) is some(window)
      and window.has(at)
      and every it in preparations { it.is_verified() })
}
