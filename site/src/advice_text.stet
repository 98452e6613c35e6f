// Puts the advice about one step into words.
import locale
import ../../share/advice
import ../../share/dryer { Step }
import ../../share/schedule { Start }
import ../../share/sequence { Standing }
import ./times { length, when }

pub view StepAdvice(
  standing: Standing,
  standings: List<Standing>,
  start: Start?,
  now: Moment,
  loading: Moment,
) {
  <p class="advice">
    if advice.needs_doing(standing, now, loading) {
      <strong>{instruction(standings, standing, now, loading)}</strong>
      if starting_hint(standing.step(), start, now, loading) is some(hint) { <small>{hint}</small> }
    } else if standing.preparation.span() is some(span) and loading > now {
      <span class="muted">"Outlasts loading by {length(span.until - loading)}"</span>
    }
  </p>
}

pub fn instruction(
  standings: [Standing],
  standing: Standing,
  now: Moment,
  loading: Moment,
) -> Text {
  verb = if standing.preparation.completion is none { "To do" } else { "Repeat" }
  useful = advice.useful_after(standing.step(), loading)
  awaited = advice.awaited(standings, standing, now, loading)
  match (awaited.is_empty(), now > useful) {
    (true, true) => "{verb}: any time from now"
    (true, false) => "{verb}: finish after {when(useful, now)}"
    (false, true) => "{verb}: after {names(awaited)}"
    (false, false) => "{verb}: after {names(awaited)}, and finish after {when(useful, now)}"
  }
}

// The app doesn't know whether a step is already under way, so this is only a hint.
fn starting_hint(step: Step, start: Start?, now: Moment, loading: Moment) -> Text? {
  takes = 1m * (try step.details.minutes_to_do)
  Start { earliest, latest } = try start
  if loading - takes < now {
    return "Takes {length(takes)}, so starting now would delay loading"
  }

  if earliest > latest {
    return "Takes {length(takes)}, so doing the linked steps in turn would delay loading"
  }

  if earliest == now and now + takes > advice.useful_after(step, loading) {
    return "Start by {when(latest, now)}"
  }

  "Start between {when(earliest, now)} and {when(latest, now)}"
}

pub fn why_no_time_will_do(too_short_lived: [Standing]) -> Text {
  too_short_lived
    .map(it => "{it.step().details.name} doesn't last long enough for the steps that follow it.")
    .join(" ")
}

pub fn names(standings: [Standing]) -> Text {
  locale.list(standings.map(it => Text(it.step().details.name)))
}
