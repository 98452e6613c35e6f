// Puts the advice about one step into words.
import locale
import ../../share/advice
import ../../share/dryer { Step }
import ../../share/preparation { Preparation }
import ./times { length, when }

pub view StepAdvice(preparation: Preparation, now: Moment, loading: Moment) {
  <p class="advice">
    if advice.needs_doing(preparation, now, loading) {
      <strong>{instruction(preparation, now, loading)}</strong>
      if starting_hint(preparation.step, now, loading) is some(hint) { <small>{hint}</small> }
    } else if preparation.span() is some(span) and loading > now {
      <span class="muted">"Outlasts loading by {length(span.until - loading)}"</span>
    }
  </p>
}

pub fn instruction(preparation: Preparation, now: Moment, loading: Moment) -> Text {
  verb = if preparation.completion is none { "To do" } else { "Repeat" }
  useful = advice.useful_after(preparation.step, loading)
  if now > useful {
    "{verb}: any time from now"
  } else {
    "{verb}: finish after {when(useful, now)}"
  }
}

// The app doesn't know whether a step is already under way, so this is only a hint.
fn starting_hint(step: Step, now: Moment, loading: Moment) -> Text? {
  takes = 1m * (try step.details.minutes_to_do)
  (earliest, latest) = (advice.useful_after(step, loading) - takes, loading - takes)
  if latest < now {
    return "Takes {length(takes)}, so starting now would delay loading"
  }

  if earliest < now { return "Start by {when(latest, now)}" }
  "Start between {when(earliest, now)} and {when(latest, now)}"
}

pub fn names(preparations: [Preparation]) -> Text {
  locale.list(preparations.map(it => Text(it.step.details.name)))
}
