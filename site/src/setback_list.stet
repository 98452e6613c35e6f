// Rejections and removals, in the same words wherever they're shown.
import locale
import ../../share/setback { Setback }

// It's a plain list, so that all of it is always drawn and printed.
pub view SetbackList(setbacks: List<Setback>) {
  if setbacks.is_empty() {
    <p>"None"</p>
  } else {
    <ol class="setbacks">
      for setback in setbacks { <SetbackItem setback={setback}/> }
    </ol>
  }
}

view SetbackItem(setback: Setback) {
  live signed = "{setback.signed.name}, {locale.date_time(setback.signed.at)}"

  <li>
    match setback.kind {
      :rejection(work, reason, _) => {
        <p><strong>{setback.step}</strong>" was rejected by {@signed}: "<q>{reason}</q></p>
        <small>"Done by {work.signed.name}, finished {locale.date_time(work.finished_at)}"</small>
      }
      :removal => <p><strong>{setback.step}</strong>" was removed by {@signed}"</p>
      :unlinking(followed) => <p>
        "{setback.signed.name} stopped "
        <strong>{setback.step}</strong>
        " having to follow {locale.list(followed)}, {locale.date_time(setback.signed.at)}"
      </p>
    }
  </li>
}
