// The parts that forms share.
import editing { Draft }
import widgets/dialog
import ./times { clock_reading }

// An input and its label. If what's typed is refused, Stet puts the reason after the label, inside
// the div.
pub view Field(label: Str, hint: Str = "", ...input) {
  <div>
    <label>{label} <input .../></label>
    if not hint.is_empty() { <small class="muted">{hint}</small> }
  </div>
}

// The field shows no seconds, and reads the hour that comes twice as the first. So when it's
// changed back to show one of the `originals`, that's put back exactly.
pub view TimeField(label: Str, edit at: Draft<Moment>, originals: List<Moment>) {
  fn keep_original() {
    typed = clock_reading(@at.value() else return)
    if originals.first_where(it => clock_reading(it) == typed) is some(original) {
      @at.set(original)
    }
  }

  <Field label={label} value={edit @at} type="datetime-local" required on.change={keep_original()}/>
}

pub view FormDialog(title: Str, on.close, children: view()) {
  <dialog.Dialog class="form-dialog" aria-label={title} on.close={on.close()}>
    <h2>{title}</h2>
    children()
  </dialog.Dialog>
}

pub view Buttons(accept: Str, is_destructive: Bool = false, on.cancel) {
  <footer>
    <button type="button" on.click={on.cancel()}>"Cancel"</button>
    <button class={if is_destructive { "danger" } else { "primary" }}>
      {accept}
    </button>
  </footer>
}
