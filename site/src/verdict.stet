// Whether a dryer can be loaded right now, and if not, what it's waiting for.
import icons { Icon }
import locale
import ../../share/preparation { Preparation }
import ../../share/readiness
import ../../share/sequence
import ./advice_text { names }
import ./times { when }

pub view Verdict(preparations: List<Preparation>, planned: Moment?, now: Moment, children: view()) {
  live is_ready = readiness.is_ready_at(preparations, now)

  <section class="card verdict" class.ready={@is_ready}>
    <Icon name={if @is_ready { icons.circle_check_big } else { icons.hourglass }}/>
    <div>
      <h2>
        if @is_ready { "Ready to load" } else { "Not ready to load" }
      </h2>
      <p>{explanation(preparations, now)}</p>
      if @is_ready
          and planned is some(at)
          and at > now
          and not readiness.is_ready_at(preparations, at) {
        <p class="warning">"That isn't long enough for the planned time."</p>
      }
    </div>
    children()
  </section>
}

pub fn explanation(preparations: [Preparation], now: Moment) -> Text {
  if preparations.is_empty() { return "There's no checklist yet." }
  standings = sequence.standings(preparations)
  if readiness.is_ready_at(preparations, now) and readiness.overlap(preparations) is some(window) {
    first = standings.filter(it => it.preparation.span()?.until == window.until)
    expire = if first.size == 1 { "expires" } else { "expire" }
    return "Everything is valid together until {when(window.until, now)}, when {names(first)} {expire}."
  }

  statuses = standings.map(it => it.status_at(now))
  counts = [
    (statuses.count(it => it is :not_done), "to do"),
    (statuses.count(it => it is :expired | :rejected | :misdated | :out_of_sequence), "to repeat"),
    (statuses.count(it => it is :unverified), "to verify"),
  ]

  waiting = counts.filter(((count, _)) => count > 0).map(((count, what)) => "{count} {what}")
  valid = statuses.count(it => it is :valid)
  "{valid} of {preparations.size} valid now, with {locale.list(waiting)}."
}
