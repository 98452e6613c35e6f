// The chart's first row, which shows when everything is valid together, or can be.
import ../../share/advice
import ../../share/delays
import ../../share/forecast
import ../../share/preparation { Preparation, Span }
import ../../share/readiness
import ../../share/sequence
import ./advice_text
import ./timeline { Bar, Frame, Track }
import ./times { length, when }

pub view TogetherRow(preparations: List<Preparation>, frame: Frame) {
  <div class="step together-row">
    <div class="step-name"><h3>"All together"</h3></div>
    <div class="step-middle">
      <TogetherTrack preparations={preparations} frame={frame}/>
      <TogetherCaption preparations={preparations} frame={frame}/>
    </div>
    <div class="step-next">
      if frame.loading is some(at) {
        <p class="advice margin">{margin(preparations, frame.now, at)}</p>
      }
    </div>
  </div>
}

pub view TogetherTrack(preparations: List<Preparation>, frame: Frame) {
  <Track frame={frame}>
    if forecast(preparations, frame) is some(window) {
      <Bar axis={frame.axis} span={window} class="possible"/>
    }
    if open_window(preparations, frame.now) is some(window) {
      is_verified = readiness.is_ready_at(preparations, frame.now)
      <Bar axis={frame.axis} span={window} class="together" class.unverified={not is_verified}/>
    }
  </Track>
}

pub view TogetherCaption(preparations: List<Preparation>, frame: Frame) {
  now = frame.now

  <p class="signatures">
    if open_window(preparations, now) is some(window) {
      <span>
        "Valid together until {when(window.until, now)}"
        if not readiness.is_ready_at(preparations, now) { ", once verified" }
      </span>
    }
    if forecast(preparations, frame) is some(window) {
      from = if window.from == now { "now" } else { when(window.from, now) }
      <span>
        "Possible between {from} and {when(window.until, now)}, if steps are done as advised"
      </span>
    } else if frame.loading is some(at)
        and advice_text.why_no_time_will_do(sequence.standings(preparations), now, at)
          is some(reason) {
      <span class="warning">{reason}</span>
    } else if frame.loading is some(at)
        and delays.delayed_until(sequence.standings(preparations), now, at) is some(soonest) {
      <span class="warning">"Not before {when(soonest, now)}, unless the work is under way"</span>
    } else if open_window(preparations, now) is none {
      <span>"The steps aren't valid together now"</span>
    }
  </p>
}

fn open_window(preparations: [Preparation], now: Moment) -> Span? {
  window = try readiness.overlap(preparations)
  if window.has(now) { window } else { none }
}

// There's only something to forecast if there's work to do for a planned loading, and time for it.
fn forecast(preparations: [Preparation], frame: Frame) -> Span? {
  loading = try frame.loading
  standings = sequence.standings(preparations)
  if advice.outstanding(standings, frame.now, loading).is_empty() { return none }
  if not delays.too_short_lived(standings, frame.now, loading).is_empty() { return none }
  if delays.delayed_until(standings, frame.now, loading) is not none { return none }
  forecast.possible_window(standings, frame.now, loading)
}

fn margin(preparations: [Preparation], now: Moment, loading: Moment) -> Text {
  if open_window(preparations, now) is some(window) and window.has(loading) {
    return "{length(window.until - loading)} to spare at loading"
  }

  count = advice.outstanding(sequence.standings(preparations), now, loading).size
  "{count.with_noun("step", "steps")} to finish before loading"
}
