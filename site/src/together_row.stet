// The chart's first row, which shows when everything is valid together, or can be.
import ../../share/advice
import ../../share/outlook { Outlook }
import ../../share/preparation { Preparation, Span }
import ../../share/readiness
import ../../share/sequence { Standing }
import ./advice_text { why_no_time_will_do }
import ./timeline { Bar, Frame, Track }
import ./times { length, when }

// There's no outlook while nothing is planned.
pub view TogetherRow(
  preparations: List<Preparation>,
  standings: List<Standing>,
  outlook: Outlook?,
  frame: Frame,
) {
  <div class="step together-row">
    <div class="step-name"><h3>"All together"</h3></div>
    <div class="step-middle">
      <TogetherTrack preparations={preparations} outlook={outlook} frame={frame}/>
      <TogetherCaption preparations={preparations} outlook={outlook} frame={frame}/>
    </div>
    <div class="step-next">
      if frame.loading is some(at) {
        <p class="advice margin">{margin(preparations, standings, frame.now, at)}</p>
      }
    </div>
  </div>
}

pub view TogetherTrack(preparations: List<Preparation>, outlook: Outlook?, frame: Frame) {
  <Track frame={frame}>
    if outlook is some(:in_time(window)) {
      <Bar axis={frame.axis} span={window} class="possible"/>
    }
    if open_window(preparations, frame.now) is some(window) {
      is_verified = readiness.is_ready_at(preparations, frame.now)
      <Bar axis={frame.axis} span={window} class="together" class.unverified={not is_verified}/>
    }
  </Track>
}

pub view TogetherCaption(preparations: List<Preparation>, outlook: Outlook?, frame: Frame) {
  now = frame.now

  <p class="signatures">
    if open_window(preparations, now) is some(window) {
      <span>
        "Valid together until {when(window.until, now)}"
        if not readiness.is_ready_at(preparations, now) { ", once verified" }
      </span>
    }
    match outlook {
      some(:in_time(window)) => {
        from = if window.from == now { "now" } else { when(window.from, now) }
        <span>
          "Possible between {from} and {when(window.until, now)}, if steps are done as advised"
        </span>
      }
      some(:too_late(soonest)) => <span class="warning">
        "Not before {when(soonest, now)}, unless the work is under way"
      </span>
      some(:hopeless(steps)) => <span class="warning">{why_no_time_will_do(steps)}</span>
      some(:nothing_to_do) | none => if open_window(preparations, now) is none {
        <span>"The steps aren't valid together now"</span>
      }
    }
  </p>
}

fn open_window(preparations: [Preparation], now: Moment) -> Span? {
  window = try readiness.overlap(preparations)
  if window.has(now) { window } else { none }
}

fn margin(
  preparations: [Preparation],
  standings: [Standing],
  now: Moment,
  loading: Moment,
) -> Text {
  if open_window(preparations, now) is some(window) and window.has(loading) {
    return "{length(window.until - loading)} to spare at loading"
  }

  count = advice.outstanding(standings, now, loading).size
  "{count.with_noun("step", "steps")} to finish before loading"
}
