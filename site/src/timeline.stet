// Draws lives against the present and the loading. The words beside each drawing say all that it
// shows, so screen readers skip it.
import locale
import time
import ../../share/advice
import ../../share/preparation { Span }
import ../../share/schedule
import ../../share/sequence { Standing }
import ./axis { Axis }

// What all the rows of one chart are drawn against. `loading` is none if nothing is planned.
pub data Frame { axis: Axis, now: Moment, loading: Moment? }

pub fn frame_for(now: Moment, loading: Moment?) -> Frame {
  Frame { axis: axis.around(now, loading else now + 12h), now, loading }
}

pub view Track(frame: Frame, children: view()) {
  <div class="track" aria-hidden="true">
    children()
    <div class="past" style.width="{frame.axis.percent(frame.now)}%"></div>
    if frame.loading is some(at) {
      <div class="loading-line" style.left="{frame.axis.percent(at)}%"></div>
    }
  </div>
}

pub view Bar(axis: Axis, span: Span, ...div) {
  if axis.shows(span) {
    (left, right) = (axis.percent(span.from), axis.percent(span.until))
    <div
      class="bar"
      class.runs-on={span.until > axis.until()}
      style.left="{left}%"
      style.width="{(right - left).round_to(2)}%"
      ...
    ></div>
  }
}

// A step's life, and if that won't do, the time in which to finish it again.
pub view StepTrack(standing: Standing, frame: Frame) {
  live loading = frame.loading else frame.now
  live falls_short = advice.needs_doing(standing, frame.now, @loading)

  <Track frame={frame}>
    if standing.preparation.span() is some(span) {
      <Bar
        axis={frame.axis}
        span={span}
        class="life"
        class.short={@falls_short}
        class.unverified={not standing.preparation.is_verified()}
      />
    }
    from = max(advice.useful_after(standing.step(), @loading), frame.now)
    until = schedule.finish_by(standing, @loading)
    if @falls_short and from < until {
      <Bar axis={frame.axis} span={Span { from, until }} class="useful"/>
    }
  </Track>
}

pub view Ruler(frame: Frame) {
  live ticks = frame.axis.ticks(locale.utc_offset(frame.now) else 0s)

  <div class="ruler" aria-hidden="true">
    for tick in @ticks key tick.ms() {
      <span class="tick" style.left="{frame.axis.percent(tick)}%">{label(tick, frame.axis)}</span>
    }
    if frame.loading != frame.now {
      <span class="flag now" style.left="{frame.axis.percent(frame.now)}%">"Now"</span>
    }
    if frame.loading is some(at) {
      <span class="flag loading" style.left="{frame.axis.percent(at)}%">
        if at == frame.now { "Loading now" } else { "Loading" }
      </span>
    }
  </div>
}

// Midnight is labeled with the day that it begins.
fn label(tick: Moment, on: Axis) -> Text {
  local = tick + (locale.utc_offset(tick) else 0s)
  if on.interval < 24h and local != local.round_down(24h) { return locale.moment_time(tick) }

  // After the clocks change, a tick may be an hour short of its midnight.
  day = time.date(local + 1h)
  locale.date(day, if on.interval < 48h { :short_weekday } else { :month_and_day })
}

// With links, work that would outlast the loading may have to be repeated too.
pub view Legend(has_links: Bool) {
  <ul class="legend" aria-hidden="true">
    <li><i class="bar life"></i>"Lasts until loading"</li>
    <li>
      <i class="bar life short"></i>
      if has_links { "Has to be repeated" } else { "Expires too soon" }
    </li>
    <li><i class="bar life unverified"></i>"Not verified yet"</li>
    <li><i class="bar useful"></i>"When to finish it"</li>
    <li><i class="bar together"></i>"All valid together"</li>
    <li><i class="bar possible"></i>"Possible, if done as advised"</li>
  </ul>
}
