// The stretch of time that a chart covers, and where each moment falls on it.
import ../../share/preparation { Span }

const intervals = 6

pub data Axis { from: Moment, interval: Duration }

// Returns the closest view that has the present near its start, and room to see past the loading.
// It changes in steps, so the bars hold still as the clock runs and as the slider is moved.
pub fn around(now: Moment, loading: Moment) -> Axis {
  hour = now.round_down(1h)
  var interval = 2h
  while hour + interval * (intervals - 2) < loading {
    interval = if interval == 8h { 12h } else { interval * 2 }
  }

  Axis { from: hour - interval, interval }
}

pub fn Axis.until(self) -> Moment { @from + @interval * intervals }

// Returns how far along the axis a moment is, from 0 to 100. One that's off it is put at the end.
pub fn Axis.percent(self, at: Moment) -> F64 {
  share = (at - @from).float_seconds() / (@until() - @from).float_seconds()
  (share.clamp(0.0, 1.0) * 100.0).round_to(2)
}

pub fn Axis.shows(self, span: Span) -> Bool { span.until > @from and span.from < @until() }

// Returns the round local times to label, in a zone that's `offset` ahead of UTC.
pub fn Axis.ticks(self, offset: Duration) -> List<Moment> {
  first = (@from + offset).round_up(@interval) - offset
  List.filled_by(intervals, i => first + @interval * i)
}
