// The server's time, and times and lengths in words. Both are rounded down to the minute, so a step
// is never shown with more life than it has.
import locale
import time

// The server's time as it's worked out from `told`, and what the device's clocks read just then.
data Reading { told: Moment, now: Moment, date: Moment, steady: MonotonicTime }

// This outlasts the screen that took it.
var latest: Reading? = none

fn fresh_reading(told: Moment) -> Reading {
  Reading { told, now: told, date: Clock.now(), steady: Clock.monotonic() }
}

// The date can be set back, and the steady clock may stop while the device sleeps.
fn Reading.run_on(self) -> Reading {
  (date, steady) = (Clock.now(), Clock.monotonic())
  Reading { told: @told, now: @now + max(date - @date, steady - @steady), date, steady }
}

// Back and Forward draw a screen from its old results, so the time that it opens with may be no
// news.
fn opening_reading(told: Moment) -> Reading {
  if @latest is some(last) and told <= last.told { last.run_on() } else { fresh_reading(told) }
}

// Runs on from the latest time that the server gave. So a device whose clock is wrong shows the
// truth, and one that has lost its connection still sees steps expire.
pub helper server_clock(told: Moment) {
  var opened_with = told
  var ticked = (told, opening_reading(told).now)
  pub live now = if @ticked.0 == told { @ticked.1 } else { told }

  task tick {
    restart on told

    var reading = if told == @opened_with { opening_reading(told) } else { fresh_reading(told) }
    loop {
      @latest = reading
      await sleep(5s)
      reading = reading.run_on()
      @ticked = (told, reading.now)
    }
  }
}

// As in "today 2:30 PM", "Thu 2:30 PM" or "Mar 12, 2:30 PM". With no zone, it's in the device's.
pub fn when(at: Moment, now: Moment, zone: Str = "") -> Text {
  (some(day), some(today)) = (locale.local_date(at, zone: zone), locale.local_date(now, zone: zone))
    else return locale.date_time(at, zone: zone)

  clock = locale.moment_time(at, zone: zone)
  match time.days_between(today, day) {
    -1 => "yesterday {clock}"
    0 => "today {clock}"
    1 => "tomorrow {clock}"
    2..=5 => "{locale.date(day, :short_weekday)} {clock}"
    _ if day.year == today.year => "{locale.date(day, :month_and_day)}, {clock}"
    else => locale.date_time(at, zone: zone)
  }
}

// Returns the day and the minute that the device's clock shows then, as if they were in UTC.
pub fn clock_reading(at: Moment) -> Moment { (at + (locale.utc_offset(at) else 0s)).round_down(1m) }

pub fn length(duration: Duration) -> Text {
  total = duration / 1m
  match (total / 1_440, total / 60 % 24, total % 60) {
    (0, 0, 0) => "under a minute"
    (0, 0, minutes) => "{minutes} min"
    (0, hours, 0) => "{hours} h"
    (0, hours, minutes) => "{hours} h {minutes} min"
    (days, 0, _) => "{days} d"
    (days, hours, _) => "{days} d {hours} h"
  }
}
