// The server's time, and times and lengths in words. Both are rounded down to the minute, so a step
// is never shown with more life than it has.
import locale
import time

// Runs on from the latest time that the server gave. So a device whose clock is wrong shows the
// truth, and one that has lost its connection still sees steps expire.
pub helper server_clock(told: Moment) {
  var ticked = (told, 0s)
  pub live now = if @ticked.0 == told { told + @ticked.1 } else { told }

  task tick {
    restart on told

    var passed = 0s
    loop {
      (date, steady) = (Clock.now(), Clock.monotonic())
      await sleep(5s)

      // The date can be set back, and the steady clock may stop while the device sleeps.
      passed += max(Clock.now() - date, Clock.monotonic() - steady)
      @ticked = (told, passed)
    }
  }
}

// As in "today 2:30 PM", "Thu 2:30 PM" or "Mar 12, 2:30 PM". With no zone, it's in the device's.
pub fn when(at: Moment, now: Moment, zone: Str = "") -> Text {
  (some(day), some(today)) = (locale.local_date(at, zone: zone), locale.local_date(now, zone: zone))
    else return locale.date_time(at, zone: zone)

  clock = locale.moment_time(at, zone: zone)
  match time.days_between(today, day) {
    -1 => "yesterday {clock}"
    0 => "today {clock}"
    1 => "tomorrow {clock}"
    2..=5 => "{locale.date(day, :short_weekday)} {clock}"
    _ if day.year == today.year => "{locale.date(day, :month_and_day)}, {clock}"
    else => locale.date_time(at, zone: zone)
  }
}

pub fn length(duration: Duration) -> Text {
  total = duration / 1m
  match (total / 1_440, total / 60 % 24, total % 60) {
    (0, 0, 0) => "under a minute"
    (0, 0, minutes) => "{minutes} min"
    (0, hours, 0) => "{hours} h"
    (0, hours, minutes) => "{hours} h {minutes} min"
    (days, 0, _) => "{days} d"
    (days, hours, _) => "{days} d {hours} h"
  }
}
