import time

fn monday(clock: Str) -> Moment {
  time.parse("2027-03-01T{clock}:00Z") else panic("not a time")
}

test "the axis widens in steps as the loading gets further off" {
  now = monday("09:20")
  expect around(now, monday("17:00")) == Axis { from: monday("07:00"), interval: 2h }
  expect around(now, monday("17:01")) == Axis { from: monday("05:00"), interval: 4h }
  expect [30h, 40h, 90h, 150h].map(it => around(now, now + it).interval) == [8h, 12h, 24h, 48h]
}

test "the present and the loading are always well inside the axis" (minutes: u16, days: u8) {
  now = monday("00:00") + 1m * minutes
  loading = now + 24h * days + 1m * (minutes % 1_440)
  axis = around(now, loading)
  expect 16.0 < axis.percent(now) <= axis.percent(loading) < 84.0
}

test "ticks fall on round local times" {
  axis = Axis { from: monday("05:00"), interval: 4h }
  expect axis.ticks(0h)[..2] == [monday("08:00"), monday("12:00")]
  expect axis.ticks(5h + 30m)[..2] == [monday("06:30"), monday("10:30")]
}
