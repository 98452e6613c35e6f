import messages

test "a length is rounded down" {
  expect [59s, 119s, 2h, 3h + 20m + 59s, 24h + 59m, 50h].map(it => length(it))
    == ["under a minute", "1 min", "2 h", "3 h 20 min", "1 d", "2 d 2 h"]
}

test "a time says which day it's on" with Intl = messages.English {} {
  monday = time.parse("2027-03-01T23:30:00Z") else never
  expect [-24h, 0h, 1h, 72h, 168h, -48h, 8_784h].map(
    offset => when(monday + offset, monday, zone: "UTC")
  )
    == [
      "yesterday 11:30 PM",
      "today 11:30 PM",
      "tomorrow 12:30 AM",
      "Thu 11:30 PM",
      "Mar 8, 11:30 PM",
      "Feb 27, 11:30 PM",
      "Mar 1, 2028, 11:30 PM",
    ]
}
