import ./advice { in_turn, taking }
import ./preparation { hour, not_done }

test "a step with no duration takes no time, but is still waited for" {
  found = starts(in_turn([not_done(3), taking(2, not_done(72))]), hour(0), hour(10))
  expect found.get("1") == Start { earliest: hour(7), latest: hour(8) }
}
