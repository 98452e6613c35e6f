import ./advice { apart, taking }
import ./preparation { done_at, hour, not_done }
import ./sequence { chained }

test "waiting for one step can expire another, which puts the loading back again" {
  (missing, expiring) = (taking(2, not_done(8)), taking(5, done_at(hour(0), 3)))
  expect soonest_loading(apart([missing, expiring]), hour(0), hour(2)) == hour(2)
  expect soonest_loading(apart([missing, expiring]), hour(1), hour(2)) == hour(6)
  expect soonest_loading(apart([missing, expiring]), hour(1), hour(7)) == hour(7)
}

test "with no steps, or none that has a time to do, the loading isn't put back" {
  expect soonest_loading(apart([]), hour(1), hour(2)) == hour(2)
  expect soonest_loading(apart([not_done(4)]), hour(1), hour(1)) == hour(1)
}

test "a step that would be finished just at the loading is in time" {
  expect soonest_loading(apart([taking(2, not_done(8))]), hour(0), hour(2)) == hour(2)
  expect soonest_loading(apart([taking(2, not_done(8))]), hour(0), hour(2) - 1ms) == hour(2)
}

test "a step that expires meanwhile brings the whole chain after it" {
  var steps =
    chained([taking(1, done_at(hour(0), 3)), done_at(hour(1), 72), taking(4, done_at(hour(2), 72))])
  steps.push(taking(1, not_done(8)))
  expect soonest_loading(sequence.standings(steps), hour(2), hour(2)) == hour(7)
}
