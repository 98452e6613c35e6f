import ./preparation { done_at, hour, not_done }

test "a step needs repeating as soon as the loading slips to its expiry" {
  step = done_at(hour(0), 4)
  expect not needs_doing(step, hour(1), hour(4) - 1ms)
  expect needs_doing(step, hour(1), each(hour(4), hour(9_000)))
}

test "a step that only lacks its verification isn't repeated, but one dated in the future is" {
  expect not needs_doing(done_at(hour(0), 4, review: :pending), hour(1), hour(2))
  expect needs_doing(done_at(hour(2), 4), hour(1), hour(3))
  expect needs_doing(not_done(4), hour(1), hour(1))
}

test "the earliest useful time is one life before the loading" {
  expect useful_after(not_done(4).step, hour(30)) == hour(26)
}

test "the possible window opens with the last useful time, and closes with the first expiry" {
  (cleaning, leak_test, filter) = (done_at(hour(0), 12), done_at(hour(0), 8), not_done(4))
  expect possible_window([cleaning, leak_test, filter], hour(1), hour(10))
    == Span { from: hour(6), until: hour(12) }
  expect possible_window([cleaning, leak_test, filter], hour(1), hour(3))
    == Span { from: hour(1), until: hour(7) }
  expect possible_window([cleaning, leak_test], hour(1), hour(3))
    == Span { from: hour(1), until: hour(8) }
}

fn taking(hours: Int, take preparation: Preparation) -> Preparation {
  preparation.step.details.minutes_to_do = 60 * hours
  preparation
}

test "waiting for one step can expire another, which puts the loading back again" {
  (missing, expiring) = (taking(2, not_done(8)), taking(5, done_at(hour(0), 3)))
  expect soonest_loading([missing, expiring], hour(0), hour(2)) == hour(2)
  expect soonest_loading([missing, expiring], hour(1), hour(2)) == hour(6)
  expect soonest_loading([missing, expiring], hour(1), hour(7)) == hour(7)
}

test "with no steps, or none that has a time to do, the loading isn't put back" {
  expect soonest_loading([], hour(1), hour(2)) == hour(2)
  expect soonest_loading([not_done(4)], hour(1), hour(1)) == hour(1)
}

test "a step that would be finished just at the loading is in time" {
  expect soonest_loading([taking(2, not_done(8))], hour(0), hour(2)) == hour(2)
  expect soonest_loading([taking(2, not_done(8))], hour(0), hour(2) - 1ms) == hour(2)
}

test "unverified work is forecast as if it were verified, until it would expire" {
  waiting = taking(5, done_at(hour(0), 4, review: :pending))
  expect possible_window([waiting, not_done(8)], hour(1), hour(3))
    == Span { from: hour(1), until: hour(4) }
  expect soonest_loading([waiting], hour(1), hour(3)) == hour(3)
  expect soonest_loading([waiting], hour(1), hour(4)) == hour(6)
}
