import ./advice { apart, taking }
import ./delays { soonest_loading }
import ./preparation { done_at, hour, not_done }

test "the possible window opens with the last useful time, and closes with the first expiry" {
  (cleaning, leak_test, filter) = (done_at(hour(0), 12), done_at(hour(0), 8), not_done(4))
  expect possible_window(apart([cleaning, leak_test, filter]), hour(1), hour(10))
    == Span { from: hour(6), until: hour(12) }
  expect possible_window(apart([cleaning, leak_test, filter]), hour(1), hour(3))
    == Span { from: hour(1), until: hour(7) }
  expect possible_window(apart([cleaning, leak_test]), hour(1), hour(3))
    == Span { from: hour(1), until: hour(8) }
}

test "unverified work is forecast as if it were verified, until it would expire" {
  waiting = taking(5, done_at(hour(0), 4, review: :pending))
  expect possible_window(apart([waiting, not_done(8)]), hour(1), hour(3))
    == Span { from: hour(1), until: hour(4) }
  expect soonest_loading(apart([waiting]), hour(1), hour(3)) == hour(3)
  expect soonest_loading(apart([waiting]), hour(1), hour(4)) == hour(6)
}
