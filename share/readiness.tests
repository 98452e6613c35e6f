import ./preparation { done_at, hour, not_done }
import ./sequence { chained }

test "the window runs from the last step's finish to the first one's expiry" {
  steps = [done_at(hour(3), 4), done_at(hour(0), 72), done_at(hour(1), 5)]
  expect overlap(steps) == Span { from: hour(3), until: hour(6) }
  expect is_ready_at(steps, each(hour(3), hour(6) - 1ms))
  expect not is_ready_at(steps, each(hour(3) - 1ms, hour(6)))
}

test "lives that only touch have no window" {
  expect overlap([done_at(hour(0), 4), done_at(hour(4), 4)]) is none
}

test "there's no window with a step missing, or with no steps at all" {
  expect overlap([done_at(hour(0), 4), not_done(4)]) is none
  expect overlap([]) is none and not is_ready_at([], hour(0))
}

test "an unverified step has its part in the window, but the dryer isn't ready" {
  steps = [done_at(hour(0), 8), done_at(hour(1), 4, review: :pending)]
  expect overlap(steps) == Span { from: hour(1), until: hour(5) }
  expect not is_ready_at(steps, hour(2))
}

test "there's no window while work is out of sequence" {
  (first, second) = (done_at(hour(0), 8), done_at(hour(1), 4))
  expect is_ready_at(chained([first, second]), hour(2))
  steps = chained([each(second, first), first])
  expect overlap(steps) is none and not is_ready_at(steps, hour(2))
}
