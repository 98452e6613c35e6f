import ./advice { apart, taking }
import ./preparation { done_at, hour, not_done }
import ./sequence { chained }

test "work that would be finished just at the loading is in time, and any later is too late" {
  steps = apart([taking(2, not_done(8))])
  expect outlook_for(steps, hour(0), hour(2)) == :in_time(Span { from: hour(2), until: hour(10) })
  expect outlook_for(steps, hour(0), hour(2) - 1ms) == :too_late(hour(2))
}

test "a life that's too short for its chain only matters once that step is called for" {
  chain = chained([done_at(hour(0), 4), taking(4, done_at(hour(1), 72))])
  expect outlook_for(sequence.standings(chain), hour(2), hour(3)) is :nothing_to_do

  // Waiting for another step takes the loading past the first one's life.
  steps = sequence.standings(chain + [taking(2, not_done(8))])
  expect outlook_for(steps, hour(2), hour(3)) == :hopeless([steps[0]])
}
