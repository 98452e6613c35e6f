import ./preparation { done_at, hour, not_done }
import ./sequence { chained, unlinked }

fn apart(preparations: [Preparation]) -> List<Standing> {
  sequence.standings(unlinked(preparations))
}

fn in_turn(preparations: [Preparation]) -> List<Standing> {
  sequence.standings(chained(preparations))
}

fn alone(preparation: Preparation) -> Standing { apart([preparation])[0] }

test "a step needs repeating as soon as the loading slips to its expiry" {
  step = done_at(hour(0), 4)
  expect not needs_doing(alone(step), hour(1), hour(4) - 1ms)
  expect needs_doing(alone(step), hour(1), each(hour(4), hour(9_000)))
}

test "a step that only lacks its verification isn't repeated, but one dated in the future is" {
  expect not needs_doing(alone(done_at(hour(0), 4, review: :pending)), hour(1), hour(2))
  expect needs_doing(alone(done_at(hour(2), 4)), hour(1), hour(3))
  expect needs_doing(alone(not_done(4)), hour(1), hour(1))
}

test "the earliest useful time is one life before the loading" {
  expect useful_after(not_done(4).step, hour(30)) == hour(26)
}

test "the possible window opens with the last useful time, and closes with the first expiry" {
  (cleaning, leak_test, filter) = (done_at(hour(0), 12), done_at(hour(0), 8), not_done(4))
  expect possible_window(apart([cleaning, leak_test, filter]), hour(1), hour(10))
    == Span { from: hour(6), until: hour(12) }
  expect possible_window(apart([cleaning, leak_test, filter]), hour(1), hour(3))
    == Span { from: hour(1), until: hour(7) }
  expect possible_window(apart([cleaning, leak_test]), hour(1), hour(3))
    == Span { from: hour(1), until: hour(8) }
}

fn taking(hours: Int, take preparation: Preparation) -> Preparation {
  preparation.step.details.minutes_to_do = 60 * hours
  preparation
}

test "waiting for one step can expire another, which puts the loading back again" {
  (missing, expiring) = (taking(2, not_done(8)), taking(5, done_at(hour(0), 3)))
  expect soonest_loading(apart([missing, expiring]), hour(0), hour(2)) == hour(2)
  expect soonest_loading(apart([missing, expiring]), hour(1), hour(2)) == hour(6)
  expect soonest_loading(apart([missing, expiring]), hour(1), hour(7)) == hour(7)
}

test "with no steps, or none that has a time to do, the loading isn't put back" {
  expect soonest_loading(apart([]), hour(1), hour(2)) == hour(2)
  expect soonest_loading(apart([not_done(4)]), hour(1), hour(1)) == hour(1)
}

test "a step that would be finished just at the loading is in time" {
  expect soonest_loading(apart([taking(2, not_done(8))]), hour(0), hour(2)) == hour(2)
  expect soonest_loading(apart([taking(2, not_done(8))]), hour(0), hour(2) - 1ms) == hour(2)
}

test "unverified work is forecast as if it were verified, until it would expire" {
  waiting = taking(5, done_at(hour(0), 4, review: :pending))
  expect possible_window(apart([waiting, not_done(8)]), hour(1), hour(3))
    == Span { from: hour(1), until: hour(4) }
  expect soonest_loading(apart([waiting]), hour(1), hour(3)) == hour(3)
  expect soonest_loading(apart([waiting]), hour(1), hour(4)) == hour(6)
}

test "a step is marked along with any that it follows, however long it lasts itself" {
  steps =
    in_turn([done_at(hour(0), 72), done_at(hour(1), 5), done_at(hour(2), 72), done_at(hour(3), 72)])
  expect outstanding(steps, hour(4), hour(6) - 1ms).is_empty()
  expect outstanding(steps, hour(4), hour(6)) == steps[1..]
  expect steps.map(it => awaited(steps, it, hour(4), hour(6))) == [[], [], [steps[1]], [steps[2]]]
}

test "work that's out of sequence is marked, and has nothing to wait for" {
  steps = in_turn([done_at(hour(1), 72), done_at(hour(0), 72)])
  expect outstanding(steps, hour(2), hour(3)) == steps[1..]
  expect awaited(steps, steps[1], hour(2), hour(3)).is_empty()
}

test "a step that expires meanwhile brings the whole chain after it" {
  var steps =
    chained([taking(1, done_at(hour(0), 3)), done_at(hour(1), 72), taking(4, done_at(hour(2), 72))])
  steps.push(taking(1, not_done(8)))
  expect soonest_loading(sequence.standings(steps), hour(2), hour(2)) == hour(7)
}

test "a step with no duration takes no time, but is still waited for" {
  found = starts(in_turn([not_done(3), taking(2, not_done(72))]), hour(0), hour(10))
  expect found.get("1") == Start { earliest: hour(7), latest: hour(8) }
}

test "a life that's too short for its chain only matters once that step is called for" {
  chain = chained([done_at(hour(0), 4), taking(4, done_at(hour(1), 72))])
  expect too_short_lived(sequence.standings(chain), hour(2), hour(3)).is_empty()

  // Waiting for another step takes the loading past the first one's life.
  steps = sequence.standings(chain + [taking(2, not_done(8))])
  expect too_short_lived(steps, hour(2), hour(3)) == steps[..1]
}
