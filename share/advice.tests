import ./preparation { done_at, hour, not_done }
import ./sequence { chained, unlinked }

pub fn apart(preparations: [Preparation]) -> List<Standing> {
  sequence.standings(unlinked(preparations))
}

pub fn in_turn(preparations: [Preparation]) -> List<Standing> {
  sequence.standings(chained(preparations))
}

pub fn taking(hours: Int, take preparation: Preparation) -> Preparation {
  preparation.step.details.minutes_to_do = 60 * hours
  preparation
}

fn alone(preparation: Preparation) -> Standing { apart([preparation])[0] }

test "a step needs repeating as soon as the loading slips to its expiry" {
  step = done_at(hour(0), 4)
  expect not needs_doing(alone(step), hour(1), hour(4) - 1ms)
  expect needs_doing(alone(step), hour(1), each(hour(4), hour(9_000)))
}

test "a step that only lacks its verification isn't repeated, but one dated in the future is" {
  expect not needs_doing(alone(done_at(hour(0), 4, review: :pending)), hour(1), hour(2))
  expect needs_doing(alone(done_at(hour(2), 4)), hour(1), hour(3))
  expect needs_doing(alone(not_done(4)), hour(1), hour(1))
}

test "the earliest useful time is one life before the loading" {
  expect useful_after(not_done(4).step, hour(30)) == hour(26)
}

test "a step is marked along with any that it follows, however long it lasts itself" {
  steps =
    in_turn([done_at(hour(0), 72), done_at(hour(1), 5), done_at(hour(2), 72), done_at(hour(3), 72)])
  expect outstanding(steps, hour(4), hour(6) - 1ms).is_empty()
  expect outstanding(steps, hour(4), hour(6)) == steps[1..]
  expect steps.map(it => awaited(steps, it, hour(4), hour(6))) == [[], [], [steps[1]], [steps[2]]]
}

test "work that's out of sequence is marked, and has nothing to wait for" {
  steps = in_turn([done_at(hour(1), 72), done_at(hour(0), 72)])
  expect outstanding(steps, hour(2), hour(3)) == steps[1..]
  expect awaited(steps, steps[1], hour(2), hour(3)).is_empty()
}
