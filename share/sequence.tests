import ./preparation { Rejection, done_at, hour, not_done, signed_by }

// Gives each step its own id.
pub fn unlinked(preparations: [Preparation]) -> List<Preparation> {
  var steps: List<Preparation> = copy preparations
  for i in 0..steps.size { steps[i].step.id = "{i}" }
  steps
}

// Each step follows the one before it.
pub fn chained(preparations: [Preparation]) -> List<Preparation> {
  var steps = unlinked(preparations)
  for i in 1..steps.size { steps[i].step.details.follows = ["{i - 1}"] }
  steps
}

fn statuses(chain: [Preparation]) -> List<Status> {
  standings(chained(chain)).map(it => it.status_at(hour(5)))
}

fn rejected_at(at: Moment) -> Preparation {
  done_at(at, 8, review: :rejected(Rejection { reason: "No.", signed: signed_by("bo", at) }))
}

test "work has to be finished strictly after the work that it follows" {
  steam = done_at(hour(2), 8)
  expect statuses([done_at(hour(2) - 1ms, 8), steam]) == [:valid, :valid]
  expect statuses([done_at(each(hour(2), hour(3)), 8), steam]) == [:valid, :out_of_sequence]
}

test "the work that it follows may be unverified or expired, but not missing or rejected" {
  steam = done_at(hour(2), 8)
  expect statuses([done_at(hour(0), 8, review: :pending), steam]) == [:unverified, :valid]
  expect statuses([done_at(hour(0), 1), steam]) == [:expired, :valid]
  expect statuses([not_done(8), steam]) == [:not_done, :out_of_sequence]
  expect statuses([rejected_at(hour(0)), steam]) == [:rejected, :out_of_sequence]
}

test "a fault is passed on, even by work that has expired" {
  expect statuses([done_at(hour(2), 8), done_at(hour(1), 1), done_at(hour(3), 8)])
    == [:valid, :expired, :out_of_sequence]
}

test "work that's rejected or dated in the future is shown as that, though it's out of sequence" {
  expect statuses([not_done(8), rejected_at(hour(1)), done_at(hour(6), 8)])
    == [:not_done, :rejected, :misdated]
}

test "a repeat spoils the work after it, unless that's missing, rejected or already out of sequence" {
  (clean, expired) = (done_at(hour(0), 8), done_at(hour(1), 1))
  last = each(not_done(8), rejected_at(hour(3)), done_at(hour(2), 8))
  all = standings(chained([clean, expired, done_at(hour(2), 8), last]))
  expect spoiled_by(all, all[0].step(), each(hour(1), hour(5))) == all[1..3]
  expect spoiled_by(all, all[2].step(), hour(5)).is_empty()
}

test "after the clock is set back, a repeat only spoils work that it leaves out of sequence" {
  all = standings(chained([done_at(hour(2), 8), done_at(hour(4), 8), done_at(hour(6), 8)]))
  expect spoiled_by(all, all[1].step(), hour(3)).is_empty()
  expect spoiled_by(all, all[1].step(), hour(1)) == all[2..]
}
