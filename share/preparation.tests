import ./dryer { StepDetails }

pub fn hour(number: Int) -> Moment { Moment.from_seconds(1_800_000_000) + 1h * number }
pub fn signed_by(name: Str, at: Moment) -> Signature { Signature { user_id: name, name, at } }

pub fn not_done(hours_of_life: Int) -> Preparation {
  details = StepDetails { name: "A step", life: Life { amount: hours_of_life } }
  Preparation { step: Step { id: "step", details } }
}

// Ann did it, and unless `review` says otherwise, Bo verified it.
pub fn done_at(finished_at: Moment, hours_of_life: Int, review: Review? = none) -> Preparation {
  life = Life { amount: hours_of_life }
  work = Work { attempt: 1, finished_at, life, note: "", signed: signed_by("ann", finished_at) }
  completion = Completion { work, review: review else :verified(signed_by("bo", finished_at)) }
  Preparation { ..not_done(hours_of_life), completion }
}

test "a step is valid from when it's finished, and has expired the moment its life is up" {
  step = done_at(hour(2), 4)
  expect step.status_at(hour(2) - 1ms) is :misdated
  expect step.status_at(each(hour(2), hour(6) - 1ms)) is :valid
  expect step.status_at(each(hour(6), hour(900_000))) is :expired
}

test "a step that isn't done, isn't verified or was rejected isn't valid" {
  rejection = Rejection { reason: "The door was opened.", signed: signed_by("bo", hour(1)) }
  expect not_done(4).status_at(hour(1)) is :not_done
  expect done_at(hour(0), 4, review: :pending).status_at(hour(1)) is :unverified
  expect done_at(hour(0), 4, review: :pending).status_at(hour(4)) is :expired
  expect done_at(hour(0), 4, review: :rejected(rejection)).status_at(hour(1)) is :rejected
}

test "a shorter life applies to work that's done, and a longer one doesn't" {
  var step = done_at(hour(0), 4)
  step.step.details.life.amount = 2
  expect step.span()?.until == hour(2)
  step.step.details.life.amount = 24
  expect step.span()?.until == hour(4)
}

test "work that was saved with no wording goes by its step's" {
  step = done_at(hour(0), 4)
  expect step.signed_wording().name == "A step" and not step.was_reworded()
}
