// One step of a checklist, the latest time that it was done, and how long that counts. The server
// decides with these functions, and the page draws with them, so the two can't disagree.
import json { Json }
import ./dryer { Life, Note, Step, Wording }

// Who did something, and when the server took it down.
pub data Signature { user_id: Text, name: Text, at: Moment }

// The part of an entry that its maker types, and so may correct.
pub data Report { finished_at: Moment, note: Note }

// An entry, as the notes and the page call it: one person's word that they did a step. `attempt`
// counts from 1, and tells a repeat from the work that it replaces. `life` and `wording` are the
// ones that the step had when this was recorded. Work from an earlier release has no wording.
pub data Work {
  attempt: Int,
  finished_at: Moment,
  life: Life,
  note: Note,
  signed: Signature,
  wording: Wording? = none,
  first_report: Report? = none,  // what it first said, if it has been corrected

  // When the last work by someone else that this replaced was finished, even through its maker's
  // own repeats. It's none after a rejection or a loading, and in work from an earlier release.
  colleague_finished_at: Moment? = none,
} where finished_at <= signed.at

pub fn Work.report(self) -> Report { Report { finished_at: @finished_at, note: @note } }

pub fn Work.was_entered_later(self) -> Bool { @finished_at != @signed.at }

// Returns the life that counts, now that the step may have another. It's the shorter of the two, so
// that editing a checklist can't stretch what's been done. If they're as long, it's the entry's.
pub fn Work.life_under(self, step: Step) -> Life {
  if step.details.life.duration() < @life.duration() { step.details.life } else { @life }
}

pub type Reason = Text
  where not it.is_blank() and it.char_count() <= 500, "Give a reason of up to 500 characters."

pub data Rejection { reason: Reason, signed: Signature }
pub type Review = pending | verified(Signature) | rejected(Rejection)

// A step that was verified by whoever did it can't even be written down.
pub data Completion { work: Work, review: Review = :pending }
  where review is not :verified(verifier) or verifier.user_id != work.signed.user_id

// Everyone at the site may see all of a completion.
pub Completion is Json

pub data Preparation { step: Step, completion: Completion? = none }

// Returns what the step's work was signed for, which the checklist may no longer say.
pub fn Preparation.signed_wording(self) -> Wording {
  @completion?.work.wording else @step.details.wording()
}

pub fn Preparation.was_reworded(self) -> Bool { @signed_wording() != @step.details.wording() }

// A stretch of time. It has its start, but not its end.
pub data Span { from: Moment, until: Moment }

pub fn Span.has(self, at: Moment) -> Bool { @from <= at < @until }

// Returns the time for which the step's latest work counts, or none if there's no work that could.
pub fn Preparation.span(self) -> Span? {
  completion = try @completion
  if completion.review is :rejected(_) { return none }
  life = completion.work.life_under(@step).duration()
  Span { from: completion.work.finished_at, until: completion.work.finished_at + life }
}

pub fn Preparation.is_alive_at(self, at: Moment) -> Bool {
  claim result == @could_count_at(at)

  @span() is some(span) and span.has(at)
}

pub fn Preparation.was_finished_before(self, later: Preparation) -> Bool {
  claim result
    == (@completion is some(first)
      and later.completion is some(second)
      and first.review is not :rejected(_)
      and second.review is not :rejected(_)
      and first.work.finished_at < second.work.finished_at)

  @span() is some(own) and later.span() is some(other) and own.from < other.from
}

pub fn Preparation.is_verified(self) -> Bool { @completion?.review is some(:verified(_)) }

// Work is `misdated` if it lies in the future, as it does after the server's clock is set back.
pub type Status = not_done | rejected | misdated | expired | out_of_sequence | unverified | valid

// This looks at the step alone. It takes `Standing.status_at` to find that it's out of sequence.
pub fn Preparation.status_at(self, at: Moment) -> Status {
  claim (result is :valid) == @counts_at(at)

  if @completion is none { return :not_done }
  span = @span() else return :rejected
  if at >= span.until { return :expired }
  if at < span.from { return :misdated }
  if @is_verified() { :valid } else { :unverified }
}

pub fn Preparation.awaits_verification_by(self, user_id: Str, at: Moment) -> Bool {
  claim result
    == (@could_count_at(at)
      and @completion is some(done)
      and done.review is :pending
      and done.work.signed.user_id != user_id)

  @status_at(at) is :unverified and @completion?.work.signed.user_id != user_id
}

// Its status makes no difference, since a wrong time may be why it's expired or out of sequence.
pub fn Preparation.may_be_corrected_by(self, user_id: Str) -> Bool {
  @completion is some(done) and done.review is :pending and done.work.signed.user_id == user_id
}

// What the brief asks of a step at loading, written apart from the code that decides it.
pub spec fn Preparation.counts_at(self, at: Moment) -> Bool {
  @completion is some(done)
    and done.review is :verified(verifier)
    and verifier.user_id != done.work.signed.user_id
    and done.work.finished_at <= at
    and at < done.work.finished_at + done.work.life.duration()
    and at < done.work.finished_at + @step.details.life.duration()
}

// Whether the step lacks nothing at that time, except perhaps its verification.
pub spec fn Preparation.could_count_at(self, at: Moment) -> Bool {
  @completion is some(done)
    and done.review is not :rejected(_)
    and done.work.finished_at <= at
    and at < done.work.finished_at + done.work.life.duration()
    and at < done.work.finished_at + @step.details.life.duration()
}
