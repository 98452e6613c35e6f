// Whether work was done in the order that its checklist asks for. None of this is saved, so it's
// always judged from the entries and the links as they stand.
import ./dryer { Step }
import ./links
import ./preparation { Completion, Preparation, Signature, Span, Status, Work }

// A step and its work, seen together with the steps that it's linked to.
pub data Standing {
  preparation: Preparation,

  // When its work expires, or any that it follows, even through other steps. It's none unless the
  // step has unrejected work that's in sequence.
  holds_until: Moment?,
  minutes_after: Size,  // how long the longest chain of steps after it takes
}

pub fn Standing.step(self) -> read Step { @preparation.step }

pub fn Standing.follows(self, other: Standing) -> Bool {
  @step().details.follows.has(other.step().id)
}

pub fn Standing.is_in_sequence(self) -> Bool { @holds_until is not none }

// Returns how long the longest chain that begins with this step takes.
pub fn Standing.minutes_from(self) -> Int { @step().details.minutes() + @minutes_after }

// Whether its work is in sequence, and is alive then along with all that it follows.
pub fn Standing.holds_at(self, at: Moment) -> Bool {
  @preparation.is_alive_at(at) and @holds_until is some(until) and at < until
}

pub fn Standing.status_at(self, at: Moment) -> Status {
  claim (result is :valid) == (@preparation.counts_at(at) and @is_in_sequence())
  claim (result is :out_of_sequence) == (@preparation.could_count_at(at) and not @is_in_sequence())

  alone = @preparation.status_at(at)
  if alone is :valid | :unverified and not @is_in_sequence() { :out_of_sequence } else { alone }
}

pub fn Standing.awaits_verification_by(self, user_id: Str, at: Moment) -> Bool {
  @is_in_sequence() and @preparation.awaits_verification_by(user_id, at)
}

pub fn standings(preparations: [Preparation]) -> List<Standing> {
  claim result.size == preparations.size
  claim every i in 0..result.size { result[i].preparation == preparations[i] }
  claim if have_distinct_ids(preparations) {
    every it in result { it.is_in_sequence() == comes_after_sound_work(it, result) }
  }

  claim if have_distinct_ids(preparations) {
    every it in result {
      every at: Moment {
        it.holds_at(at)
          == (it.is_in_sequence()
            and it.preparation.could_count_at(at)
            and every earlier in result {
              if it.follows(earlier) { earlier.holds_at(at) }
            })
      }
    }
  }

  // No chain after a step is longer than `minutes_after`, and unless that's 0, one is that long.
  claim if have_distinct_ids(preparations) {
    every it in result {
      (every later in result {
        if later.follows(it) { later.minutes_from() <= it.minutes_after }
      })
        and (it.minutes_after == 0 or any later in result {
          later.follows(it) and later.minutes_from() == it.minutes_after
        })
    }
  }

  spans = joint_spans(preparations)
  chains = links.minutes_after(preparations.map(it => it.step))
  preparations.map(it => Standing {
    preparation: it,
    holds_until: spans.get(it.step.id)?.until,
    minutes_after: chains.get(it.step.id) else 0,
  })
}

// What the owner means by "in sequence", written apart from the code that decides it.
pub spec fn comes_after_sound_work(standing: Standing, all: [Standing]) -> Bool {
  standing.preparation.span() is not none and every id in standing.step().details.follows {
    any earlier in all {
      earlier.step().id == id
        and earlier.preparation.was_finished_before(standing.preparation)
        and earlier.is_in_sequence()
    }
  }
}

// The store makes sure of this for every checklist.
pub spec fn have_distinct_ids(preparations: [Preparation]) -> Bool {
  every i in 0..preparations.size {
    every j in 0..i { preparations[i].step.id != preparations[j].step.id }
  }
}

// Returns the joint span of each step that has one, by its id. Only earlier work has a say in that,
// so one pass in the order of finishing is enough.
fn joint_spans(preparations: [Preparation]) -> Map<Text, Span> {
  claim every id: Text {
    if result.has(id) {
      any it in preparations { it.step.id == id }
    }
  }

  claim if have_distinct_ids(preparations) {
    every it in preparations { is_joint_span(result.get(it.step.id), it, result) }
  }

  by_finish = preparations.sorted_by(finish_of)
  var spans = Map<Text, Span>()
  for at, preparation in by_finish {
    invariant every id: Text {
      if spans.has(id) {
        any i in 0..at { by_finish[i].step.id == id }
      }
    }

    invariant if have_distinct_ids(by_finish) {
      every i in 0..at {
        is_joint_span(spans.get(by_finish[i].step.id), by_finish[i], spans)
      }
    }

    if joint_span(preparation, spans) is some(span) { spans[preparation.step.id] = span }
  }

  spans
}

// It doesn't matter where a step with no work is sorted.
fn finish_of(preparation: Preparation) -> Int { preparation.span()?.from.micros() else 0 }

// Returns the time in which a step's work and all that it follows are alive, if it's in sequence.
// That's empty if some of it expired before this was finished.
fn joint_span(preparation: Preparation, spans: Map<Text, Span>) -> Span? {
  claim is_joint_span(result, preparation, spans)

  var span = try preparation.span()
  for id in preparation.step.details.follows {
    earlier = try spans.get(id)
    if earlier.from >= span.from { return none }
    span.until = min(span.until, earlier.until)
  }

  span
}

spec fn is_joint_span(found: Span?, preparation: Preparation, spans: Map<Text, Span>) -> Bool {
  ids = preparation.step.details.follows
  own = preparation.span() else return found is none
  if not every id in ids { spans.get(id) is some(earlier) and earlier.from < own.from } {
    return found is none
  }

  found is some(joint)
    and joint.from == own.from
    and joint.until <= own.until
    and (every id in ids {
      spans.get(id) is some(earlier) and joint.until <= earlier.until
    })
    and (joint.until == own.until or any id in ids { spans.get(id)?.until == joint.until })
}

// Returns all of a checklist's steps, with each after those that it must follow.
pub fn in_turn(all: [Standing]) -> List<Standing> {
  claim every it in all { result.has(it) }
  claim every it in result { all.has(it) }
  claim every i in 0..result.size {
    every id in result[i].step().details.follows {
      any j in 0..i { result[j].step().id == id }
    }
  }

  order = links.in_turn(all.map(it => it.step())) else panic("the store only saves sound links")
  order.map(at => all[at])
}

// Returns the steps that this one directly follows, in the checklist's order.
pub fn followed(all: [Standing], standing: Standing) -> List<Standing> {
  ids = Set.of(standing.step().details.follows)
  if ids.is_empty() { [] } else { all.filter(it => ids.has(it.step().id)) }
}

// Returns those of them that keep its work from being in sequence.
pub fn at_fault(all: [Standing], standing: Standing) -> List<Standing> {
  followed(all, standing).filter(it => {
    not (it.is_in_sequence() and it.preparation.was_finished_before(standing.preparation))
  })
}

// Returns the other steps whose work would go out of sequence if this one were finished then.
pub fn spoiled_by(all: [Standing], step: Step, finished_at: Moment) -> List<Standing> {
  signed = Signature { user_id: "", name: "", at: finished_at }
  work = Work { attempt: 1, finished_at, life: step.details.life, note: "", signed }
  supposed = Preparation { step, completion: Completion { work } }
  spans =
    joint_spans(all.map(it => if it.step().id == step.id { supposed } else { it.preparation }))
  all.filter(it => it.step().id != step.id and it.is_in_sequence() and not spans.has(it.step().id))
}

// Whether every step was finished later than each step that it must follow.
pub fn is_kept(preparations: [Preparation]) -> Bool {
  claim result == every it in preparations {
    every id in it.step.details.follows {
      any earlier in preparations { earlier.step.id == id and earlier.was_finished_before(it) }
    }
  }

  preparations.all(it => {
    it.step.details.follows.all(id => {
      preparations.any(earlier => earlier.step.id == id and earlier.was_finished_before(it))
    })
  })
}

// The check before a loading only compares each step with those that it directly follows. It fails
// just when the board finds some step's work out of sequence.
pub proof fn is_kept_just_if_all_are_in_sequence(preparations: [Preparation]) {
  require have_distinct_ids(preparations) and every it in preparations { it.span() is not none }

  claim if standings(preparations) returns all {
    is_kept(preparations) == every it in all { it.is_in_sequence() }
  }

  if standings(preparations) returns all and is_kept(preparations) {
    prove every it in all { it.is_in_sequence() } by { is_in_sequence_if_all_is_kept(it, all) }
  }
}

// This is by induction on the time of finishing.
proof fn is_in_sequence_if_all_is_kept(standing: Standing, all: [Standing]) {
  require all.has(standing)
  require every it in all { it.is_in_sequence() == comes_after_sound_work(it, all) }
  require every it in all {
    it.preparation.span() is not none and every id in it.step().details.follows {
      any earlier in all {
        earlier.step().id == id and earlier.preparation.was_finished_before(it.preparation)
      }
    }
  }

  claim standing.is_in_sequence()
  decreases finish_of(standing.preparation) - Int.min_value()

  prove every earlier in all {
    if earlier.preparation.was_finished_before(standing.preparation) { earlier.is_in_sequence() }
  } by {
    if earlier.preparation.was_finished_before(standing.preparation) {
      is_in_sequence_if_all_is_kept(earlier, all)
    }
  }
}
