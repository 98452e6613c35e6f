// A freeze dryer and its checklist, as the supervisor describes them. A form shows the message
// after each `where`.

pub type Name = Text
  where not it.is_blank() and it.char_count() <= 80, "Enter a name of up to 80 characters."

pub type Note = Text where it.char_count() <= 500, "Keep this to 500 characters."
pub type Amount = Int where 1 <= it <= 9_999, "Enter a whole number from 1 to 9,999."

pub table Unit | singular: Str | in_minutes: Int {
  minutes      | "minute"      | 1
  hours        | "hour"        | 60
  days         | "day"         | 1_440
}

// How long a step stays valid. It keeps the procedure's own unit, so 72 hours isn't shown as 3
// days.
pub data Life { amount: Amount, unit: Unit = :hours }

pub fn Life.duration(self) -> Duration {
  claim result.micros()
    == @amount * match @unit {
      :minutes => 60_000_000
      :hours => 3_600_000_000
      :days => 86_400_000_000
    }

  1m * (@amount * @unit.in_minutes)
}

// No step can be given more than this.
pub const longest_life = Life { amount: 9_999, unit: :days }.duration()

pub fn Life.text(self) -> Text { @amount.with_noun(@unit.singular, @unit.name) }

pub data StepDetails {
  name: Name,
  life: Life,
  procedure: Note = "",  // which of the site's procedures to follow
  minutes_to_do: Amount? = none,
  follows: List<Text> = [],  // the ids of the steps that have to be finished before it
}

// A step with no duration takes no time.
pub fn StepDetails.minutes(self) -> Int { @minutes_to_do else 0 }

// What someone signs for having done, when they record a step.
pub data Wording { name: Name, procedure: Note }

pub fn StepDetails.wording(self) -> Wording { Wording { name: @name, procedure: @procedure } }

pub fn Wording.text(self) -> Text {
  if @procedure.is_blank() { @name } else { "{@name} ({@procedure})" }
}

pub data Step { key id: Text, details: StepDetails }
pub data Dryer { name: Name, steps: List<Step> = [] }

// Two steps with one id would share a completion, so one verification would count for both.
pub fn Dryer.has_distinct_ids(self) -> Bool {
  claim result == every i in 0..@steps.size {
    every j in 0..i { @steps[i].id != @steps[j].id }
  }

  for i, step in @steps {
    if @steps[..i].any(earlier => earlier.id == step.id) { return false }
  }

  true
}

expect Life { amount: 72, unit: :hours }.text() == "72 hours"
expect Life { amount: 1, unit: :days }.text() == "1 day"
