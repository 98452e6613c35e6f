// One line of a dryer's history. It has its own copy of the names and times, as they were then.
import ./dryer { Note, StepDetails }
import ./plan { Plan }
import ./preparation { Reason, Report, Signature, Work }

pub type Happening =
  | dryer_added(name: Text, steps: List<StepDetails>)
  | dryer_renamed(was: Text, name: Text)
  | step_added(details: StepDetails)
  | step_changed(was: StepDetails, details: StepDetails)
  | step_removed(step: Text)
  | step_moved(step: Text)
  | recorded(step: Text, work: Work)
  | verified(step: Text, work: Work)
  | rejected(step: Text, work: Work, reason: Reason)
  | planned(plan: Plan)
  | plan_changed(was: Plan, plan: Plan, reason: Note)
  | called_off(plan: Plan, reason: Note)
  | loaded(batch: Text, loading_id: Text)
  | links_removed(step: Text, followed: List<Text>)
  | corrected(step: Text, was: Report, work: Work)

pub data NamedStep { id: Text, name: Text }

// A rejection has its step's id, since the name may change, or pass to another step. Other lines
// have none, and nor does a rejection from an earlier release.
pub data Event {
  happening: Happening,
  signed: Signature,
  step_id: Text? = none,
  followed: List<NamedStep> = [],  // the steps that this line's links lead to
}
