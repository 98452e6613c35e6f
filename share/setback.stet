// A rejection, or a removed step or link, which whoever loads the dryer or releases the batch has
// to know of.
import ./preparation { Reason, Signature, Work }

pub type Kind =
  | rejection(work: Work, reason: Reason, step_id: Text?)
  | removal
  | unlinking(followed: List<Text>)

// `id` is that of its line in the history, and `step` is the name that's there.
pub data Setback { key id: Text, step: Text, kind: Kind, signed: Signature }

pub fn Setback.is_rejection_of(self, step_id: Str) -> Bool {
  @kind is :rejection(_, _, some(id)) and id == step_id
}
