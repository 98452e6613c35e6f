// A rejection or a removed step, which whoever loads the dryer or releases the batch has to know
// of.
import ./preparation { Reason, Signature, Work }

pub type Kind = rejection(work: Work, reason: Reason) | removal

// `id` is that of its line in the history, and `step` is the name that's there.
pub data Setback { key id: Text, step: Text, kind: Kind, signed: Signature }
