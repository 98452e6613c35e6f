// The permanent record of a loading.
import json { Json }
import ./plan { Plan }
import ./preparation { Preparation, Signature }

// It has its own copy of everything, so later changes to the dryer don't alter it.
pub data Loading {
  dryer_name: Text,
  plan: Plan,
  preparations: List<Preparation>,
  signed: Signature,
}

// Everyone at the site may see all of a loading.
pub Loading is Json
