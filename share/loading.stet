// The permanent record of a loading.
import json { Json }
import ./plan { Plan }
import ./preparation { Preparation, Signature }
import ./readiness

// It has its own copy of everything, so later changes to the dryer don't alter it.
pub data Loading {
  dryer_name: Text,
  plan: Plan,
  preparations: List<Preparation>,
  signed: Signature,
}

// Everyone at the site may see all of a loading.
pub Loading is Json

// How much longer the first step to expire would have lasted.
pub fn Loading.time_to_spare(self) -> Duration {
  window = readiness.overlap(@preparations) else panic("a loading's steps were all valid")
  window.until - @signed.at
}
