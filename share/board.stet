// All that the page is told about how a dryer stands.
import ./plan { Plan }
import ./preparation { Preparation }

pub data LastLoaded { id: Text, batch: Text, at: Moment }

// `now` is the server's time, which the page goes by in case its own clock is wrong.
pub data Board {
  key id: Text,
  name: Text,
  plan: Plan?,
  preparations: List<Preparation>,
  last_loaded: LastLoaded?,
  viewer_id: Text,
  now: Moment,
}
