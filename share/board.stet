// All that the page is told about how a dryer stands.
import ./preparation { Preparation }

// `now` is the server's time, which the page goes by in case its own clock is wrong.
pub data Board { key id: Text, name: Text, preparations: List<Preparation>, now: Moment }
