// The batch that a dryer is to be loaded with next, and when.
import json { Json }
import ./dryer { Name }

pub data Plan { batch: Name, at: Moment }

// Everyone at the site may see all of a plan.
pub Plan is Json

// A loading that's overdue can't happen any sooner than now.
pub fn Plan.loading_time(self, now: Moment) -> Moment { max(@at, now) }
