// Which rejections and removals belong to which loading. They're read from the history, by ids and
// not by times, so setting the clock back moves none of them.
import ../share/event { Event }
import ../share/setback { Setback }
import ./state { State }

// Returns those that led up to a loading, oldest first. With none, it's the loading that's to come.
pub fn leading_to(db: State, dryer_id: Str, loading_id: Text?) -> List<Setback> {
  end = loading_id.map(id => (Text(dryer_id), id))
  previous = db.loadings.all().under(dryer_id).before(end).reversed().limit(1).keys().first()
  lines = db.history.all().under(dryer_id).from(previous else (dryer_id, "")).before(end).to_list()
  lines.filter_map(((key, event)) => setback_in(key.1, event))
}

fn setback_in(id: Str, event: Event) -> Setback? {
  signed = event.signed
  match event.happening {
    :rejected(step, work, reason) => Setback { id, step, kind: :rejection(work, reason), signed }
    :step_removed(step) => Setback { id, step, kind: :removal, signed }
    else => none
  }
}
