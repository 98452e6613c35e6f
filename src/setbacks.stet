// Which rejections and removals belong to which loading. They're read from the history, by ids and
// not by times, so setting the clock back moves none of them.
import ../share/event { Event }
import ../share/setback { Setback }
import ./state { State }

// Returns those that led up to a loading, oldest first. With none, it's the loading that's to come.
pub fn leading_to(db: State, dryer_id: Str, loading_id: Text?) -> List<Setback> {
  // Each is a true copy of a line from that stretch of the history, none is left out, and none
  // comes twice or out of turn.
  claim every it in result {
    db.history.row((dryer_id, it.id)) is some(event)
      and is_copy_of(it, event)
      and is_next_loading(db, dryer_id, it.id, loading_id)
  }

  claim every id: Text {
    if went_wrong(db, dryer_id, id) and is_next_loading(db, dryer_id, id, loading_id) {
      any it in result { it.id == id }
    }
  }

  claim every i in 0..result.size {
    every j in 0..i { result[j].id < result[i].id }
  }

  start = loading_before(db, dryer_id, loading_id) else ""
  lines = lines_between(db, dryer_id, start, loading_id)
  lines.filter_map(((key, event)) => setback_in(key.1, event))
}

// Returns the id of the last loading before `end`, or the last of all if that's none.
fn loading_before(db: State, dryer_id: Str, end: Text?) -> Text? {
  claim if result is some(id) { has_loading(db, dryer_id, id) and is_before(id, end) }

  claim every id: Text {
    if has_loading(db, dryer_id, id) and is_before(id, end) { result is some(last) and id <= last }
  }

  earlier = db.loadings.all().under(dryer_id).before(end.map(id => (Text(dryer_id), id)))
  keys = earlier.reversed().limit(1).keys()
  keys.first()?.1
}

fn lines_between(db: State, dryer_id: Str, start: Str, end: Text?) -> List<((Text, Text), Event)> {
  claim every (key, event) in result {
    db.history.row((dryer_id, key.1)) == event and start <= key.1 and is_before(key.1, end)
  }

  claim every id: Text {
    if db.history.row((dryer_id, id)) is not none and start <= id and is_before(id, end) {
      any i in 0..result.size { result[i].0.1 == id }
    }
  }

  claim every i in 0..result.size {
    every j in 0..i { result[j].0.1 < result[i].0.1 }
  }

  since = db.history.all().under(dryer_id).from((dryer_id, start))
  since.before(end.map(id => (Text(dryer_id), id))).to_list()
}

fn setback_in(id: Str, event: Event) -> Setback? {
  signed = event.signed
  match event.happening {
    :rejected(step, work, reason) => Setback {
      id,
      step,
      kind: :rejection(work, reason, event.step_id),
      signed,
    }
    :step_removed(step) => Setback { id, step, kind: :removal, signed }
    :links_removed(step, followed) => Setback { id, step, kind: :unlinking(followed), signed }
    else => none
  }
}

spec fn is_before(id: Str, end: Text?) -> Bool { end is not some(last) or id < last }

spec fn has_loading(db: State, dryer_id: Str, id: Str) -> Bool {
  db.loadings.row((dryer_id, id)) is not none
}

spec fn went_wrong(db: State, dryer_id: Str, line_id: Str) -> Bool {
  db.history.row((dryer_id, line_id))?.happening
    is some(:rejected(_, _, _) | :step_removed(_) | :links_removed(_, _))
}

spec fn is_copy_of(setback: Setback, event: Event) -> Bool {
  event.signed == setback.signed and match setback.kind {
    :rejection(work, reason, step_id) =>
      event.happening == :rejected(setback.step, work, reason) and event.step_id == step_id
    :removal => event.happening == :step_removed(setback.step)
    :unlinking(followed) => event.happening == :links_removed(setback.step, followed)
  }
}

// Whether the loading comes after that line of the history, with no other between them.
spec fn is_next_loading(db: State, dryer_id: Str, line_id: Str, loading_id: Text?) -> Bool {
  is_before(line_id, loading_id) and every other: Text {
    if has_loading(db, dryer_id, other) and line_id < other {
      loading_id is some(id) and id <= other
    }
  }
}

// A rejection or a removal is on the record of the first loading after it, and on no other.
pub proof fn each_is_on_one_record(
  db: State,
  dryer_id: Str,
  line_id: Str,
  first: Text,
  record: Text,
) {
  require went_wrong(db, dryer_id, line_id)
  require has_loading(db, dryer_id, first) and has_loading(db, dryer_id, record)
  require line_id < first
    and not any id: Text { has_loading(db, dryer_id, id) and line_id < id < first }

  claim if leading_to(db, dryer_id, record) returns listed {
    listed.any(it => it.id == line_id) == (record == first)
  }
}
