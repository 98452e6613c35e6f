// Which steps of a checklist must follow which.
import graph
import ./dryer { Step, StepDetails }
import ./event { NamedStep }

// Returns the names of the steps that have these ids, in the checklist's order.
pub fn names_of(steps: [Step], ids: [Text]) -> List<Text> {
  steps.filter(step => ids.has(step.id)).map(step => Text(step.details.name))
}

// Returns the steps that any of these follow, so that a line of history can keep their names.
pub fn followed_by(steps: [Step], followers: [StepDetails]) -> List<NamedStep> {
  ids = Set.of(followers.flat_map(it => it.follows))
  steps.filter(it => ids.has(it.id)).map(it => NamedStep { id: it.id, name: it.details.name })
}

// Returns the steps' positions, with each step after those that it must follow, and otherwise in
// the order that they're given. It's none if the links make a circle, or one leads to no step.
pub fn in_turn(steps: [Step]) -> List<u32>? {
  claim if result is some(order) {
    order.size == steps.size
      and (every at in order { at < steps.size })
      and every at in 0..steps.size {
        any it in order { it == at }
      }
  }

  claim if result is some(order) {
    every i in 0..order.size {
      every id in steps[order[i]].details.follows {
        any j in 0..i { steps[order[j]].id == id }
      }
    }
  }

  edges = try edges_of(steps)
  linked = graph.Graph.from_edges(steps.size, edges) else panic("each position is a step's")
  linked.reverse_toposort() catch _ { return none }
}

// Returns each link as the positions of a step and of the one that it follows.
fn edges_of(steps: [Step]) -> List<(Int, Int)>? {
  claim if result is some(found) {
    every at in 0..steps.size {
      every id in steps[at].details.follows { has_edge(steps, found, at, id) }
    }
  }

  var positions = Map<Text, Int>(), edges = List<(Int, Int)>()
  for at, step in steps {
    invariant every id: Text {
      if positions.get(id) is some(i) { 0 <= i < steps.size and steps[i].id == id }
    }

    positions[step.id] = at
  }

  for at, step in steps {
    followed = step.details.follows
    if not followed.all(id => positions.has(id)) { return none }
    edges += followed.map(id => (Int(at), positions.get(id) else never))
  }

  edges
}

spec fn has_edge(steps: [Step], edges: [(Int, Int)], from: Int, to_id: Str) -> Bool {
  any (at, to) in edges {
    at == from and 0 <= to < steps.size and steps[to].id == to_id
  }
}

// Returns how long the longest chain after a step takes, by the id of each step that's followed.
pub fn minutes_after(steps: [Step]) -> Map<Text, Size> {
  claim wastes_no_time(steps, result)
  claim if have_distinct_ids(steps) {
    every step in steps { has_room(step, result) }
  }

  var longest = Map<Text, Size>()
  order = in_turn(steps) else panic("the store only saves sound links")
  for done in 0..order.size {
    invariant wastes_no_time(steps, longest)
    invariant if have_distinct_ids(steps) {
      every i in order.size - done..order.size {
        has_room(steps[order[i]], longest) or any j in 0..order.size - done { order[j] == order[i] }
      }
    }

    step = steps[order[order.size - 1 - done]]
    chain = step.details.minutes() + (longest.get(step.id) else 0)
    lengthen(edit longest, step.details.follows, chain)
  }

  longest
}

fn lengthen(edit longest: Map<Text, Size>, ids: [Text], chain: Size) {
  claim every id: Text {
    (longest.get(id) else 0)
      == max((old longest).get(id) else 0, if ids.has(id) { chain } else { 0 })
  }

  for id in ids { longest[id] = max(longest.get(id) else 0, chain) }
}

// Each step that this one follows leaves time for it, and for the chain after it.
spec fn has_room(step: Step, after: Map<Text, Size>) -> Bool {
  every id in step.details.follows {
    step.details.minutes() + (after.get(step.id) else 0) <= (after.get(id) else 0)
  }
}

// No step leaves more time than some chain after it needs.
spec fn wastes_no_time(steps: [Step], after: Map<Text, Size>) -> Bool {
  every id: Text {
    (after.get(id) else 0) == 0 or any step in steps {
      step.details.follows.has(id)
        and (after.get(id) else 0) <= step.details.minutes() + (after.get(step.id) else 0)
    }
  }
}

spec fn have_distinct_ids(steps: [Step]) -> Bool {
  every i in 0..steps.size {
    every j in 0..i { steps[i].id != steps[j].id }
  }
}
