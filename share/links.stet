// Which steps of a checklist must follow which.
import graph
import ./dryer { Step, StepDetails }
import ./event { NamedStep }

// Returns the names of the steps that have these ids, in the checklist's order.
pub fn names_of(steps: [Step], ids: [Text]) -> List<Text> {
  steps.filter(step => ids.has(step.id)).map(step => Text(step.details.name))
}

// Returns the steps that any of these follow, so that a line of history can keep their names.
pub fn followed_by(steps: [Step], followers: [StepDetails]) -> List<NamedStep> {
  ids = Set.of(followers.flat_map(it => it.follows))
  steps.filter(it => ids.has(it.id)).map(it => NamedStep { id: it.id, name: it.details.name })
}

// Returns the steps' positions, with each step after those that it must follow, and otherwise in
// the order that they're given. It's none if the links make a circle, or one leads to no step.
pub fn in_turn(steps: [Step]) -> List<u32>? {
  var positions = Map<Text, Int>(), edges = List<(Int, Int)>()
  for at, step in steps { positions[step.id] = at }
  for at, step in steps {
    for id in step.details.follows { edges.push((at, try positions.get(id))) }
  }

  linked = graph.Graph.from_edges(steps.size, edges) else panic("each position is a step's")
  linked.reverse_toposort() catch _ { return none }
}

// Returns how long the longest chain after a step takes, by the id of each step that's followed.
pub fn minutes_after(steps: [Step]) -> Map<Text, Size> {
  var longest = Map<Text, Size>()
  order = in_turn(steps) else panic("the store only saves sound links")
  for at in reverse order {
    step = steps[at]
    chain = step.details.minutes() + (longest.get(step.id) else 0)
    for id in step.details.follows { longest[id] = max(longest.get(id) else 0, chain) }
  }

  longest
}
