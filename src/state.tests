// These tests break each rule in `State.rules` on purpose. The mutations never do, so nothing else
// would notice if a rule were weakened or removed.

const now = Moment.from_seconds(1_800_000_000)

fn sample_state() -> State {
  var sample = State {}
  for name in ["ann", "bo", "sam"] { sample.names.put(name, name) }
  sample.dryers.put("lyo", Dryer { name: "Lyo 1" })
  sample
}

// Returns the rule that stops `user_id` from making this edit, if any does. Sam is the supervisor.
fn broken_rule(user_id: Str, make_edit: fn(edit State)) -> Text? {
  before = sample_state()
  role = if user_id == "sam" { Role.supervisor } else { Role.operator }
  var after = copy before, tx = saved_state.fake_tx(user_id, now, role.rank())
  make_edit(edit after)
  saved_state.run_rules(before, after, edit tx)
  tx.broken_rule.map(broken => Text(broken.text()))
}

test "only a supervisor can set someone else's name" {
  expect broken_rule(each("ann", "sam"), db => db.names.put("ann", "Ann")) is none
  expect broken_rule("bo", db => db.names.put("ann", "Ann"))
    == "only a supervisor can set someone else's name"
}

test "only a supervisor changes a dryer or its checklist" {
  id = each("lyo", "new")
  expect broken_rule("sam", db => db.dryers.put(id, Dryer { name: "Lyo 2" })) is none
  expect broken_rule("ann", db => db.dryers.put(id, Dryer { name: "Lyo 2" }))
    == "only a supervisor changes a dryer or its checklist"
}
