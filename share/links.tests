import ./dryer { Life, StepDetails }

fn step(id: Str, follows: List<Text> = []) -> Step {
  Step { id, details: StepDetails { name: "Step {id}", life: Life { amount: 4 }, follows } }
}

test "each step comes after those that it must follow, wherever it's listed" {
  expect in_turn([]) == some([])
  expect in_turn([step("a"), step("b"), step("c")]) == some([0, 1, 2])
  expect in_turn([step("a", follows: ["c", "d"]), step("b"), step("c", follows: ["d"]), step("d")])
    == some([3, 2, 0, 1])
}

test "there's no such order with a circle, or a link that leads nowhere" {
  expect in_turn([step("a", follows: [each("a", "b", "x")]), step("b", follows: ["a"])]) is none
}
