// Goal 0 has the subgoals 2 and 4, and 2 has 5. Goal 1 has the subgoal 3.
fn two_families() -> Tree<Text> {
  var tree = Tree<Text>.new()
  parents: List<Int?> = [none, none, 0, 1, 0, 2]
  for id, parent in parents { _ = tree.add(parent, "goal {id}") }
  tree
}

fn open_ids(tree: Tree<Text>) -> List<Int> {
  open = [0, 1, 2, 3, 4, 5].filter(id => tree.is_open(id))
  expect tree.open_ids() == open
  open
}

test "closing a goal closes its subgoals at every depth, and no others" {
  var tree = two_families()
  expect tree.close(0) == [2, 4, 5]
  expect open_ids(tree) == [1, 3]
}

test "a goal can lose its subgoals and stay open" {
  var tree = two_families()
  expect tree.close(4).is_empty() and tree.has_open_subgoal(0)
  expect tree.close_below(0) == [2, 5]
  expect open_ids(tree) == [0, 1, 3] and not tree.has_open_subgoal(0)
}

test "a goal is within itself and the goals above it" {
  tree = two_families()
  expect [0, 1, 2, 3, 4, 5].filter(top => tree.is_within(5, top)) == [0, 2, 5]
  expect tree.goal(5) == "goal 5"
}

test "a goal's root is the one at the top of its family" {
  tree = two_families()
  expect [0, 1, 2, 3, 4, 5].map(id => tree.root(id)) == [0, 1, 0, 1, 0, 0]
}
