fn node(take feeders: List<Size>, span: Size = 1) -> Node { Node { feeders, span } }

test "a node waits for its slowest feeder, and independent nodes share a level" {
  nodes = [node([1, 2]), node([3], span: 3), node([3]), node([])]
  expect first_levels(nodes) == [4, 1, 1, 0]
}

test "a loop is reported without the nodes that only lead to it" {
  expect first_levels([node([1]), node([2]), node([1])]) fails Loop { nodes: [1, 2] }
  expect first_levels([node([0])]) fails Loop { nodes: [0] }
}

test "a loop is found even if its nodes have no reactions" {
  expect first_levels([node([1], span: 0), node([0], span: 0)]) fails Loop { nodes: [0, 1] }
}

test "a long chain doesn't run out of stack" {
  count = 200_000
  nodes = List.filled_by(count, n => if n + 1 < count { node([n + 1]) } else { node([]) })
  expect first_levels(nodes)[0] == count - 1
}
