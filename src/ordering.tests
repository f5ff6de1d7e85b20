test "the spokes of a hub go before it does, so none is joined to another" {
  removals = plan_removals([Set.of([1, 2, 3]), Set.of([0]), Set.of([0]), Set.of([0])])
  expect removals.map(removal => removal.node).sorted() == [0, 1, 2, 3]
  expect removals.all(removal => removal.neighbors.size <= 1)
}

test "removing a corner of a square joins its two neighbors" {
  removals = plan_removals([Set.of([1, 3]), Set.of([0, 2]), Set.of([1, 3]), Set.of([0, 2])])
  expect removals[0] == Removal { node: 0, neighbors: [1, 3] }
  expect removals[1].node == 1 and removals[1].neighbors.sorted() == [2, 3]
}
