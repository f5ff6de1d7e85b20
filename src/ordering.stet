// Chooses the order in which the solver removes nodes. Removing a node joins all of its neighbors
// to each other, so the one with the fewest goes first (the minimum degree rule).

// A node, and the neighbors that it has when its turn comes.
pub data Removal { node: Size, neighbors: List<Size> }

// Each node has to be among its neighbors' neighbors, and not among its own.
pub fn plan_removals(take neighbors: List<Set<Size>>) -> List<Removal> {
  var queue = Heap<(Size, Size)>(), removals = List<Removal>()
  var is_removed = List.filled(neighbors.size, false)
  for node, others in neighbors { queue.push((others.size, node), (a, b) => a < b) }
  while queue.pop((a, b) => a < b) is some((degree, node)) {
    if is_removed[node] or degree != neighbors[node].size { continue }  // It was queued again.
    clique = neighbors[node].keys()
    for near in clique {
      for far in clique {
        if far != near { neighbors[near].add(far) }
      }
    }

    // A neighbor that has no others outside this clique can go too, with no more joining. On a
    // large mesh, that's most of them.
    enclosed = clique.filter(near => neighbors[near].size == clique.size)
    for leaving in [node] + enclosed {
      others = replace(edit neighbors[leaving], Set()).keys()
      for other in others { neighbors[other].swap_remove(leaving) }
      is_removed[leaving] = true
      removals.push(Removal { node: leaving, neighbors: others })
    }

    for near in clique { queue.push((neighbors[near].size, near), (a, b) => a < b) }
  }

  removals
}
