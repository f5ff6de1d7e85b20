// Finds a network's loops, and works out how far each is from closing. It only uses integers.
import graph { UnionFind }
import ./network { is_leg, Leg, Network }
import ./survey { allowed_sigmas }

// A loop ends where it starts, or else runs from one fixed marker to another, and is closed by the
// difference between their heights.
pub type Loop {
  pub readonly start: Size,
  pub readonly end: Size,
  pub readonly legs: List<Leg>,
  pub readonly error: Int,
  pub readonly tolerance: Int,  // The largest error that the sigmas of the legs account for.
}

// The legs lead from the start to the end, and the error is what their rises add up to, less the
// difference between the fixed heights if the ends differ.
pub spec fn is_exact(network: Network, found: Loop) -> Bool {
  legs = found.legs
  is_chain = legs.first()?.start == found.start
    and legs.last()?.end == found.end
    and every leg in legs { is_leg(network, leg) }
    and every i in 1..legs.size { legs[i - 1].end == legs[i].start }
  if not is_chain { return false }

  sum = legs.sum(leg => signed_rise(network, leg))
  if found.start == found.end { return found.error == sum }
  network.nodes.get(found.start)?.fixed is some(start_height)
    and network.nodes.get(found.end)?.fixed is some(end_height)
    and found.error == sum - (end_height - start_height)
}

spec fn signed_rise(network: Network, leg: Leg) -> Int {
  edge = network.edges.get(leg.edge) else return 0
  if leg.is_backward { -edge.rise } else { edge.rise }
}

fn Loop.new(network: Network, take legs: List<Leg>) -> Loop {
  require not legs.is_empty(), every i in 1..legs.size { legs[i - 1].end == legs[i].start }
  require legs.all(leg => network.has_leg(leg))
  claim is_exact(network, result)

  start = legs[0].start
  end = legs[legs.size - 1].end
  known_rise = if start == end {
    0
  } else {
    fixed_height(network, end) - fixed_height(network, start)
  }

  error = legs.sum(leg => network.rise_along(leg)) - known_rise
  variance = legs.sum(leg => network.edges[leg.edge].sigma.pow(2))
  Loop { start, end, legs, error, tolerance: (allowed_sigmas.pow(2) * variance).isqrt() }
}

fn fixed_height(network: Network, node: Size) -> Int {
  network.nodes[node].fixed else panic("a loop that's open has a fixed marker at each end")
}

pub fn Loop.closes(self) -> Bool { @error.abs() <= @tolerance }

// Returns independent loops, from which all others can be put together. It builds the network up an
// edge at a time, following the nodes in `order`, and closes each loop by the shortest way through
// what's there so far. If the order is breadth-first, that keeps the loops small, so that a bad
// observation spoils only those beside it.
pub fn find_loops(network: Network, order: [Size]) -> List<Loop> {
  claim every found in result { is_exact(network, found) }

  var loops = List<Loop>(), built = Built(network.nodes.size), parts = UnionFind.new()
  var has_fixed = network.nodes.map(node => node.fixed is not none)  // Read it at a part's root.
  for edge in edges_in_order(network, order) {
    leg = network.forward(edge)
    (start_part, end_part) = (parts.find(leg.start), parts.find(leg.end))
    if start_part == end_part {
      loops.push(Loop(network, [leg] + built.shortest_way(leg.end, node => node == leg.start)))
    } else if has_fixed[start_part] and has_fixed[end_part] {
      behind = built.shortest_way(leg.start, node => network.nodes[node].fixed is not none)
      ahead = built.shortest_way(leg.end, node => network.nodes[node].fixed is not none)
      loops.push(Loop(network, behind.reversed().map(back => back.reversed()) + [leg] + ahead))
    }

    _ = parts.union(leg.start, leg.end)
    has_fixed[parts.find(leg.start)] = has_fixed[start_part] or has_fixed[end_part]
    built.add(leg)
  }

  loops
}

// An edge comes when the later of its ends does.
fn edges_in_order(network: Network, order: [Size]) -> List<Size> {
  var ranks = List.filled(order.size, 0)
  for rank, node in order { ranks[node] = rank }
  List<Size>.filled_by(network.edges.size, edge => edge).sorted_by(edge => {
    (from, to) = (ranks[network.edges[edge].from], ranks[network.edges[edge].to])
    (max(from, to), min(from, to))
  })
}

// The edges that have been added so far. Searches share `arrivals`, and leave it empty, so that one
// costs only as much as it visits.
type Built { legs: List<List<Leg>>, arrivals: List<Leg?> }

fn Built.new(node_count: Size) -> Built {
  Built { legs: List.filled(node_count, []), arrivals: List.filled(node_count, none) }
}

fn Built.add(edit self, leg: Leg) {
  @legs[leg.start].push(leg)
  @legs[leg.end].push(leg.reversed())
}

// Returns the fewest legs that lead from `start` to a goal. There has to be such a way.
fn Built.shortest_way(edit self, start: Size, is_goal: fn(Size) -> Bool) -> List<Leg> {
  var reached: List<Size> = [start], visited = 0
  while not is_goal(reached[reached.size - 1]) {
    for leg in reverse @legs[reached[visited]] {
      if leg.end == start or @arrivals[leg.end] is not none { continue }
      @arrivals[leg.end] = leg
      reached.push(leg.end)
      if is_goal(leg.end) { break }
    }

    visited += 1
  }

  var way = List<Leg>(), at = reached[reached.size - 1]
  while @arrivals[at] is some(leg) {
    way.push(leg)
    at = leg.start
  }

  for node in reached { @arrivals[node] = none }
  way.reversed()
}
