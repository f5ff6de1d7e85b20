// Finds a network's loops, and works out how far each is from closing. It only uses integers.
import graph { UnionFind }
import ./network { is_first_run, is_leg, Leg, Network }
import ./survey { allowed_sigmas }

// A loop ends where it starts, or else runs from one held marker to another, and is closed by the
// difference between their heights.
pub type Loop {
  pub readonly start: Size,
  pub readonly end: Size,
  pub readonly legs: List<Leg>,
  pub readonly error: Int,
  pub readonly tolerance: Int,  // The largest error that the sigmas of the legs account for.
}

// The legs lead from the start to the end, and the error is what their rises add up to, less the
// difference between the held heights if the ends differ.
pub spec fn is_exact(network: Network, found: Loop) -> Bool {
  legs = found.legs
  is_chain = legs.first()?.start == found.start
    and legs.last()?.end == found.end
    and every leg in legs { is_leg(network, leg) }
    and every i in 1..legs.size { legs[i - 1].end == legs[i].start }
  if not is_chain { return false }

  sum = legs.sum(leg => signed_rise(network, leg))
  if found.start == found.end { return found.error == sum }
  network.nodes.get(found.start)?.held_height() is some(start_height)
    and network.nodes.get(found.end)?.held_height() is some(end_height)
    and found.error == sum - (end_height - start_height)
}

spec fn signed_rise(network: Network, leg: Leg) -> Int {
  edge = network.edges.get(leg.edge) else return 0
  if leg.is_backward { -edge.rise } else { edge.rise }
}

// No loop can be put together from the others, since each has an edge that no earlier one uses.
pub spec fn are_independent(loops: [Loop]) -> Bool {
  every at, found in loops { has_own_edge(found, loops[..at]) }
}

// It has to go along that edge just once, or it could cancel it by coming back.
spec fn has_own_edge(found: Loop, earlier: [Loop]) -> Bool {
  any own in found.legs {
    found.legs.count(leg => leg.edge == own.edge) == 1 and is_unused(earlier, own.edge)
  }
}

spec fn is_unused(loops: [Loop], edge: Int) -> Bool {
  every found in loops {
    every leg in found.legs { leg.edge != edge }
  }
}

// Only a loop that goes out along a section and straight back may use a run that isn't the first.
pub spec fn uses_first_runs(network: Network, found: Loop) -> Bool {
  (found.legs.size == 2 and found.start == found.end)
    or every leg in found.legs { is_first_run(network, leg.edge) }
}

fn Loop.new(network: Network, take legs: List<Leg>) -> Loop {
  require not legs.is_empty(), every i in 1..legs.size { legs[i - 1].end == legs[i].start }
  require legs.all(leg => network.has_leg(leg))
  claim is_exact(network, result) and result.legs == legs

  start = legs[0].start
  end = legs[legs.size - 1].end
  known_rise = if start == end {
    0
  } else {
    held_height(network, end) - held_height(network, start)
  }

  error = legs.sum(leg => network.rise_along(leg)) - known_rise
  variance = legs.sum(leg => network.edges[leg.edge].sigma.pow(2))
  Loop { start, end, legs, error, tolerance: (allowed_sigmas.pow(2) * variance).isqrt() }
}

fn held_height(network: Network, node: Size) -> Int {
  network.nodes[node].held_height() else panic("a loop that's open has a held marker at each end")
}

pub fn Loop.closes(self) -> Bool { @error.abs() <= @tolerance }

// Returns independent loops, from which all others can be put together. It builds the network up an
// edge at a time, following the nodes in `order`, and closes each loop by a short way through
// what's there so far. The order has to be breadth-first from the held markers. That also keeps
// the loops small, so that a bad observation spoils only those beside it.
//
// A section is built from its most precise run alone, since a rough run's sigma would hide the
// errors of the rest of a loop. Each other run is only compared with the one ranked before it.
pub fn find_loops(network: Network, order: [Size]) -> List<Loop> {
  proved require every node in 0..network.nodes.size { order.has(node) }
  claim every found in result { is_exact(network, found) and uses_first_runs(network, found) }
  claim are_independent(result)

  var loops = List<Loop>(), built = Built(network.nodes.size), parts = UnionFind.new()

  // Read it at a part's root.
  var has_held = network.nodes.map(node => node.held_height() is not none)
  edges = edges_in_order(network, order)
  for at, edge in edges {
    invariant are_independent(loops)
    invariant every found in loops { uses_first_runs(network, found) }
    invariant every it in built.edges { is_first_run(network, it) }
    invariant every later in at..edges.size { not built.edges.has(edges[later]) }
    invariant every later in at..edges.size { is_unused(loops, edges[later]) }

    leg = network.forward(edge)
    if at > 0 and network.section_of(edges[at - 1]) == network.section_of(edge) {
      previous = network.forward(edges[at - 1])
      back = if previous.start == leg.end { previous } else { previous.reversed() }
      loops.push(Loop(network, [leg, back]))
      continue
    }

    (start_part, end_part) = (parts.find(leg.start), parts.find(leg.end))
    if start_part == end_part {
      way = built.way_between(leg.end, leg.start)
      for step in way {
        invariant every it in built.edges { is_first_run(network, it) }
        invariant every later in at..edges.size { not built.edges.has(edges[later]) }

        built.bring_forward(step)
      }

      loops.push(Loop(network, [leg] + way))
    } else if has_held[start_part] and has_held[end_part] {
      behind = built.way_to_held(network, leg.start)
      loops.push(Loop(network, joined(behind, leg, built.way_to_held(network, leg.end))))
    }

    _ = parts.union(leg.start, leg.end)
    has_held[parts.find(leg.start)] = has_held[start_part] or has_held[end_part]
    built.bring_forward(leg)
  }

  loops
}

// An edge comes when the later of its ends does. So a section's runs come together, and they're
// ranked by sigma, and then by number, which is the order of their ids.
fn edges_in_order(network: Network, order: [Size]) -> List<Size> {
  proved require every node in 0..network.nodes.size { order.has(node) }
  claim result.all_distinct(edge => edge)
  claim every at, edge in result {
    is_first_run(network, edge)
      or (at > 0 and network.section_of(result[at - 1]) == network.section_of(edge))
  }

  var ranks = List.filled(order.size, 0)
  for rank, node in order {
    invariant every done in order[..rank] { done < ranks.size and order.get(ranks[done]) == done }

    ranks[node] = rank
  }

  prove every node in 0..network.nodes.size { node < ranks.size and order.get(ranks[node]) == node }
  List<Size>.filled_by(network.edges.size, edge => edge).sorted_by(edge => {
    (from, to) = (ranks[network.edges[edge].from], ranks[network.edges[edge].to])
    (max(from, to), min(from, to), network.edges[edge].sigma)
  })
}

// `behind` and `ahead` lead away from the leg's start and its end.
fn joined(behind: [Leg], leg: Leg, ahead: [Leg]) -> List<Leg> {
  claim result.has(leg)
  claim every it in result {
    it == leg or any other in behind + ahead { other.edge == it.edge }
  }

  claim if every it in behind + ahead { it.edge != leg.edge } {
    result.count(it => it.edge == leg.edge) == 1
  }

  behind.reversed().map(back => back.reversed()) + [leg] + ahead
}

// A benchmark may have thousands of legs, and a search can't afford to follow them all for each
// loop. So it follows this many, latest first, and then gives the other nodes a turn.
const legs_per_turn = 16

// The edges that have been added so far. Searches share `arrivals`, and leave it empty, so that one
// costs only as much as it visits.
type Built {
  legs: List<List<Leg>>,
  arrivals: List<Arrival?>,
  edges: ProofOnly<List<Size>> = proof_only([]),
}
  claim every list in @legs { is_among(list, @edges) }
  claim every arrival in @arrivals {
    if arrival?.back is some(leg) { @edges.has(leg.edge) }
  }

spec fn is_among(legs: [Leg], edges: [Size]) -> Bool {
  every leg in legs { edges.has(leg.edge) }
}

// Where a search came to a node from, and the first leg of the way back there.
data Arrival { origin: Size, back: Leg? }

fn Built.new(node_count: Size) -> Built {
  Built { legs: List.filled(node_count, []), arrivals: List.filled(node_count, none) }
}

// Makes sure that a search takes this leg in its first turn at either end. A leg that's new, or
// that has just closed a loop, is the likeliest to close the next one.
fn Built.bring_forward(edit self, leg: Leg) {
  claim @edges == old @edges + [leg.edge]

  @edges = proof_only(@edges + [leg.edge])
  for outward in [leg, leg.reversed()] {
    edit legs = @legs[outward.start]
    if not legs.last_items(legs_per_turn).has(outward) { legs.push(outward) }
  }
}

// In a breadth-first order, a tied node's first leg leads toward the nearest held marker.
fn Built.way_to_held(self, network: Network, start: Size) -> List<Leg> {
  claim is_among(result, @edges)

  var way = List<Leg>(), at = start
  while network.nodes[at].held_height() is none {
    leg = @legs[at][0]
    way.push(leg)
    at = leg.end
  }

  way
}

// Searches from both ends, which have to be connected. The way that it finds has the fewest legs,
// unless a node has more of them than one turn takes.
fn Built.way_between(edit self, start: Size, end: Size) -> List<Leg> {
  claim is_among(result, @edges) and @edges == old @edges

  var turns = List<(Size, Size)>(), taken = 0  // Each has a node, and how many legs it has left.
  for origin in [start, end] {
    @arrivals[origin] = Arrival { origin, back: none }
    turns.push((origin, @legs[origin].size))
  }

  loop {
    (node, left) = turns[taken]
    taken += 1
    origin = @arrivals[node]?.origin else panic("a node is reached before it gets a turn")
    rest = max(left - legs_per_turn, 0)
    for leg in reverse @legs[node][rest..left] {
      if @arrivals[leg.end] is none {
        @arrivals[leg.end] = Arrival { origin, back: leg.reversed() }
        turns.push((leg.end, @legs[leg.end].size))
      } else if @arrivals[leg.end]?.origin != origin {
        middle = if origin == start { leg } else { leg.reversed() }
        way = joined(@way_back(middle.start), middle, @way_back(middle.end))
        for (reached, _) in turns { @arrivals[reached] = none }
        return way
      }
    }

    if rest > 0 { turns.push((node, rest)) }
  }
}

fn Built.way_back(self, start: Size) -> List<Leg> {
  claim is_among(result, @edges)

  var way = List<Leg>(), at = start
  while @arrivals[at]?.back is some(leg) {
    way.push(leg)
    at = leg.end
  }

  way
}
