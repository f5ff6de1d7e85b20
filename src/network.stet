// The markers and observations of one fit, as a graph whose nodes and edges are numbered from 0.
import ./survey { Height, Name, Rise, Sigma }

pub data Node {
  name: Name,
  fixed: Height?,
  published: Int? = none,  // Its height in the latest edition.
  is_kept: Bool = false,   // A local fit holds it there. Otherwise that height has no effect.
  is_listed: Bool = true,  // It's in the fit's counts and reports.
}

// Fixed and kept markers are held, and a fit treats them alike.
pub fn Node.held_height(self) -> Int? {
  // The claims on a fit use this too, so here is what they mean by it.
  claim if @fixed is some(height) { result == height }
  claim if @fixed is none and @is_kept { result == @published }
  claim if @fixed is none and not @is_kept { result is none }

  if @fixed is some(height) { return height }
  if @is_kept { @published } else { none }
}

pub data Edge { id: Name, from: Size, to: Size, rise: Rise, sigma: Sigma }

pub data Network { nodes: List<Node>, edges: List<Edge> }
  where every edge in edges { edge.from < nodes.size and edge.to < nodes.size }

// Edges that join the same two nodes, in either direction, are the runs of one section.
pub fn Edge.section(self) -> (Size, Size) { (min(@from, @to), max(@from, @to)) }

pub fn Network.section_of(self, edge: Size) -> (Size, Size) { @edges[edge].section() }

// An edge as it's walked, which is backward if it goes against the direction of the observation.
pub data Leg { edge: Size, start: Size, end: Size, is_backward: Bool }

pub fn Network.forward(self, edge: Size) -> Leg {
  Leg { edge, start: @edges[edge].from, end: @edges[edge].to, is_backward: false }
}

pub fn Leg.reversed(self) -> Leg {
  Leg { edge: @edge, start: @end, end: @start, is_backward: not @is_backward }
}

pub fn Network.has_leg(self, leg: Leg) -> Bool {
  claim result == is_leg(self, leg)

  leg.edge < @edges.size and (leg == @forward(leg.edge) or leg.reversed() == @forward(leg.edge))
}

// How much higher a leg's end was measured to be than its start.
pub fn Network.rise_along(self, leg: Leg) -> Int {
  if leg.is_backward { -@edges[leg.edge].rise } else { @edges[leg.edge].rise }
}

// Returns the legs that start at each node.
pub fn Network.legs_by_node(self) -> List<List<Leg>> {
  claim lists_legs(self, result)

  var legs = List.filled(@nodes.size, List<Leg>())
  for edge in 0..@edges.size {
    invariant every node, list in legs {
      every leg in list { leg.start == node and is_leg(self, leg) }
    }

    invariant every done in 0..edge { has_both_legs(self, legs, done) }

    leg = @forward(edge)
    legs[leg.start].push(leg)
    legs[leg.end].push(leg.reversed())
  }

  legs
}

// ## Terms for claims

pub spec fn is_leg(network: Network, leg: Leg) -> Bool {
  edge = network.edges.get(leg.edge) else return false
  if leg.is_backward {
    leg.start == edge.to and leg.end == edge.from
  } else {
    leg.start == edge.from and leg.end == edge.to
  }
}

// No run of its section has a smaller sigma, or the same sigma and a smaller number.
pub spec fn is_first_run(network: Network, number: Int) -> Bool {
  run = network.edges.get(number) else return false
  every at, other in network.edges {
    if (other.from == run.from and other.to == run.to)
        or (other.from == run.to and other.to == run.from) {
      run.sigma < other.sigma or (run.sigma == other.sigma and number <= at)
    }
  }
}

pub spec fn lists_legs(network: Network, legs: [List<Leg>]) -> Bool {
  legs.size == network.nodes.size
    and every node, list in legs {
      every leg in list { leg.start == node and is_leg(network, leg) }
    }
    and every edge in 0..network.edges.size { has_both_legs(network, legs, edge) }
}

spec fn has_both_legs(network: Network, legs: [List<Leg>], number: Int) -> Bool {
  edge = network.edges[number]
  any leg in legs[edge.from] { leg.end == edge.to }
    and any leg in legs[edge.to] { leg.end == edge.from }
}

// A chain of observations leads from the node to a held marker. That's a fixed one, unless the
// network keeps some.
pub spec fn is_connected(network: Network, node: Int) -> Bool {
  any steps: Steps { is_within(network, node, steps.count) }
}

pub spec data Steps { count: Int }

pub spec fn is_within(network: Network, node: Int, steps: Int) -> Bool {
  if network.nodes.get(node)?.held_height() is not none { return true }
  steps > 0 and any edge in network.edges {
    (edge.to == node and is_within(network, edge.from, steps - 1))
      or (edge.from == node and is_within(network, edge.to, steps - 1))
  }
}

pub proof fn leg_connects(network: Network, leg: Leg) {
  require is_leg(network, leg)
  claim if is_connected(network, leg.start) { is_connected(network, leg.end) }
  prove every steps: Steps {
    if is_within(network, leg.start, steps.count) {
      is_within(network, leg.end, Steps { count: max(steps.count, 0) + 1 }.count)
    }
  }
}

// A property that the held markers have, and that spreads along every observation, reaches all
// that's connected to them.
pub proof fn reaches_connected(network: Network, has_it: [Bool]) {
  require spreads_from_held(network, has_it)
  claim every node in 0..has_it.size {
    if is_connected(network, node) { has_it[node] }
  }

  prove every node in 0..has_it.size {
    if is_connected(network, node) { has_it[node] }
  } by {
    prove every steps: Steps {
      if is_within(network, node, steps.count) { has_it[node] }
    } by {
      reaches_within(network, has_it, node, steps.count)
    }
  }
}

proof fn reaches_within(network: Network, has_it: [Bool], node: Int, steps: Int) {
  require spreads_from_held(network, has_it) and 0 <= node < has_it.size
  decreases max(steps, 0)
  claim if is_within(network, node, steps) { has_it[node] }

  if steps > 0 {
    prove every other in 0..has_it.size {
      if is_within(network, other, steps - 1) { has_it[other] }
    } by {
      reaches_within(network, has_it, other, steps - 1)
    }
  }
}

pub spec fn spreads_from_held(network: Network, has_it: [Bool]) -> Bool {
  has_it.size == network.nodes.size
    and every number, node in network.nodes { node.held_height() is none or has_it[number] }
    and every edge in network.edges { has_it[edge.from] == has_it[edge.to] }
}

pub proof fn connection_spreads(network: Network) {
  claim every number, node in network.nodes {
    node.held_height() is none or is_connected(network, number)
  }

  claim every edge in network.edges {
    is_connected(network, edge.from) == is_connected(network, edge.to)
  }

  prove every number, edge in network.edges {
    is_connected(network, edge.from) == is_connected(network, edge.to)
  } by {
    leg_connects(network, network.forward(number))
    leg_connects(network, network.forward(number).reversed())
  }
}
