// Narrows a connected network to what a local fit adjusts.
import ./draft { Changes, mentions }
import ./forest { Forest }
import ./network { connection_spreads, Edge, is_connected, Network, Node, reaches_connected }
import ./survey { max_radius, Name, Radius }

// Returns the network with its kept markers marked, and just the observations that the fit uses.
// All of its markers stay, listed or not, since a change at any of them makes the fit stale.
pub fn narrow(whole: Network, changes: Changes) -> Network {
  claim is_local_part(result, whole, changes)

  var nodes = mark_kept(whole, changes.loosened)
  edges = used_edges(nodes, whole.edges, changes)

  mentioned = changes.mentioned()
  var is_listed = nodes.map(node => mentioned.has(node.name))
  for done, edge in edges {
    invariant every number, it in is_listed {
      it
        == (mentioned.has(nodes[number].name)
          or any earlier in edges[..done] { earlier.from == number or earlier.to == number })
    }

    is_listed[edge.from] = true
    is_listed[edge.to] = true
  }

  for number, edit node in nodes { node.is_listed = is_listed[number] }
  Network { nodes, edges }
}

// Ties are traced before any marker is kept, so that only a fixed one can give a connection.
fn mark_kept(whole: Network, loosened: Map<Name, Radius>) -> List<Node> {
  claim marks_kept(result, whole, loosened)

  is_tied = Forest(whole).is_tied
  proof reaches_connected(whole, is_tied)
  is_loose = find_loose(whole, loosened)
  List.filled_by(whole.nodes.size, number => {
    node = whole.nodes[number]
    is_kept =
      node.published is not none and node.fixed is none and not is_loose[number] and is_tied[number]
    Node { ..node, is_kept }
  })
}

// Returns whether each node is within the radius of a LOOSEN. They all spread together, those with
// the furthest to go first, so a node is only visited once however many of them overlap.
fn find_loose(network: Network, loosened: Map<Name, Radius>) -> List<Bool> {
  claim result.size == network.nodes.size
  claim every node, is_loose in result { is_loose == is_loosened(network, loosened, node, 0) }

  var starts = List.filled(max_radius + 1, List<Size>())
  for number, node in network.nodes {
    invariant starts.size == max_radius + 1
    invariant every radius, list in starts {
      every start: Size {
        list.has(start) == (start < number and loosened.get(network.nodes[start].name) == radius)
      }
    }

    if loosened.get(node.name) is some(radius) { starts[radius].push(number) }
  }

  legs = network.legs_by_node()
  var is_loose = List.filled(network.nodes.size, false), next = List<Size>()
  for radius in reverse 0..starts.size {
    invariant is_loose.size == network.nodes.size
    invariant every node, it in is_loose { it == is_loosened(network, loosened, node, radius) }
    invariant every node in next {
      node < is_loose.size and (radius == 0 or is_loosened(network, loosened, node, radius - 1))
    }

    invariant every node, it in is_loose {
      if it {
        every leg in legs[node] { is_loose[leg.end] or next.has(leg.end) }
      }
    }

    proof less_to_spare(network, loosened, radius)
    reached = replace(edit next, []) + starts[radius]
    spec before = is_loose
    prove every node in 0..before.size {
      is_loosened(network, loosened, node, radius) == (before[node] or reached.has(node))
    }

    for done, node in reached {
      invariant is_loose.size == before.size
      invariant every other, it in is_loose { it == (before[other] or reached[..done].has(other)) }
      invariant every other in next {
        other < is_loose.size and (radius == 0 or is_loosened(network, loosened, other, radius - 1))
      }

      invariant every other, it in is_loose {
        if it and not before[other] {
          every leg in legs[other] { next.has(leg.end) }
        }
      }

      if is_loose[node] { continue }
      is_loose[node] = true
      for leg in legs[node] { next.push(leg.end) }
    }
  }

  is_loose
}

// Every run of each section that has a run in the draft, an end that isn't held, or an end with a
// hold in the draft.
fn used_edges(nodes: [Node], edges: [Edge], changes: Changes) -> List<Edge> {
  proved require every node in nodes { node.published is not none or not node.is_kept }
  claim has_used_edges(result, nodes, edges, changes)

  var drafted = Set<(Size, Size)>()
  for done, edge in edges {
    invariant every section: (Size, Size) {
      drafted.has(section) == any run in edges[..done] {
        changes.observations.has(run.id) and run.section() == section
      }
    }

    if changes.observations.has(edge.id) { drafted.add(edge.section()) }
  }

  is_open = nodes.map(node => node.held_height() is none or changes.holds.has(node.name))
  edges.filter(edge => is_open[edge.from] or is_open[edge.to] or drafted.has(edge.section()))
}

// ## Terms for claims

// The part has the whole network's markers, and keeps, uses and lists just what a local fit should.
pub spec fn is_local_part(part: Network, whole: Network, changes: Changes) -> Bool {
  opaque

  marks_kept(part.nodes, whole, changes.loosened)
    and has_used_edges(part.edges, part.nodes, whole.edges, changes)
    and every number, node in part.nodes {
      node.is_listed
        == (mentions(changes, node.name)
          or any edge in part.edges { edge.from == number or edge.to == number })
    }
}

spec fn marks_kept(nodes: [Node], whole: Network, loosened: Map<Name, Radius>) -> Bool {
  has_same_markers(nodes, whole.nodes) and every number, node in nodes {
    node.is_kept
      == (node.published is not none
        and node.fixed is none
        and not is_loosened(whole, loosened, number, 0)
        and is_connected(whole, number))
  }
}

pub spec fn has_same_markers(nodes: [Node], others: [Node]) -> Bool {
  nodes.size == others.size and every number, node in nodes {
    other = others[number]
    node.name == other.name and node.fixed == other.fixed and node.published == other.published
  }
}

spec fn has_used_edges(used: [Edge], nodes: [Node], edges: [Edge], changes: Changes) -> Bool {
  every edge in used { edges.has(edge) }
    and (used.all_distinct(edge => edge.id) or not edges.all_distinct(edge => edge.id))
    and every edge in edges {
      used.has(edge)
        == (brings_in(nodes, changes, edge.from)
          or brings_in(nodes, changes, edge.to)
          or any run in edges {
            changes.observations.has(run.id)
              and ((run.from == edge.from and run.to == edge.to)
                or (run.from == edge.to and run.to == edge.from))
          })
    }
}

spec fn brings_in(nodes: [Node], changes: Changes, number: Int) -> Bool {
  node = nodes.get(number) else return false
  (node.fixed is none and not node.is_kept) or changes.holds.has(node.name)
}

// A LOOSEN of this node, or of one that's some sections away, reaches it with this many to spare.
pub spec fn is_loosened(
  network: Network,
  loosened: Map<Name, Radius>,
  node: Int,
  spare: Int,
) -> Bool {
  decreases max(max_radius + 1 - spare, 0)

  name = network.nodes.get(node)?.name else return false
  if loosened.get(name) is some(radius) and radius >= spare { return true }
  spare < max_radius and any edge in network.edges {
    (edge.to == node and is_loosened(network, loosened, edge.from, spare + 1))
      or (edge.from == node and is_loosened(network, loosened, edge.to, spare + 1))
  }
}

proof fn less_to_spare(network: Network, loosened: Map<Name, Radius>, spare: Int) {
  decreases max(max_radius + 1 - spare, 0)
  claim every node in 0..network.nodes.size {
    if is_loosened(network, loosened, node, spare + 1) {
      is_loosened(network, loosened, node, spare)
    }
  }

  if spare < max_radius { less_to_spare(network, loosened, spare + 1) }
}

// Narrowing a network neither gives a marker a connection nor takes one away.
pub proof fn keeps_connections(part: Network, whole: Network, changes: Changes) {
  require is_local_part(part, whole, changes) and every node in whole.nodes { not node.is_kept }
  claim every node in 0..whole.nodes.size { is_connected(part, node) == is_connected(whole, node) }

  spec in_whole = range_list(0, whole.nodes.size).map(node => is_connected(whole, node))
  spec in_part = range_list(0, whole.nodes.size).map(node => is_connected(part, node))
  connection_spreads(whole)
  connection_spreads(part)
  reaches_connected(part, in_whole)
  reaches_connected(whole, in_part)
}
