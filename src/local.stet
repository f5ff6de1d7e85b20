// Narrows a connected network to what a local fit adjusts.
import ./draft { Changes }
import ./forest { Forest }
import ./network { Edge, Network, Node }
import ./survey { max_radius, Name, Radius }

// Returns the network with its kept markers marked, and just the observations that the fit uses.
// All of its markers stay, listed or not, since a change at any of them makes the fit stale.
pub fn narrow(whole: Network, changes: Changes) -> Network {
  var nodes = mark_kept(whole, changes.loosened)
  edges = used_edges(nodes, whole.edges, changes)

  mentioned = changes.mentioned()
  for edit node in nodes { node.is_listed = mentioned.has(node.name) }
  for edge in edges {
    nodes[edge.from].is_listed = true
    nodes[edge.to].is_listed = true
  }

  Network { nodes, edges }
}

// Ties are traced before any marker is kept, so that only a fixed one can give a connection.
fn mark_kept(whole: Network, loosened: Map<Name, Radius>) -> List<Node> {
  is_tied = Forest(whole).is_tied
  is_loose = find_loose(whole, loosened)
  List.filled_by(whole.nodes.size, number => {
    node = whole.nodes[number]
    is_kept =
      node.published is not none and node.fixed is none and not is_loose[number] and is_tied[number]
    Node { ..node, is_kept }
  })
}

// Returns whether each node is within the radius of a LOOSEN. They all spread together, those with
// the furthest to go first, so a node is only visited once however many of them overlap.
fn find_loose(network: Network, loosened: Map<Name, Radius>) -> List<Bool> {
  var starts = List.filled(max_radius + 1, List<Size>())
  for number, node in network.nodes {
    if loosened.get(node.name) is some(radius) { starts[radius].push(number) }
  }

  legs = network.legs_by_node()
  var is_loose = List.filled(network.nodes.size, false), next = List<Size>()
  for radius in reverse 0..starts.size {
    for node in replace(edit next, []) + starts[radius] {
      if is_loose[node] { continue }
      is_loose[node] = true
      for leg in legs[node] { next.push(leg.end) }
    }
  }

  is_loose
}

// Every run of each section that has a run in the draft, an end that isn't held, or an end with a
// hold in the draft.
fn used_edges(nodes: [Node], edges: [Edge], changes: Changes) -> List<Edge> {
  var drafted = Set<(Size, Size)>()
  for edge in edges {
    if changes.observations.has(edge.id) { drafted.add(edge.section()) }
  }

  is_open = nodes.map(node => node.held_height() is none or changes.holds.has(node.name))
  edges.filter(edge => is_open[edge.from] or is_open[edge.to] or drafted.has(edge.section()))
}
