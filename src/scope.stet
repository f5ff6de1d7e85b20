// Works out which markers and observations a fit has to cover.
import ./draft { Changes }
import ./network { Edge, Network, Node }
import ./survey { Name, Observation }

pub fn gather(changes: Changes) -> Network {
  var markers = Set.of(changes.holds.keys()), used = Map<Name, Observation>()
  for id, staged in changes.observations {
    markers.add(staged.observation.from)
    markers.add(staged.observation.to)
    if not staged.is_excluded { used[id] = staged.observation }
  }

  // They're numbered in the order of their names, so that a fit doesn't depend on the order in
  // which a campaign was loaded.
  nodes = markers.keys().sorted().map(name => Node { name, fixed: changes.holds.get(name) })
  Network { nodes, edges: edges_between(nodes, used) }
}

fn edges_between(nodes: [Node], used: Map<Name, Observation>) -> List<Edge> {
  var numbers = Map<Name, Size>()
  for number, node in nodes { numbers[node.name] = number }
  used
    .map((id, observation) => Edge {
      id,
      from: numbers.get(observation.from) else panic("both ends were gathered"),
      to: numbers.get(observation.to) else panic("both ends were gathered"),
      rise: observation.rise,
      sigma: observation.sigma,
    })
    .sorted_by(edge => edge.id[..])
}
