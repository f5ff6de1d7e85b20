// Works out which markers and observations a fit has to cover.
import ./draft { Changes }
import ./network { Edge, Network, Node }
import ./refusal { Refusal }
import ./state { State }
import ./survey { Height, Name, Observation }

// The most markers that one fit may cover, and the most observations.
const max_network_size = 200_000

// Returns the markers that the changes mention, and all that's connected to them, as it would be if
// the changes were published. An excluded observation connects nothing.
pub fn gather(state: State, changes: Changes, max_size: Size = max_network_size) -> Network {
  check_conflicts(state, changes)

  var markers = Set.of(changes.holds.keys()), used = Map<Name, Observation>()
  for id, staged in changes.observations {
    markers.add(staged.observation.from)
    markers.add(staged.observation.to)
    if not staged.is_excluded { used[id] = staged.observation }
  }

  var unvisited = markers.keys()
  while unvisited.pop() is some(marker) {
    for row in state.readings.all_with_key(it => it.marker, marker) {
      if changes.observations.has(row.key()) { continue }
      observation = row.value().observation
      used[row.key()] = observation
      other = if observation.from == marker { observation.to } else { observation.from }
      if markers.add(other) { unvisited.push(other) }
    }

    if markers.size > max_size or used.size > max_size { fail Refusal(:too_large) }
  }

  // They're numbered in the order of their names, so that a fit doesn't depend on the order in
  // which a campaign was loaded.
  nodes = markers.keys().sorted().map(name => Node {
    name,
    fixed: state.fixed_height(name) else changes.holds.get(name),
    published: state.standing_of(name)?.height(),
  })

  Network { nodes, edges: edges_between(nodes, used) }
}

// Each change was checked as it was made, but another session may have committed since.
pub fn check_conflicts(state: State, changes: Changes) {
  for id, staged in changes.observations {
    if staged.is_new { check_new_id(state, id) }
  }

  for marker, height in changes.holds { check_hold(state, marker, height) }
}

pub fn check_new_id(state: State, id: Name) {
  if state.readings.has(id) { fail Refusal(:duplicate, id) }
}

pub fn check_hold(state: State, marker: Name, height: Height) {
  if state.fixed_height(marker) is some(published) and published != height {
    fail Refusal(:already_fixed, marker)
  }
}

fn edges_between(nodes: [Node], used: Map<Name, Observation>) -> List<Edge> {
  var numbers = Map<Name, Size>()
  for number, node in nodes { numbers[node.name] = number }
  used
    .map((id, observation) => Edge {
      id,
      from: numbers.get(observation.from) else panic("both ends were gathered"),
      to: numbers.get(observation.to) else panic("both ends were gathered"),
      rise: observation.rise,
      sigma: observation.sigma,
    })
    .sorted_by(edge => edge.id[..])
}
