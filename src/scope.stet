// Works out which markers and observations a fit has to cover.
import ./draft { Changes, mentions, Staged }
import ./network { Edge, Network, Node, Steps }
import ./refusal { Refusal }
import ./state { State }
import ./survey { Height, Method, Name, Observation }

// The most markers that one fit may cover, and the most observations.
const max_network_size = 200_000

// What one fit covers. Its claims carry what `gather` proves over to the core that does the fit.
pub type Scope {
  pub readonly changes: Changes,
  pub readonly method: Method,
  pub readonly base_edition: Int,
  pub readonly network: Network,
  pub readonly base: ProofOnly<State>,
}
  claim @base_edition == @base.edition_count()
  claim is_network_of(@network, @base, @changes, @method)
  claim is_all_reached(@network, @base, @changes, @method)

pub fn Scope.new(state: State, changes: Changes, method: Method) -> Scope {
  network = gather(state, changes, method)
  Scope { changes, method, base_edition: state.latest_edition(), network, base: proof_only(state) }
}

// The markers that have been found so far, and the observations that are used between them.
data Found { markers: Set<Name>, used: Map<Name, Observation> }

// Returns the markers that the changes or the method mention, and all that's connected to them, as
// it would be if the changes were published. An excluded observation connects nothing.
fn gather(
  state: State,
  changes: Changes,
  method: Method,
  max_size: Size = max_network_size,
) -> Network {
  // **A fit gets the whole connected network.**
  claim if succeeds { is_network_of(result, state, changes, method) }

  // It gets no other markers, so work elsewhere can't make it stale or too large.
  claim if succeeds { is_all_reached(result, state, changes, method) }

  claim (fails Refusal { reason: :not_fixed, .. })
    == (method is :without(marker)
      and not changes.holds.has(marker)
      and state.markers.row(marker)?.standing is not some(:fixed(_)))

  if method is :without(marker) and hold_on(state, changes, marker) is none {
    fail Refusal(:not_fixed, marker)
  }

  check_against_published(state, changes)
  found = find_connected(state, changes, method, max_size)
  nodes = nodes_for(state, changes, method, found.markers)
  Network { nodes, edges: edges_between(nodes, found.used) }
}

fn hold_on(state: State, changes: Changes, marker: Name) -> Height? {
  state.fixed_height(marker) else changes.holds.get(marker)
}

// Refuses changes with `conflict`, `duplicate` or `already_fixed`, in that order. Each was checked
// as it was made, but another session may have committed since.
pub fn check_against_published(state: State, changes: Changes) {
  claim fails == contradicts_published(state, changes)

  for id, staged in changes.observations { check_decision(state, id, staged) }
  for id, staged in changes.observations { check_id(state, id, staged) }
  for marker, height in changes.holds { check_hold(state, marker, height) }
}

fn check_decision(state: State, id: Name, staged: Staged) {
  seen = staged.seen_edition else return
  published = state.readings.get(id) else return
  if published.edition > seen and published.is_excluded != staged.is_excluded {
    fail Refusal(:conflict, id)
  }
}

// A draft's copy of a published observation can't differ from it, but a proof only knows that from
// here.
fn check_id(state: State, id: Name, staged: Staged) {
  published = state.readings.get(id) else return
  if staged.is_new() or staged.observation != published.observation { fail Refusal(:duplicate, id) }
}

pub fn check_new_id(state: State, id: Name) {
  if state.readings.has(id) { fail Refusal(:duplicate, id) }
}

pub fn check_hold(state: State, marker: Name, height: Height) {
  if state.fixed_height(marker) is some(published) and published != height {
    fail Refusal(:already_fixed, marker)
  }
}

fn find_connected(state: State, changes: Changes, method: Method, max_size: Size) -> Found {
  claim if succeeds { result.is_sound(state, changes, method) }
  claim if succeeds {
    every marker in result.markers { result.has_all_at(state, changes, marker) }
  }

  var found = find_mentioned(state, changes, method), unvisited = found.markers.keys()
  while unvisited.pop() is some(marker) {
    invariant found.is_sound(state, changes, method)
    invariant every name in unvisited { found.markers.has(name) }
    invariant every name in found.markers {
      unvisited.has(name) or found.has_all_at(state, changes, name)
    }

    found.visit(state, changes, method, marker, edit unvisited)
    if found.markers.size > max_size or found.used.size > max_size { fail Refusal(:too_large) }
  }

  found
}

fn find_mentioned(state: State, changes: Changes, method: Method) -> Found {
  claim result.is_sound(state, changes, method)

  var markers = changes.mentioned()
  if method is :without(marker) { markers.add(marker) }

  var used = Map<Name, Observation>()
  for id, staged in changes.observations {
    invariant every done, it in changes.observations {
      _rest.has(done) or it.is_excluded or used.has(done)
    }

    invariant every done, it in used {
      used_as(state, changes, done) == it and markers.has(it.from) and markers.has(it.to)
    }

    if not staged.is_excluded { used[id] = staged.observation }
  }

  Found { markers, used }
}

// Adds the published observations at a marker, and the markers at their other ends.
fn Found.visit(
  edit self,
  state: State,
  changes: Changes,
  method: Method,
  marker: Name,
  edit unvisited: List<Name>,
) {
  proved require @is_sound(state, changes, method) and @markers.has(marker)
  claim @is_sound(state, changes, method) and @has_all_at(state, changes, marker)
  claim @extends(old self, unvisited, old unvisited)

  for row in state.readings.all_with_key(it => it.marker, marker) {
    invariant @is_sound(state, changes, method) and @extends(old self, unvisited, old unvisited)
    invariant every id: Name {
      if used_as(state, changes, id) is some(observation) and observation.touches(marker) {
        @used.has(id) or _rest.rows_left().has(id)
      }
    }

    if changes.observations.has(row.key()) { continue }
    observation = row.value().observation
    @used[row.key()] = observation
    other = observation.other_end(marker)
    proof observation_reaches(state, changes, method, row.key(), marker, other)
    if @markers.add(other) { unvisited.push(other) }
  }
}

// They're numbered in the order of their names, so that a fit doesn't depend on the order in which
// a campaign was loaded.
fn nodes_for(state: State, changes: Changes, method: Method, markers: Set<Name>) -> List<Node> {
  claim result.all_distinct(node => node.name)
  claim every name: Name { has_node(result, name) == markers.has(name) }
  claim every node in result { is_node_of(node, state, changes, method) }

  markers.keys().sorted().map(name => Node {
    name,
    fixed: if method.leaves_out(name) { none } else { hold_on(state, changes, name) },
    published: state.standing_of(name)?.height(),
  })
}

fn edges_between(nodes: [Node], used: Map<Name, Observation>) -> List<Edge> {
  claim result.all_distinct(edge => edge.id)
  claim every id, _ in used {
    any edge in result { edge.id == id }
  }

  claim every edge in result {
    used.get(edge.id) is some(observation) and stands_for(nodes, edge, observation)
  }

  var numbers = Map<Name, Size>()
  for number, node in nodes {
    invariant every name, at in numbers { nodes.get(at)?.name == name }

    numbers[node.name] = number
  }

  used
    .map((id, observation) => Edge {
      id,
      from: numbers.get(observation.from) else panic("both ends were gathered"),
      to: numbers.get(observation.to) else panic("both ends were gathered"),
      rise: observation.rise,
      sigma: observation.sigma,
    })
    .sorted_by(edge => edge.id[..])
}

// ## Terms for claims

// The network has each marker that's mentioned, once, and holds just those that are fixed, apart
// from one whose hold is left out.
pub spec fn is_network_of(
  network: Network,
  state: State,
  changes: Changes,
  method: Method,
) -> Bool {
  network.nodes.all_distinct(node => node.name)
    and every name: Name {
      if is_mentioned(changes, method, name) { has_node(network.nodes, name) }
    }
    and every node in network.nodes { is_node_of(node, state, changes, method) }
    and has_edges_of(network, state, changes)
}

spec fn is_mentioned(changes: Changes, method: Method, name: Name) -> Bool {
  mentions(changes, name) or method == :without(name)
}

// Its edges are the observations that touch its markers and aren't excluded, once each. An edge has
// both its ends in the network, so nothing else is connected to it.
pub spec fn has_edges_of(network: Network, state: State, changes: Changes) -> Bool {
  Network { nodes, edges } = network
  edges.all_distinct(edge => edge.id)
    and every edge in edges {
      used_as(state, changes, edge.id) is some(observation) and stands_for(nodes, edge, observation)
    }
    and every id: Name {
      if used_as(state, changes, id) is some(observation)
          and (has_node(nodes, observation.from) or has_node(nodes, observation.to)) {
        any edge in edges { edge.id == id }
      }
    }
}

// The observation that would have this id if the changes were published, unless it's excluded.
pub spec fn used_as(state: State, changes: Changes, id: Name) -> Observation? {
  staged = changes.observations.get(id) else return state.included(id)
  if staged.is_excluded { none } else { staged.observation }
}

pub spec fn has_node(nodes: [Node], name: Name) -> Bool {
  any node in nodes { node.name == name }
}

spec fn is_node_of(node: Node, state: State, changes: Changes, method: Method) -> Bool {
  if node.is_kept or not node.is_listed { return false }
  (published, hold): (Int?, Height?) = match state.markers.row(node.name)?.standing {
    some(:fixed(height)) => (height, height)
    some(:fitted(height)) => (height, changes.holds.get(node.name))
    some(:untied) | none => (none, changes.holds.get(node.name))
  }

  node.published == published
    and if method == :without(node.name) { node.fixed is none } else { node.fixed == hold }
}

pub spec fn stands_for(nodes: [Node], edge: Edge, observation: Observation) -> Bool {
  nodes.get(edge.from)?.name == observation.from
    and nodes.get(edge.to)?.name == observation.to
    and edge.rise == observation.rise
    and edge.sigma == observation.sigma
}

pub spec fn contradicts_published(state: State, changes: Changes) -> Bool {
  reverses_a_later_decision(state, changes)
    or reuses_an_id(state, changes)
    or moves_a_hold(state, changes)
}

spec fn reverses_a_later_decision(state: State, changes: Changes) -> Bool {
  any id, staged in changes.observations {
    state.readings.row(id) is some(reading)
      and staged.seen_edition is some(seen)
      and reading.edition > seen
      and reading.is_excluded != staged.is_excluded
  }
}

spec fn reuses_an_id(state: State, changes: Changes) -> Bool {
  any id, staged in changes.observations {
    state.readings.row(id) is some(reading)
      and (staged.seen_edition is none or reading.observation != staged.observation)
  }
}

spec fn moves_a_hold(state: State, changes: Changes) -> Bool {
  any name, height in changes.holds {
    state.markers.row(name)?.standing is some(:fixed(published)) and published != height
  }
}

pub spec fn is_all_reached(
  network: Network,
  state: State,
  changes: Changes,
  method: Method,
) -> Bool {
  every node in network.nodes { is_reached(state, changes, method, node.name) }
}

// A chain of observations that aren't excluded leads from the marker to one that's mentioned.
spec fn is_reached(state: State, changes: Changes, method: Method, name: Name) -> Bool {
  any steps: Steps { is_reached_within(state, changes, method, name, steps.count) }
}

spec fn is_reached_within(
  state: State,
  changes: Changes,
  method: Method,
  name: Name,
  steps: Int,
) -> Bool {
  if is_mentioned(changes, method, name) { return true }
  steps > 0 and any id: Name {
    used_as(state, changes, id) is some(observation)
      and observation.touches(name)
      and is_reached_within(state, changes, method, observation.other_end(name), steps - 1)
  }
}

proof fn observation_reaches(
  state: State,
  changes: Changes,
  method: Method,
  id: Name,
  near: Name,
  far: Name,
) {
  require used_as(state, changes, id) is some(observation)
    and observation.touches(near)
    and observation.other_end(near) == far
  require is_reached(state, changes, method, near)
  claim is_reached(state, changes, method, far)
  prove every steps: Steps {
    if is_reached_within(state, changes, method, near, steps.count) {
      is_reached_within(state, changes, method, far, Steps { count: max(steps.count, 0) + 1 }.count)
    }
  }
}

// It has all that's mentioned, and only observations that are used, with both their ends.
spec fn Found.is_sound(self, state: State, changes: Changes, method: Method) -> Bool {
  every name: Name {
    if is_mentioned(changes, method, name) { @markers.has(name) }
  }
    and every name in @markers { is_reached(state, changes, method, name) }
    and every id, staged in changes.observations { staged.is_excluded or @used.has(id) }
    and every id, observation in @used {
      used_as(state, changes, id) == observation
        and @markers.has(observation.from)
        and @markers.has(observation.to)
    }
}

spec fn Found.has_all_at(self, state: State, changes: Changes, marker: Name) -> Bool {
  every id: Name {
    if used_as(state, changes, id) is some(observation) and observation.touches(marker) {
      @used.has(id)
    }
  }
}

// Nothing has been lost, and just the new markers have joined those that are unvisited.
spec fn Found.extends(self, earlier: Found, unvisited: [Name], was_unvisited: [Name]) -> Bool {
  every id, _ in earlier.used { @used.has(id) }
    and every name in earlier.markers { @markers.has(name) }
    and every name: Name {
      unvisited.has(name)
        == (was_unvisited.has(name) or (@markers.has(name) and not earlier.markers.has(name)))
    }
}
