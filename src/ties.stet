// The rule that each published height is connected to a fixed marker, and why a commit keeps it.
// It's all proof, since checking it on each save was measured to double the largest commit's time.
import ./draft { Changes }
import ./network { connection_spreads, is_connected, is_within, Network, Steps }
import ./scope { has_edges_of, has_node }
import ./state { State }
import ./survey { Name }

pub spec fn heights_are_tied(state: State) -> Bool {
  every name: Name {
    if state.markers.row(name)?.standing is some(:fitted(_)) { is_tied(state, name) }
  }
}

// A chain of published observations that aren't excluded leads from the marker to a fixed one.
pub spec fn is_tied(state: State, name: Name) -> Bool {
  any steps: Steps { is_tied_within(state, name, steps.count) }
}

spec fn is_tied_within(state: State, name: Name, steps: Int) -> Bool {
  if state.markers.row(name)?.standing is some(:fixed(_)) { return true }
  steps > 0 and any id: Name {
    state.included(id) is some(observation)
      and observation.touches(name)
      and is_tied_within(state, observation.other_end(name), steps - 1)
  }
}

pub proof fn new_state_is_tied() { claim heights_are_tied(State()) }

// Once a network's holds and observations are published, a chain in it is a chain in the state.
pub proof fn network_is_tied(state: State, network: Network) {
  require is_published(state, network)
  claim every number, node in network.nodes {
    if is_connected(network, number) { is_tied(state, node.name) }
  }

  prove every number, node in network.nodes {
    if is_connected(network, number) { is_tied(state, node.name) }
  } by {
    prove every steps: Steps {
      if is_within(network, number, steps.count) { is_tied_within(state, node.name, steps.count) }
    } by {
      chain_is_published(state, network, number, steps.count)
    }
  }
}

proof fn chain_is_published(state: State, network: Network, number: Int, steps: Int) {
  require is_published(state, network) and 0 <= number < network.nodes.size
  decreases max(steps, 0)
  claim if is_within(network, number, steps) {
    is_tied_within(state, network.nodes[number].name, steps)
  }

  if steps > 0 {
    prove every other, node in network.nodes {
      if is_within(network, other, steps - 1) { is_tied_within(state, node.name, steps - 1) }
    } by {
      chain_is_published(state, network, other, steps - 1)
    }
  }
}

pub spec fn is_published(state: State, network: Network) -> Bool {
  has_edges_of(network, state, Changes {}) and every node in network.nodes {
    node.held_height() is none or state.markers.row(node.name)?.standing is some(:fixed(_))
  }
}

// And if it holds each of its markers that's fixed, a chain in the state is a chain in it.
pub proof fn only_connected_are_tied(state: State, network: Network) {
  require has_all_ties(state, network)
  claim every number, node in network.nodes {
    if is_tied(state, node.name) { is_connected(network, number) }
  }

  prove every number, node in network.nodes {
    if is_tied(state, node.name) { is_connected(network, number) }
  } by {
    prove every steps: Steps {
      if is_tied_within(state, node.name, steps.count) { is_connected(network, number) }
    } by {
      chain_is_gathered(state, network, number, steps.count)
    }
  }
}

proof fn chain_is_gathered(state: State, network: Network, number: Int, steps: Int) {
  require has_all_ties(state, network) and 0 <= number < network.nodes.size
  decreases max(steps, 0)
  claim if is_tied_within(state, network.nodes[number].name, steps) {
    is_connected(network, number)
  }

  connection_spreads(network)
  if steps > 0 {
    prove every other, node in network.nodes {
      if is_tied_within(state, node.name, steps - 1) { is_connected(network, other) }
    } by {
      chain_is_gathered(state, network, other, steps - 1)
    }
  }
}

pub spec fn has_all_ties(state: State, network: Network) -> Bool {
  network.nodes.all_distinct(node => node.name)
    and has_edges_of(network, state, Changes {})
    and every node in network.nodes {
      node.fixed is not none or state.markers.row(node.name)?.standing is not some(:fixed(_))
    }
}

// A change to one network leaves the chains outside it alone.
pub proof fn others_stay_tied(before: State, after: State, network: Network) {
  require leaves_others(before, after, network)
  claim every name: Name {
    if is_tied(before, name) and not has_node(network.nodes, name) { is_tied(after, name) }
  }

  prove every name: Name {
    if is_tied(before, name) and not has_node(network.nodes, name) { is_tied(after, name) }
  } by {
    prove every steps: Steps {
      if is_tied_within(before, name, steps.count) { is_tied_within(after, name, steps.count) }
    } by {
      chain_is_kept(before, after, network, name, steps.count)
    }
  }
}

proof fn chain_is_kept(before: State, after: State, network: Network, name: Name, steps: Int) {
  require leaves_others(before, after, network)
  decreases max(steps, 0)
  claim if is_tied_within(before, name, steps) and not has_node(network.nodes, name) {
    is_tied_within(after, name, steps)
  }

  if steps > 0 {
    prove every other: Name {
      if is_tied_within(before, other, steps - 1) and not has_node(network.nodes, other) {
        is_tied_within(after, other, steps - 1)
      }
    } by {
      chain_is_kept(before, after, network, other, steps - 1)
    }
  }
}

// No observation led into the network from outside it, and all that was outside it is still there.
pub spec fn leaves_others(before: State, after: State, network: Network) -> Bool {
  every name: Name {
    has_node(network.nodes, name) or after.markers.row(name) == before.markers.row(name)
  }
    and every id: Name {
      if before.included(id) is some(observation) {
        has_node(network.nodes, observation.from) == has_node(network.nodes, observation.to)
          and (has_node(network.nodes, observation.from) or after.included(id) == observation)
      }
    }
}
