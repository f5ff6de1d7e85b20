// Walks outward from the held markers, to find the markers that are tied to them, and to give each
// a provisional height by adding up the rises on the way.
import ./network { is_connected, Leg, leg_connects, lists_legs, Network }

// A walk begins at a root, so a fit doesn't move it.
pub data Place { provisional: Int, is_root: Bool }

// A part of the network that has no held marker is walked from its first node, as if that were at
// 0. Its observations can then be checked against each other, though it gets no heights.
pub data Forest {
  places: List<Place>,
  is_tied: List<Bool>,  // Whether each node is connected to a held marker.
  order: List<Size>,    // The nodes, in the order that they were reached.
}

type Walk { places: List<Place?>, order: List<Size> = [], visited: Size = 0 }

pub fn Forest.new(network: Network) -> Forest {
  claim result.places.size == network.nodes.size and result.is_tied.size == network.nodes.size
  claim every number, node in network.nodes {
    if node.held_height() is some(height) {
      result.is_tied[number]
        and result.places[number] == Place { provisional: height, is_root: true }
    }
  }

  claim every node, is_tied in result.is_tied {
    if is_tied { is_connected(network, node) }
  }

  claim every edge in network.edges { result.is_tied[edge.from] == result.is_tied[edge.to] }
  claim every node in 0..network.nodes.size { result.order.has(node) }

  legs = network.legs_by_node()
  var walk = Walk { places: List.filled(network.nodes.size, none) }
  for number, node in network.nodes {
    if node.held_height() is some(height) {
      walk.reach(number, Place { provisional: height, is_root: true })
    }
  }

  walk.spread(network, legs)
  is_tied = walk.places.map(place => place is not none)

  spec tied = walk
  for number in 0..network.nodes.size {
    invariant walk.is_sound(network, legs) and walk.extends(tied)

    walk.reach(number, Place { provisional: 0, is_root: true })
    walk.spread(network, legs)
  }

  places = walk.places.map(place => place else panic("the walk reaches every node"))
  Forest { places, is_tied, order: walk.order }
}

// Does nothing if the node has been reached already.
fn Walk.reach(edit self, node: Size, place: Place) {
  if @places[node] is not none { return }
  @places[node] = place
  @order.push(node)
}

// Reaches all that's connected to the nodes that have been reached, nearest first.
fn Walk.spread(edit self, network: Network, legs: [List<Leg>]) {
  proved require lists_legs(network, legs) and @is_sound(network, legs)
  claim @is_sound(network, legs) and @extends(old self) and @visited == @order.size
  claim if (old self).is_all_connected(network) { @is_all_connected(network) }

  while @visited < @order.size {
    node = @order[@visited]
    place = @places[node] else panic("a node gets its place as it joins the order")
    for done, leg in legs[node] {
      invariant @is_sound(network, legs) and @extends(old self)
      invariant if (old self).is_all_connected(network) { @is_all_connected(network) }
      invariant every i in 0..done { @places[legs[node][i].end] is not none }

      proof leg_connects(network, leg)
      provisional = place.provisional + network.rise_along(leg)
      @reach(leg.end, Place { provisional, is_root: false })
    }

    @visited += 1
  }
}

// ## Terms for claims

// The order lists just the nodes that have a place, and a visited node's neighbors all have one.
spec fn Walk.is_sound(self, network: Network, legs: [List<Leg>]) -> Bool {
  @places.size == network.nodes.size
    and @visited <= @order.size
    and every node in @order { @places.get(node) is some(some(_)) }
    and every node, place in @places { place is none or @order.has(node) }
    and every i in 0..@visited {
      every leg in legs[@order[i]] { @places[leg.end] is not none }
    }
}

spec fn Walk.extends(self, earlier: Walk) -> Bool {
  @places.size == earlier.places.size
    and every node, place in earlier.places { place is none or @places[node] == place }
}

spec fn Walk.is_all_connected(self, network: Network) -> Bool {
  every node, place in @places { place is none or is_connected(network, node) }
}
