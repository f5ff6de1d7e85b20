// Walks outward from the fixed markers, to find the markers that are tied to them, and to give each
// a provisional height by adding up the rises on the way.
import ./network { Leg, Network }

pub data Place {
  provisional: Int,
  is_root: Bool,  // A walk began here, so a fit doesn't move it.
  is_tied: Bool,  // It's connected to a fixed marker.
}

// A part of the network that has no fixed marker is walked from its first node, as if that were at
// 0. Its observations can then be checked against each other, though it gets no heights.
pub data Forest {
  places: List<Place>,
  order: List<Size>,  // The nodes, in the order that they were reached.
}

type Walk { places: List<Place?>, order: List<Size> = [], visited: Size = 0 }

pub fn Forest.new(network: Network) -> Forest {
  legs = network.legs_by_node()
  var walk = Walk { places: List.filled(network.nodes.size, none) }
  for number, node in network.nodes {
    if node.fixed is some(height) {
      walk.reach(number, Place { provisional: height, is_root: true, is_tied: true })
    }
  }

  walk.spread(network, legs)
  for number in 0..network.nodes.size {
    walk.reach(number, Place { provisional: 0, is_root: true, is_tied: false })
    walk.spread(network, legs)
  }

  places = walk.places.map(place => place else panic("the walk reaches every node"))
  Forest { places, order: walk.order }
}

// Does nothing if the node has been reached already.
fn Walk.reach(edit self, node: Size, place: Place) {
  if @places[node] is not none { return }
  @places[node] = place
  @order.push(node)
}

// Reaches all that's connected to the nodes that have been reached, nearest first.
fn Walk.spread(edit self, network: Network, legs: [List<Leg>]) {
  while @visited < @order.size {
    node = @order[@visited]
    place = @places[node] else panic("a node gets its place as it joins the order")
    for leg in legs[node] {
      provisional = place.provisional + network.rise_along(leg)
      @reach(leg.end, Place { provisional, is_root: false, is_tied: place.is_tied })
    }

    @visited += 1
  }
}
