// The markers and observations of one fit, as a graph whose nodes and edges are numbered from 0.
import ./survey { Height, Name, Rise, Sigma }

pub data Node {
  name: Name,
  fixed: Height?,
  published: Int? = none,  // Its height in the latest edition, which has no effect on a fit.
}

pub data Edge { id: Name, from: Size, to: Size, rise: Rise, sigma: Sigma }

pub data Network { nodes: List<Node>, edges: List<Edge> }
  where every edge in edges { edge.from < nodes.size and edge.to < nodes.size }

// An edge as it's walked, which is backward if it goes against the direction of the observation.
pub data Leg { edge: Size, start: Size, end: Size, is_backward: Bool }

pub fn Network.forward(self, edge: Size) -> Leg {
  Leg { edge, start: @edges[edge].from, end: @edges[edge].to, is_backward: false }
}

pub fn Leg.reversed(self) -> Leg {
  Leg { edge: @edge, start: @end, end: @start, is_backward: not @is_backward }
}

// How much higher a leg's end was measured to be than its start.
pub fn Network.rise_along(self, leg: Leg) -> Int {
  if leg.is_backward { -@edges[leg.edge].rise } else { @edges[leg.edge].rise }
}

// Returns the legs that start at each node.
pub fn Network.legs_by_node(self) -> List<List<Leg>> {
  var legs = List.filled(@nodes.size, List<Leg>())
  for edge in 0..@edges.size {
    leg = @forward(edge)
    legs[leg.start].push(leg)
    legs[leg.end].push(leg.reversed())
  }

  legs
}
