// Networks for tests.
import ./network { Edge, Network, Node }
import ./survey { Height, Rise, Sigma }

// Each edge is (from, to, rise, sigma). The nodes are named M0, M1 and so on, and the edges e0, e1.
pub fn network_of(fixed: [Height?], edges: [(Size, Size, Rise, Sigma)]) -> Network {
  Network {
    nodes: List.filled_by(fixed.size, i => Node { name: "M{i}", fixed: fixed[i] }),
    edges: List.filled_by(edges.size, i => {
      (from, to, rise, sigma) = edges[i]
      Edge { id: "e{i}", from, to, rise, sigma }
    }),
  }
}
