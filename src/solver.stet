// Weighted least squares for measured differences between unknown values.
//
// The problem is the same as that of a circuit of resistors, so it's solved by star-mesh
// transforms: a node is removed, and each pair of its neighbors gets a link that stands for the way
// through it. That's a sparse Cholesky factorization, arranged so that a large weight is never
// subtracted from another. So it stays accurate when the weights differ by a factor of 10^12.
import ./ordering { Removal }

// The node whose value is known to be 0.
pub const ground = 0

// Says that the value at `to` should be `rise` more than the one at `from`.
pub data Link { from: Size, to: Size, rise: F64, weight: F64 }

pub type Solution {
  pub readonly values: List<F64>,
  pub readonly value_variances: List<F64>,
  pub readonly link_variances: List<F64>,  // Of the fitted difference between each link's ends.
  stars: List<Star>,
}

// All the ways from one node to another, merged. `moment` is the sum of their weighted rises.
data Bond { weight: F64 = 0.0, moment: F64 = 0.0 }

// A node and its neighbors, as they were when it was removed. Its value is `offset` plus the
// average of theirs, weighted by the arms' shares.
data Star { node: Size, weight: F64, offset: F64, arms: List<Arm> }
data Arm { neighbor: Size, share: F64, moment: F64 }

// The variance of the fitted difference between a node and one of its star's neighbors.
data Spread { neighbor: Size, variance: F64 }

// Every node has to be connected to the ground, and every weight has to be positive.
pub fn solve(node_count: Size, links: [Link]) -> Solution {
  require node_count > ground

  stars = remove_nodes(node_count, links)
  spreads = find_spreads(node_count, stars)
  Solution {
    values: find_values(node_count, stars, star => star.offset),
    value_variances: List.filled_by(node_count, node => variance_between(spreads, node, ground)),
    link_variances: links.map(link => variance_between(spreads, link.from, link.to)),
    stars,
  }
}

// How far each value would move if its node were pulled this hard. A pull is a weighted rise.
pub fn Solution.shifts_under(self, take pulls: List<F64>) -> List<F64> {
  for star in @stars {
    for arm in star.arms { pulls[arm.neighbor] += arm.share * pulls[star.node] }
  }

  find_values(pulls.size, @stars, star => pulls[star.node] / star.weight)
}

// Plans the removal of every node but the ground.
fn plan_removals(node_count: Size, links: [Link]) -> List<Removal> {
  var neighbors = List.filled(node_count, Set<Size>())
  for link in links {
    if link.from == link.to or link.from == ground or link.to == ground { continue }
    neighbors[link.from].add(link.to)
    neighbors[link.to].add(link.from)
  }

  // The ground is in every star, even with no weight, which gives every node a variance.
  var removals = ordering.plan_removals(neighbors)
  removals.retain(removal => removal.node != ground)
  for edit removal in removals { removal.neighbors.push(ground) }
  removals
}

fn remove_nodes(node_count: Size, links: [Link]) -> List<Star> {
  var direct = List.filled(node_count, List<(Size, Bond)>())
  for link in links {
    moment = link.weight * link.rise
    direct[link.from].push((link.to, Bond { weight: link.weight, moment }))
    direct[link.to].push((link.from, Bond { weight: link.weight, moment: -moment }))
  }

  // For each node, these are the earlier stars that reach it, and which of their arms does.
  var stars = List<Star>(), reached_by = List.filled(node_count, List<(Size, Size)>())

  // These are the bonds from the node that's being removed. Only those to its neighbors are read.
  var bonds = List.filled(node_count, Bond {})
  for removal in plan_removals(node_count, links) {
    for neighbor in removal.neighbors { bonds[neighbor] = Bond {} }
    for (neighbor, bond) in direct[removal.node] {
      bonds[neighbor].weight += bond.weight
      bonds[neighbor].moment += bond.moment
    }

    for (star, arm) in reached_by[removal.node] {
      add_ways_through(edit bonds, stars[star], stars[star].arms[arm])
    }

    for arm, neighbor in removal.neighbors { reached_by[neighbor].push((stars.size, arm)) }
    stars.push(star_of(removal, bonds))
  }

  stars
}

// Adds the ways that go in along one arm of a star, and out along another.
fn add_ways_through(edit bonds: [Bond], star: Star, near: Arm) {
  near_weight = near.share * star.weight
  for far in star.arms {
    edit bond = bonds[far.neighbor]
    bond.weight += near_weight * far.share
    bond.moment += near.share * far.moment - far.share * near.moment
  }
}

fn star_of(removal: Removal, bonds: [Bond]) -> Star {
  var weight = 0.0, moment = 0.0
  for neighbor in removal.neighbors {
    weight += bonds[neighbor].weight
    moment += bonds[neighbor].moment
  }

  arms = removal.neighbors.map(neighbor => {
    Arm { neighbor, share: bonds[neighbor].weight / weight, moment: bonds[neighbor].moment }
  })

  Star { node: removal.node, weight, offset: -moment / weight, arms }
}

fn find_values(node_count: Size, stars: [Star], offset_of: fn(Star) -> F64) -> List<F64> {
  var values = List.filled(node_count, 0.0)
  for star in reverse stars {
    var value = offset_of(star)
    for arm in star.arms { value += arm.share * values[arm.neighbor] }
    values[star.node] = value
  }

  values
}

// Puts the nodes back, last first. With R for the variance between two nodes and p for the shares,
// a star's node k has R(k, x) = 1 / weight + Σ p(j) R(j, x) - ½ ΣΣ p(i) p(j) R(i, j). Any two of
// its neighbors were joined when it was removed, so the R between them is already known.
fn find_spreads(node_count: Size, stars: [Star]) -> List<List<Spread>> {
  var spreads = List.filled(node_count, List<Spread>())

  // At each neighbor x of the current star, these hold p(x) and Σ p(j) R(j, x). At any other node,
  // the share is 0 and the sum is never read.
  var shares = List.filled(node_count, 0.0), sums = List.filled(node_count, 0.0)
  for star in reverse stars {
    for arm in star.arms {
      shares[arm.neighbor] = arm.share
      sums[arm.neighbor] = 0.0
    }

    for arm in star.arms {
      for spread in spreads[arm.neighbor] {
        sums[arm.neighbor] += shares[spread.neighbor] * spread.variance
        sums[spread.neighbor] += arm.share * spread.variance
      }
    }

    var base = 1.0 / star.weight
    for arm in star.arms {
      base -= arm.share * sums[arm.neighbor] / 2.0
      shares[arm.neighbor] = 0.0
    }

    spreads[star.node] = star.arms.map(arm => {
      Spread { neighbor: arm.neighbor, variance: base + sums[arm.neighbor] }
    })
  }

  spreads
}

fn variance_between(spreads: [List<Spread>], a: Size, b: Size) -> F64 {
  if a == b { return 0.0 }
  if spreads[a].first_where(spread => spread.neighbor == b) is some(found) { return found.variance }
  spreads[b].first_where(spread => spread.neighbor == a)?.variance
    else panic("of two linked nodes, the one that was removed first has the other in its star")
}
