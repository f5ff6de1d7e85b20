// The weighted least squares fit of a network.
import ./forest { Forest, Place }
import ./loops { Loop }
import ./network { Edge, is_connected, Network }
import ./refining { Difference, FineLength, nearest_micrometer, to_fine }
import ./solver
import ./survey { allowed_sigmas }

// If less than this part of an observation's error would show in its residual, the others don't
// really check it.
const min_redundancy = 1e-6

pub data Estimate { height: Int, sigma: Int }

pub data Residual {
  amount: Int,  // The fitted rise minus the observed one, in micrometers.
  score: F64?,  // How many of its own standard deviations that is, if anything checks it.
}

pub fn Residual.is_suspect(self) -> Bool { @score is some(score) and score > F64(allowed_sigmas) }

pub type Fit {
  pub readonly network: Network,
  pub readonly estimates: List<Estimate?>,  // One for each node, or none if it isn't tied.
  pub readonly residuals: List<Residual>,   // One for each edge.
  pub readonly loops: List<Loop>,
  pub readonly sigma0: F64?,  // The errors' size as a multiple of what the sigmas promised.
}
  claim @estimates.size == @network.nodes.size

  // **Fixed heights never move,** and nor do kept ones.
  claim every number, node in @network.nodes {
    if node.held_height() is some(height) {
      @estimates[number] is some(estimate) and estimate.height == height
    }
  }

  // A marker with no connection to a held one has no height.
  claim every node, estimate in @estimates { estimate is none or is_connected(@network, node) }

  // Heights reach along every observation, so each marker that has a connection does get one.
  claim every edge in @network.edges {
    (@estimates[edge.from] is none) == (@estimates[edge.to] is none)
  }

  // **A loop's error is an exact sum.**
  claim every found in @loops { loops.is_exact(@network, found) }

  // **No loop is listed twice,** or can be put together from the others.
  claim loops.are_independent(@loops)

  // **A rough run never stands in for a more precise one in a longer loop.**
  claim every found in @loops { loops.uses_first_runs(@network, found) }

// The solver only finds corrections to the provisional heights, which are exact. So its floats stay
// as small as the loops' errors, however high the markers are.
pub fn Fit.new(take network: Network) -> Fit {
  claim identical(result.network, network)

  forest = Forest(network)
  (unknowns, unknown_count) = number_unknowns(forest.places)
  differences = network.edges.map(edge => difference_for(edge, forest.places, unknowns))
  links = differences.map(difference => difference.link())
  solution = solver.solve(unknown_count, links)
  corrections = refining.refine(solution, differences)  // These count in 2^-48 µm.

  // A residual is reported to the micrometer, where the floats' error could tip a half the wrong
  // way, so it comes from the refined corrections. Scores and sigma0 are only shown to two places,
  // and the variances that scores need aren't refined, so those use the solver's own floats.
  var residuals = List<Residual>(), squares = 0.0
  for i, link in links {
    refined = differences[i].residual(corrections)
    unrefined = solution.values[link.to] - solution.values[link.from] - link.rise
    residuals.push(Residual {
      amount: nearest_micrometer(refined),
      score: score_of(unrefined, link.weight, solution.link_variances[i]),
    })

    squares += link.weight * unrefined * unrefined
  }

  estimates = List<Estimate?>.filled_by(network.nodes.size, node => {
    if forest.is_tied[node] {
      unknown = unknowns[node]
      estimate_at(forest.places[node], corrections[unknown], solution.value_variances[unknown])
    } else {
      none
    }
  })

  // There's a loop for each observation beyond those that the heights need.
  found = loops.find_loops(network, forest.order)
  sigma0: F64? = if found.is_empty() { none } else { (squares / F64(found.size)).sqrt() }
  Fit { network, estimates, residuals, loops: found, sigma0 }
}

// Returns each node's number in the solver, and how many there are. Every root is the ground.
fn number_unknowns(places: [Place]) -> (List<Size>, Size) {
  var unknowns = List<Size>(), count = solver.ground + 1
  for place in places {
    unknowns.push(if place.is_root { solver.ground } else { count })
    if not place.is_root { count += 1 }
  }

  (unknowns, count)
}

fn difference_for(edge: Edge, places: [Place], unknowns: [Size]) -> Difference {
  provisional_rise = places[edge.to].provisional - places[edge.from].provisional
  Difference {
    from: unknowns[edge.from],
    to: unknowns[edge.to],
    rise: edge.rise - provisional_rise,
    sigma: edge.sigma,
  }
}

fn estimate_at(place: Place, correction: FineLength, variance: F64) -> Estimate {
  if place.is_root { return Estimate { height: place.provisional, sigma: 0 } }
  Estimate {
    height: place.provisional + nearest_micrometer(correction),
    sigma: nearest_micrometer(to_fine(variance.sqrt())),
  }
}

// Baarda's standardized residual. It's rounded as it will be shown, so that what's shown is what's
// judged.
fn score_of(residual: F64, weight: F64, fitted_variance: F64) -> F64? {
  redundancy = 1.0 - fitted_variance * weight
  if redundancy < min_redundancy { return none }
  score = residual.abs() * (weight / redundancy).sqrt()
  (score * 100.0).round() / 100.0
}
