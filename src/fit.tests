import random
import ./samples { network_of }
import ./steps { steps_for }
import ./survey { Height, Rise, Sigma }

fn Fit.heights(self) -> List<Int?> { @estimates.map(estimate => estimate?.height) }

test "a loop's error is shared out in proportion to the variances" {
  fit = Fit(network_of([1_000, none, none], [(0, 1, 500, 10), (1, 2, 300, 20), (2, 0, -710, 20)]))
  expect fit.heights() == [1_000, 1_490, 1_750]
  expect fit.estimates.map(estimate => estimate?.sigma) == [0, 9, 15]
  expect fit.residuals.map(residual => residual.amount) == [-10, -40, -40]

  // The error is exactly three sigmas, so the loop closes and nothing is suspect.
  expect fit.residuals.all(residual => residual.score == 3.0 and not residual.is_suspect())
  expect fit.loops[0].closes()
  expect fit.sigma0 is some(sigma0) and (sigma0 - 3.0).abs() < 1e-9
}

test "fixed markers don't move, however badly the observations disagree with them" {
  fit = Fit(network_of([0, none, 100], [(0, 1, 5_000, 1), (1, 2, 5_000, 1), (0, 2, -7, 1)]))
  expect fit.heights() == [0, 50, 100]
  expect fit.residuals[2] == Residual { amount: 107, score: 107.0 }
}

test "a kept marker is held at its published height, even one that's too high to be fixed" {
  base = each(0, 2_000_000_000_000_000)
  var network = network_of([none, none, none], [(0, 1, 400, 5), (1, 2, 614, 5)])
  for node, height in [base, base + 77, base + 1_000] {
    network.nodes[node].published = height
    network.nodes[node].is_kept = node != 1
  }

  fit = Fit(network)
  expect fit.heights() == [base, base + 393, base + 1_000]
  expect fit.estimates.map(estimate => estimate?.sigma) == [0, 4, 0]
  expect fit.loops.map(line => (line.start, line.end, line.error)) == [(0, 2, 14)]
}

test "a part with no fixed marker gets no heights, but its observations are checked" {
  fit = Fit(network_of([7, none, none], [(1, 2, 0, 1), (1, 2, 100, 1)]))
  expect fit.heights() == [7, none, none]
  expect fit.residuals.all(residual => residual.is_suspect())
}

test "an observation that nothing checks has no score" {
  fit = Fit(network_of([0, none], [(0, 1, 123, 7)]))
  expect fit.residuals == [Residual { amount: 0, score: none }] and fit.sigma0 is none
}

test "two precise runs that disagree are suspects, even with a rough one between them" {
  fit = Fit(network_of([0, none], [(0, 1, 0, 100), (0, 1, 5_000, 5_000), (0, 1, 10_000, 100)]))
  expect fit.residuals.map(residual => residual.is_suspect()) == [true, false, true]
}

test "a half is rounded up, whichever observation comes first" {
  for (first, second) in [(-10, -11), (-11, -10)] {
    expect Fit(network_of([0, none], [(0, 1, first, 3), (0, 1, second, 3)])).heights() == [0, -10]
  }
}

test "an empty network has an empty fit" { expect Fit(network_of([], [])).estimates.is_empty() }

// ## Rounding

// Builds a network around heights that it has chosen, many of which are halves. It's made of rings,
// each with one sigma and the same error in every section. So at each marker, the errors that lead
// in balance those that lead out, and the chosen heights are exactly the least squares ones.
test "heights and residuals are exact, with halves going up, however badly loops fail" (seed: u32) {
  set_time_limit(120s)
  var rng = random.new(seed), fixed: List<Height?> = [0], twice_heights: List<Int> = [0]
  var edges = List<(Size, Size, Rise, Sigma)>(), amounts = List<Int>()
  for _ in 0..=rng.below(8) {
    var ring: List<Size> = [rng.below(fixed.size)]
    for _ in 0..=rng.below([3, 30, 300][rng.below(3)]) {
      (is_fixed, height) = (rng.below(100) == 0, rng.below(2_000_000_000) - 1_000_000_000)
      ring.push(fixed.size)
      fixed.push(if is_fixed { height } else { none })
      twice_heights.push(2 * height + if is_fixed { 0 } else { rng.below(2) })

      crossing = rng.below(fixed.size)
      if rng.below(20) == 0 and not ring.has(crossing) { ring.push(crossing) }
    }

    sigma = [1, 3, 500, 999_983, 1_000_000][rng.below(5)]
    error = rng.below([1, 1_000, 7_999_999_999][rng.below(3)])
    for i, from in ring {
      to = ring[(i + 1) % ring.size]
      twice_rise = twice_heights[to] - twice_heights[from]

      // The two runs of a section average its rise, and their residuals are halves if that is.
      for rise in [twice_rise.floor_div(2), twice_rise.ceil_div(2)] {
        edges.push((from, to, rise + error, sigma))
        amounts.push(twice_rise.ceil_div(2) - rise - error)
      }
    }
  }

  fit = Fit(network_of(fixed, edges))
  expect fit.heights() == twice_heights.map(twice => some(twice.ceil_div(2)))
  expect fit.residuals.map(residual => residual.amount) == amounts
}

// ## Growth

fn steps_to_fit(network: Network) -> Int {
  steps_for(() => { expect Fit(network).residuals.size == network.edges.size })
}

// Each day, a ring of four benchmarks is leveled again, through two new turning points a side.
fn daily_runs(days: Size) -> Network {
  var fixed: List<Height?> = [0, none, none, none], edges = List<(Size, Size, Rise, Sigma)>()
  for run in 0..4 * days {
    point = fixed.size
    fixed.extend([none, none])
    edges.push((run % 4, point, 0, 300))
    edges.push((point, point + 1, 0, 300))
    edges.push((point + 1, (run + 1) % 4, 0, 300))
  }

  network_of(fixed, edges)
}

test "four times as many runs between the same benchmarks take about four times the work" {
  expect steps_to_fit(daily_runs(400)) < 6 * steps_to_fit(daily_runs(100))
}

// Some random observations among up to four benchmarks and six points, any of which may be fixed.
// Each repeat has the same benchmarks and new points. Their names are in a random order, or not.
fn repeated_pattern(seed: u32, repeats: Size) -> Network {
  var rng = random.new(seed)
  (benchmarks, points) = (1 + rng.below(4), 1 + rng.below(6))
  size = benchmarks + points
  holds = List<Height?>.filled_by(size, _ => if rng.below(5) == 0 { 0 } else { none })
  pairs = List.filled_by(points + rng.below(5), _ => {
    from = rng.below(size)
    (from, (from + 1 + rng.below(size - 1)) % size)
  })

  var numbers = List<Size>.filled_by(benchmarks + points * repeats, i => i)
  if rng.below(2) == 0 { rng.shuffle(edit numbers) }

  var fixed = List<Height?>.filled(numbers.size, none), edges = List<(Size, Size, Rise, Sigma)>()
  for repeat in 0..repeats {
    nodes = List.filled_by(size, i => numbers[if i < benchmarks { i } else { i + repeat * points }])
    for i, node in nodes { fixed[node] = holds[i] }
    for (from, to) in pairs { edges.push((nodes[from], nodes[to], 0, 300)) }
  }

  network_of(fixed, edges)
}

test "a fit's work grows in step with the repeats of any pattern" (seed: u32) {
  set_time_limit(120s)
  expect steps_to_fit(repeated_pattern(seed, 1_000)) < 6 * steps_to_fit(repeated_pattern(seed, 250))
}
