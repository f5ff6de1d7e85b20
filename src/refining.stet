// Makes the solver's values precise enough to round.
//
// A float's error grows with the loops' errors, and can pass the margin that decides a half. So
// this works out in integers how hard the observations still pull each value, and has the solver
// take that up. It reuses the solver's stars, so a round costs little beside the solving.
import ./solver { Link, Solution }
import ./survey { Sigma }

// A fine length counts in 2^-48 of a micrometer.
const fraction_bits = 48
const one = 1 << fraction_bits

// The values have settled when a round moves none by this many micrometers. That takes one round
// for an ordinary network, and three for the worst that have been tried.
const settled_shift = 1e-7
const max_rounds = 10

// A solver's link, with nothing rounded.
pub data Difference { from: Size, to: Size, rise: Int, sigma: Sigma }

pub fn Difference.link(self) -> Link {
  Link { from: @from, to: @to, rise: F64(@rise), weight: 1.0 / F64(@sigma * @sigma) }
}

// The fitted rise minus the observed one, as a fine length.
pub fn Difference.residual(self, values: [i128]) -> i128 {
  values[@to] - values[@from] - i128(@rise) * one
}

// Returns the solution's values as fine lengths. It has to be the solution of these differences.
pub fn refine(solution: Solution, differences: [Difference]) -> List<i128> {
  var values = solution.values.map(value => fine(value))
  for _ in 0..max_rounds {
    shifts = solution.shifts_under(pulls_on(values, differences))
    for node, shift in shifts { values[node] += fine(shift) }
    if shifts.all(shift => shift.abs() < settled_shift) { return values }
  }

  panic("each round leaves a tiny part of the last one's error")
}

// Sums the weighted residuals at each node, which cancel at the least squares values. The lightest
// weight is 10^-12, so the remainder of each division is divided too.
fn pulls_on(values: [i128], differences: [Difference]) -> List<F64> {
  var sums = List.filled(values.size, (i128(0), i128(0)))
  for difference in differences {
    (residual, variance) = (difference.residual(values), difference.sigma * difference.sigma)
    pull = residual / variance
    finer = (residual - pull * variance) * one / variance
    for (node, sign) in [(difference.from, 1), (difference.to, -1)] {
      sums[node].0 += sign * pull
      sums[node].1 += sign * finer
    }
  }

  sums.map(((pull, finer)) => (F64(pull) + F64(finer) / F64(one)) / F64(one))
}

fn fine(length: F64) -> i128 {
  whole = length.to_int() else panic("a fit is no larger than the sum of all rises")
  fraction = ((length - F64(whole)) * F64(one)).to_int() else panic("it's under 1")
  i128(whole) * one + fraction
}

// Rounds a fine length to micrometers, and a half up. Halves are common, as when a section is
// leveled twice, so a margin of a millionth keeps the last bits from moving such a height back and
// forth between editions.
pub fn nearest(length: i128) -> Int { Int((length + one / 2 + one / 1_000_000).floor_div(one)) }

// Rounds a float in the same way.
pub fn nearest_to_float(length: F64) -> Int { nearest(fine(length)) }
