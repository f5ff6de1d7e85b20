// Makes the solver's values precise enough to round.
//
// A float's error grows with the loops' errors, and can pass the margin that decides a half. So
// this works out in integers how hard the observations still pull each value, and has the solver
// take that up. It reuses the solver's stars, so a round costs little beside the solving.
import ./solver { Link, Solution }
import ./survey { Sigma }

// A length that counts in 2^-48 of a micrometer.
pub type FineLength = i128

const fraction_bits = 48
const one = 1 << fraction_bits  // A micrometer, as a fine length.

// The values have settled when a round moves none by this many micrometers. That takes one round
// for an ordinary network, and three for the worst that have been tried.
const settled_shift = 1e-7
const max_rounds = 10

// A solver's link, with nothing rounded.
pub data Difference { from: Size, to: Size, rise: Int, sigma: Sigma }

pub fn Difference.link(self) -> Link {
  Link { from: @from, to: @to, rise: F64(@rise), weight: 1.0 / F64(@sigma * @sigma) }
}

// The fitted rise minus the observed one.
pub fn Difference.residual(self, values: [FineLength]) -> FineLength {
  values[@to] - values[@from] - i128(@rise) * one
}

// Returns the solution's values, refined. It has to be the solution of these differences.
pub fn refine(solution: Solution, differences: [Difference]) -> List<FineLength> {
  var values = solution.values.map(value => to_fine(value))
  for _ in 0..max_rounds {
    shifts = solution.shifts_under(pulls_on(values, differences))
    for node, shift in shifts { values[node] += to_fine(shift) }
    if shifts.all(shift => shift.abs() < settled_shift) { return values }
  }

  panic("each round leaves a tiny part of the last one's error")
}

// A weighted residual, or a sum of them. The lightest weight is 10^-12, which would leave few of a
// fine length's bits, so the remainder of each division is divided too.
data Pull {
  whole: i128 = 0,     // In the units of a fine length.
  fraction: i128 = 0,  // In 2^-48 of those.
}

fn Difference.pull(self, values: [FineLength]) -> Pull {
  (residual, variance) = (@residual(values), @sigma * @sigma)
  whole = residual / variance
  Pull { whole, fraction: (residual - whole * variance) * one / variance }
}

// Sums the weighted residuals at each node, which cancel at the least squares values.
fn pulls_on(values: [FineLength], differences: [Difference]) -> List<F64> {
  var sums = List.filled(values.size, Pull {})
  for difference in differences {
    pull = difference.pull(values)
    for (node, sign) in [(difference.from, 1), (difference.to, -1)] {
      sums[node].whole += sign * pull.whole
      sums[node].fraction += sign * pull.fraction
    }
  }

  sums.map(sum => (F64(sum.whole) + F64(sum.fraction) / F64(one)) / F64(one))
}

// `length` is in micrometers.
pub fn to_fine(length: F64) -> FineLength {
  whole = length.to_int() else panic("a fit is no larger than the sum of all rises")
  fraction = ((length - F64(whole)) * F64(one)).to_int() else panic("it's under 1")
  i128(whole) * one + fraction
}

// A half goes up. Halves are common, as when a section is leveled twice, so a margin of a millionth
// keeps the last bits from moving such a height back and forth between editions.
pub fn nearest_micrometer(length: FineLength) -> Int {
  Int((length + one / 2 + one / 1_000_000).floor_div(one))
}
