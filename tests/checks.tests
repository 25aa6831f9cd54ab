// The ways in which the tests judge a table. `share_below` is always the exact distribution.

import samplers { Table }

// A check tries these uniform numbers, unless it says otherwise.
const even_uniforms = List.filled_by(201, i => F64(i) / 200.0)

// An even spread that's ten times as fine, and then ever closer to each end.
pub const dense_uniforms = (
  List.filled_by(2004, i => F64(i) / 2003.0)
    + List.filled_by(150, i => 0.8.powi(i))
    + List.filled_by(150, i => 1.0 - 0.8.powi(i))
).sorted_by(u => u)

// Each draw is off by at most `allowed`, in probability.
pub fn expect_within(fitted: Table, allowed: F64, share_below: fn(F64) -> F64) {
  for u in even_uniforms { expect share_below(fitted.quantile(u)).is_near(u, allowed) }
}

// There are no misses, and each draw is within the tolerance.
pub fn expect_accurate(fitted: Table, share_below: fn(F64) -> F64) {
  expect fitted.misses() == []
  expect_within(fitted, fitted.tolerance, share_below)
}

// A piece aims for half of the tolerance, to leave this much room between its test points.
pub fn expect_within_twice_its_error(fitted: Table, share_below: fn(F64) -> F64) {
  expect_within(fitted, 2.0 * fitted.error(), share_below)
}

// Each draw is within the tolerance, unless a miss covers it. Then it may be off by any amount.
pub fn expect_accurate_outside_misses(
  fitted: Table,
  share_below: fn(F64) -> F64,
  uniforms: [F64] = even_uniforms,
) {
  misses = fitted.misses()
  for u in uniforms {
    x = fitted.quantile(u)
    expect share_below(x).is_near(u, fitted.tolerance)
      or misses.any(miss => miss.low <= x <= miss.high)
  }
}

// This is stricter, since a miss excuses only as much as its own error. It tries 501 even numbers,
// and ever closer to each end and to the median.
pub fn expect_within_listed_errors(fitted: Table, share_below: fn(F64) -> F64) {
  misses = fitted.misses()
  var numbers = List.filled_by(501, i => F64(i) / 500.0)
  for power in 1..=52 {
    small = 0.5.powi(power)
    numbers.extend([small, 0.5 - small, 0.5 + small, 1.0 - small])
  }

  for u in numbers {
    x = fitted.quantile(u)
    error = (share_below(x) - u).abs()
    expect error <= fitted.tolerance
      or misses.any(miss => miss.low <= x <= miss.high and error <= miss.error + fitted.tolerance)
  }
}

// The draws for `dense_uniforms` are finite, in order and from `low` to `high`.
pub fn expect_rising_in_range(fitted: Table, low: F64, high: F64) {
  var previous = low
  for u in dense_uniforms {
    x = fitted.quantile(u)
    expect x.is_finite() and previous <= x <= high
    previous = x
  }
}

// There are no misses, and the log mass and each pair of a uniform number and its draw are right to
// six decimals.
pub fn expect_values(fitted: Table, log_mass: F64, draws: [(F64, F64)]) {
  expect fitted.misses() == [] and fitted.log_mass.is_near(log_mass, 6e-7)
  for (u, x) in draws { expect fitted.quantile(u).is_near(x, 6e-7) }
}
