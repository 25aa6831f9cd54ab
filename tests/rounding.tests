// What a fit costs, and what it reports, when the function's values are rough with rounding.

import samplers { Table, fit, fit_log }

type Kind = plain | log

// This stops the test as soon as the fit has taken too many calls.
fn fit_cheaply(kind: Kind, function: fn(F64) -> F64, low: F64, high: F64) -> Table {
  var calls = 0
  match kind {
    :plain => fit(x => counted(edit calls, function(x)), low, high)
    :log => fit_log(x => counted(edit calls, function(x)), low, high)
  }
}

fn counted(edit calls: Int, value: F64) -> F64 {
  calls += 1
  expect calls < 50_000
  value
}

fn Kind.value_for(self, log: F64) -> F64 {
  match self {
    :plain => log.exp()
    :log => log
  }
}

// The numbers are given to six decimals.
fn expect_table(fitted: Table, low: F64, high: F64, log_mass: F64) {
  expect fitted.misses() == [] and fitted.log_mass.is_near(log_mass, 6e-7)
  expect fitted.quantile(0.025).is_near(low, 6e-7) and fitted.quantile(0.975).is_near(high, 6e-7)
}

test "a log likelihood of 20,000 observations takes under 50,000 calls" {
  set_time_limit(120s)
  ys = List.filled_by(20_000, i => 3.0 + F64(i).sin())
  fitted = fit_cheaply(:log, x => ys.sum(y => -(1.0 + (y - x) * (y - x)).ln()), 0.0, 10.0)
  expect_table(fitted, 2.983501, 3.016462, -7532.663469)
}

test "a kernel estimate of map positions takes under 50,000 calls" {
  ys = List.filled_by(3000, i => 5e6 + 5.0 * F64(i).sin())
  fitted = fit_cheaply(
    :plain,
    x => ys.sum(y => (-(x - y) * (x - y) / 8.0).exp()),
    4_999_970.0,
    5_000_030.0,
  )
  expect_table(fitted, 4_999_992.779090, 5_000_007.223193, 9.618453)
}

test "a normal far from 0 takes under 50,000 calls, and lists misses if it's too far" {
  kind = each(Kind.all)
  near = fit_cheaply(kind, x => kind.value_for(-(x - 1e6).powi(2) / 2.0), 1e6 - 20.0, 1e6 + 20.0)
  expect_table(near, 999_998.040036, 1_000_001.959964, 0.918939)

  far = fit_cheaply(kind, x => kind.value_for(-(x - 1e9).powi(2) / 2.0), 1e9 - 20.0, 1e9 + 20.0)
  expect far.misses() != []
}

test "a fine ripple isn't taken for rounding" {
  rippled = fit(x => 1.0 + 1e-5 * (10_000.0 * x).sin(), 0.0, 1.0)
  expect rippled.misses() == [] and rippled.mass.is_near(1.000000001952, 1e-10)
}
