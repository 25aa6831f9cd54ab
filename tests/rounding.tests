// What a fit costs, and what it reports, when the function's values are rough with rounding.

import math { tau }
import random
import samplers { Table, fit }
import ./checks {
  expect_accurate_outside_misses, expect_values, expect_within, expect_within_twice_its_error,
}
import ./fits { Calls, Kind }
import ./generated { power_of_ten }
import ./known { bell_cdf }

// This stops the test as soon as the fit has taken too many calls.
fn fit_cheaply(kind: Kind, function: fn(F64) -> F64, low: F64, high: F64) -> Table {
  var calls = Calls {}
  kind.fit(x => {
    value = calls.make(function, x)
    expect calls.count() < 50_000
    value
  }, low, high)
}

test "a log likelihood of 20,000 observations takes under 50,000 calls" {
  set_time_limit(120s)
  ys = List.filled_by(20_000, i => 3.0 + F64(i).sin())
  fitted = fit_cheaply(:log, x => ys.sum(y => -(1.0 + (y - x) * (y - x)).ln()), 0.0, 10.0)
  expect_values(fitted, -7532.663469, [(0.025, 2.983501), (0.975, 3.016462)])
}

test "a kernel estimate of map positions takes under 50,000 calls" {
  ys = List.filled_by(3000, i => 5e6 + 5.0 * F64(i).sin())
  fitted = fit_cheaply(
    :plain,
    x => ys.sum(y => (-(x - y) * (x - y) / 8.0).exp()),
    4_999_970.0,
    5_000_030.0,
  )
  expect_values(fitted, 9.618453, [(0.025, 4_999_992.779090), (0.975, 5_000_007.223193)])
}

test "a normal far from 0 takes under 50,000 calls, and lists misses if it's too far" {
  kind = each(Kind.all)
  near = fit_cheaply(kind, x => kind.for_log(-(x - 1e6).powi(2) / 2.0), 1e6 - 20.0, 1e6 + 20.0)
  expect_values(near, 0.918939, [(0.025, 999_998.040036), (0.975, 1_000_001.959964)])

  far = fit_cheaply(kind, x => kind.for_log(-(x - 1e9).powi(2) / 2.0), 1e9 - 20.0, 1e9 + 20.0)
  expect far.misses() != []
}

test "a fine ripple isn't taken for rounding" {
  rippled = fit(x => 1.0 + 1e-5 * (10_000.0 * x).sin(), 0.0, 1.0)
  expect rippled.misses() == [] and rippled.mass.is_near(1.000000001952, 1e-10)
}

// These are the ways in which a standard normal's logarithm gets off by about `blur`.
type Rounding = far_from_zero | of_the_place | of_the_value | of_a_long_sum

fn Rounding.center(self, blur: F64) -> F64 {
  if self is :far_from_zero { blur / F64.epsilon() } else { 0.3 }
}

fn Rounding.log_bell(self, x: F64, blur: F64) -> F64 {
  (z, large) = (x - @center(blur), blur / F64.epsilon())
  match self {
    :far_from_zero => -z * z / 2.0
    :of_the_place => -((z + large) - large).powi(2) / 2.0
    :of_the_value => (large - z * z / 2.0) - large
    :of_a_long_sum => -z * z / 2.0 + blur * jitter(x)
  }
}

// This looks random from one float to the next.
fn jitter(x: F64) -> F64 {
  var rng = random.new(x.bits())
  rng.float() - 0.5
}

test "no kind of rounding is chased, and stopping hides no miss" (
  kind: Kind,
  rounding: Rounding,
  seed: u32,
) {
  set_time_limit(120s)
  var rng = random.new(seed)
  blur = power_of_ten(edit rng, -13.0, if rounding is :far_from_zero { -2.0 } else { -7.0 })
  center = rounding.center(blur)
  (low, high) = (center - 10.0 - 30.0 * rng.float(), center + 10.0 + 30.0 * rng.float())
  fitted = fit_cheaply(kind, x => kind.for_log(rounding.log_bell(x, blur)), low, high)
  expect fitted.error() < 0.6e-10 + blur
  expect_within_twice_its_error(fitted, x => bell_cdf(x - center))
  expect_accurate_outside_misses(fitted, x => bell_cdf(x - center))
}

test "rounding that takes up over half of the tolerance needn't cause a miss" {
  blur = each(3.5e-10, 4e-10)
  fitted = fit_cheaply(:log, x => Rounding.of_a_long_sum.log_bell(x, blur), -10.0, 10.0)
  expect fitted.misses() == []
  expect_within_twice_its_error(fitted, x => bell_cdf(x - 0.3))
  expect_accurate_outside_misses(fitted, x => bell_cdf(x - 0.3))
}

type Detail = ripples | steps | teeth

// Each has a period of 1, and a mean of 0.
fn Detail.at(self, t: F64) -> F64 {
  phase = t.floor_mod(1.0)
  match self {
    :ripples => (tau * phase).sin()
    :steps => if phase < 0.5 { 1.0 } else { -1.0 }
    :teeth => 1.0 - 4.0 * (phase - 0.5).abs()
  }
}

fn Detail.integral(self, t: F64) -> F64 {
  phase = t.floor_mod(1.0)
  match self {
    :ripples => (1.0 - (tau * phase).cos()) / tau
    :steps => min(phase, 1.0 - phase)
    :teeth => (phase - 0.5) * (1.0 - 2.0 * (phase - 0.5).abs())
  }
}

test "real detail is resolved, however faint it is, even on top of rounding" (
  detail: Detail,
  seed: u32,
) {
  var rng = random.new(seed)
  periods = power_of_ten(edit rng, 1.0, if detail is :ripples { 3.0 } else { 2.0 })
  (height, blur) = (power_of_ten(edit rng, -9.5, -5.0), [0.0, 1e-10][rng.below(2)])
  fitted = fit(x => 1.0 + height * detail.at(periods * x) + blur * jitter(x), 0.0, 1.0)
  mass = 1.0 + height * detail.integral(periods) / periods
  expect fitted.misses() == [] and fitted.mass.is_near(mass, 1e-10)
  expect_within(fitted, 1e-10, x => (x + height * detail.integral(periods * x) / periods) / mass)
}

// Two of the slivers that are read to look for rounding happen to hold a step.
test "a dense staircase isn't taken for rounding" {
  stairs = fit(
    x => if 1.0 < x < 2.0 { 1.0 + 1e-7 * (x * 1354.1).floor() } else { 0.0 },
    0.0,
    F64.infinity(),
  )
  expect stairs.misses() == []
}
