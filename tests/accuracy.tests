// Compares tables with distributions that are known exactly, at far more than their test points.

import math { pi, tau }
import random
import samplers { Table, fit, fit_log }
import ./checks { dense_uniforms, expect_accurate_outside_misses, expect_rising_in_range }
import ./generated { Formula }
import ./known { bell, bell_cdf }

const infinity = F64.infinity()

// Draws rise, stay in range, and are within the tolerance unless a listed miss covers them.
fn expect_honest(fitted: Table, cdf: fn(F64) -> F64) {
  expect_rising_in_range(fitted, fitted.low(), fitted.high())
  expect_accurate_outside_misses(fitted, cdf, dense_uniforms)
}

fn expect_fits(
  density: fn(F64) -> F64,
  low: F64,
  high: F64,
  cdf: fn(F64) -> F64,
  breaks: [F64] = [],
) {
  for tolerance in [1e-3, 1e-7, 1e-10, 1e-12] {
    fitted = fit(density, low, high, breaks, tolerance)
    expect fitted.misses() == []
    expect_honest(fitted, cdf)
  }
}

test "normal, on any range that holds it" {
  end = each(10.0, 1e9, F64.max_value(), infinity)
  expect_fits(bell, -end, end, bell_cdf)
}

test "normal, of any width or height" {
  size = each(1e-290, 1e290)
  expect_fits(x => bell(x / size), -infinity, infinity, x => bell_cdf(x / size))
  expect_fits(x => bell(x) * size, -infinity, infinity, bell_cdf)
}

test "heavy tails" {
  expect_fits(x => 1.0 / (1.0 + x * x), -infinity, infinity, x => 0.5 + x.atan() / pi)
  expect_fits(x => x.pow(-1.1), 1.0, infinity, x => 1.0 - x.pow(-0.1))
  expect_fits(x => bell(x.ln() / 5.0) / x, 0.0, infinity, x => bell_cdf(x.ln() / 5.0))
}

test "poles at zero" {
  expect_fits(x => (-x).exp() / x.sqrt(), 0.0, infinity, x => x.sqrt().erf())
  expect_fits(x => (-x).pow(-0.9), -1.0, 0.0, x => 1.0 - x.abs().pow(0.1))
}

test "a density that touches zero" {
  expect_fits(x => x * x, -1.0, 2.0, x => (x * x * x + 1.0) / 9.0)
  expect_fits(x => 1.0 - x.cos(), 0.0, 8.0 * tau, x => (x - x.sin()) / (8.0 * tau))
}

test "a corner and a gap, with or without their breaks" {
  breaks = [0.3, 0.8][..each(0, 2)]
  expect_fits(
    x => min(x, 0.3),
    0.0,
    1.0,
    x => (min(x, 0.3).powi(2) / 2.0 + 0.3 * max(x - 0.3, 0.0)) / 0.255,
    breaks,
  )
  expect_fits(
    x => if 0.3 < x < 0.8 { 0.0 } else { 1.0 },
    0.0,
    1.0,
    x => 2.0 * (min(x, 0.3) + max(x - 0.8, 0.0)),
    breaks,
  )
}

test "a break leads to a peak that would go unseen" {
  expect fit(x => bell(x - 1e5), -infinity, infinity) fails :no_mass
  peaks = fit(x => bell(x) + bell(x - 1e5), -infinity, infinity, breaks: [1e5])
  expect peaks.misses() == []
  expect_honest(peaks, x => (bell_cdf(x) + bell_cdf(x - 1e5)) / 2.0)
}

test "a pole away from zero is limited by the spacing of floats, and says so" {
  tolerance = each(1e-7, 1e-10)
  arcsine = fit(x => 1.0 / (x * (1.0 - x)).sqrt(), 0.0, 1.0, tolerance: tolerance)
  expect arcsine.misses().is_empty() == (tolerance == 1e-7)
  expect arcsine.error() < 1e-7
  expect_honest(arcsine, x => x.sqrt().asin() * 2.0 / pi)
}

test "a tail that runs on past the floats is listed" {
  pareto = fit(x => x.pow(-1.01), 1.0, infinity, tolerance: 1e-6)
  expect_honest(pareto, x => 1.0 - x.pow(-0.01))
}

test "a tail that's cut short by underflow is listed" {
  pareto = fit(x => 1e-290 * x.pow(-1.1), 1.0, infinity, tolerance: 1e-6, max_splits: 500)
  expect_honest(pareto, x => 1.0 - x.pow(-0.1))
}

test "a restricted table is as accurate as it says, even when it's restricted again" {
  (low, high) = each((-infinity, -3.0), (-0.001, 0.002), (1.0, 2.0), (4.0, infinity))
  normal = fit(bell, -infinity, infinity, tolerance: 1e-12)
  source = if each(false, true) { normal.restrict(low - 0.5, high + 0.5) } else { normal }
  error = source.restrict(low, high).error()
  part = source.restrict(low, high, tolerance: error)
  expect error < 1e-7 and part.misses() == [] and part.low() == low and part.high() == high
  expect_honest(part, x => (bell_cdf(x) - bell_cdf(low)) / (bell_cdf(high) - bell_cdf(low)))
}

type Shape = normal | laplace | box
data Bump { shape: Shape, center: F64, width: F64, weight: F64 }

fn Bump.density(self, x: F64) -> F64 {
  z = (x - @center) / @width
  @weight / @width * match @shape {
    :normal => bell(z) / tau.sqrt()
    :laplace => (-z.abs()).exp() / 2.0
    :box => if z.abs() < 1.0 { 0.5 } else { 0.0 }
  }
}

fn Bump.mass_below(self, x: F64) -> F64 {
  z = (x - @center) / @width
  @weight * match @shape {
    :normal => bell_cdf(z)
    :laplace => if z < 0.0 { z.exp() / 2.0 } else { 1.0 - (-z).exp() / 2.0 }
    :box => (z.clamp(-1.0, 1.0) + 1.0) / 2.0
  }
}

test "a random mixture with no breaks listed is honest under any limits" {
  var rng = random.new(each(0..40))
  bumps = List.filled_by(rng.between(1, 4), _ => Bump {
    shape: Shape.all[rng.below(3)],
    center: rng.float() * 20.0 - 10.0,
    width: 10.0.pow(rng.float() - 0.5),
    weight: 10.0.pow(-6.0 * rng.float()),
  })

  tolerance = 10.0.pow(-1.0 - 11.0 * rng.float())
  max_pieces = 1 << rng.below(13)
  mixture = fit(
    x => bumps.sum(bump => bump.density(x)),
    -infinity,
    infinity,
    [],
    tolerance,
    max_pieces,
    1 << rng.below(16),
  )
  expect mixture.piece_count() <= max_pieces
  expect_honest(
    mixture,
    x => bumps.sum(bump => bump.mass_below(x)) / bumps.sum(bump => bump.weight),
  )
}

// Whatever is passed, the answer is a refusal or a sound table, and never a panic.
fn expect_sound(density: fn(F64) -> F64, low: F64, high: F64, breaks: [F64], tolerance: F64) {
  fitted = fit(density, low, high, breaks, tolerance, max_pieces: 60, max_splits: 60) catch _ {
    return
  }

  expect_sound_table(fitted, low, high)
}

fn expect_sound_log(
  log_density: fn(F64) -> F64,
  low: F64,
  high: F64,
  breaks: [F64],
  tolerance: F64,
) {
  fitted = fit_log(log_density, low, high, breaks, tolerance, 60, 60) catch refusal {
    expect refusal is not :negative_density(_)
    if refusal is :density_not_finite(found) {
      expect not found.value < infinity and found.value.bits() == log_density(found.at).bits()
    }

    return
  }

  expect_sound_table(fitted, low, high)
}

fn expect_sound_table(fitted: Table, low: F64, high: F64) {
  expect_rules_hold(fitted, low, high)

  (from, to) = (fitted.quantile(0.2), fitted.quantile(0.9))
  part = fitted.restrict(from, to) catch _ { return }
  expect_rules_hold(part, from, to)
  expect -infinity < part.log_mass <= fitted.log_mass < infinity
}

fn expect_rules_hold(fitted: Table, low: F64, high: F64) {
  expect fitted.piece_count() <= 60 and fitted.error() >= 0.0
  expect_rising_in_range(fitted, low, high)
}

test "any arguments" (
  formula: Formula,
  a: F64,
  b: F64,
  ends: (F64, F64),
  breaks: [F64; 2],
  digits: u8,
) {
  (low, high) = (min(ends.0, ends.1), max(ends.0, ends.1))
  expect_sound(x => formula.at(x, a, b), low, high, breaks, 0.5.powi(Int(digits) + 1))
}

test "any arguments, for a log density" (
  formula: Formula,
  a: F64,
  b: F64,
  ends: (F64, F64),
  breaks: [F64; 2],
  digits: u8,
) {
  (low, high) = (min(ends.0, ends.1), max(ends.0, ends.1))
  sign = each(1.0, -1.0)
  expect_sound_log(x => sign * formula.at(x, a, b), low, high, breaks, 0.5.powi(Int(digits) + 1))
}

test "a range with only a few floats in it" {
  formula = each(Formula.all)
  low = each(-infinity, -1.0, 0.0, F64.smallest_normal(), 1e300)
  high = F64.from_ordered_bits(low.ordered_bits() + each(1, 2, 3, 40, 1000))
  expect_sound(x => formula.at(x, -1.0, 2.0), low, high, [], 1e-10)
  expect_sound_log(x => 1000.0 * formula.at(x, -1.0, 2.0), low, high, [], 1e-10)
}
