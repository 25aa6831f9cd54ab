// How `fit_log` finds a peak that isn't listed as a break.

import math { pi, tau }
import random
import samplers { fit, fit_log }
import /src/helpers { refusal_of }
import ./checks { expect_accurate, expect_values }
import ./fits { Calls, Kind }
import ./generated { power_of_ten }
import ./known { bell_cdf, log_bell }

const infinity = F64.infinity()

fn log_sum(a: F64, b: F64) -> F64 {
  if a == b { a + 2.0.ln() } else { max(a, b) + (-(a - b).abs()).exp().log1p() }
}

type Shape = normal | laplace | cauchy | gumbel | logistic | exponential

// Each has a mass of 1.
fn Shape.log_at(self, z: F64) -> F64 {
  match self {
    :normal => log_bell(z) - tau.ln() / 2.0
    :laplace => -z.abs() - 2.0.ln()
    :cauchy => -(z * z).log1p() - pi.ln()
    :gumbel => if z == -infinity { z } else { -z - (-z).exp() }
    :logistic => -z.abs() - 2.0 * (-z.abs()).exp().log1p()
    :exponential => if z < 0.0 { -infinity } else { -z }
  }
}

fn Shape.share_below(self, z: F64) -> F64 {
  match self {
    :normal => bell_cdf(z)
    :laplace => if z < 0.0 { z.exp() / 2.0 } else { 1.0 - (-z).exp() / 2.0 }
    :cauchy => 0.5 + z.atan() / pi
    :gumbel => (-(-z).exp()).exp()
    :logistic => 1.0 / (1.0 + (-z).exp())
    :exponential => -(-max(z, 0.0)).expm1()
  }
}

test "a normal at a million" {
  far = fit_log(x => log_bell(x - 1e6), -infinity, infinity, tolerance: 1e-8)
  expect_values(far, 0.918939, [(0.975, 1_000_001.959964)])
  expect fit(x => log_bell(x).exp(), -infinity, infinity).log_mass.is_near(0.918939, 6e-7)
}

test "a peak that was found needs no piece of its own" {
  rough = fit_log(x => log_bell(x - 1e6), -infinity, infinity, tolerance: 1e-8, max_pieces: 1)
  expect rough.piece_count() == 1 and rough.misses().size == 1
}

test "one peak is found at any place, width and height" (shape: Shape, seed: u32) {
  var rng = random.new(seed)
  size = if rng.chance(0.5) {
    power_of_ten(edit rng, -6.0, 12.0)
  } else {
    power_of_ten(edit rng, -270.0, 280.0)
  }

  center = if rng.chance(0.5) { size } else { -size }
  (width, height) = (size * power_of_ten(edit rng, -8.0, 1.0), 2e4 * rng.float() - 1e4)
  low = if rng.chance(0.5) { -infinity } else { center - width * power_of_ten(edit rng, 9.0, 20.0) }
  high = if rng.chance(0.5) { infinity } else { center + width * power_of_ten(edit rng, 9.0, 20.0) }
  breaks = List.filled_by(rng.below(3), _ => center * 3.0 * rng.float())

  fitted = fit_log(x => shape.log_at((x - center) / width) + height, low, high, breaks, 1e-6)
  expect_accurate(fitted, x => shape.share_below((x - center) / width))
  expect fitted.log_mass.is_near(height + width.ln(), 1e-6)
}

test "a far peak with nothing beyond it isn't taken for an overflow" {
  width = each(1e92, 1e99)
  fitted =
    fit_log(x => Shape.exponential.log_at((x + 1e100) / width), -infinity, infinity, [], 1e-6)
  expect_accurate(fitted, x => Shape.exponential.share_below((x + 1e100) / width))
}

test "a peak is found on or beside an edge of the mesh" {
  center = each(0.25, 0.5, 0.03125, 0.96875) + each(0.0, -3e-8, 1e-16, 3e-8)
  fitted = fit_log(x => log_bell((x - center) / 1e-8), 0.0, each(1.0, infinity), [], 1e-6)
  expect_accurate(fitted, x => Shape.normal.share_below((x - center) / 1e-8))
}

test "a spike on top of a broad peak keeps its share" {
  (center, width) = each((0.0, 1e-70), (0.0, 1e-200), (1000.0, 1e-5))
  fitted = fit_log(
    x => log_sum(log_bell(x - center), log_bell((x - center) / width) - (1000.0 * width).ln()),
    -infinity,
    infinity,
    tolerance: 1e-8,
  )
  expect (fitted.mass / tau.sqrt()).is_near(1.001, 1e-8)
}

test "a peak that's too narrow for the floats gives a table with misses" {
  center = each(1e14, 1e16, 1e20, -1e100)
  fitted = fit_log(x => log_bell(x - center), -infinity, infinity, max_pieces: 50, max_splits: 500)
  expect fitted.quantile(0.5).is_near(center, center.abs() * 1e-15)
  expect fitted.misses().size == fitted.piece_count()
}

test "narrow peaks that are listed, and a broad one that isn't, get their true shares" (seed: u32) {
  var rng = random.new(seed)
  centers = List.filled_by(2, _ => power_of_ten(edit rng, 2.0, 6.0) * (rng.float() - 0.5)) + [7.0]
  weights = List.filled_by(3, _ => power_of_ten(edit rng, -3.0, 0.0))
  fitted = fit_log(
    x => {
      var total = -infinity
      for i, center in centers {
        total = log_sum(total, log_bell(x - center) + weights[i].ln())
      }

      total - 3000.0
    },
    -infinity,
    infinity,
    breaks: centers[..2].map(center => center.round()),
    tolerance: 1e-7,
  )
  expect_accurate(
    fitted,
    x => [0, 1, 2].sum(i => weights[i] * Shape.normal.share_below(x - centers[i])) / weights.sum(),
  )
}

test "a peak that's too faint to show in a float has no mass" {
  fitted = fit_log(x => if x < 1.0 { 0.0 } else { -2000.0 }, 0.0, infinity, [1.0], max_pieces: 1)
  expect_accurate(fitted, x => x)
}

test "a NaN beside a far peak is refused, and one in its empty tail is forgiven" {
  (from, side) = (each(-1.0, 0.0, 3.0, 100.0), each(1.0, -1.0))
  refusal = refusal_of(
    () => fit_log(
      x => if x * side - 1e6 > from { F64.nan() } else { log_bell(x * side - 1e6) },
      -infinity,
      infinity,
      tolerance: 1e-6,
    )
  )
  expect if from == 100.0 { refusal is none } else { refusal is some(:density_not_finite(_)) }
}

test "a NaN that only the search meets is refused too" {
  refusal = refusal_of(
    () => fit_log(
      x => if x.is_near(0.3, 1e-6) { F64.nan() } else { log_bell(x - 0.3) },
      0.0,
      each(1.0, infinity),
    )
  )
  expect refusal is some(:density_not_finite(found)) and found.at.is_near(0.3, 1e-6)
}

// This is finite only within 710 widths of its center.
test "a peak is found though both of its tails overflow close beside it" {
  (center, width) = each((1000.0, 1.0), (1e6, 1.0), (-1e6, 1.0), (0.3, 1e-6), (1e100, 1e96))
  fitted = fit_log(x => -((x - center) / width).cosh().ln(), -infinity, infinity, [], 1e-8)
  expect_accurate(fitted, x => ((x - center) / width).exp().atan() * 2.0 / pi)
}

test "a peak that's finite on too short a stretch to be found needs a break" {
  expect fit_log(x => -(x - 1e9).cosh().ln(), 0.0, infinity, [], 1e-6) fails :no_mass
  expect fit_log(x => -(x - 1e9).cosh().ln(), 0.0, infinity, [1e9], 1e-6).mass.is_near(pi, 1e-6)
}

// This is the likelihood of 20 readings, each with a small chance of being an outlier.
test "a likelihood that allows for outliers keeps its peak" {
  high = each(10_000.0, 100_000.0)
  center = high / 100.0 * F64(each(1..100))
  fitted = fit_log(x => 20.0 * (1e-6 + log_bell(x - center).exp()).ln(), 0.0, high)
  expect_values(fitted, -0.578907, [(0.025, center - 0.438262), (0.975, center + 0.438262)])
}

test "a peak that was found on a floor can be restricted, mirrored and streamed" {
  whole = fit_log(x => 20.0 * (1e-6 + log_bell(x + 2100.0).exp()).ln(), -10_000.0, 10_000.0)
  expect whole.misses() == [] and whole.quantile(0.5).to_fixed(6) == "-2100.000000"
  expect whole.log_mass.to_fixed(6) == "-0.578907"

  half = whole.restrict(-infinity, -2100.0, tolerance: 1e-8).convert(-1.0, -2100.0)
  expect half.misses() == [] and half.low() == 0.0 and half.high() == 7900.0
  expect half.quantile(0.5).to_fixed(6) == "0.150821" and half.log_mass.to_fixed(6) == "-1.272054"

  var rng = random.new(1)
  draws = half.sorted_draws(1000, edit rng).list()
  expect draws.size == 1000 and draws == draws.sorted_by(x => x)
  expect draws.all(x => 0.0 <= x <= 7900.0)
}

// Each is above 0 only for z from 0 to 1, and has a mass of 1.
type Bump = box | ramp | dome | tower

fn Bump.at(self, z: F64) -> F64 {
  if not 0.0 < z < 1.0 { return 0.0 }
  match self {
    :box => 1.0
    :ramp => 2.0 * z
    :dome => 6.0 * z * (1.0 - z)
    :tower => if 0.25 < z < 0.75 { 1.5 } else { 0.5 }
  }
}

fn Bump.share_below(self, place: F64) -> F64 {
  z = place.clamp(0.0, 1.0)
  match self {
    :box => z
    :ramp => z * z
    :dome => z * z * (3.0 - 2.0 * z)
    :tower => z / 2.0 + (z - 0.25).clamp(0.0, 0.5)
  }
}

// The floor may be minus infinity, differ on the two sides, or stop short of the range's ends.
test "a peak that's above its floor over a ten-thousandth of the range is found" (
  bump: Bump,
  seed: u32,
) {
  var rng = random.new(seed)
  size = power_of_ten(edit rng, -30.0, 30.0)
  low = size * [0.0, -1.0, -rng.float(), 3.0 * rng.float()][rng.below(4)]
  width = size * 1e-4 * [1.0, power_of_ten(edit rng, 0.0, 2.0)][rng.below(2)]
  start = low + (size - width) * rng.float()
  (from, to) = if rng.chance(0.7) {
    (low, low + size)
  } else {
    (max(low, start - size * rng.float() / 50.0), min(low + size, start + size / 50.0))
  }

  left = if rng.chance(0.2) { 0.0 } else { power_of_ten(edit rng, -12.0, 1.0) }
  right = left * [1.0, 1.0, 0.0, rng.float()][rng.below(4)]
  (end, height) = (start + width, 2e3 * rng.float() - 1e3)
  fitted = fit_log(
    x => {
      floor = if not from < x < to { 0.0 } else if x < end { left } else { right }
      (floor + bump.at((x - start) / width)).ln() + height
    },
    low,
    low + size,
    breaks: List.filled_by(rng.below(3), _ => low + size * rng.float()),
    tolerance: 1e-7,
  )

  mass = left * (end - from) + right * (to - end) + width
  expect fitted.log_mass.is_near(mass.ln() + height, 1e-7)
  expect_accurate(fitted, x => {
    floor_mass = left * (x.clamp(from, end) - from) + right * (x.clamp(end, to) - end)
    (floor_mass + width * bump.share_below((x - start) / width)) / mass
  })
}

test "a level function takes under 20,000 calls, with or without breaks" {
  (low, breaks) = each((0.0, List<F64>()), (-1.0, [0.3, 0.6]))
  var calls = Calls {}
  level = fit_log(x => calls.make(_ => -3.0, x), low, 1.0, breaks)
  expect level.misses() == [] and calls.count() < 20_000
}

test "a floor is level although its formula's rounding varies" {
  center = 700.0 * F64(each(1..14))
  fitted = fit_log(x => (20.0 * (1e-6 + log_bell(x - center).exp()).ln() + x) - x, 0.0, 10_000.0)
  expect_values(fitted, -0.578907, [])
}

test "a gap in the floor doesn't hide the peak beyond it" {
  center = 700.0 * F64(each(1..14))
  fitted = fit_log(
    x => if 200.0 < x < 300.0 {
      -infinity
    } else {
      20.0 * (1e-6 + log_bell(x - center).exp()).ln()
    },
    0.0,
    10_000.0,
  )
  expect_values(fitted, -0.578907, [])
}

test "a smooth peak with a broad top isn't swept far" {
  calls = [2, each(4, 8)].map(power => Kind.log.count_calls(x => -x.powi(power), -2.0, 2.0))
  expect calls[1] < calls[0] + 700
}

test "a peak with no density one stride away isn't swept at all" {
  calls = Kind.log.count_calls(x => if x < 1e-5 { -1e5 * x } else { -infinity }, 0.0, 1.0)
  expect calls < 7000
}
