// Fits to log densities: their values, their heights and their masses.

import math { pi }
import random
import samplers { Refusal, fit, fit_log }
import /src/helpers { refusal_of }
import ./checks { expect_values, expect_within }
import ./fits { Calls, Kind }
import ./known { Known, bell, bell_cdf, log_bell }

const infinity = F64.infinity()

test "the posterior after 2,000 coin flips" {
  bias = fit_log(x => 599.0 * x.ln() + 1399.0 * (1.0 - x).ln(), 0.0, 1.0)
  expect_values(bias, -1223.829636, [(0.025, 0.280114), (0.5, 0.299933), (0.975, 0.320265)])
  expect bias.mass == 0.0
}

test "a normal's tail beyond 40" {
  expect_values(fit_log(log_bell, 40.0, infinity), -803.689503, [(0.5, 40.017314)])
}

test "a gamma of shape 200" {
  gamma = fit_log(x => 199.0 * x.ln() - x, 0.0, infinity)
  expect_values(gamma, 857.933670, [(0.5, 199.666766)])
  expect gamma.mass == infinity
  expect_values(gamma.restrict(200.0, infinity, tolerance: 1e-8), 857.221537, [])

  lowered = fit_log(x => 199.0 * x.ln() - x - 5000.0, 0.0, infinity)
  expect_values(lowered, -4142.066330, [(0.5, 199.666766)])
}

test "a second peak that a plain formula loses to overflow" {
  mixture = fit_log(
    x => {
      (a, b) = (-x, 170.0 * x.ln() - x - 171.0.ln_gamma())
      max(a, b) + (-(a - b).abs()).exp().log1p()
    },
    0.0,
    infinity,
    breaks: [170.0],
  )
  expect_values(mixture, 0.693147, [(0.25, 0.693147), (0.75, 170.666782)])
}

test "a pole at 0" {
  expect_values(fit_log(x => -0.9 * x.ln() - 2000.0, 0.0, 1.0), -1997.697415, [(0.5, 0.000977)])
}

test "minus infinity is a density of 0" {
  gapped = fit_log(x => if 1.0 < x < 2.0 { -infinity } else { -1000.0 }, 0.0, 5.0, [1.0, 2.0])
  expect_values(gapped, -998.613706, [(0.5, 3.0)])
  for i in -100..=100 {
    expect not 1.0 < gapped.quantile(0.25 + F64(i) * F64.epsilon() / 8.0) < 2.0
  }
}

test "no mass is refused, and so is an integral that diverges" {
  expect fit_log(_ => -infinity, 0.0, 1.0) fails :no_mass
  expect fit_log(x => x, 0.0, infinity) fails :infinite_mass(_)
  expect fit_log(x => -x.ln() - 2000.0, 0.0, 1.0) fails :infinite_mass(_)
  expect fit_log(x => -x.ln() - 2000.0, 1.0, infinity) fails :infinite_mass(_)
  expect fit_log(_ => -2000.0, -infinity, infinity) fails :infinite_mass(_)

  // These overflow to minus infinity at 1e154.
  for power in [1.0, 4.5, 2000.0] {
    expect fit_log(x => power * x.ln() - (x * x).log1p(), 0.0, infinity) fails :infinite_mass(_)
  }
}

test "a NaN or plus infinity is refused, as the function returned it" {
  value = each(F64.nan(), infinity)
  refusal = refusal_of(() => fit_log(x => if 0.4 <= x <= 0.6 { value } else { -1000.0 }, 0.0, 1.0))
  expect refusal is some(:density_not_finite(found))
    and 0.4 <= found.at <= 0.6
    and found.value.bits() == value.bits()
}

test "a NaN or plus infinity is forgiven where a plain density's would be" {
  (value, from) = (each(F64.nan(), infinity), each(-1.0, 0.5, 3.0, 7.0, 17.0, 99.0))
  (low, high) = each((-infinity, infinity), (-5.0, 100.0))
  plain =
    refusal_of(() => fit(x => if x > from { value } else { log_bell(x - 3.0).exp() }, low, high))
  logged = refusal_of(
    () => fit_log(x => if x > from { value } else { log_bell(x - 3.0) - 900.0 }, low, high)
  )
  expect if plain is none { logged is none } else { logged is some(:density_not_finite(_)) }
}

test "arguments that make no sense are refused" {
  expect fit_log(log_bell, 1.0, each(1.0, 0.0, F64.nan())) fails :bad_range
  expect fit_log(log_bell, 0.0, 1.0, breaks: [F64.nan()]) fails :bad_break
  expect fit_log(log_bell, 0.0, 1.0, tolerance: 0.0) fails :bad_tolerance
  expect fit_log(log_bell, 0.0, 1.0, [0.5], max_pieces: 1) fails :needs_more_pieces(2)
}

data OutOfData {}

test "the function's own failure is passed on, whichever call it comes from" {
  last_call = each(1, 200, 1500)
  var calls = Calls {}
  expect fit_log(x => {
    value = calls.make(at => log_bell(at - 3.0), x)
    if calls.count() == last_call { fail OutOfData {} } else { value }
  }, 0.0, infinity) fails OutOfData {}

  expect calls.count() == last_call
}

// A function that fits an inner model can fail with a refusal of its own.
test "the function's own lack of mass isn't taken for the fit's" {
  last_call = each(1, 500)
  var calls = Calls {}
  expect fit_log(x => {
    value = calls.make(at => -at, x)
    if calls.count() == last_call { fail Refusal.no_mass } else { value }
  }, 0.0, 1.0) fails :no_mass

  expect calls.count() == last_call
}

test "a constant of up to 10,000 costs no accuracy" (known: Known, seed: u32) {
  var rng = random.new(seed)
  constant = [-1e4, 1e4, 2e4 * rng.float() - 1e4][rng.below(3)]
  fitted = fit_log(x => known.density(x).ln() + constant, known.low, known.high)
  plain = fit(x => known.density(x), known.low, known.high)
  expect fitted.misses() == [] and fitted.log_mass.is_near(plain.log_mass + constant, 1e-10)
  expect_within(fitted, 1e-10, x => known.share_below(x))
}

test "every finite value is allowed, on a range of any width" {
  value = each(0.0, 800.0, 1e19, F64.max_value()) * each(1.0, -1.0)
  end = each(1e-290, 1.0, F64.max_value())
  level = fit_log(_ => value, -end, end)
  expect level.misses() == [] and (level.quantile(0.75) / end).is_near(0.5, 1e-10)
  expect level.log_mass.is_near(value + (end.ln() + 2.0.ln()), 1e-10)
}

test "the plain mass is given wherever a float can hold it" {
  expect fit_log(x => -(x * x).log1p(), -infinity, infinity).mass.is_near(pi, 1e-10)

  whole = fit_log(_ => 712.0, 0.0, 1.0)
  expect whole.mass == infinity
  expect whole.restrict(0.0, 0.01).mass.ln().is_near(712.0 + 0.01.ln(), 1e-10)
}

test "a height that only the integration meets isn't taken for an infinity" {
  floor = each(-infinity, -5000.0, 0.0)
  shelf = fit_log(x => if 0.3 < x < 0.4 { 5000.0 } else { floor }, 0.0, 1.0)
  expect_values(shelf, 5000.0 + 0.1.ln(), [(0.5, 0.35)])
}

test "a standard normal takes at most three times the calls of a plain fit" {
  constant = each(0.0, -0.9189385332046727, 1e4, -1e4)
  calls = Kind.log.count_calls(x => log_bell(x) + constant, -infinity, infinity)
  expect calls <= 3 * Kind.plain.count_calls(bell, -infinity, infinity)
}

test "the function is only called inside the range, and never at a break or at 0" (
  ends: (F64, F64),
  breaks: [F64; 2],
  peak: F64,
) {
  (low, high) = (min(ends.0, ends.1), max(ends.0, ends.1))
  center = each(peak, breaks[0], 0.0)
  _ = fit_log(
    x => {
      expect low < x < high and x != 0.0 and not breaks.has(x)
      -(x - center).abs()
    },
    low,
    high,
    breaks,
    max_pieces: 4,
    max_splits: 20,
  ) catch _ {}
}

// Each is 0, once it's scaled, at all but a few floats beside the place where it diverges.
test "a divergence is refused however steep it is" {
  (power, end) = (each(2.0, 130.0, 1000.0, 1e20, 1e300), each(0.0, 1.0, -1e9))
  refusal = Refusal.infinite_mass(end)
  expect refusal_of(() => fit_log(x => -power * (x - end).ln(), end, end + 1.0)) == refusal
  expect refusal_of(() => fit_log(x => -power * (end - x).ln(), -infinity, end)) == refusal
  expect refusal_of(() => fit_log(x => 1.0 / (x - end).abs(), -2e9, 2.0, [end])) == refusal
}

test "rounding doesn't make a peak of a function that rises forever" (seed: u32) {
  var rng = random.new(seed)
  (a, side) = (0.5 * rng.float(), each(1.0, -1.0))
  refusal =
    refusal_of(() => fit_log(x => (a + 1e-4) * (x * side) - a * (x * side), -infinity, infinity))
  expect refusal == :infinite_mass(side * infinity)
}

test "a finite peak at an end or a break isn't taken for a pole, however steep it is" {
  slope = each(1e13, 3e14, 8e14, 1e15, 1e16, 1e17, 1e20, 1e300)
  (low, high) = each((1.0, infinity), (0.0, 1.0), (0.0, 2.0))
  steep = fit_log(x => -slope * (x - 1.0).abs(), low, high, [1.0], max_pieces: 20, max_splits: 200)
  expect steep.quantile(0.5).is_near(1.0, 1e-12) and steep.misses().size == steep.piece_count()
}

// These round to a level stretch, and then fall so fast that the next reading has no mass.
test "a tail that falls through finite values hasn't overflowed" {
  height = each(1e200, 1e300, -1e300)
  expect fit_log(x => height + log_bell(x), -infinity, infinity, max_pieces: 20).log_mass == height
}

test "a function that rises until its formula overflows is refused" (seed: u32) {
  var rng = random.new(seed)
  a = rng.float()
  expect fit_log(x => a * x - (x * x).log1p(), 0.0, infinity) fails :infinite_mass(_)
  expect fit_log(
    x => 1e9.pow(a) * (-x).ln() - (x * x).log1p(),
    -infinity,
    0.0,
  ) fails :infinite_mass(_)
  expect fit_log(x => x * x - (1.0 - a / 100.0) * (x * x), 0.0, infinity) fails :density_not_finite(
    _
  )
}

// From about 1e14 on, the rounded function has so few steps that they can all be fitted.
test "a constant that rounds the function's shape away gives a table that says so" {
  constant = each(1e8, 1e12, 1e15, 1e16, 1e18, 1e30, 1e300) * each(1.0, -1.0)
  rough = fit_log(x => log_bell(x) + constant, -infinity, infinity, max_pieces: 500)
  expect rough.misses().size == rough.piece_count()
  expect_within(rough, rough.error(), bell_cdf)
}

test "no calls are spent on chasing the rounding of large values" {
  var calls = Calls {}
  rough = fit_log(x => calls.make(log_bell, x) - 1e9, -infinity, infinity, max_pieces: 500)
  expect calls.count() < 12_000 and rough.error() < 1e-7
}

test "a normal's tail gives a table, however far out it begins" {
  low = each(1e4, 1e5, 4e7, 1e8, 1e9, 1e20, 1e150)
  tail = fit_log(log_bell, low, infinity, max_pieces: 300, max_splits: 500)
  expect tail.quantile(0.5).is_near(low + 2.0.ln() / low, low * 1e-11)
  expect tail.misses().size == tail.piece_count()
}

// This is the posterior of a Dirichlet process's concentration. Beyond 1e19 its last two terms
// cancel, so it seems to rise forever.
test "an empty tail isn't searched further out than a plain density's" {
  side = each(1.0, -1.0)
  (low, high) = (min(0.0, side * infinity), max(0.0, side * infinity))
  by_hand = fit(x => (concentration(x * side) - concentration(3.0)).exp(), low, high)
  fitted = fit_log(x => concentration(x * side), low, high)
  expect_values(fitted, by_hand.log_mass + concentration(3.0), [(0.5, by_hand.quantile(0.5))])
}

fn concentration(x: F64) -> F64 { 20.0 * x.ln() + (x.ln_gamma() - (x + 1000.0).ln_gamma()) }

// These two lose their digits unless `log1p` is accurate, the first beside 0 and the other far out.
fn pareto_shape(x: F64, log1p: fn(F64) -> F64) -> F64 { -30.0 * (1.0 + 1.0 / x) * log1p(2.0 * x) }

fn lomax_shape(x: F64, log1p: fn(F64) -> F64) -> F64 {
  -30.0 * (x + 1.0) * log1p(2.0 / x) - 2.0 * log1p(x)
}

fn careless_log1p(t: F64) -> F64 { (1.0 + t).ln() }

fn median_of(log_density: fn(F64) -> F64, low: F64, high: F64) -> F64 {
  fitted = fit_log(log_density, low, high)
  expect fitted.misses() == []
  fitted.quantile(0.5)
}

test "a formula that loses its digits or overflows is taken at its word, as README.md warns" {
  expect median_of(x => pareto_shape(x, careless_log1p), 0.0, 5.0).is_near(2.8e-17, 5e-19)
  expect median_of(x => lomax_shape(x, careless_log1p), 0.0, infinity).is_near(3.6e16, 5e14)
  expect median_of(x => 10.0 * (x - careless_log1p(x.exp())), -infinity, infinity)
    .is_near(356.0, 0.5)
  expect fit_log(x => -10.0 * careless_log1p((-x).exp()), -infinity, infinity) fails :infinite_mass(
    _
  )
}

test "rewriting the formula cures its lost digits" {
  expect median_of(x => pareto_shape(x, t => t.log1p()), 0.0, 5.0).is_near(0.145894, 6e-7)
  expect median_of(x => lomax_shape(x, t => t.log1p()), 0.0, infinity).is_near(8.614933, 6e-7)
}

test "moving the range's end cures lost digits" {
  expect median_of(x => pareto_shape(x, careless_log1p), 1e-9, 5.0).is_near(0.145894, 6e-7)
  expect median_of(x => lomax_shape(x, careless_log1p), 0.0, 1e6).is_near(8.614875, 6e-7)
}
