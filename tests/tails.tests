// What `fit` makes of a density far out in a tail, and close to an end, a break or 0.

import random
import samplers { Table, fit, fit_log }
import ./checks { expect_within_twice_its_error }
import ./fits { Kind, Limits }
import ./generated { power_of_ten }

const infinity = F64.infinity()

// x * x overflows at 1e154, and from there on these read as 0.
test "a tail doesn't end where its formula overflows" {
  expect fit(x => x / (1.0 + x * x), 0.0, infinity) fails :infinite_mass(_)

  // This Student's t has 8e-4 of its mass out there.
  student = fit(x => (1.0 + x * x / 0.02).pow(-0.51), -infinity, infinity, tolerance: 1e-6)
  expect 7e-4 < student.error() < 1e-3
}

test "a power tail is refused if it diverges, and else counted, however it's written" (seed: u32) {
  var rng = random.new(seed)
  (scale, inner_power) = (power_of_ten(edit rng, -6.0, 6.0), 1.0 + 3.0 * rng.float())
  decay = [-1.0, -0.1, 0.0, 0.01, 0.03, 0.1, 1.0][rng.below(7)]
  fitted = fit(
    x => (1.0 + x.abs() / scale).pow(inner_power).pow(-(1.0 + decay) / inner_power),
    -infinity,
    infinity,
    tolerance: 1e-6,
    max_splits: 500,
  ) catch refusal {
    expect decay <= 0.0 and refusal is :infinite_mass(_)
    return
  }

  expect decay > 0.0 and (decay < 0.1 or fitted.misses() == [])
  expect_within_twice_its_error(
    fitted,
    x => 0.5 + (0.5 - (1.0 + x.abs() / scale).pow(-decay) / 2.0).copysign(x),
  )
}

// This turns subnormal just before it overflows, with 9e-4 of its mass left.
test "a tail that both underflows and overflows is counted once" {
  fitted = fit(x => 1.0 / x.pow(1.01), 1.0, infinity, tolerance: 1e-6, max_splits: 500)
  expect fitted.error().is_near(9e-4, 1e-4)
}

test "a tail may really end: nearer in, at a break, or by falling ever faster" {
  expect fit(x => if x < 1e29 { 1.0 } else { 0.0 }, 0.0, infinity).misses() == []
  expect fit(x => if x < 1e60 { 1.0 } else { 0.0 }, 0.0, infinity) fails :infinite_mass(_)
  expect fit(x => if x < 1e99 { 1.0 } else { 0.0 }, 0.0, infinity, [1e99]).misses() == []
  expect fit(x => (-(x / 1e99).powi(20)).exp(), 0.0, infinity).misses() == []
}

test "a faint tail that's still gaining mass is followed" {
  mixture = fit(x => (-x).exp() + (-x / 1e30).exp() / 1e30, 0.0, infinity)
  expect mixture.mass.is_near(2.0, 1e-9)
}

// A much narrower part would be 0 wherever it's read, and NOTES.md says that it goes unseen.
test "both parts of a mixture are found, however far apart their scales are" (seed: u32) {
  var rng = random.new(seed)
  (a, b) = (power_of_ten(edit rng, -50.0, 250.0), power_of_ten(edit rng, -50.0, 250.0))
  mixture = fit(x => (-x / a).exp() / a + (-x / b).exp() / b, 0.0, infinity, tolerance: 1e-6)
  expect mixture.misses() == []
  expect_within_twice_its_error(mixture, x => 1.0 - ((-x / a).exp() + (-x / b).exp()) / 2.0)

  logged =
    fit_log(x => ((-x / a).exp() / a + (-x / b).exp() / b).ln(), 0.0, infinity, tolerance: 1e-6)
  expect logged.misses() == [] and logged.mass.is_near(2.0, 1e-6)
}

test "a level floor under an infinite tail is refused, however faint" (seed: u32) {
  var rng = random.new(seed)
  floor = power_of_ten(edit rng, -300.0, 0.0)
  expect fit(x => max((-x).exp(), floor), 0.0, infinity) fails :infinite_mass(_)
  expect fit_log(x => max(-x, floor.ln()), 0.0, infinity) fails :infinite_mass(_)
}

// Below 0.02 Hz the exponential rounds to 1, and so this reads as infinite.
test "the sun's spectrum can be given in hertz" {
  sunlight = fit(hertz => hertz.powi(3) / ((hertz / 1.2e14).exp() - 1.0), 0.0, infinity)
  expect sunlight.misses() == [] and sunlight.quantile(0.5).is_near(4.2036225e14, 1e8)
}

test "a finer tolerance doesn't take back the forgiving of a NaN" {
  waits = fit(x => if x > 33.0 { F64.nan() } else { (-x).exp() }, 0.0, infinity, tolerance: 1e-13)
  expect waits.misses() == []
}

test "the mass just before a forgiven NaN is kept" {
  waits = fit(x => if x > 60.0 { F64.nan() } else { (-x).exp() }, 0.0, infinity)
  expect waits.mass.is_near(1.0, 1e-15)
}

test "a NaN in a tail isn't blamed for a peak that went unseen" {
  expect fit(x => x * x * (-(x - 1e5).powi(2)).exp(), 0.0, infinity) fails :no_mass
}

// Each of these is a NaN or infinite somewhere that it has next to no mass.
table Textbook | low: F64  | mass: F64 {
  planck       | 0.0       | 6.493939402266829
  debye        | 0.0       | 1.6449340668482264
  gamma        | 0.0       | 2.6525285981219107e32
  logistic     | -infinity | 1.0
  gumbel       | -infinity | 1.0
  cut_short    | 0.0       | 1.0
}

fn Textbook.at(self, x: F64) -> F64 {
  match self {
    :planck => x.powi(3) / (x.exp() - 1.0)
    :debye => x / (x.exp() - 1.0)
    :gamma => x.powi(30) * (-x).exp()
    :logistic => (-x).exp() / (1.0 + (-x).exp()).powi(2)
    :gumbel => (-x).exp() * (-(-x).exp()).exp()
    :cut_short => if x > 600.0 { F64.nan() } else { (-x).exp() }
  }
}

test "a formula is accepted in any units, facing either way, at any tolerance" (
  formula: Textbook,
  seed: u32,
) {
  var rng = random.new(seed)
  unit = power_of_ten(edit rng, -30.0, 30.0) * if rng.chance(0.5) { 1.0 } else { -1.0 }
  (a, b) = (formula.low * unit, infinity * unit)
  tolerance = power_of_ten(edit rng, -16.0, -9.0)
  fitted = fit(x => formula.at(x / unit), min(a, b), max(a, b), [], tolerance, 1, 500)
  expect (fitted.mass / unit.abs() / formula.mass).is_near(1.0, 1e-9)

  logged = fit_log(x => formula.at(x / unit).ln(), min(a, b), max(a, b), [], tolerance, 1, 500)
  expect logged.log_mass.is_near(fitted.log_mass, 1e-9)
}

test "a NaN that borders on mass, or fills half of the line, is refused in any units" (seed: u32) {
  var rng = random.new(seed)
  unit = power_of_ten(edit rng, -30.0, 30.0) * if rng.chance(0.5) { 1.0 } else { -1.0 }
  from = [0.0, 1e-100, 0.1, 3.0, 20.0][rng.below(5)]
  expect fit(
    x => if x / unit > from { F64.nan() } else { (-(x / unit).abs()).exp() },
    -infinity,
    infinity,
  ) fails :density_not_finite(_)
}

test "a level density on a range of 40 floats has a finite mass" {
  expect fit(_ => 1.0, 1e15, 1e15 + 5.0).mass.is_near(5.0, 1e-12)
}

test "two breaks that differ only by rounding cause no misses" {
  breaks = [1000.3, 1000.3 + 1e-12]
  expect fit(x => (-(x - 1000.0).powi(2)).exp(), 990.0, 1010.0, breaks).misses() == []
}

// i * 0.1 is often one float away from where x * 10 reaches i.
test "a histogram whose breaks were rounded has no misses" {
  breaks = List.filled_by(1000, i => F64(i) * 0.1)
  expect fit(x => (x * 10.0).floor().floor_mod(2.0), 0.0, 100.0, breaks).misses().size == 0
}

fn floats_above(x: F64, count: Int) -> F64 { F64.from_bits(u64(Int(x.bits()) + count)) }

test "a jump costs only a float's worth of mass, however close it is to a break" (seed: u32) {
  var rng = random.new(seed)
  jump = power_of_ten(edit rng, -20.0, 20.0)
  var heights = [1.0, if rng.chance(0.3) { 0.0 } else { power_of_ten(edit rng, -3.0, 0.0) }]
  rng.shuffle(edit heights)
  breaks = [floats_above(jump, rng.between(-3, 3) * [1, 10, 100][rng.below(3)])]
  slope = each(0.0, 1.0)
  stairs = fit(
    x => heights[Int(x >= jump)] * (1.0 + slope * (x / jump - 1.0).abs()),
    0.0,
    2.0 * jump,
    breaks,
    tolerance: 1e-14,
  )
  expect stairs.misses() == []
    and (stairs.mass / jump).is_near(heights.sum() * (1.0 + slope / 2.0), 1e-14)
}

test "a range of few floats tells a level density from a pole" {
  (low, count) = (each(1e-20, 1.0, 1e15), each(2, 3, 4, 5, 16, 47, 48, 300, 5000))
  high = floats_above(low, count)
  expect (fit(_ => 1.0, low, high, max_pieces: 1).mass / (high - low)).is_near(1.0, 1e-12)

  // It takes three readings to see a pole.
  if count > 3 {
    expect fit(x => 1.0 / (x - low), low, high, max_splits: 100) fails :infinite_mass(_)
    expect fit(x => 1.0 / (high - x), low, high, max_splits: 100) fails :infinite_mass(_)
  }
}

test "rounding beside a pole doesn't hide that it diverges" {
  end = each(0.3, 0.7, 1.1, 2.5)
  expect fit(
    x => 1.0 / (end * end - x * x),
    0.0,
    end,
    max_pieces: 1,
    max_splits: 50,
  ) fails :infinite_mass(_)
}

test "a pole at an end is refused just when it diverges, however it's written" (seed: u32) {
  var rng = random.new(seed)
  (end, form) = (power_of_ten(edit rng, -9.0, 9.0), rng.below(4))
  power = [0.5, 0.9, 1.0, 1.1, 2.0][rng.below(5)]
  _ = fit(
    x => [end - x, 1.0 - x / end, end * end - x * x, end / x - 1.0][form].pow(-power),
    end / 2.0,
    end,
    max_pieces: 1,
    max_splits: 50,
  ) catch refusal {
    expect power >= 1.0 and refusal == :infinite_mass(end)
    return
  }

  expect power < 1.0
}

test "a tail that diverges is refused, though its fifth power overflows" {
  expect fit(x => x.powi(4) / (1.0 + x.powi(5)), 0.0, infinity) fails :infinite_mass(_)
  expect fit_log(x => 4.0 * x.ln() - (1.0 + x.powi(5)).ln(), 0.0, infinity) fails :infinite_mass(_)
}

test "a Burr tail counts in the error, though its tenth power overflows" {
  heavy = fit_log(x => 9.0 * x.ln() - 1.02 * (1.0 + x.powi(10)).ln(), 0.0, infinity)
  expect heavy.misses() != [] and heavy.error() >= 6e-7

  light = fit_log(x => 9.0 * x.ln() - 2.0 * (1.0 + x.powi(10)).ln(), 0.0, infinity)
  expect light.misses() == [] and light.quantile(0.5).is_near(1.0, 6e-7)
  expect light.log_mass.is_near(-2.302585, 6e-7)
}

test "1 / x may end at 1e12, or at a break further out" {
  near = fit(x => if x < 1e12 { 1.0 / x } else { 0.0 }, 1.0, infinity)
  expect near.misses() == [] and near.log_mass.is_near(3.318939, 6e-7)

  far = fit(x => if x < 1e40 { 1.0 / x } else { 0.0 }, 1.0, infinity, [1e40])
  expect far.misses() == [] and far.log_mass.is_near(4.522912, 6e-7)
}

// Fits a power tail on one side of 0, whose formula gives 0 beyond `end`.
fn fit_cut_tail(kind: Kind, decay: F64, end: F64) -> Table {
  (low, high) = (min(0.0, end * infinity), max(0.0, end * infinity))
  kind.fit(x => kind.for_log(log_cut_tail(x, decay, end)), low, high, Limits { tolerance: 1e-6 })
}

fn log_cut_tail(x: F64, decay: F64, end: F64) -> F64 {
  if x.abs() <= end.abs() { -(1.0 + decay) * x.abs().log1p() } else { -infinity }
}

test "a power tail has overflowed if it stops beyond 1e30, and has ended if it's nearer" (
  kind: Kind,
  seed: u32,
) {
  var rng = random.new(seed)
  distance = 1e30 * [1.0, 0.5 + rng.float(), power_of_ten(edit rng, -20.0, 70.0)][rng.below(3)]
  side = if rng.chance(0.5) { 1.0 } else { -1.0 }
  decay = [-2.0, -1.0, -0.1, 0.03, 0.1, 0.2, 1.0][rng.below(7)]
  fitted = fit_cut_tail(kind, decay, side * distance) catch refusal {
    expect distance > 1e30 and decay < 0.0 and refusal is :infinite_mass(_)
    return
  }

  expect if distance > 1e30 { decay > 0.0 } else { fitted.misses() == [] }
  whole = if distance > 1e30 { 1.0 } else { 1.0 - (1.0 + distance).pow(-decay) }
  expect_within_twice_its_error(fitted, x => {
    inside = (1.0 - (1.0 + x.abs()).pow(-decay)) / whole
    if side > 0.0 { inside } else { 1.0 - inside }
  })
}
