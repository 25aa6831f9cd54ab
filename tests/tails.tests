// What `fit` makes of a density far out in a tail, and close to an end, a break or 0.

import random { Rng }
import samplers { Table, fit }

const infinity = F64.infinity()

fn power_of_ten(edit rng: Rng, least: F64, most: F64) -> F64 {
  10.0.pow(least + (most - least) * rng.float())
}

// A piece aims for half of the tolerance, to leave this much room between its test points.
fn expect_within_its_error(fitted: Table, share_below: fn(F64) -> F64) {
  for step in 0..=200 {
    u = F64(step) / 200.0
    expect share_below(fitted.quantile(u)).is_near(u, 2.0 * fitted.error())
  }
}

// x * x overflows at 1e154, and from there on these read as 0.
test "a tail doesn't end where its formula overflows" {
  expect fit(x => x / (1.0 + x * x), 0.0, infinity) fails :infinite_mass(_)

  // This Student's t has 8e-4 of its mass out there.
  student = fit(x => (1.0 + x * x / 0.02).pow(-0.51), -infinity, infinity, tolerance: 1e-6)
  expect 7e-4 < student.error() < 1e-3
}

test "a power tail is refused if it diverges, and else counted, however it's written" (seed: u32) {
  var rng = random.new(seed)
  (scale, inner_power) = (power_of_ten(edit rng, -6.0, 6.0), 1.0 + 3.0 * rng.float())
  decay = [-1.0, -0.1, 0.0, 0.01, 0.03, 0.1, 1.0][rng.below(7)]
  fitted = fit(
    x => (1.0 + x.abs() / scale).pow(inner_power).pow(-(1.0 + decay) / inner_power),
    -infinity,
    infinity,
    tolerance: 1e-6,
    max_splits: 500,
  ) catch refusal {
    expect decay <= 0.0 and refusal is :infinite_mass(_)
    return
  }

  expect decay > 0.0 and (decay < 0.1 or fitted.misses() == [])
  expect_within_its_error(
    fitted,
    x => 0.5 + (0.5 - (1.0 + x.abs() / scale).pow(-decay) / 2.0).copysign(x),
  )
}

test "a tail may really end: nearer in, at a break, or by falling ever faster" {
  expect fit(x => if x < 1e60 { 1.0 } else { 0.0 }, 0.0, infinity).misses() == []
  expect fit(x => if x < 1e99 { 1.0 } else { 0.0 }, 0.0, infinity, [1e99]).misses() == []
  expect fit(x => (-(x / 1e99).powi(20)).exp(), 0.0, infinity).misses() == []
}

test "a faint tail that's still gaining mass is followed" {
  mixture = fit(x => (-x).exp() + (-x / 1e30).exp() / 1e30, 0.0, infinity)
  expect mixture.mass.is_near(2.0, 1e-9)
}

// A much narrower part would be 0 wherever it's read, and NOTES.md says that it goes unseen.
test "both parts of a mixture are found, however far apart their scales are" (seed: u32) {
  var rng = random.new(seed)
  (a, b) = (power_of_ten(edit rng, -50.0, 250.0), power_of_ten(edit rng, -50.0, 250.0))
  mixture = fit(x => (-x / a).exp() / a + (-x / b).exp() / b, 0.0, infinity, tolerance: 1e-6)
  expect mixture.misses() == []
  expect_within_its_error(mixture, x => 1.0 - ((-x / a).exp() + (-x / b).exp()) / 2.0)
}

test "a level floor under an infinite tail is refused, however faint" (seed: u32) {
  var rng = random.new(seed)
  floor = power_of_ten(edit rng, -300.0, 0.0)
  expect fit(x => max((-x).exp(), floor), 0.0, infinity) fails :infinite_mass(_)
}

// Below 0.02 Hz the exponential rounds to 1, and so this reads as infinite.
test "the sun's spectrum can be given in hertz" {
  sunlight = fit(hertz => hertz.powi(3) / ((hertz / 1.2e14).exp() - 1.0), 0.0, infinity)
  expect sunlight.misses() == [] and sunlight.quantile(0.5).is_near(4.2036225e14, 1e8)
}

test "a finer tolerance doesn't take back the forgiving of a NaN" {
  waits = fit(x => if x > 33.0 { F64.nan() } else { (-x).exp() }, 0.0, infinity, tolerance: 1e-13)
  expect waits.misses() == []
}

test "a density that's only ever 0 or infinite is refused as infinite" {
  expect fit(x => if x < 5.0 { 0.0 } else { infinity }, 0.0, infinity) fails :density_not_finite(_)
}
