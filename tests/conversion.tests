// Converts tables to other units, as a caller would.

import random
import samplers { Refusal, Table, fit, fit_log }
import ./fits { Calls }
import ./known { Known, bell }

const infinity = F64.infinity()

fn range_of(fitted: Table) -> (F64, F64) { (fitted.low(), fitted.high()) }

fn missed_ranges(fitted: Table) -> List<(F64, F64)> {
  fitted.misses().map(miss => (miss.low, miss.high))
}

test "Celsius becomes Fahrenheit, with no call of the density and no change to the old table" {
  var calls = Calls {}
  celsius = fit(x => calls.make(_ => 1.0, x), 0.0, 100.0)
  calls_to_fit = calls.count()
  fahrenheit = celsius.convert(1.8, 32.0)
  expect range_of(fahrenheit) == (32.0, 212.0) and fahrenheit.misses() == []
  expect fahrenheit.quantile(0.25).to_fixed(6) == "77.000000"
  expect fahrenheit.quantile(0.5).to_fixed(6) == "122.000000"
  expect fahrenheit.mass.to_fixed(6) == "100.000000"
  expect celsius.quantile(0.5).to_fixed(6) == "50.000000" and calls.count() == calls_to_fit
}

test "a standard normal gets a mean and a spread, and pairs with the old table" {
  normal = fit(bell, -infinity, infinity)
  scores = normal.convert(15.0, 100.0)
  expect range_of(scores) == (-infinity, infinity) and scores.misses() == []
  expect scores.quantile(0.025).to_fixed(6) == "70.600540"
  expect scores.quantile(0.975).to_fixed(6) == "129.399460"
  expect scores.log_mass.to_fixed(6) == "0.918939"

  var rng = random.new(1)
  for _ in 0..1000 {
    (z, score) = normal.draw_with(scores, edit rng)
    expect score.is_near(15.0 * z + 100.0, 1e-13)
  }
}

test "converting and restricting can be done in either order" {
  hours = fit(x => (-x).exp(), 0.0, infinity)
  minutes = hours.convert(60.0, 5.0)
  expect range_of(minutes) == (5.0, infinity) and minutes.misses() == []
  expect minutes.quantile(0.5).to_fixed(6) == "46.588831"

  converted_first = minutes.restrict(65.0, infinity, tolerance: 1e-8)
  restricted_first = hours.restrict(1.0, infinity, tolerance: 1e-8).convert(60.0, 5.0)
  for late in [converted_first, restricted_first] {
    expect range_of(late) == (65.0, infinity) and late.tolerance == 1e-8 and late.misses() == []
    expect late.quantile(0.5).to_fixed(6) == "106.588831"
    expect late.log_mass.to_fixed(6) == "-1.000000"
  }
}

test "a posterior becomes a percentage, and keeps a mass that no float holds" {
  percent = fit_log(x => 599.0 * x.ln() + 1399.0 * (1.0 - x).ln(), 0.0, 1.0).convert(100.0)
  expect range_of(percent) == (0.0, 100.0) and percent.misses() == []
  expect percent.quantile(0.5).to_fixed(6) == "29.993332"
  expect percent.log_mass.to_fixed(6) == "-1223.829636" and percent.mass == 0.0
}

fn gapped() -> Table {
  fit(x => if 1.0 < x < 2.0 { 0.0 } else { 1.0 }, 0.0, 5.0, breaks: [1.0, 2.0])
}

// Tries ordinary draws, and the uniform numbers that are closest to the share below the gap.
fn expect_gap(fitted: Table, share: F64, low: F64, high: F64) {
  for i in -100..=100 {
    expect not low < fitted.quantile(share + F64(i) * F64.epsilon() / 8.0) < high
  }

  var rng = random.new(2)
  expect fitted.sorted_draws(1000, edit rng).all(x => not low < x < high)
}

test "a gap moves with the table, which can be converted again" {
  moved = gapped().convert(10.0, -20.0)
  expect moved.quantile(0.5).to_fixed(6) == "10.000000" and moved.misses() == []
  expect_gap(moved, 0.25, -10.0, 0.0)

  back = moved.convert(0.1, 2.0)
  expect back.quantile(0.5).to_fixed(6) == "3.000000" and back.misses() == []
  expect_gap(gapped().convert(-0.1, 0.7), 0.75, -0.1 * 2.0 + 0.7, -0.1 + 0.7)
}

test "a miss is given in the new units" {
  rough = fit(x => (-x).exp(), 0.0, 10.0, max_pieces: 1)
  expect missed_ranges(rough) == [(0.0, 10.0)]
  moved = rough.convert(2.0, 1.0)
  expect moved.piece_count() == 1 and missed_ranges(moved) == [(1.0, 21.0)]
}

test "a factor or an offset that makes no sense is refused" {
  celsius = fit(_ => 1.0, 0.0, 100.0)
  expect celsius.convert(each(0.0, -0.0, infinity, -infinity, F64.nan())) fails :bad_factor
  expect celsius.convert(2.0, each(infinity, -infinity, F64.nan())) fails :bad_offset
  expect "{Refusal.bad_factor}" == "the factor has to be a finite number other than 0"
  expect "{Refusal.bad_offset}" == "the offset has to be a finite number"
}

test "a cost becomes what's left of a budget" {
  left = fit(x => (-x).exp(), 0.0, infinity).convert(-1.0, 10.0)
  expect range_of(left) == (-infinity, 10.0) and left.misses() == []
  expect left.quantile(0.25).is_near(10.0 - 4.0.ln(), 1e-9)

  tight = left.restrict(-infinity, 9.0, tolerance: 1e-8)
  expect tight.quantile(0.25).is_near(9.0 - 4.0.ln(), 1e-8) and tight.misses() == []
  expect tight.log_mass.is_near(-1.0, 1e-9)
}

test "a mirrored table has antithetic pairs, and pairs a high cost with a lot left" {
  cost = fit(x => (-x).exp(), 0.0, infinity)
  left = cost.convert(-1.0, 10.0)
  expect cost.misses() == [] and left.misses() == []

  var rng = random.new(4)
  for _ in 0..10_000 {
    (a, b) = left.draw_pair(edit rng)
    expect ((a - 10.0).exp() + (b - 10.0).exp()).is_near(1.0, 2e-10)

    (x, y) = cost.draw_with(left, edit rng)
    expect ((-x).exp() + (y - 10.0).exp()).is_near(1.0, 2e-10)
  }
}

test "with a negative factor, the misses change places and spread no further" {
  rough = fit(x => if 1.0 < x < 2.0 { 1.0 } else { bell(x) }, 0.0, 5.0, [1.0, 2.0], max_pieces: 3)
  left = rough.convert(-2.0, 10.0)
  expect missed_ranges(left) == [(0.0, 6.0), (8.0, 10.0)]
  for i in 0..2 {
    expect left.misses()[i].error.is_near(rough.misses()[1 - i].error, 1e-14)
  }
}

test "a factor of 1 with an offset of 0 changes no draw and no error" {
  far = fit(x => bell(x - 1e6), 1e6 - 9.0, 1e6 + 9.0, tolerance: 1e-8).restrict(1e6, infinity)
  same = far.convert(1.0)
  expect same.error() == far.error() and same.misses() == far.misses()
  for i in 0..=1000 {
    expect same.quantile(F64(i) / 1000.0) == far.quantile(F64(i) / 1000.0)
  }
}

test "a conversion is refused if a piece overflows, but not if only the range does" {
  level = fit(_ => 1.0, -1.0, 2.0)
  sign = each(1.0, -1.0)
  expect level.convert(sign * 1e308) fails :conversion_overflows
  expect level.convert(sign * 7e307) fails :conversion_overflows
  expect level.convert(1e300, sign * F64.max_value()) fails :conversion_overflows
  expect level.convert(sign * 5e307).quantile(0.5).is_near(sign * 2.5e307, 1e294)

  minutes = fit(x => (-x).exp(), 0.0, F64.max_value()).convert(60.0)
  expect range_of(minutes) == (0.0, infinity) and minutes.misses() == []
}

test "a draw is what converting the old table's by hand would give" (known: Known, seed: u32) {
  var rng = random.new(seed)
  var before = fit(x => known.density(x), known.low, known.high, tolerance: 1e-7)
  if rng.chance(0.5) {
    before = before.restrict(before.quantile(0.13), before.quantile(0.77))
  }

  factor = [1.0, -1.0][rng.below(2)] * 10.0.pow(40.0 * rng.float() - 20.0)
  offset = (rng.float() - 0.5) * 100.0 * factor
  after = before.convert(factor, offset)

  // Mirroring rounds where each piece starts. That shows along the axis where the density is low.
  slack = if factor > 0.0 { 0.0 } else { F64.epsilon() }
  for _ in 0..200 {
    var twin = copy rng
    u = if factor > 0.0 { twin.float() } else { 1.0 - twin.float() }
    (a, b) = (before.quantile(max(u - slack, 0.0)), before.quantile(min(u + slack, 1.0)))
    rounding = 4.0 * F64.epsilon() * (factor.abs() * (1.0 + a.abs()) + offset.abs())
    (low, high) = (min(factor * a, factor * b) + offset, max(factor * a, factor * b) + offset)
    expect low - rounding <= after.draw(edit rng) <= high + rounding
  }
}

test "a sorted stream from a mirrored table rises, and follows its density" {
  falling = fit(x => x, 0.0, 1.0).convert(-2.0, 2.0)
  var rng = random.new(3)
  draws = falling.sorted_draws(40_000, edit rng).list()
  expect draws.size == 40_000 and draws == draws.sorted_by(x => x)

  // This is the Kolmogorov-Smirnov test, at a level of one in a thousand.
  for rank, x in draws {
    expect (1.0 - (1.0 - x / 2.0).powi(2)).is_near(F64(rank) / 40_000.0, 1.95 / 200.0)
  }
}
