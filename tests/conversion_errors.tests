// Checks that a converted table's errors and misses allow for the spacing of floats.

import random { Rng }
import samplers { Table, fit }
import ./checks { expect_within_listed_errors }
import ./known { Known }

const infinity = F64.infinity()

test "an offset that leaves too few floats makes a miss, which converting back doesn't clear" {
  level = fit(_ => 1.0, 0.0, 1.0)
  expect level.convert(1.0, 1e5).misses() == []

  // Floats are 1.2e-4 apart there.
  far = level.convert(1.0, 1e12)
  expect far.misses().size == 1 and 6e-5 < far.error() < 3e-4
  expect far.convert(1.0, -1e12).error() >= far.error()
}

test "a pole that's moved off zero misses the tolerance, but only close to it" {
  pole = fit(x => 1.0 / x.sqrt(), 0.0, 1.0)
  expect pole.convert(each(60.0, -60.0, 1e-200, 1e200)).misses() == []

  moved = pole.convert(-1.0, 1.0)
  expect moved.error() > 1e-8 and moved.misses().all(miss => miss.low > 1.0 - 1e-8)
  expect_within_listed_errors(moved, x => 1.0 - (1.0 - x).sqrt())
}

test "a wide piece is listed if its end is rounded past a spike" {
  spiked = fit(x => if x < 0.1 { 1.0 } else { 1e8 }, 0.0, 0.1 + 1e-9, [0.1], tolerance: 1e-4)
  expect spiked.piece_count() == 2 and spiked.misses() == []

  // The break is rounded up by 2.4e-8, which is past half of the mass.
  moved = spiked.convert(1.0, 1e9)
  expect moved.misses().size == 2 and moved.misses().all(miss => miss.error.is_near(0.5, 1e-4))
}

test "a conversion that loses nothing adds no miss, even where floats are scarce" {
  far = fit(_ => 1.0, 1e9, 1e9 + 1.0, tolerance: 2e-7)
  (factor, offset) = each((-1.0, 0.0), (0.25, 0.0), (1.0, -1e9))
  expect far.misses() == [] and far.convert(factor, offset).error().is_near(far.error(), 1e-14)
}

test "a table that shrinks to one float still draws, and every piece is a miss" {
  (factor, offset) = each((1.0, 1e30), (-1.0, 1e30), (5e-324, 0.0), (1.0, F64.max_value()))
  ramp = fit(x => x, 0.0, 0.25)
  point = ramp.convert(factor, offset)
  expect point.low() == offset and point.high() == offset and point.quantile(0.3) == offset
  expect point.misses().size == ramp.piece_count()
  expect point.misses().all(miss => miss.error.is_near(1.0, 1e-9))
  expect ramp.restrict(0.2, 0.2001).convert(factor, offset).error().is_near(1.0, 1e-6)
  expect point.restrict(offset, infinity) fails :subrange_too_rare
  expect point.restrict(-infinity, infinity).quantile(1.0) == offset
}

// The offset is anything from negligible to so large that it leaves no detail.
fn any_units(edit rng: Rng) -> (F64, F64) {
  power = if rng.chance(0.2) { -300.0 - 22.0 * rng.float() } else { 40.0 * rng.float() - 20.0 }
  factor = [1.0, -1.0][rng.below(2)] * 10.0.pow(power)
  (factor, [1.0, -1.0, 0.0][rng.below(3)] * factor * 10.0.pow(20.0 * rng.float() - 2.0))
}

test "after converting, each draw that's truly over the tolerance is listed" (
  known: Known,
  seed: u32,
) {
  var rng = random.new(seed)
  (factor, offset) = any_units(edit rng)
  tolerance = [1e-5, 1e-10, 1e-13][rng.below(3)]
  whole = fit(x => known.density(x), known.low, known.high, [], tolerance)
  expect_within_listed_errors(whole.convert(factor, offset), y => known.share_in(factor, offset, y))

  // It's the same if the table is restricted first.
  (low, high) = (whole.quantile(0.4 * rng.float()), whole.quantile(1.0 - 0.4 * rng.float()))
  (a, b) = (known.share_below(low), known.share_below(high))
  skipped = if factor > 0.0 { a } else { 1.0 - b }
  expect_within_listed_errors(
    whole.restrict(low, high, 10.0 * tolerance).convert(factor, offset),
    y => ((known.share_in(factor, offset, y) - skipped) / (b - a)).clamp(0.0, 1.0),
  )
}

test "restricting a converted table allows for the conversion's rounding" (
  known: Known,
  seed: u32,
) {
  var rng = random.new(seed)
  (factor, offset) = any_units(edit rng)
  whole = fit(x => known.density(x), known.low, known.high).convert(factor, offset)
  (low, high) =
    (whole.quantile(0.4 * rng.float().powi(8)), whole.quantile(1.0 - 0.4 * rng.float().powi(8)))
  part = whole.restrict(low, high, 1e-9) catch _ {
    expect whole.error() > 0.03
    return
  }

  (a, b) = (known.share_in(factor, offset, low), known.share_in(factor, offset, high))
  expect_within_listed_errors(part, y => (known.share_in(factor, offset, y) - a) / (b - a))
}

test "the rounding of a product counts, though the offset then cancels most of it" (seed: u32) {
  var rng = random.new(seed)
  (low, factor) = (1e9 + rng.float(), 1.0 + rng.float())
  offset = -factor * low
  far = fit(_ => 1.0, low, low + 1.0, tolerance: 2e-7)
  centered = far.convert(factor, offset)

  // This is what the low end would be without rounding.
  true_low = factor.mul_add(low, offset)
  expect centered.low() == 0.0 and centered.error() > far.error() + true_low.abs() / factor
}

// Returns the share that's below y, in the new units.
fn Known.share_in(self, factor: F64, offset: F64, y: F64) -> F64 {
  share = @share_below(((y - offset) / factor).clamp(@low, @high))
  if factor > 0.0 { share } else { 1.0 - share }
}

type Change = convert(F64, F64) | restrict(u8, u8)

test "any chain of conversions and restrictions gives a refusal, or a table with a real error" (
  known: Known,
  changes: [Change; 8],
) {
  var fitted = fit(x => known.density(x), known.low, known.high, tolerance: 1e-5)
  for change in changes {
    fitted = match change {
      :convert(factor, offset) => fitted.convert(factor, offset)
      :restrict(a, b) => {
        fitted.restrict(
          fitted.quantile(F64(min(a, b)) / 255.0),
          fitted.quantile(F64(max(a, b)) / 255.0),
        )
      }
    } catch _ {
      continue
    }

    expect fitted.error().is_finite()
  }
}
