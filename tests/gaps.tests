// Stretches where a density is 0, and whose ends aren't listed as breaks.

import random
import samplers { Table, fit }
import /src/helpers { refusal_text }
import ./fits { Kind, Limits }
import ./generated { power_of_ten }
import ./known { Known }

const infinity = F64.infinity()

fn paused_wait(x: F64, pause: F64) -> F64 {
  if pause < x < pause + 5.0 { 0.0 } else { (-x / 100.0).exp() }
}

// Returns the share of all the uniform numbers whose draws are strictly between two places.
fn share_drawn(fitted: Table, low: F64, high: F64) -> F64 {
  count = 1 << 53
  first = count.partition_point(i => fitted.quantile(F64(i) / F64(count)) <= low)
  end = count.partition_point(i => fitted.quantile(F64(i) / F64(count)) < high)
  F64(end - first) / F64(count)
}

test "a wait never ends during a pause" {
  kind = each(Kind.all)
  waits = kind.fit(x => kind.for_density(paused_wait(x, 90.0)), 0.0, infinity)
  expect waits.misses() == [] and waits.mass.is_near(98.017136, 6e-7)
  expect waits.quantile(0.5).is_near(67.351257, 6e-7)

  var rng = random.new(1)
  for _ in 0..1_000_000 { expect not 90.0 < waits.draw(edit rng) < 95.0 }
}

test "a restriction may begin during a pause, but can't lie within it" {
  waits = fit(x => paused_wait(x, 90.0), 0.0, infinity)
  late = waits.restrict(92.0, infinity, tolerance: 1e-8)
  expect late.misses() == [] and late.quantile(0.5).to_fixed(6) == "164.314718"
  expect late.log_mass.to_fixed(6) == "3.655170"
  expect refusal_text(() => waits.restrict(91.0, 94.0))
    == "the subrange's mass is lost in the table's error; fit a table to it"
}

test "with no splits to find a pause's ends, every piece is a miss" {
  kind = each(Kind.all)
  rough =
    kind.fit(x => kind.for_density(paused_wait(x, 90.0)), 0.0, infinity, Limits { max_splits: 0 })
  expect rough.misses().size == rough.piece_count()
}

test "a pause is found wherever it begins" {
  pause = 5.0 * F64(each(1..=30))
  kind = each(Kind.all)
  waits = kind.fit(x => kind.for_density(paused_wait(x, pause)), 0.0, infinity)
  expect waits.misses() == [] and share_drawn(waits, pause, pause + 5.0) < 2e-10
}

test "no gap gets over a hundredth of the draws, plus the tolerance, without a miss" (
  kind: Kind,
  known: Known,
  seed: u32,
) {
  var rng = random.new(seed)
  whole = fit(x => known.density(x), known.low, known.high, tolerance: 1e-4)
  gaps = List.filled_by(rng.between(1, 4), _ => {
    share = if rng.chance(0.5) { 0.0101 } else { power_of_ten(edit rng, -2.3, -0.7) }
    start = (1.0 - share) * rng.float()
    (whole.quantile(start), whole.quantile(start + share))
  })

  tolerance = if rng.chance(0.5) { 1e-8 } else { power_of_ten(edit rng, -3.0, -0.5) }
  limits = Limits {
    tolerance,
    max_pieces: if rng.chance(0.5) { 10_000 } else { rng.between(1, 12) },
    max_splits: if rng.chance(0.5) { 50_000 } else { rng.below(20) },
  }

  fitted = kind.fit(
    x => kind.for_density(
      if gaps.any(((low, high)) => low < x < high) { 0.0 } else { known.density(x) }
    ),
    known.low,
    known.high,
    limits,
  )
  if limits == Limits { tolerance } { expect fitted.misses() == [] }
  for (low, high) in gaps {
    expect share_drawn(fitted, low, high) <= 0.01 + tolerance or fitted.misses() != []
  }
}

// A straight line across the gap is off by 0.1 at each of its ends, in opposite directions.
test "a piece that meets a loose tolerance may still draw too often in a gap" {
  limits = Limits { tolerance: 0.15, max_pieces: each(1, 2, 10_000) }
  kind = each(Kind.all)
  fitted = kind.fit(x => kind.for_density(if 0.4 < x < 0.6 { 0.0 } else { 1.0 }), 0.0, 1.0, limits)
  expect share_drawn(fitted, 0.4, 0.6) <= 0.16 or fitted.misses() != []
}

test "a gap is found where the density is rough with rounding" {
  start = 1e6 + 0.07 * F64(each(-10..10))
  kind = each(Kind.all)
  fitted = kind.fit(
    x => kind.for_density(
      if start < x < start + 0.04 { 0.0 } else { Known.normal.density(x - 1e6) }
    ),
    1e6 - 20.0,
    1e6 + 20.0,
  )
  expect share_drawn(fitted, start, start + 0.04) < 1e-9
}

test "looking for gaps costs a smooth density under 1,000 calls" {
  (known, calls_without) =
    each((Known.normal, 3742), (Known.exponential, 1907), (Known.cauchy, 6184))
  calls = Kind.plain.count_calls(x => known.density(x), known.low, known.high)
  expect calls < calls_without + 1000
}
