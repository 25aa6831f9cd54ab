// The last resort for a log density that has been minus infinity wherever it was read.
//
// If both of a peak's tails overflow close beside it, as those of -cosh(x - 1e6) do, no slope leads
// there. So the range is combed for any finite value: in even strides, and then at every scale.

import ./anchors { can_read, nearest_place, stretches }
import ./refusal { Reading }

// With this many, one lands well inside any part that's a ten-thousandth of the range.
pub const strides_per_range = 14_000

// Each pass reads halfway between the places of those before it. This many take 262,143 calls on
// each side of 0.
const passes = 18

// The places are about evenly spaced in their logarithms while those are within this much of 0,
// which is from 1e-7 to 1e7. They thin out toward rarer sizes.
const usual_logs = 16.0

// It's infinite if the range is, so that the first stride leaves the range.
pub fn stride_of(cuts: [F64]) -> F64 {
  // The range's width can overflow, but a stretch's can't.
  stretches(cuts).sum(((low, high)) => (high - low) / F64(strides_per_range))
}

// Returns a reading that's finite, if one turns up.
pub fn comb<E>(log_density: fn(F64) -> F64 fails E, cuts: [F64]) -> Reading? fails E {
  claim if succeeds and result is some(reading) { reading.value.is_finite() }

  sides = stretches([try cuts.first(), try cuts.last()])
  stride = stride_of(cuts)
  for (low, high) in sides {
    for count in 1..strides_per_range {
      at = low + stride * F64(count)
      if finite_reading(log_density, cuts, low, high, at) is some(reading) { return reading }
    }
  }

  for pass in 1..=passes {
    parts = 1 << pass
    for (low, high) in sides {
      (first, last) = (nearest_place(low, high), nearest_place(high, low))
      (from, to) = (position_of(first), position_of(last))
      for i in 1..parts by 2 {
        at = size_at(from + (to - from) * F64(i) / F64(parts)).copysign(first)
        if finite_reading(log_density, cuts, low, high, at) is some(reading) { return reading }
      }
    }
  }

  none
}

// Nothing is read at a cut, or outside the side of 0 that runs from `low` to `high`.
fn finite_reading<E>(
  log_density: fn(F64) -> F64 fails E,
  cuts: [F64],
  low: F64,
  high: F64,
  at: F64,
) -> Reading? fails E {
  is_cut = cuts.get(cuts.partition_point(cut => cut < at)) == at
  if is_cut or not can_read(at, low, high) { return none }

  value = log_density(at)
  if value.is_finite() { Reading { at, value } } else { none }
}

fn position_of(at: F64) -> F64 { (at.abs().ln() / usual_logs).asinh() }
fn size_at(position: F64) -> F64 { (position.sinh() * usual_logs).exp() }
