// The last resort for a log density that has been minus infinity wherever it was read.
//
// If both of a peak's tails overflow close beside it, as those of -cosh(x - 1e6) do, no slope leads
// there. So the range is combed for any finite value: in even strides, and then at every scale.

import ../anchors { can_read, nearest_place, stretches }
import ../refusal { Reading }
import ./strides { Strides, stride_of }

// Each pass reads halfway between the places of those before it. This many take 262,143 calls on
// each side of 0.
const passes = 18

// The places are about evenly spaced in their logarithms while those are within this much of 0,
// which is from 1e-7 to 1e7. They thin out toward rarer sizes.
const usual_logs = 16.0

// Returns a reading that's finite, if one turns up.
pub fn comb<E>(log_density: fn(F64) -> F64 fails E, cuts: [F64]) -> Reading? fails E {
  claim if succeeds and result is some(reading) { reading.value.is_finite() }

  sides = stretches([try cuts.first(), try cuts.last()])
  stride = stride_of(cuts)
  for (low, high) in sides {
    for at in Strides(low, stride, low, high) {
      if finite_reading(log_density, cuts, at) is some(reading) { return reading }
    }
  }

  for pass in 1..=passes {
    parts = 1 << pass
    for (low, high) in sides {
      (first, last) = (nearest_place(low, high), nearest_place(high, low))
      (from, to) = (position_of(first), position_of(last))
      for i in 1..parts by 2 {
        at = size_at(from + (to - from) * F64(i) / F64(parts)).copysign(first)
        if not can_read(at, low, high) { continue }
        if finite_reading(log_density, cuts, at) is some(reading) { return reading }
      }
    }
  }

  none
}

// Nothing is read at a cut.
fn finite_reading<E>(log_density: fn(F64) -> F64 fails E, cuts: [F64], at: F64) -> Reading?
    fails E {
  if cuts.get(cuts.partition_point(cut => cut < at)) == at { return none }

  value = log_density(at)
  if value.is_finite() { Reading { at, value } } else { none }
}

fn position_of(at: F64) -> F64 { (at.abs().ln() / usual_logs).asinh() }
fn size_at(position: F64) -> F64 { (position.sinh() * usual_logs).exp() }
