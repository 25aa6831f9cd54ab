// Judges from a stretch's profile whether its integral converges at each end. The mesh can't tell
// that where a density is so steep that every reading but the last underflows.

import ../anchors { can_read, nearest_place }
import ../ladder { overflow_distance, same_power }
import ../refusal { Reading, Refusal }
import ./profile { Profile, scan_ratio }

const infinity = F64.infinity()

// A value that's this far below the peak has a density of 0 on any scale.
const underflow_depth = 1500.0

// Rounding can put a rising formula's highest value some floats before its overflow, but seldom by
// this factor.
const just_past = 1.0 + 1e-10

// A density that rises faster than any power has a larger logarithm than this before it overflows.
const runaway_height = 1e6

// How a function goes on toward an end. The first three are for a finite one.
type Approach = gentle | pole | cliff | live_tail | dead_tail

// `last` is the closest place to the end that can be read.
type End { at: F64, last: F64, approach: Approach }

pub type Ends {
  both: [End; 2],
  // A reading just past the peak, if it shows that the peak is only where the formula gives out.
  overflow: Reading?,
}

pub fn Ends.of<E>(log_density: fn(F64) -> F64 fails E, profile: Profile) -> Ends fails E {
  Ends {
    both: [End.of(profile, profile.low, profile.high), End.of(profile, profile.high, profile.low)],
    overflow: look_past_peak(log_density, profile),
  }
}

// Returns a refusal if the weight grows without limit toward an end.
pub fn Ends.divergence(self, profile: Profile) -> Refusal? {
  claim result is not some(:negative_density(_))

  if @overflow is some(reading) {
    if reading.value != -infinity { return :density_not_finite(reading) }
    return :infinite_mass(infinity.copysign(reading.at))
  }

  height = profile.peak.value
  for end in @both {
    closest = try profile.readings_from(end.at).first()
    is_heaviest = profile.log_weight(closest, height) == profile.rough_log_mass(height)
    if is_heaviest and end.approach is :pole | :live_tail | :dead_tail {
      return :infinite_mass(end.at)
    }
  }

  none
}

pub fn Ends.cliffs(self) -> List<F64> {
  @both.filter(end => end.approach is :cliff).map(end => end.last)
}

pub fn Ends.dead_tails(self) -> List<F64> {
  @both.filter(end => end.approach is :dead_tail).map(end => end.at)
}

fn End.of(profile: Profile, at: F64, other: F64) -> End {
  approach = if at.is_finite() {
    approach_to(profile, at)
  } else if dies_away(profile, at) {
    Approach.dead_tail
  } else {
    Approach.live_tail
  }

  End { at, last: nearest_place(at, other), approach }
}

// Over each step of the scan, a pole gains as much as before. A cliff gains far less, so it has a
// top. A pole whose power is under 2 counts as gentle, since the mesh judges those with more care.
fn approach_to(profile: Profile, anchor: F64) -> Approach {
  [inner, middle, outer, ..] = profile.readings_from(anchor) else return :gentle

  // A stretch of few floats has no room for two steps.
  if (outer.at - anchor) / (inner.at - anchor) < scan_ratio * scan_ratio / 2.0 { return :gentle }

  outer_power = (middle.value - outer.value) / scan_ratio.ln()
  inner_power = (inner.value - middle.value) / scan_ratio.ln()
  if inner_power < outer_power / 2.0 {
    if outer_power > 1.0 { :cliff } else { :gentle }
  } else {
    if outer_power > 2.0 { :pole } else { :gentle }
  }
}

// Whether a tail has passed its peak, and has no density left, by its last finite value.
fn dies_away(profile: Profile, end: F64) -> Bool {
  profile.readings_from(end).first_where(reading => reading.value.is_finite()) is some(last)
    and profile.distance(last.at) > profile.distance(profile.peak.at)
    and profile.peak.value - last.value > underflow_depth
}

// If a tail runs away upward to its peak, returns a reading just past it that isn't finite.
fn look_past_peak<E>(log_density: fn(F64) -> F64 fails E, profile: Profile) -> Reading? fails E {
  at = profile.peak.at * just_past
  is_far_out = profile.is_tail() and profile.distance(profile.peak.at) > overflow_distance
  is_runaway = is_far_out and (profile.peak.value > runaway_height or rises_as_a_power(profile))
  if not is_runaway { return none }
  if profile.bracket() is none or not can_read(at, profile.low, profile.high) { return none }

  value = log_density(at)
  if value.is_finite() { none } else { Reading { at, value } }
}

// Whether the scan gains the same on its last two steps before the peak.
fn rises_as_a_power(profile: Profile) -> Bool {
  outward = profile.readings_from(if profile.low.is_finite() { profile.low } else { profile.high })
  peak_distance = profile.distance(profile.peak.at)
  before = outward.filter(reading => profile.distance(reading.at) <= peak_distance)
  [.., a, b, c] = before else return false
  ((c.value - b.value) / (b.value - a.value)).is_near(1.0, same_power)
}
