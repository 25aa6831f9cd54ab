// A first look at a log density between two neighboring anchors, before it's integrated.
//
// A logarithm still has a slope where the density itself has long since underflowed. So a few
// readings at each scale show how high it gets, and where.

import ./mesh { nearest_place }
import ./refusal { Reading }

const infinity = F64.infinity()

// Each place of a scan is this many times as far from its anchor as the one before.
const scan_ratio = 16.0

// That many steps lead from the smallest float to beyond the largest.
const max_scan_steps = 525

pub type Profile {
  low: F64,
  high: F64,
  // The scan, from left to right. No reading here is a NaN or plus infinity.
  readings: List<Reading> = [],
  pub readonly peak: Reading,
}

// The clue is a reading that was made some other way, and may be outside this stretch.
pub fn Profile.of<E>(
  log_density: fn(F64) -> F64 fails E,
  low: F64,
  high: F64,
  clue: Reading,
) -> Profile fails E {
  var profile = Profile { low, high, peak: Reading { at: low, value: -infinity } }
  if low < clue.at < high { profile.peak = clue }
  for at in scan_places(low, high) {
    reading = profile.read(log_density, at)
    profile.readings.push(reading)
    if reading.value > profile.peak.value { profile.peak = reading }
  }

  profile
}

// Returns roughly the logarithm of the stretch's mass, once `height` is taken off each value.
pub fn Profile.rough_log_mass(self, height: F64) -> F64 {
  var most = @log_weight(@peak, height)
  for reading in @readings { most = max(most, @log_weight(reading, height)) }
  most
}

// A weight is the mass that a level density would have between a reading and the nearer anchor.
fn Profile.log_weight(self, reading: Reading, height: F64) -> F64 {
  (reading.value - height) + @distance(reading.at).ln()
}

fn Profile.distance(self, at: F64) -> F64 { (at - @low).min_ignoring_nan(@high - at) }

// A NaN or plus infinity is left for the mesh to judge.
fn Profile.read<E>(self, log_density: fn(F64) -> F64 fails E, at: F64) -> Reading fails E {
  value = log_density(at)
  Reading { at, value: if value.is_finite() { value } else { -infinity } }
}

fn scan_places(low: F64, high: F64) -> List<F64> {
  (first, last) = (nearest_place(low, high), nearest_place(high, low))
  if first > last { return [] }

  middle = (low / 2.0 + high / 2.0).clamp(first, last)
  places = places_from(low, high) + [middle] + places_from(high, low).reversed()
  places.filter(at => first <= at <= last)
}

// Returns places that lead away from an anchor, and stop well short of the stretch's middle.
fn places_from(anchor: F64, other: F64) -> List<F64> {
  var places = List<F64>(), offset = nearest_place(anchor, other) - anchor
  for _ in 0..max_scan_steps {
    if not offset.abs() < (other - anchor).abs() / 4.0 { break }
    places.push(anchor + offset)
    offset *= scan_ratio
  }

  places
}
