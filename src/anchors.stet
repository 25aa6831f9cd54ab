// A range is cut into stretches at its anchors, which are its ends, its breaks and zero. Those are
// where densities have their jumps, poles and narrow peaks, so the density is never read at one.

// Returns each two neighboring anchors.
pub fn stretches(cuts: [F64]) -> List<(F64, F64)> {
  var pairs = List<(F64, F64)>()
  for i in 1..cuts.size {
    (low, high) = (cuts[i - 1], cuts[i])
    if low < 0.0 < high { pairs.extend([(low, 0.0), (0.0, high)]) } else { pairs.push((low, high)) }
  }

  pairs
}

// Returns the closest place to an anchor at which the density is read. The floats next to zero are
// left out, since they have too few digits to integrate over.
pub fn nearest_place(anchor: F64, toward: F64) -> F64 {
  if anchor == 0.0 { F64.smallest_normal().copysign(toward) } else { anchor.nextafter(toward) }
}

pub fn can_read(at: F64, low: F64, high: F64) -> Bool {
  nearest_place(low, high) <= at <= nearest_place(high, low)
}
