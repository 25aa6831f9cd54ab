// Crosses a stretch in even strides, for the searches that have no slope to follow.

import ../anchors { nearest_place, stretches }

// With this many, one lands well inside any part that's a ten-thousandth of the range.
const strides_per_range = 14_000

// It's infinite if the range is, so that the first stride leaves the range.
pub fn stride_of(cuts: [F64]) -> F64 {
  // The range's width can overflow, but a stretch's can't.
  stretches(cuts).sum(((low, high)) => (high - low) / F64(strides_per_range))
}

// The places that can be read between two anchors, at each whole number of strides after `from`.
// A place repeats if floats are further apart than the strides.
pub type Strides {
  from: F64,
  stride: F64,
  // The stretch's lowest and highest places that can be read.
  first: F64,
  last: F64,
  count: Size = 0,
}

pub fn Strides.new(from: F64, stride: F64, low: F64, high: F64) -> Strides {
  Strides { from, stride, first: nearest_place(low, high), last: nearest_place(high, low) }
}

pub Strides is Iterator {
  inline fn next(edit self) -> F64? {
    while @count < strides_per_range - 1 {
      @count += 1
      at = @from + @stride * F64(@count)
      if @first <= at <= @last { return at }

      // From an anchor, it can take several strides to reach the first place that can be read.
      is_short = if @stride > 0.0 { at < @first } else { at > @last }
      if not is_short { break }
    }

    none
  }
}
