// Moves an inverse table to other units, without the density. The pieces themselves are moved, so
// a draw has nothing more to do.

import ./inverse { Inverse }
import ./mirror { mirror }
import ./piece { Piece, grain_of, is_sound, ticks }

// A change of units that keeps places in order.
type UnitChange { factor: F64, offset: F64 }
  where 0.0 < factor <= F64.max_value() and offset.is_finite()

fn UnitChange.apply(self, x: F64) -> F64 { @factor * x + @offset }

// Returns the table for `factor * X + offset`, or none if a piece would overflow.
pub fn converted(inverse: Inverse, factor: F64, offset: F64) -> Inverse? {
  require factor.is_finite(), factor != 0.0, offset.is_finite()

  claim if result is some(moved) { has_moved_pieces(moved, inverse, factor, offset) }
  claim if result is some(moved) {
    (moved.low, moved.high) == new_ends(inverse.low, inverse.high, factor, offset)
  }

  claim if result is none {
    any piece in inverse.pieces { overflows(piece, factor, offset) }
  }

  if factor > 0.0 { return rescaled(inverse, UnitChange { factor, offset }) }

  prove every x: F64 { identical(-factor * -x, factor * x) }
  rescaled(mirror(inverse), UnitChange { factor: -factor, offset })
}

// The ends of a stretch in the new units, with the lower one first.
pub spec fn new_ends(low: F64, high: F64, factor: F64, offset: F64) -> (F64, F64) {
  (a, b) = (factor * low + offset, factor * high + offset)
  if factor > 0.0 { (a, b) } else { (b, a) }
}

// Whether each new piece has an old one's ends in the new units, and no less of an error. A
// negative factor reverses their order.
pub spec fn has_moved_pieces(moved: Inverse, source: Inverse, factor: F64, offset: F64) -> Bool {
  count = source.pieces.size
  moved.pieces.size == count and every i in 0..count {
    is_moved(
      moved.pieces[i],
      source.pieces[if factor > 0.0 { i } else { count - 1 - i }],
      factor,
      offset,
    )
  }
}

spec fn is_moved(moved: Piece, piece: Piece, factor: F64, offset: F64) -> Bool {
  (moved.low, moved.high) == new_ends(piece.low, piece.high, factor, offset)
    and (moved.error.is_nan() or piece.error <= moved.error)
}

// Whether a piece's width isn't finite in the new units, as it isn't if an end overflows.
pub spec fn overflows(piece: Piece, factor: F64, offset: F64) -> Bool {
  (low, high) = new_ends(piece.low, piece.high, factor, offset)
  not (high - low).is_finite()
}

fn rescaled(inverse: Inverse, change: UnitChange) -> Inverse? {
  claim if result is some(moved) {
    has_moved_pieces(moved, inverse, change.factor, change.offset)
      and moved.low == change.apply(inverse.low)
      and moved.high == change.apply(inverse.high)
  }

  claim if result is none {
    any piece in inverse.pieces { overflows(piece, change.factor, change.offset) }
  }

  var pieces = List<Piece>()
  pieces.reserve(inverse.pieces.size)
  for i, piece in inverse.pieces {
    invariant pieces.size == i
    invariant every k in 0..i {
      is_moved(pieces[k], inverse.pieces[k], change.factor, change.offset)
        and pieces[k].start == inverse.pieces[k].start
    }

    pieces.push(try rescale(piece, change, conversion_error(inverse.pieces, piece, change)))
  }

  proof keeps_order(change, inverse.low, inverse.high)
  prove every i, piece in pieces {
    change.apply(inverse.low) <= piece.high and piece.low <= change.apply(inverse.high)
  } by {
    keeps_order(change, inverse.low, inverse.pieces[i].high)
    keeps_order(change, inverse.pieces[i].low, inverse.high)
  }

  prove every i in 1..pieces.size { pieces[i - 1].high <= pieces[i].low } by {
    keeps_order(change, inverse.pieces[i - 1].high, inverse.pieces[i].low)
  }

  Inverse.new(pieces, change.apply(inverse.low), change.apply(inverse.high), inverse.cut_error)
}

fn rescale(piece: Piece, change: UnitChange, rounding: F64) -> Piece? {
  proved require not rounding < 0.0

  claim (result is none) == overflows(piece, change.factor, change.offset)
  claim if result is some(moved) {
    is_moved(moved, piece, change.factor, change.offset) and moved.start == piece.start
  }

  proof keeps_order(change, piece.low, piece.high)
  (low, high) = (change.apply(piece.low), change.apply(piece.high))
  proof if (high - low).is_finite() { width_is_sound(low, high) }
  grain = grain_of(high - low)
  if not is_sound(piece.start, piece.rate, low, high, grain) { return none }
  (own_error, error) = (piece.own_error + rounding, piece.error + rounding)
  Piece { ..piece, low, high, grain, own_error, error }
}

// Returns what converting adds to a piece's error: the mass that rounding can carry a draw past.
// At an end, that includes the mass of its neighbors, which may be far denser than it is.
fn conversion_error(pieces: [Piece], piece: Piece, change: UnitChange) -> F64 {
  require pieces.size > 0

  claim not result < 0.0

  var worst = 0.0
  for x in [piece.low, piece.low + (piece.high - piece.low) / 2.0, piece.high] {
    reach = change.rounding_at(x)
    worst = max(worst, (tick_near(pieces, x, reach) - tick_near(pieces, x, -reach)) / ticks)
  }

  // Its width and its steps are rounded too, and so is its start if it was mirrored.
  arithmetic = 2.0 * F64.epsilon() * (1.0 + piece.run() / ticks)

  // A restricted table's pieces run past its ends, but no draw can pass more than all the mass.
  min(worst, 1.0) + arithmetic
}

// Returns how far rounding can move a draw that's near x, in the old units. The ends of its piece
// are rounded and then so is the draw, so an inexact operation costs a whole gap between floats.
fn UnitChange.rounding_at(self, x: F64) -> F64 {
  product = @factor * x
  is_power_of_two = @factor.frexp().0 == 0.5
  is_exact = is_power_of_two and product.abs() >= F64.smallest_normal()
  from_factor = if is_exact { 0.0 } else { float_gap(product) }
  from_offset = if @offset == 0.0 { 0.0 } else { float_gap(@apply(x)) }
  (from_factor + from_offset) / @factor
}

fn float_gap(x: F64) -> F64 {
  below_max = min(x.abs(), F64.max_value() * 0.75)  // The gap is the same, and a float follows.
  below_max.nextafter(F64.infinity()) - below_max
}

// Returns about the tick whose draw is `x + shift`, taking each piece as straight. The shift is
// kept apart, since adding it to x would round much of it away.
fn tick_near(pieces: [Piece], x: F64, shift: F64) -> F64 {
  require pieces.size > 0

  passed = pieces.partition_point(piece => piece.low - x < shift)
  if passed == 0 { return pieces[0].start }
  piece = pieces[passed - 1]
  if piece.high - x <= shift { return piece.start + piece.run() }
  piece.start + (x - piece.low + shift) / (piece.high - piece.low) * piece.run()
}

proof fn keeps_order(change: UnitChange, a: F64, b: F64) {
  require a <= b

  claim change.apply(a) <= change.apply(b)

  prove change.factor * a <= change.factor * b
}

proof fn width_is_sound(low: F64, high: F64) {
  require low <= high, (high - low).is_finite()

  claim low.is_finite() and high.is_finite() and 0.0 <= high - low <= F64.max_value()
  claim 0.0 <= grain_of(high - low) <= F64.max_value()
}
