// Moves an inverse table to other units, without the density. The pieces themselves are moved, so
// a draw has nothing more to do.

import ./inverse { Inverse }
import ./mirror { mirror }
import ./piece { Piece, grain_of, is_sound, ticks }

// A change of units that keeps places in order.
type Scale { factor: F64, offset: F64 } where 0.0 < factor <= F64.max_value() and offset.is_finite()

fn Scale.apply(self, x: F64) -> F64 { @factor * x + @offset }

// Returns the table for `factor * X + offset`, or none if a piece would overflow.
pub fn converted(inverse: Inverse, factor: F64, offset: F64) -> Inverse? {
  require factor.is_finite(), factor != 0.0, offset.is_finite()

  scale = Scale { factor: factor.abs(), offset }
  if factor > 0.0 { rescaled(inverse, scale) } else { rescaled(mirror(inverse), scale) }
}

fn rescaled(inverse: Inverse, scale: Scale) -> Inverse? {
  var pieces = List<Piece>()
  pieces.reserve(inverse.pieces.size)
  for piece in inverse.pieces {
    pieces.push(try rescale(piece, scale, rounding_error(inverse.pieces, piece, scale)))
  }

  Inverse.new(pieces, scale.apply(inverse.low), scale.apply(inverse.high), inverse.cut_error)
}

fn rescale(piece: Piece, scale: Scale, rounding: F64) -> Piece? {
  (low, high) = (scale.apply(piece.low), scale.apply(piece.high))
  grain = grain_of(high - low)
  if not is_sound(piece.start, piece.rate, low, high, grain) { return none }
  (own_error, error) = (piece.own_error + rounding, piece.error + rounding)
  Piece { ..piece, low, high, grain, own_error, error }
}

// Returns what converting adds to a piece's error: the mass that rounding can carry a draw past.
// At an end, that includes the mass of its neighbors, which may be far denser than it is.
fn rounding_error(pieces: [Piece], piece: Piece, scale: Scale) -> F64 {
  var worst = 0.0
  for x in [piece.low, piece.low + (piece.high - piece.low) / 2.0, piece.high] {
    reach = scale.rounding_at(x)
    worst = max(worst, (tick_near(pieces, x, reach) - tick_near(pieces, x, -reach)) / ticks)
  }

  // Its width and its steps are rounded too, and so is its start if it was mirrored.
  arithmetic = 2.0 * F64.epsilon() * (1.0 + piece.run() / ticks)

  // A restricted table's pieces run past its ends, but no draw can pass more than all the mass.
  min(worst, 1.0) + arithmetic
}

// Returns how far rounding can move a draw that's near x, in the old units. The ends of its piece
// are rounded and then so is the draw, so an inexact operation costs a whole gap between floats.
fn Scale.rounding_at(self, x: F64) -> F64 {
  product = @factor * x
  is_power_of_two = @factor.frexp().0 == 0.5
  is_exact = is_power_of_two and product.abs() >= F64.smallest_normal()
  from_factor = if is_exact { 0.0 } else { float_gap(product) }
  from_offset = if @offset == 0.0 { 0.0 } else { float_gap(@apply(x)) }
  (from_factor + from_offset) / @factor
}

fn float_gap(x: F64) -> F64 {
  below_max = min(x.abs(), F64.max_value() * 0.75)  // The gap is the same, and a float follows.
  below_max.nextafter(F64.infinity()) - below_max
}

// Returns about the tick whose draw is `x + shift`, taking each piece as straight. The shift is
// kept apart, since adding it to x would round much of it away.
fn tick_near(pieces: [Piece], x: F64, shift: F64) -> F64 {
  require pieces.size > 0

  passed = pieces.partition_point(piece => piece.low - x < shift)
  if passed == 0 { return pieces[0].start }
  piece = pieces[passed - 1]
  if piece.high - x <= shift { return piece.start + piece.run() }
  piece.start + (x - piece.low + shift) / (piece.high - piece.low) * piece.run()
}
