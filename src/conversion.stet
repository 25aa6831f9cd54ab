// Moves an inverse table to other units, without the density. The pieces themselves are moved, so
// a draw has nothing more to do.

import ./inverse { Inverse }
import ./mirror { mirror }
import ./piece { Piece, grain_of, is_sound }

// A change of units that keeps places in order.
type Scale { factor: F64, offset: F64 } where 0.0 < factor <= F64.max_value() and offset.is_finite()

fn Scale.apply(self, x: F64) -> F64 { @factor * x + @offset }

// Returns the table for `factor * X + offset`, or none if a piece would overflow.
pub fn converted(inverse: Inverse, factor: F64, offset: F64) -> Inverse? {
  require factor.is_finite(), factor != 0.0, offset.is_finite()

  scale = Scale { factor: factor.abs(), offset }
  if factor > 0.0 { rescaled(inverse, scale) } else { rescaled(mirror(inverse), scale) }
}

fn rescaled(inverse: Inverse, scale: Scale) -> Inverse? {
  var pieces = List<Piece>()
  pieces.reserve(inverse.pieces.size)
  for piece in inverse.pieces { pieces.push(try rescale(piece, scale)) }
  Inverse.new(pieces, scale.apply(inverse.low), scale.apply(inverse.high), inverse.cut_error)
}

fn rescale(piece: Piece, scale: Scale) -> Piece? {
  (low, high) = (scale.apply(piece.low), scale.apply(piece.high))
  grain = grain_of(high - low)
  if not is_sound(piece.start, piece.rate, low, high, grain) { return none }
  Piece { ..piece, low, high, grain }
}
