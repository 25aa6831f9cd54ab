// The plain model of src/piece.stet.
// plain.tests says what the model is for.

import ./curve { Curve }

pub data Piece {
  start: F64,
  scale: F64,
  curve: Curve,
  origin: F64,
  width: F64,
  low: F64,
  high: F64,
  own_error: F64,
  error: F64,
}
  where start.is_finite()
    and 0.0 < scale <= F64.max_value()
    and origin.is_finite()
    and 0.0 <= width <= F64.max_value()
    and low.is_finite()
    and high.is_finite()
    and low <= high

pub fn Piece.quantile(self, u: F64) -> F64 { @place_at(@curve.at((u - @start) * @scale)) }

fn Piece.place_at(self, height: F64) -> F64 { (@origin + @width * height).clamp(@low, @high) }

pub fn worst_error(pieces: [Piece]) -> F64 {
  var worst = 0.0
  for piece in pieces { worst = max(worst, piece.error) }
  worst
}
