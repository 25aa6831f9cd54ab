// One piece of an inverse table, which turns a run of uniform numbers into draws.

import ./curve { Curve, curve_rises }

pub data Piece {
  // The first uniform number that it serves, and the reciprocal of its share of them.
  start: F64,
  scale: F64,
  // The curve runs from `origin` for `width`.
  curve: Curve,
  origin: F64,
  width: F64,
  // Its least and greatest draws.
  low: F64,
  high: F64,
  // The largest error in probability at its test points, with the integral's own error added.
  error: F64,
}
  where start.is_finite()
    and 0.0 < scale <= F64.max_value()
    and origin.is_finite()
    and 0.0 <= width <= F64.max_value()
    and low.is_finite()
    and high.is_finite()
    and low <= high

pub fn Piece.quantile(self, u: F64) -> F64 {
  claim @low <= result <= @high

  @place_at(@curve.at((u - @start) * @scale))
}

fn Piece.place_at(self, height: F64) -> F64 {
  // Rounding could otherwise carry the curve's end just past the start of the next piece.
  (@origin + @width * height).clamp(@low, @high)
}

pub proof fn piece_rises(piece: Piece, a: F64, b: F64) {
  require a <= b

  claim piece.quantile(a) <= piece.quantile(b)

  (s, t) = ((a - piece.start) * piece.scale, (b - piece.start) * piece.scale)
  curve_rises(piece.curve, s, t)
  place_rises(piece, piece.curve.at(s), piece.curve.at(t))
}

proof fn place_rises(piece: Piece, a: F64, b: F64) {
  require a.is_finite(), b.is_finite(), a <= b

  claim piece.place_at(a) <= piece.place_at(b)

  prove piece.width * a <= piece.width * b
  prove piece.origin + piece.width * a <= piece.origin + piece.width * b
}

pub fn worst_error(pieces: [Piece]) -> F64 {
  var worst = 0.0
  for piece in pieces { worst = max(worst, piece.error) }
  worst
}
