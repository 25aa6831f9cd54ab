import math { pi }
import ./curve { steps }
import ./piece { Piece, ticks }
import ./refusal { Refusal }

// `fails` takes a pattern, which can't hold a float. This lets a test compare a whole refusal.
pub fn refusal_of<T>(attempt: fn() -> T fails Refusal) -> Refusal? {
  _ = attempt() catch refused { return refused }
  none
}

pub fn refusal_text<T>(attempt: fn() -> T fails Refusal) -> Text? {
  refusal_of(attempt).map(refusal => "{refusal}")
}

// Returns Chebyshev points among a piece's uniform numbers. With 20 gaps, they're its test points.
pub fn points_of(piece: Piece, gaps: Size) -> List<F64> {
  List.filled_by(gaps + 1, i => {
    fraction = (1.0 - (pi * F64(i) / F64(gaps)).cos()) / 2.0
    (piece.start + fraction * F64(steps) / piece.rate) / ticks
  })
}
