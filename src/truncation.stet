// Cuts an inverse table down to a subrange, without the density.

import ./inverse { Inverse }
import ./piece { Piece, ticks, worst_error }

// Halving the uniform numbers this often reaches the spacing of those next to 1.
const halvings = 53

// Returns the table for a subrange, and the share of the mass that it holds. Returns none if that
// share is so small that the new table's error could be 1, which would make its draws meaningless.
pub fn truncate(whole: Inverse, low: F64, high: F64) -> (Inverse, F64)? {
  start = share_where(whole, x => x <= low)
  share = share_where(whole, x => x < high) - start
  cut_error = max(error_near(whole, low), error_near(whole, high)) + F64.epsilon()
  if share <= 4.0 * cut_error { return none }

  // An error at a cut shifts every draw, and both cuts may have overstated the share.
  least_share = share - 2.0 * cut_error
  pieces = whole.pieces.filter(piece => low < piece.high and piece.low < high).map(piece => Piece {
    ..piece,
    start: (piece.start - start * ticks) / share,
    rate: piece.rate * share,
    error: (piece.error + cut_error) / least_share,
  })

  (Inverse.new(pieces, max(whole.low, low), min(whole.high, high)), share)
}

// Returns the share of the uniform numbers whose draws pass a test, which the small ones pass.
fn share_where(inverse: Inverse, is_below: fn(F64) -> Bool) -> F64 {
  if is_below(inverse.at(1.0)) { return 1.0 }
  var share = 0.0, step = 1.0
  for _ in 0..halvings {
    step /= 2.0
    if is_below(inverse.at(share + step)) { share += step }
  }

  share
}

// Returns how far the table's share below x can be off. If x is between two pieces, both count.
fn error_near(inverse: Inverse, x: F64) -> F64 {
  if not (x.is_finite() and inverse.low <= x <= inverse.high) { return 0.0 }
  after = inverse.pieces.partition_point(piece => piece.low < x)
  worst_error(inverse.pieces[max(after - 1, 0)..].first_items(2))
}
