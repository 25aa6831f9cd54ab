// The plain model of src/truncation.stet.
// plain.tests says what the model is for.

import ./inverse { Inverse }
import ./piece { Piece }

const halvings = 53

pub fn truncate(whole: Inverse, low: F64, high: F64) -> (Inverse, F64)? {
  start = share_where(whole, x => x <= low)
  share = share_where(whole, x => x < high) - start
  cut_error =
    max(whole.cut_error, max(error_near(whole, low), error_near(whole, high))) + F64.epsilon()
  if share <= 4.0 * cut_error { return none }

  least_share = share - 2.0 * cut_error
  pieces = whole.pieces.filter(piece => low < piece.high and piece.low < high).map(piece => Piece {
    ..piece,
    start: (piece.start - start) / share,
    scale: piece.scale * share,
    low: max(piece.low, low),
    high: min(piece.high, high),
    own_error: piece.own_error / share + 2.0 * F64.epsilon() * (piece.start - start).abs() / share,
    error: max(piece.error, (piece.own_error + cut_error) / least_share),
  })

  (Inverse.new(pieces, max(whole.low, low), min(whole.high, high), cut_error / share), share)
}

fn share_where(inverse: Inverse, is_below: fn(F64) -> Bool) -> F64 {
  if is_below(inverse.at(1.0)) { return 1.0 }
  var share = 0.0, step = 1.0
  for _ in 0..halvings {
    step /= 2.0
    if is_below(inverse.at(share + step)) { share += step }
  }

  share
}

fn error_near(inverse: Inverse, x: F64) -> F64 {
  if not (x.is_finite() and inverse.low <= x <= inverse.high) { return 0.0 }
  after = inverse.pieces.partition_point(piece => piece.low < x)
  neighbors = inverse.pieces[max(after - 1, 0)..].first_items(2)
  neighbors.map(piece => piece.own_error).max() else panic("a table has pieces")
}
