// Cuts an inverse table down to a subrange, without the density.

import ./curve { steps }
import ./inverse { Inverse }
import ./piece { Piece, ticks, worst_error }

const last_tick = (1 << 53) - 1

// A piece is so nearly straight that this many secants usually land within a few ticks.
const secants = 5

// Returns the table for a subrange, and the share of the mass that it holds. Returns none if that
// share is so small that the new table's error could be 1, which would make its draws meaningless.
pub fn truncate(whole: Inverse, low: F64, high: F64) -> (Inverse, F64)? {
  start = share_where(whole, low, x => x <= low)
  share = share_where(whole, high, x => x < high) - start
  cut_error = max(error_near(whole, low), error_near(whole, high)) + F64.epsilon()
  if share <= 4.0 * cut_error { return none }

  // An error at a cut shifts every draw, and both cuts may have overstated the share.
  least_share = share - 2.0 * cut_error
  first = whole.pieces.partition_point(piece => piece.high <= low)
  end = whole.pieces.partition_point(piece => piece.low < high)
  pieces = whole.pieces[first..end].map(piece => Piece {
    ..piece,
    start: (piece.start - start * ticks) / share,
    rate: piece.rate * share,
    error: (piece.error + cut_error) / least_share,
  })

  (Inverse.new(pieces, max(whole.low, low), min(whole.high, high)), share)
}

// Returns the share of the uniform numbers whose draws pass a test, which those below the cut pass.
// Draws rise with their ticks, so the guess changes only how long this takes.
fn share_where(inverse: Inverse, cut: F64, is_below: fn(F64) -> Bool) -> F64 {
  guess = guess_tick(inverse, cut).to_int_clamped(0, last_tick)

  // The last tick that passes is from `low` to just before `high`. Tick 0 counts as passing.
  var low = guess, high = guess + 1, reach = 2
  while low > 0 and not is_below(inverse.at(F64(low) / ticks)) {
    (low, high, reach) = (max(low - reach, 0), low, reach * 4)
  }

  while high > guess and is_below(inverse.at(F64(high) / ticks)) {
    if high > last_tick { return 1.0 }
    (low, high, reach) = (high, min(high + reach, last_tick + 1), reach * 4)
  }

  more = (high - low - 1).partition_point(i => is_below(inverse.at(F64(low + 1 + i) / ticks)))
  F64(low + more) / ticks
}

// Returns about the tick whose draw is x.
fn guess_tick(inverse: Inverse, x: F64) -> F64 {
  piece =
    inverse.pieces.get(inverse.pieces.partition_point(other => other.high < x)) else return ticks
  var before = piece.start, miss_before = piece.low - x
  var tick = piece.start + F64(steps) / piece.rate, miss = piece.high - x
  if miss_before >= 0.0 { return before }
  for _ in 0..secants {
    if miss == miss_before { break }
    next = tick - (tick - before) * (miss / (miss - miss_before))
    (before, miss_before, tick, miss) = (tick, miss, next, piece.at(next) - x)
  }

  tick
}

// Returns how far the table's share below x can be off. If x is between two pieces, both count.
fn error_near(inverse: Inverse, x: F64) -> F64 {
  if not (x.is_finite() and inverse.low <= x <= inverse.high) { return 0.0 }
  after = inverse.pieces.partition_point(piece => piece.low < x)
  worst_error(inverse.pieces[max(after - 1, 0)..].first_items(2))
}
