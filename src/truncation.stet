// Cuts an inverse table down to a subrange, without the density.

import ./inverse { Inverse, all_in_order, inverse_rises, is_row }
import ./piece { Piece, is_sound, ticks }

const last_tick = 1 << 53

type Tick = Int where 0 <= it <= last_tick

// A piece is so nearly straight that this many secants usually land within a few ticks.
const secants = 5

// Returns the table for a subrange, and the share of the mass that it holds. Returns none if that
// share is so small that the new table's error could be 1, which would make its draws meaningless.
pub fn truncate(whole: Inverse, low: F64, high: F64) -> (Inverse, F64)? {
  require low < high

  claim if result is some((_, share)) {
    any cuts_for(_, a, b) returned cuts {
      identical((a, b), (low, high)) and identical(share, share_of(cuts.1) - share_of(cuts.0))
    }
  }

  claim if result is some((part, _)) {
    inherits(part, whole, low, high) and part.pieces.size <= whole.pieces.size
  }

  (from, to) = cuts_for(whole, low, high)
  start = share_of(from)
  share = share_of(to) - start
  cut_error = error_of_cuts(whole, low, high)
  if not share > 4.0 * cut_error { return none }

  proof some_piece_overlaps(whole, low, high, from, to)
  pieces = stretched(overlapping(whole, low, high), start, share, cut_error)
  (Inverse.new(pieces, max(whole.low, low), min(whole.high, high), cut_error / share), share)
}

// Whether the part has each of the whole's pieces that's in the subrange, with no less of an error.
pub spec fn inherits(part: Inverse, whole: Inverse, low: F64, high: F64) -> Bool {
  every piece in whole.pieces {
    if overlaps(piece, low, high) {
      any heir in part.pieces { is_heir(heir, piece) }
    }
  }
}

spec fn overlaps(piece: Piece, low: F64, high: F64) -> Bool {
  low < piece.high and piece.low < high
}

spec fn is_heir(heir: Piece, piece: Piece) -> Bool {
  heir.low == piece.low
    and heir.high == piece.high
    and heir.curve == piece.curve
    and (heir.error.is_nan() or piece.error <= max(heir.error, 0.0))
}

fn overlapping(whole: Inverse, low: F64, high: F64) -> [Piece] {
  proved require low < high and any piece in whole.pieces { overlaps(piece, low, high) }

  claim is_row(result, whole.low, whole.high) and result.size <= whole.pieces.size
  claim every piece in result { overlaps(piece, low, high) }
  claim every piece in whole.pieces {
    if overlaps(piece, low, high) {
      any kept in result { identical(kept, piece) }
    }
  }

  claim never panics

  proof all_in_order(whole)
  first = whole.pieces.partition_point(piece => piece.high <= low)
  end = whole.pieces.partition_point(piece => piece.low < high)
  prove every i, piece in whole.pieces { overlaps(piece, low, high) == (first <= i < end) }

  whole.pieces[first..end]
}

// Stretches the pieces, so that the `share` of the ticks that begins at `start` becomes all of
// them.
fn stretched(pieces: [Piece], start: F64, share: F64, cut_error: F64) -> List<Piece> {
  proved require 0.0 <= start <= 1.0
    and not cut_error < F64.epsilon()
    and 4.0 * cut_error < share <= 1.0

  claim result.size == pieces.size
  claim every i, piece in pieces { is_heir(result[i], piece) }
  claim every i in 1..pieces.size {
    if pieces[i - 1].start <= pieces[i].start { result[i - 1].start <= result[i].start }
  }

  prove not cut_error.is_nan()

  prove every i in 1..pieces.size {
    if pieces[i - 1].start <= pieces[i].start {
      moved(pieces[i - 1].start, start, share) <= moved(pieces[i].start, start, share)
    }
  } by {
    move_rises(pieces[i - 1].start, pieces[i].start, start, share)
  }

  pieces.map(piece => stretch(piece, start, share, cut_error))
}

fn moved(tick: F64, start: F64, share: F64) -> F64 { (tick - start * ticks) / share }

fn stretch(piece: Piece, start: F64, share: F64, cut_error: F64) -> Piece {
  claim if F64.epsilon() <= cut_error and 4.0 * cut_error < share <= 1.0 { is_heir(result, piece) }
  claim identical(result.start, moved(piece.start, start, share))

  (first, rate) = (moved(piece.start, start, share), piece.rate * share)
  if not is_sound(first, rate, piece.low, piece.high, piece.grain) {
    panic("a subrange is refused long before its ticks overflow")
  }

  // An error at a cut shifts every draw, and both cuts may have overstated the share.
  least_share = share - 2.0 * cut_error
  error = max(piece.error, (piece.own_error + cut_error) / least_share)

  // Each stretch rounds the start and the rate again, which adds up over a chain of them.
  rounding = 2.0 * F64.epsilon() * first.abs() / ticks
  Piece { ..piece, start: first, rate, own_error: piece.own_error / share + rounding, error }
}

fn share_of(tick: Tick) -> F64 {
  claim 0.0 <= result <= 1.0

  F64(tick) / ticks
}

inline fn draw_for(inverse: Inverse, tick: Tick) -> F64 { inverse.at(share_of(tick)) }

// Returns the ticks at which the draws enter a subrange and leave it.
fn cuts_for(whole: Inverse, low: F64, high: F64) -> (Tick, Tick) {
  claim terminates
  claim every tick in 1..=last_tick { (tick <= result.0) == (draw_for(whole, tick) <= low) }
  claim every tick in 1..=last_tick { (tick <= result.1) == (draw_for(whole, tick) < high) }

  from = last_tick_where(whole, low, x => x <= low)
  to = last_tick_where(whole, high, x => x < high)
  proof splits_draws(whole, from)
  proof splits_draws(whole, to)
  (from, to)
}

// Returns the last tick whose draw passes a test, which those below the cut pass. Tick 0 counts as
// passing. Draws rise with their ticks, so the guess changes only how long this takes.
fn last_tick_where(inverse: Inverse, cut: F64, is_below: fn(F64) -> Bool) -> Tick {
  claim result == 0 or is_below(draw_for(inverse, result))
  claim result == last_tick or not is_below(draw_for(inverse, result + 1))

  guess = guess_tick(inverse, cut).to_int_clamped(0, last_tick - 1)

  // The answer is from `low` to just before `high`.
  var low = guess, high = guess + 1, reach = 2
  while low > 0 and not is_below(draw_for(inverse, low)) {
    invariant 0 <= low < high <= guess + 1 and 2 <= reach
    invariant if high > guess {
      low == guess and reach == 2
    } else {
      not is_below(draw_for(inverse, high))
    }

    (low, high, reach) = (max(low - reach, 0), low, reach * 4)
  }

  while high > guess and is_below(draw_for(inverse, high)) {
    decreases last_tick - high
    invariant 0 <= low < high <= last_tick and 2 <= reach

    // The two ends stay on opposite sides of the cut.
    invariant low == 0 or is_below(draw_for(inverse, low))
    invariant high > guess or not is_below(draw_for(inverse, high))

    if high == last_tick { return high }
    (low, high, reach) = (high, min(high + reach, last_tick), reach * 4)
  }

  low + (high - low - 1).partition_point(i => is_below(draw_for(inverse, low + 1 + i)))
}

// Returns about the tick whose draw is x.
fn guess_tick(inverse: Inverse, x: F64) -> F64 {
  piece =
    inverse.pieces.get(inverse.pieces.partition_point(other => other.high < x)) else return ticks
  var before = piece.start, miss_before = piece.low - x
  var tick = piece.start + piece.run(), miss = piece.high - x
  if miss_before >= 0.0 { return before }
  for _ in 0..secants {
    if miss == miss_before { break }
    next = tick - (tick - before) * (miss / (miss - miss_before))
    (before, miss_before, tick, miss) = (tick, miss, next, piece.at(next) - x)
  }

  tick
}

// An end is made by just one cut, so the errors of earlier cuts and new ones don't add up.
fn error_of_cuts(whole: Inverse, low: F64, high: F64) -> F64 {
  claim not result < F64.epsilon()

  max(whole.cut_error, max(error_near(whole, low), error_near(whole, high))) + F64.epsilon()
}

// Returns how far the pieces put the share below x off. If x is between two pieces, both count.
fn error_near(inverse: Inverse, x: F64) -> F64 {
  claim not result < 0.0

  if not (x.is_finite() and inverse.low <= x <= inverse.high) { return 0.0 }
  after = inverse.pieces.partition_point(piece => piece.low < x)
  var worst = 0.0
  for piece in inverse.pieces[max(after - 1, 0)..].first_items(2) {
    worst = max(worst, piece.own_error)
  }

  worst
}

proof fn move_rises(a: F64, b: F64, start: F64, share: F64) {
  require a.is_finite(), b.is_finite(), a <= b, 0.0 <= start <= 1.0, 0.0 < share <= 1.0

  claim moved(a, start, share) <= moved(b, start, share)

  prove 0.0 <= start * ticks <= ticks
  prove a - start * ticks <= b - start * ticks
}

// The last tick of a subrange has its draw there, and so that draw's piece overlaps it.
proof fn some_piece_overlaps(whole: Inverse, low: F64, high: F64, from: Tick, to: Tick) {
  require share_of(to) - share_of(from) > 0.0
  require if from < to {
    not draw_for(whole, to) <= low and draw_for(whole, to) < high
  }

  require low < high

  claim any piece in whole.pieces { overlaps(piece, low, high) }
  claim low < whole.high and whole.low < high

  prove if to <= from { share_of(to) <= share_of(from) }
  prove from < to
  prove overlaps(whole.piece_at(share_of(to)), low, high)
}

proof fn splits_draws(inverse: Inverse, cut: Tick) {
  claim every tick in 0..=cut { draw_for(inverse, tick) <= draw_for(inverse, cut) } by {
    tick_rises(inverse, tick, cut)
  }

  claim every tick in cut + 1..=last_tick {
    draw_for(inverse, cut + 1) <= draw_for(inverse, tick)
  } by {
    tick_rises(inverse, cut + 1, tick)
  }
}

proof fn tick_rises(inverse: Inverse, a: Tick, b: Tick) {
  require a <= b

  claim draw_for(inverse, a) <= draw_for(inverse, b)

  inverse_rises(inverse, share_of(a) * ticks, share_of(b) * ticks)
}
