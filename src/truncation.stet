// Cuts an inverse table down to a subrange, without the density.

import ./curve { steps }
import ./inverse { Inverse, inverse_rises }
import ./piece { Piece, ticks, worst_error }

const last_tick = 1 << 53

type Tick = Int where 0 <= it <= last_tick

// A piece is so nearly straight that this many secants usually land within a few ticks.
const secants = 5

// Returns the table for a subrange, and the share of the mass that it holds. Returns none if that
// share is so small that the new table's error could be 1, which would make its draws meaningless.
pub fn truncate(whole: Inverse, low: F64, high: F64) -> (Inverse, F64)? {
  claim if result is some((_, share)) {
    any cuts_for(_, a, b) returned cuts {
      identical((a, b), (low, high)) and identical(share, share_of(cuts.1) - share_of(cuts.0))
    }
  }

  (from, to) = cuts_for(whole, low, high)
  start = share_of(from)
  share = share_of(to) - start
  cut_error = max(error_near(whole, low), error_near(whole, high)) + F64.epsilon()
  if share <= 4.0 * cut_error { return none }

  // An error at a cut shifts every draw, and both cuts may have overstated the share.
  least_share = share - 2.0 * cut_error
  first = whole.pieces.partition_point(piece => piece.high <= low)
  end = whole.pieces.partition_point(piece => piece.low < high)
  pieces = whole.pieces[first..end].map(piece => Piece {
    ..piece,
    start: (piece.start - start * ticks) / share,
    rate: piece.rate * share,
    error: (piece.error + cut_error) / least_share,
  })

  (Inverse.new(pieces, max(whole.low, low), min(whole.high, high)), share)
}

fn share_of(tick: Tick) -> F64 { F64(tick) / ticks }

inline fn draw_for(inverse: Inverse, tick: Tick) -> F64 { inverse.at(share_of(tick)) }

// Returns the ticks at which the draws enter a subrange and leave it.
fn cuts_for(whole: Inverse, low: F64, high: F64) -> (Tick, Tick) {
  claim terminates
  claim every tick in 1..=last_tick { (tick <= result.0) == (draw_for(whole, tick) <= low) }
  claim every tick in 1..=last_tick { (tick <= result.1) == (draw_for(whole, tick) < high) }

  from = last_tick_where(whole, low, x => x <= low)
  to = last_tick_where(whole, high, x => x < high)
  proof splits_draws(whole, from)
  proof splits_draws(whole, to)
  (from, to)
}

// Returns the last tick whose draw passes a test, which those below the cut pass. Tick 0 counts as
// passing. Draws rise with their ticks, so the guess changes only how long this takes.
fn last_tick_where(inverse: Inverse, cut: F64, is_below: fn(F64) -> Bool) -> Tick {
  claim result == 0 or is_below(draw_for(inverse, result))
  claim result == last_tick or not is_below(draw_for(inverse, result + 1))

  guess = guess_tick(inverse, cut).to_int_clamped(0, last_tick - 1)

  // The answer is from `low` to just before `high`.
  var low = guess, high = guess + 1, reach = 2
  while low > 0 and not is_below(draw_for(inverse, low)) {
    invariant 0 <= low < high <= guess + 1 and 2 <= reach
    invariant low == 0 or reach == 3 * (guess - low) + 2
    invariant if high > guess {
      low == guess and reach == 2
    } else {
      not is_below(draw_for(inverse, high))
    }

    (low, high, reach) = (max(low - reach, 0), low, reach * 4)
  }

  while high > guess and is_below(draw_for(inverse, high)) {
    decreases last_tick - high
    invariant 0 <= low < high <= last_tick and 2 <= reach
    invariant not guess < high < last_tick or reach == 3 * (high - guess) - 1
    invariant low == 0 or is_below(draw_for(inverse, low))
    invariant high > guess or not is_below(draw_for(inverse, high))

    if high == last_tick { return high }
    (low, high, reach) = (high, min(high + reach, last_tick), reach * 4)
  }

  low + (high - low - 1).partition_point(i => is_below(draw_for(inverse, low + 1 + i)))
}

// Returns about the tick whose draw is x.
fn guess_tick(inverse: Inverse, x: F64) -> F64 {
  piece =
    inverse.pieces.get(inverse.pieces.partition_point(other => other.high < x)) else return ticks
  var before = piece.start, miss_before = piece.low - x
  var tick = piece.start + F64(steps) / piece.rate, miss = piece.high - x
  if miss_before >= 0.0 { return before }
  for _ in 0..secants {
    if miss == miss_before { break }
    next = tick - (tick - before) * (miss / (miss - miss_before))
    (before, miss_before, tick, miss) = (tick, miss, next, piece.at(next) - x)
  }

  tick
}

// Returns how far the table's share below x can be off. If x is between two pieces, both count.
fn error_near(inverse: Inverse, x: F64) -> F64 {
  if not (x.is_finite() and inverse.low <= x <= inverse.high) { return 0.0 }
  after = inverse.pieces.partition_point(piece => piece.low < x)
  worst_error(inverse.pieces[max(after - 1, 0)..].first_items(2))
}

proof fn splits_draws(inverse: Inverse, cut: Tick) {
  claim every tick in 0..=cut { draw_for(inverse, tick) <= draw_for(inverse, cut) } by {
    tick_rises(inverse, tick, cut)
  }

  claim every tick in cut + 1..=last_tick {
    draw_for(inverse, cut + 1) <= draw_for(inverse, tick)
  } by {
    tick_rises(inverse, cut + 1, tick)
  }
}

proof fn tick_rises(inverse: Inverse, a: Tick, b: Tick) {
  require a <= b

  claim draw_for(inverse, a) <= draw_for(inverse, b)

  prove share_of(a) <= share_of(b)

  inverse_rises(inverse, share_of(a) * ticks, share_of(b) * ticks)
}
