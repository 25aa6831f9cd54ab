import ./curve { steps, straight }
import ./fitting { fit_pieces }
import ./integral { Integral }
import ./piece { grain_of }

fn level(low: F64, high: F64) -> Inverse {
  cuts = [low, high]
  Inverse.new(fit_pieces(Integral.of(_ => 1.0, cuts, 1e-12, 10), cuts, 1e-10, 1), low, high)
}

// Far from zero, billions of ticks give the same draw, so the search has to widen many times.
test "a cut takes in the whole run of ticks that round to it" {
  low = each(1.0, 1e6, 1e12)
  whole = level(low, low + 1.0)
  (from, to) = cuts_for(whole, low + 0.25, low + 0.75)
  expect draw_for(whole, from) <= low + 0.25 < draw_for(whole, from + 1)
  expect draw_for(whole, to) < low + 0.75 <= draw_for(whole, to + 1)
}

test "a cut outside the range is at the first tick or the last" {
  whole = level(1.0, 2.0)
  expect cuts_for(whole, 0.0, 3.0) == (0, last_tick)
  expect cuts_for(whole, 0.0, 1.0) == (0, 0)
  expect cuts_for(whole, 2.0, 3.0) == (last_tick, last_tick)
}

// A level table whose pieces are each 1 wide, and have these errors.
fn level_with_errors(errors: [F64]) -> Inverse {
  count = F64(errors.size)
  pieces = List.filled_by(errors.size, i => Piece {
    start: F64(i) / count * ticks,
    rate: F64(steps) / ticks * count,
    curve: straight,
    low: F64(i),
    high: F64(i + 1),
    grain: grain_of(1.0),
    own_error: errors[i],
    error: errors[i],
  })

  Inverse.new(pieces, 0.0, count)
}

test "the new error allows for the worst that the old ones could hide" {
  // The share may be overstated by 0.01 at each cut, and a draw may be off by 0.01 more.
  expect truncate(level_with_errors([0.01]), 0.4, 0.5) is some((part, _))
    and part.pieces[0].error.is_near(0.02 / 0.08, 1e-12)
}

test "a cut between two pieces takes the error of the worse" {
  var errors = [0.0; 4]
  errors[each(0..4)] = 0.01
  expect truncate(level_with_errors(errors), 1.0, 3.0) is some((part, _))
    and part.pieces.all(piece => piece.error > 0.02)
}

test "an earlier cut's error still counts, but only once" {
  (part, _) = truncate(level_with_errors([0.01, 0.0, 0.0, 0.0]), 0.5, 9.0) else panic("it has mass")
  expect truncate(part, -9.0, 3.5) is some((inner, _))
    and inner.pieces[3].error.is_near(0.01 / 0.73, 1e-12)
}

test "a subrange is refused just when its error could reach 1" {
  whole = level_with_errors([0.01])
  expect truncate(whole, 0.5, 0.539) is none
  expect truncate(whole, 0.5, 0.541) is some((part, _)) and 0.9 < part.pieces[0].error < 1.0
  expect truncate(level_with_errors([each(F64.nan(), F64.infinity())]), 0.1, 0.9) is none
}
