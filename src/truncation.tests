import ./fitting { fit_pieces }
import ./integral { Integral }

fn level(low: F64, high: F64) -> Inverse {
  cuts = [low, high]
  Inverse.new(fit_pieces(Integral.of(_ => 1.0, cuts, 1e-12, 10), cuts, 1e-10, 1), low, high)
}

// Far from zero, billions of ticks give the same draw, so the search has to widen many times.
test "a cut takes in the whole run of ticks that round to it" {
  low = each(1.0, 1e6, 1e12)
  whole = level(low, low + 1.0)
  (from, to) = cuts_for(whole, low + 0.25, low + 0.75)
  expect draw_for(whole, from) <= low + 0.25 < draw_for(whole, from + 1)
  expect draw_for(whole, to) < low + 0.75 <= draw_for(whole, to + 1)
}

test "a cut outside the range is at the first tick or the last" {
  whole = level(1.0, 2.0)
  expect cuts_for(whole, 0.0, 3.0) == (0, last_tick)
  expect cuts_for(whole, 0.0, 1.0) == (0, 0)
  expect cuts_for(whole, 2.0, 3.0) == (last_tick, last_tick)
}
