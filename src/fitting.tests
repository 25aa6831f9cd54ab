import /tests/known { Known }
import ./curve { steps }
import ./helpers { points_of }

fn pieces_for(density: fn(F64) -> F64, cuts: [F64], max_pieces: Int = 1000) -> List<Piece> {
  fit_pieces(Integral.of(density, cuts, 1e-12, 1000), cuts, 1e-10, max_pieces)
}

test "a level density takes one piece, which reaches both ends" {
  expect pieces_for(_ => 7.0, [-1.0, 3.0]) is [piece]
    and piece.low == -1.0
    and piece.high == 3.0
    and piece.at(0.75 * ticks).is_near(2.0, 1e-14)
}

test "pieces are split until each meets the tolerance" {
  pieces = pieces_for(x => (-x).exp(), [0.0, F64.infinity()])
  expect pieces.size < 150
  for piece in pieces {
    u = (piece.start + 0.43 * F64(steps) / piece.rate) / ticks
    expect piece.error <= 1e-10 and (1.0 - (-piece.at(u * ticks)).exp()).is_near(u, 1e-10)
  }
}

test "splitting stops at the limit" {
  limit = each(1..20)
  pieces = pieces_for(x => (-x).exp(), [0.0, 50.0], limit)
  expect pieces.size == limit and pieces.any(piece => piece.error > 1e-10)
}

test "a tail ends where its mass does, however wide the range is" {
  expect pieces_for(x => (-x).exp(), [0.0, 1e9]).all(piece => piece.high < 30.0)
}

test "a stretch with no mass gets no piece, and each other one needs its own" {
  cuts = [0.0, 1.0, 2.0, 3.0]
  expect pieces_for(gapped, cuts, 2).map(piece => (piece.low, piece.high))
    == [(0.0, 1.0), (2.0, 3.0)]
  expect pieces_for(gapped, cuts, 1) fails :needs_more_pieces(2)
}

fn gapped(x: F64) -> F64 {
  if 1.0 < x < 2.0 { 0.0 } else { 1.0 }
}

test "a range may be wider than the largest float" {
  expect pieces_for(_ => 1e-300, [-F64.max_value(), F64.max_value()]).size == 2
}

test "a piece's error is its true one at its test points, with the integral's added" {
  (known, max_pieces) = (each(Known.all), each(1, 2, 7, 40, 1000))
  cuts = [known.low, known.high]
  integral = Integral.of(x => known.density(x), cuts, 1e-13, 1000)
  for piece in fit_pieces(integral, cuts, each(1e-2, 1e-8), max_pieces) {
    own = points_of(piece, 20)
    cell_edges = integral.shares.filter(u => own[0] < u < own[20])
    errors = (own + cell_edges).map(u => (known.share_below(piece.at(u * ticks)) - u).abs())
    expect errors.max() is some(worst) and worst <= piece.error <= worst + 2.0 * integral.error
  }
}

test "the pieces serve every uniform number, with no gap or overlap" {
  known = each(Known.all)
  var end = 0.0
  for piece in pieces_for(x => known.density(x), [known.low, known.high], each(3, 40, 1000)) {
    expect (piece.start / ticks).is_near(end, 1e-15)
    end = points_of(piece, 1)[1]
  }

  expect end.is_near(1.0, 1e-15)
}

test "room for one more piece goes to the worst" {
  (limit, cuts) = (each(2..20), [0.0, 50.0])
  (fewer, more) =
    (pieces_for(x => (-x).exp(), cuts, limit), pieces_for(x => (-x).exp(), cuts, limit + 1))
  expect fewer.filter(piece => not more.has(piece)) is [gone]
    and fewer.all(piece => piece.error <= gone.error)
}
