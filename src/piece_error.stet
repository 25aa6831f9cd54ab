// Measures how far a piece's draws are from the integral that it was fitted to.

import math { pi }
import cpu/simd512
import ./integral { Integral }
import ./piece { Piece, batch_size, ticks }
import ./span { Span }

// A gap may get this share of the draws, on top of the tolerance. It's a little under the hundredth
// that's promised, since the share is only estimated.
const gap_allowance = 0.009

// A gap's ends are placed among a piece's draws to one part in this many.
const gap_parts = 1 << 16

// Where a piece is tested: at its knots, and at three places between each two.
const test_fractions = List.filled_by(21, i => (1.0 - (pi * F64(i) / 20.0).cos()) / 2.0)

pub data PieceError {
  // The part that splitting the piece can cure.
  curable: F64,
  // That and the integral's own error.
  total: F64,
}

// The integral's part, as it was rounded into the total. That can be one bit off `Integral.error`,
// which is enough to change whether a piece is split when its total is right at the tolerance.
pub fn PieceError.incurable(self) -> F64 { @total - @curable }

pub fn errors_of(
  pieces: [Piece],
  spans: [Span],
  integral: Integral,
  tolerance: F64,
) -> List<PieceError> {
  require pieces.size == spans.size

  claim result.size == pieces.size

  misfits = misfits_of(pieces, spans, integral)
  List.filled_by(pieces.size, i => {
    // A piece can meet a loose tolerance at its test points, and still draw too often in a gap. It
    // then goes by that excess, so that it's split or listed as a miss.
    (misfit, excess) = (misfits[i], gap_excess(pieces[i], spans[i], integral))
    misses_only_in_gap = integral.error + misfit <= tolerance < integral.error + excess
    curable = if misses_only_in_gap { excess } else { misfit }
    PieceError { curable, total: integral.error + curable }
  })
}

// Returns each piece's largest error at the test points of its span.
simd fn misfits_of(pieces: [Piece], spans: [Span], integral: Integral) -> List<F64> {
  require pieces.size == spans.size

  claim result.size == pieces.size

  simd512.enable()
  var points = List<F64>(), bounds: List<Size> = [0]
  points.reserve(2 * spans.size * test_fractions.size)
  for i, span in spans {
    invariant bounds.size == i + 1 and every bound in bounds { bound <= points.size }

    add_test_points(span, edit points, integral)
    bounds.push(points.size)
  }

  // Each point goes through its piece and back through the integral.
  var echoes = copy points
  for i, piece in pieces {
    for from in bounds[i]..bounds[i + 1] by batch_size {
      piece.turn_into_draws(
        edit echoes[from..min(from + batch_size, bounds[i + 1])],
        piece.low,
        piece.high,
      )
    }
  }

  integral.turn_into_shares(edit echoes)
  List.filled_by(pieces.size, i => {
    var misfit = 0.0
    for j in bounds[i]..bounds[i + 1] { misfit = max(misfit, (echoes[j] - points[j]).abs()) }
    misfit
  })
}

// The integral's cells crowd around whatever is awkward in the density, so their edges are tested
// too.
inline fn add_test_points(span: Span, edit points: List<F64>, integral: Integral) {
  claim points.size >= old points.size

  first = integral.shares.partition_point(share => share <= span.from.share)
  for fraction in test_fractions { points.push(span.share_at(fraction)) }
  for share in integral.shares[first..] {
    if share >= span.to.share { break }
    points.push(share)
  }
}

// Returns how far over its allowance a gap's share of the draws may be. That share is the sum of
// the errors at the gap's two ends. Each end counts twice, since the other may be in the next
// piece.
fn gap_excess(piece: Piece, span: Span, integral: Integral) -> F64 {
  var excess = 0.0
  for end in integral.gap_ends[integral.gap_ends.partition_point(at => at < span.from.at)..] {
    if end > span.to.at { break }
    below =
      gap_parts.partition_point(i => piece.at(span.share_at(F64(i) / F64(gap_parts)) * ticks) < end)
    error = (span.share_at(F64(below) / F64(gap_parts)) - integral.share_below(end)).abs()
    excess = max(excess, 2.0 * error - gap_allowance)
  }

  excess
}
