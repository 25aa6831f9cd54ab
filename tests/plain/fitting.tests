// The plain model of src/fitting.stet, with span.stet, shaping.stet and piece_error.stet.
// plain.tests says what the model is for.

import math { pi }
import ./curve { Curve, knots, straight }
import ./integral { Integral }
import ./piece { Piece }
import /src/refusal { Refusal }

const aim = 0.5

const thin_end = 0.01

const test_fractions = List.filled_by(21, i => (1.0 - (pi * F64(i) / 20.0).cos()) / 2.0)

const min_share = F64.epsilon() * F64.epsilon()

type Mark { at: F64, share: F64 }

type Span { from: Mark, to: Mark }

type Trial { span: Span, piece: Piece, misfit: F64 }

pub fn fit_pieces(integral: Integral, cuts: [F64], tolerance: F64, max_pieces: Int) -> List<Piece> {
  spans = first_spans(integral, cuts)
  if spans.size > max_pieces { fail Refusal.needs_more_pieces(spans.size) }

  var open = Heap.of(spans.map(span => span.fit(integral, tolerance)), is_worse)
  var pieces = List<Piece>()
  while open.size + pieces.size < max_pieces {
    worst = open.pop(is_worse) else break
    room = tolerance - (worst.piece.error - worst.misfit)
    needs_split = worst.misfit > tolerance * aim or worst.misfit > room > tolerance / 4.0
    if needs_split and worst.span.halves(integral) is some((left, right)) {
      open.push(left.fit(integral, tolerance), is_worse)
      open.push(right.fit(integral, tolerance), is_worse)
    } else {
      pieces.push(worst.piece)
    }
  }

  pieces.append(open.unordered().map(trial => trial.piece))
  pieces.sort_by(piece => piece.start)
  pieces
}

fn is_worse(a: Trial, b: Trial) -> Bool { a.misfit > b.misfit }

fn first_spans(integral: Integral, cuts: [F64]) -> List<Span> {
  (low, high) = integral.extent()
  var places = [low] + cuts.filter(cut => low < cut < high) + [high]

  if not (high - low).is_finite() { places.insert(places.partition_point(at => at < 0.0), 0.0) }

  marks = places.map(at => Mark.of(integral, at))
  spans = List.filled_by(marks.size - 1, i => Span { from: marks[i], to: marks[i + 1] })
  spans.filter(span => span.has_mass())
}

fn Mark.of(integral: Integral, at: F64) -> Mark { Mark { at, share: integral.share_below(at) } }

fn Span.share(self) -> F64 { @to.share - @from.share }

fn Span.has_mass(self) -> Bool { @share() >= min_share }

fn Span.share_at(self, fraction: F64) -> F64 { min(@from.share + fraction * @share(), @to.share) }

fn Span.place_at(self, integral: Integral, fraction: F64) -> F64 {
  integral.place_of(@share_at(fraction)).clamp(@from.at, @to.at)
}

fn Span.halves(self, integral: Integral) -> (Span, Span)? {
  median = Mark.of(integral, @place_at(integral, 0.5))
  (left, right) = (Span { from: @from, to: median }, Span { from: median, to: @to })
  if left.has_mass() and right.has_mass() { (left, right) } else { none }
}

fn Span.trimmed(self, integral: Integral, tolerance: F64) -> (F64, F64) {
  fraction = min(tolerance * thin_end / @share(), 0.125)
  (first, last) = (@place_at(integral, fraction), @place_at(integral, 1.0 - fraction))
  long = (@to.at - @from.at) / 16.0
  low = if first - @from.at > long { min(first, last) } else { @from.at }
  high = if @to.at - last > long { last } else { @to.at }
  (low, high)
}

fn Span.fit(self, integral: Integral, tolerance: F64) -> Trial {
  (low, high) = @trimmed(integral, tolerance)
  width = high - low
  inner_heights = knots[1..knots.size - 1].map(knot => (@place_at(integral, knot) - low) / width)

  curve = Curve.through([0.0] + inner_heights + [1.0]) else straight
  var piece = Piece {
    start: @from.share,
    scale: 1.0 / @share(),
    curve,
    origin: low,
    width,
    low,
    high,
    own_error: integral.error,
    error: integral.error,
  }

  var misfit = 0.0
  for u in @test_points(integral) {
    misfit = max(misfit, (integral.share_below(piece.quantile(u)) - u).abs())
  }

  var excess = 0.0
  for end in integral.gap_ends.filter(at => @from.at <= at <= @to.at) {
    below = 65_536.partition_point(i => piece.quantile(@share_at(F64(i) / 65_536.0)) < end)
    error = (@share_at(F64(below) / 65_536.0) - integral.share_below(end)).abs()
    excess = max(excess, 2.0 * error - 0.009)
  }

  if integral.error + misfit <= tolerance < integral.error + excess { misfit = excess }
  piece.own_error += misfit
  piece.error += misfit
  Trial { span: self, piece, misfit }
}

fn Span.test_points(self, integral: Integral) -> List<F64> {
  first = integral.shares.partition_point(share => share <= @from.share)
  last = integral.shares.partition_point(share => share < @to.share)
  test_fractions.map(fraction => @share_at(fraction)) + integral.shares[first..last]
}
