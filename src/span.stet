// Divides a range among the pieces that will be fitted to it.

import ./integral { Integral }
import ./piece { Piece, ticks }

// A share smaller than this gets no piece, since no random number would land in it.
const min_share = F64.epsilon() * F64.epsilon()

// A place, and the share of the mass that's below it.
pub data Mark { at: F64, share: F64 }

// The part of the range that one piece answers for.
pub type Span { pub readonly from: Mark, pub readonly to: Mark }
  claim @from.at < @to.at and @from.share < @to.share

// Returns a span between each two cuts that have mass between them.
pub fn first_spans(integral: Integral, cuts: [F64]) -> List<Span> {
  proved require cuts.size > 0 and cuts[0] <= cuts[cuts.size - 1]

  claim every span in result {
    cuts[0] <= span.from.at and span.to.at <= cuts[cuts.size - 1]
  }

  claim are_in_order(result)

  // The cells are laid between the cuts, so these clamps only spare the proof from following that.
  (low, high) = integral.extent()
  (least, most) = (cuts[0], cuts[cuts.size - 1])
  (from, to) = (low.clamp(least, most), high.clamp(least, most))
  var places = [from] + cuts.filter(cut => from < cut < to) + [to]

  // On each side of zero, a width can't overflow.
  if from < 0.0 < to and not (to - from).is_finite() {
    places.insert(places.partition_point(at => at < 0.0), 0.0)
  }

  marks = places.map(at => Mark.of(integral, at))
  spans_along(marks)
}

// Returns the spans between neighboring marks that have mass.
fn spans_along(marks: [Mark]) -> List<Span> {
  require marks.size > 0

  claim are_in_order(result)
  claim every span in result { marks.has(span.from) and marks.has(span.to) }

  var spans = List<Span>(), from = marks[0]
  for to in marks[1..] {
    invariant are_in_order(spans) and any mark in marks { identical(mark, from) }
    invariant every span in spans { span.to.at <= from.at and span.to.share <= from.share }

    if Span.between(from, to) is some(span) { spans.push(span) }

    // Nothing proves that the integral never steps back. If it did, the next span would run past
    // this mark, and the step would count in its piece's error.
    if from.at <= to.at and from.share <= to.share { from = to }
  }

  spans
}

pub spec fn are_in_order(spans: [Span]) -> Bool {
  every j in 0..spans.size {
    every i in 0..j { spans[i].is_before(spans[j]) }
  }
}

pub fn Mark.of(integral: Integral, at: F64) -> Mark { Mark { at, share: integral.share_below(at) } }

pub fn Span.share(self) -> F64 { @to.share - @from.share }

// Returns none if there's no mass between the marks.
pub fn Span.between(from: Mark, to: Mark) -> Span? {
  if from.at < to.at and to.share - from.share >= min_share { Span { from, to } } else { none }
}

pub spec fn Span.is_before(self, other: Span) -> Bool {
  @to.at <= other.from.at and @to.share <= other.from.share
}

pub spec fn Span.is_apart_from(self, other: Span) -> Bool {
  @is_before(other) or other.is_before(self)
}

pub spec fn Span.is_made_of(self, left: Span, right: Span) -> Bool {
  left.from == @from and left.to == right.from and right.to == @to
}

pub spec fn Span.holds(self, piece: Piece) -> Bool {
  piece.start == @from.share * ticks and @from.at <= piece.low and piece.high <= @to.at
}

// Returns the share that's a fraction of the way through the span's mass.
pub fn Span.share_at(self, fraction: F64) -> F64 {
  min(@from.share + fraction * @share(), @to.share)
}

// Splits at the median, or returns none if floats are too coarse to put mass on both sides.
pub fn Span.halves(self, median: Mark) -> (Span, Span)? {
  claim if result is some((left, right)) { @is_made_of(left, right) }

  (try Span.between(@from, median), try Span.between(median, @to))
}
