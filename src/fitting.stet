// Fits pieces to the inverse of an integral.

import math { pi }
import cpu/simd512
import ./curve { Curve, knots, steps, straight }
import ./integral { Integral }
import ./piece { Piece, batch_size, grain_of, ticks }
import ./refusal { Refusal }

// A piece aims for this part of the tolerance. The rest is room for the integral's error, and for
// what happens between test points.
const aim = 0.5

// A piece may leave out a thin end whose mass is this part of the tolerance.
const thin_end = 0.01

// Where a piece is tested: at its knots, and at three places between each two.
const test_fractions = List.filled_by(21, i => (1.0 - (pi * F64(i) / 20.0).cos()) / 2.0)

// A share smaller than this gets no piece, since no random number would land in it.
const min_share = F64.epsilon() * F64.epsilon()

// The most trials that are split side by side.
const max_batch = 256

// A place, and the share of the mass that's below it.
type Mark { at: F64, share: F64 }

// The part of the range that one piece answers for.
type Span { from: Mark, to: Mark }

// The places in a span that its fit and its split depend on.
type Survey {
  // Where it would begin and end without its thin ends.
  first: F64,
  last: F64,
  median: F64,
  inner_knots: [F64; 4],
}

const places_per_survey = 7

type Trial {
  span: Span,
  median: F64,
  piece: Piece,
  // The part of the piece's error that splitting can cure.
  misfit: F64,
}

// A trial that's in the table so far, and what becomes of it when it's the worst.
type Leaf { trial: Trial, outcome: Outcome }
type Outcome = undecided | kept | split(Box<Halves>)
type Halves { left: Trial, right: Trial }

// A leaf's place in the queue.
type Rank { misfit: F64, leaf: Size }

// Starts with a piece between each two cuts, and splits the worst piece until all are good enough
// or there's no room for another. Returns them in order.
pub fn fit_pieces(integral: Integral, cuts: [F64], tolerance: F64, max_pieces: Int) -> List<Piece> {
  claim if succeeds { result.size <= max_pieces } else { fails :needs_more_pieces(_) }

  spans = first_spans(integral, cuts)
  if spans.size > max_pieces { fail Refusal.needs_more_pieces(spans.size) }

  var leaves = fit_spans(integral, spans, tolerance).map(trial => Leaf.of(trial, tolerance))
  split_leaves(edit leaves, integral, tolerance, max_pieces)
  leaves.sort_by(leaf => leaf.trial.span.from.share)
  leaves.map(leaf => leaf.trial.piece)
}

fn split_leaves(edit leaves: List<Leaf>, integral: Integral, tolerance: F64, max_pieces: Int) {
  claim old leaves.size <= leaves.size <= max(old leaves.size, max_pieces)

  var open = Heap.of(List.filled_by(leaves.size, i => rank_of(leaves, i)), is_worse)
  while leaves.size < max_pieces {
    decreases (max_pieces - leaves.size, open.size)

    worst = open.pop(is_worse) else break
    if leaves[worst.leaf].outcome is :undecided {
      // Those at the front of the heap are likely to be next.
      batch = [worst] + open.unordered().first_items(min(max_pieces - leaves.size, max_batch) - 1)
      decide(edit leaves, batch, integral, tolerance)
    }

    if split(edit leaves, worst.leaf, tolerance) {
      open.push(rank_of(leaves, worst.leaf), is_worse)
      open.push(rank_of(leaves, leaves.size - 1), is_worse)
    }
  }
}

// If a leaf has halves, puts the left one in its place and the right one at the end.
fn split(edit leaves: List<Leaf>, index: Size, tolerance: F64) -> Bool {
  :split(halves) = leaves[index].outcome else return false
  (left, right) = (Leaf.of(halves.left, tolerance), Leaf.of(halves.right, tolerance))
  leaves[index] = left
  leaves.push(right)
  true
}

fn Leaf.of(trial: Trial, tolerance: F64) -> Leaf {
  Leaf { trial, outcome: if trial.misfit > tolerance * aim { :undecided } else { :kept } }
}

fn rank_of(leaves: [Leaf], leaf: Size) -> Rank { Rank { misfit: leaves[leaf].trial.misfit, leaf } }

fn is_worse(a: Rank, b: Rank) -> Bool { a.misfit > b.misfit }

// Fits the halves of these leaves ahead of their turns, since many fits at once are much cheaper.
fn decide(edit leaves: [Leaf], ranks: [Rank], integral: Integral, tolerance: F64) {
  var parents = List<Size>(), halves = List<Span>()
  for rank in ranks {
    edit leaf = leaves[rank.leaf]
    if leaf.outcome is not :undecided { continue }
    leaf.outcome = :kept
    if leaf.trial.span.halves(Mark.of(integral, leaf.trial.median)) is some((left, right)) {
      parents.push(rank.leaf)
      halves.extend([left, right])
    }
  }

  trials = fit_spans(integral, halves, tolerance)
  for i, parent in parents {
    leaves[parent].outcome =
      :split(Box.of(Halves { left: trials[2 * i], right: trials[2 * i + 1] }))
  }
}

fn first_spans(integral: Integral, cuts: [F64]) -> List<Span> {
  (low, high) = integral.extent()
  var places = [low] + cuts.filter(cut => low < cut < high) + [high]

  // On each side of zero, a width can't overflow.
  if not (high - low).is_finite() { places.insert(places.partition_point(at => at < 0.0), 0.0) }

  marks = places.map(at => Mark.of(integral, at))
  spans = List.filled_by(marks.size - 1, i => Span { from: marks[i], to: marks[i + 1] })
  spans.filter(span => span.has_mass())
}

fn Mark.of(integral: Integral, at: F64) -> Mark { Mark { at, share: integral.share_below(at) } }

fn Span.share(self) -> F64 { @to.share - @from.share }

fn Span.has_mass(self) -> Bool { @share() >= min_share }

// Returns the share that's a fraction of the way through the span's mass.
fn Span.share_at(self, fraction: F64) -> F64 { min(@from.share + fraction * @share(), @to.share) }

// Returns the shares whose places make up the span's survey.
fn Span.survey_shares(self, tolerance: F64) -> [F64; places_per_survey] {
  thin = min(tolerance * thin_end / @share(), 0.125)
  var numbers = [thin, 1.0 - thin, 0.5, knots[1], knots[2], knots[3], knots[4]]
  for edit number in numbers { number = @share_at(number) }
  numbers
}

fn Span.survey(self, places: [F64]) -> Survey {
  require places.size == places_per_survey

  // Where the density is 0, many places have the same share, and some may be outside the span.
  var at = [0.0; places_per_survey]
  for i, place in places { at[i] = place.clamp(@from.at, @to.at) }
  Survey { first: at[0], last: at[1], median: at[2], inner_knots: [at[3], at[4], at[5], at[6]] }
}

// Splits at the median, or returns none if floats are too coarse to put mass on both sides.
fn Span.halves(self, median: Mark) -> (Span, Span)? {
  (left, right) = (Span { from: @from, to: median }, Span { from: median, to: @to })
  if left.has_mass() and right.has_mass() { (left, right) } else { none }
}

// Returns the span's ends, without any long stretch that has next to no mass. The last piece of a
// tail would meet the tolerance with it, but its rare draws would be wild enough to spoil a mean.
fn Span.trimmed(self, survey: Survey) -> (F64, F64) {
  long = (@to.at - @from.at) / 16.0
  low = if survey.first - @from.at > long { min(survey.first, survey.last) } else { @from.at }
  high = if @to.at - survey.last > long { survey.last } else { @to.at }
  (low, high)
}

fn fit_spans(integral: Integral, spans: [Span], tolerance: F64) -> List<Trial> {
  var shares = List<F64>()
  shares.reserve(spans.size * places_per_survey)
  for span in spans { shares.extend(span.survey_shares(tolerance)) }
  places = integral.places_of(shares)
  surveys = List.filled_by(
    spans.size,
    i => spans[i].survey(places[i * places_per_survey..][..places_per_survey]),
  )
  pieces = List.filled_by(spans.size, i => spans[i].fit(surveys[i]))
  misfits = misfits_of(pieces, spans, integral)
  List.filled_by(spans.size, i => Trial {
    span: spans[i],
    median: surveys[i].median,
    piece: Piece { ..pieces[i], error: integral.error + misfits[i] },
    misfit: misfits[i],
  })
}

// Returns the span's piece, whose error has yet to be measured.
fn Span.fit(self, survey: Survey) -> Piece {
  (low, high) = @trimmed(survey)
  width = high - low
  var heights = [0.0, 0.0, 0.0, 0.0, 0.0, 1.0]
  for i, place in survey.inner_knots { heights[i + 1] = (place - low) / width }

  // A straight line always rises, and if it fits badly then the piece is split.
  curve = Curve.through(heights) else straight
  Piece {
    start: @from.share * ticks,
    rate: F64(steps) / ticks / @share(),
    curve,
    low,
    high,
    grain: grain_of(width),
    error: 0.0,
  }
}

// Returns each piece's largest error at the test points of its span.
simd fn misfits_of(pieces: [Piece], spans: [Span], integral: Integral) -> List<F64> {
  simd512.enable()
  var points = List<F64>(), bounds: List<Size> = [0]
  points.reserve(2 * spans.size * test_fractions.size)
  for span in spans {
    span.add_test_points(edit points, integral)
    bounds.push(points.size)
  }

  // Each point goes through its piece and back through the integral.
  var echoes = copy points
  for i, piece in pieces {
    for from in bounds[i]..bounds[i + 1] by batch_size {
      piece.turn_into_draws(
        edit echoes[from..min(from + batch_size, bounds[i + 1])],
        piece.low,
        piece.high,
      )
    }
  }

  integral.turn_into_shares(edit echoes)
  List.filled_by(pieces.size, i => {
    var misfit = 0.0
    for j in bounds[i]..bounds[i + 1] { misfit = max(misfit, (echoes[j] - points[j]).abs()) }
    misfit
  })
}

// The integral's cells crowd around whatever is awkward in the density, so their edges are tested
// too.
inline fn Span.add_test_points(self, edit points: List<F64>, integral: Integral) {
  first = integral.shares.partition_point(share => share <= @from.share)
  for fraction in test_fractions { points.push(@share_at(fraction)) }
  for share in integral.shares[first..] {
    if share >= @to.share { break }
    points.push(share)
  }
}
