// Fits pieces to the inverse of an integral.

import math { pi }
import cpu/simd512
import ./integral { Integral }
import ./inverse { is_row }
import ./piece { Piece, batch_size, ticks }
import ./refusal { Refusal }
import ./shaping { shape_piece, surveys_of }
import ./span { Mark, Span, first_spans }

// A piece aims for this part of the tolerance. The rest is room for the integral's error, and for
// what happens between test points.
const aim = 0.5

// If the integral's error leaves less than that, a piece aims for what's left, down to this part.
const least_aim = 0.25

// A gap may get this share of the draws, on top of the tolerance. It's a little under the hundredth
// that's promised, since the share is only estimated.
const gap_allowance = 0.009

// A gap's ends are placed among a piece's draws to one part in this many.
const gap_parts = 1 << 16

// Where a piece is tested: at its knots, and at three places between each two.
const test_fractions = List.filled_by(21, i => (1.0 - (pi * F64(i) / 20.0).cos()) / 2.0)

// The most trials that are split side by side.
const max_batch = 256

type Trial {
  span: Span,
  median: F64,
  piece: Piece,
  // The part of the piece's error that splitting can cure.
  misfit: F64,
}
  claim @span.holds(@piece)

// A trial that's in the table so far, and what becomes of it when it's the worst.
type Leaf { trial: Trial, outcome: Outcome }
  claim if @outcome is :split(halves) {
    @trial.span.is_made_of(halves.left.span, halves.right.span)
  }

type Outcome = undecided | kept | split(Box<Halves>)
type Halves { left: Trial, right: Trial }

// A leaf's place in the queue.
type Rank { misfit: F64, leaf: Size }

// Starts with a piece between each two cuts, and splits the worst piece until all are good enough
// or there's no room for another. Returns them in order.
pub fn fit_pieces(integral: Integral, cuts: [F64], tolerance: F64, max_pieces: Int) -> List<Piece> {
  proved require cuts.size > 0 and cuts[0] <= cuts[cuts.size - 1]

  claim if succeeds { result.size <= max_pieces } else { fails :needs_more_pieces(_) }
  claim if succeeds { is_row(result, cuts[0], cuts[cuts.size - 1]) }

  spans = first_spans(integral, cuts)
  if spans.is_empty() { panic("some stretch between the cuts has mass") }
  if spans.size > max_pieces { fail Refusal.needs_more_pieces(spans.size) }

  var leaves = fit_spans(integral, spans, tolerance).map(trial => Leaf.of(trial, tolerance))
  prove are_apart(leaves) and are_within(leaves, cuts[0], cuts[cuts.size - 1])
  split_leaves(edit leaves, integral, tolerance, max_pieces)
  pieces_in_order(leaves)
}

// The leaves are in no order, but no two overlap, so sorting them makes one rising curve.
spec fn are_apart(leaves: [Leaf]) -> Bool {
  every i in 0..leaves.size {
    every j in 0..leaves.size {
      i == j or leaves[i].trial.span.is_apart_from(leaves[j].trial.span)
    }
  }
}

spec fn are_within(leaves: [Leaf], low: F64, high: F64) -> Bool {
  every leaf in leaves {
    low <= leaf.trial.span.from.at and leaf.trial.span.to.at <= high
  }
}

fn pieces_in_order(take leaves: List<Leaf>) -> List<Piece> {
  proved require leaves.size > 0 and are_apart(leaves)

  claim result.size == old leaves.size
  claim every low: F64 {
    every high: F64 {
      if are_within(old leaves, low, high) { is_row(result, low, high) }
    }
  }

  leaves.sort_by(leaf => leaf.trial.span.from.share)
  prove are_apart(leaves)
  prove every i in 1..leaves.size { leaves[i - 1].trial.span.is_before(leaves[i].trial.span) }
  prove every i in 1..leaves.size {
    leaves[i - 1].trial.piece.start <= leaves[i].trial.piece.start
  } by {
    starts_rise(leaves[i - 1].trial, leaves[i].trial)
  }

  leaves.map(leaf => leaf.trial.piece)
}

fn split_leaves(edit leaves: List<Leaf>, integral: Integral, tolerance: F64, max_pieces: Int) {
  proved require are_apart(leaves)

  claim old leaves.size <= leaves.size <= max(old leaves.size, max_pieces)
  claim are_apart(leaves)
  claim every low: F64 {
    every high: F64 {
      if are_within(old leaves, low, high) { are_within(leaves, low, high) }
    }
  }

  var open = Heap.of(List.filled_by(leaves.size, i => rank_of(leaves, i)), is_worse)
  while leaves.size < max_pieces {
    decreases (max_pieces - leaves.size, open.size)
    invariant every rank in open.items() { rank.leaf < leaves.size }
    invariant are_apart(leaves)  // Two halves take up just the room that their parent did.

    worst = open.pop(is_worse) else break
    if leaves[worst.leaf].outcome is :undecided {
      // Those at the front of the heap are likely to be next.
      batch = [worst] + open.unordered().first_items(min(max_pieces - leaves.size, max_batch) - 1)
      decide(edit leaves, batch, integral, tolerance)
    }

    if split(edit leaves, worst.leaf, tolerance) {
      open.push(rank_of(leaves, worst.leaf), is_worse)
      open.push(rank_of(leaves, leaves.size - 1), is_worse)
    }
  }
}

// If a leaf has halves, puts the left one in its place and the right one at the end.
fn split(edit leaves: List<Leaf>, index: Size, tolerance: F64) -> Bool {
  require index < leaves.size
  proved require are_apart(leaves)

  claim leaves.size == old leaves.size + Int(result)
  claim are_apart(leaves)
  claim every low: F64 {
    every high: F64 {
      if are_within(old leaves, low, high) { are_within(leaves, low, high) }
    }
  }

  :split(halves) = leaves[index].outcome else return false
  (left, right) = (Leaf.of(halves.left, tolerance), Leaf.of(halves.right, tolerance))
  leaves[index] = left
  leaves.push(right)
  true
}

fn Leaf.of(trial: Trial, tolerance: F64) -> Leaf {
  room = tolerance - (trial.piece.error - trial.misfit)
  needs_split = trial.misfit > tolerance * aim or trial.misfit > room > tolerance * least_aim
  Leaf { trial, outcome: if needs_split { :undecided } else { :kept } }
}

fn rank_of(leaves: [Leaf], leaf: Size) -> Rank {
  require leaf < leaves.size

  Rank { misfit: leaves[leaf].trial.misfit, leaf }
}

fn is_worse(a: Rank, b: Rank) -> Bool { a.misfit > b.misfit }

// Fits the halves of these leaves ahead of their turns, since many fits at once are much cheaper.
fn decide(edit leaves: [Leaf], ranks: [Rank], integral: Integral, tolerance: F64) {
  proved require every rank in ranks { rank.leaf < leaves.size }

  claim every i, leaf in leaves { identical(leaf.trial, (old leaves)[i].trial) }

  var parents = List<Size>(), halves = List<Span>()
  for rank in ranks {
    invariant halves.size == 2 * parents.size
    invariant every i, parent in parents {
      parent < leaves.size
        and (old leaves)[parent].trial.span.is_made_of(halves[2 * i], halves[2 * i + 1])
    }

    edit leaf = leaves[rank.leaf]
    if leaf.outcome is not :undecided { continue }
    leaf.outcome = :kept
    if leaf.trial.span.halves(Mark.of(integral, leaf.trial.median)) is some((left, right)) {
      parents.push(rank.leaf)
      halves.extend([left, right])
    }
  }

  trials = fit_spans(integral, halves, tolerance)
  for i, parent in parents {
    leaves[parent].outcome =
      :split(Box.of(Halves { left: trials[2 * i], right: trials[2 * i + 1] }))
  }
}

fn fit_spans(integral: Integral, spans: [Span], tolerance: F64) -> List<Trial> {
  claim result.size == spans.size and every i, span in spans { identical(result[i].span, span) }

  surveys = surveys_of(spans, integral, tolerance)
  pieces = List.filled_by(spans.size, i => shape_piece(spans[i], surveys[i]))
  misfits = misfits_of(pieces, spans, integral)
  List.filled_by(spans.size, i => {
    misfit = misfit_with_gaps(spans[i], pieces[i], misfits[i], integral, tolerance)
    error = integral.error + misfit
    piece = Piece { ..pieces[i], own_error: error, error }
    Trial { span: spans[i], median: surveys[i].at(:median), piece, misfit }
  })
}

// Returns each piece's largest error at the test points of its span.
simd fn misfits_of(pieces: [Piece], spans: [Span], integral: Integral) -> List<F64> {
  require pieces.size == spans.size

  claim result.size == pieces.size

  simd512.enable()
  var points = List<F64>(), bounds: List<Size> = [0]
  points.reserve(2 * spans.size * test_fractions.size)
  for i, span in spans {
    invariant bounds.size == i + 1 and every bound in bounds { bound <= points.size }

    add_test_points(span, edit points, integral)
    bounds.push(points.size)
  }

  // Each point goes through its piece and back through the integral.
  var echoes = copy points
  for i, piece in pieces {
    for from in bounds[i]..bounds[i + 1] by batch_size {
      piece.turn_into_draws(
        edit echoes[from..min(from + batch_size, bounds[i + 1])],
        piece.low,
        piece.high,
      )
    }
  }

  integral.turn_into_shares(edit echoes)
  List.filled_by(pieces.size, i => {
    var misfit = 0.0
    for j in bounds[i]..bounds[i + 1] { misfit = max(misfit, (echoes[j] - points[j]).abs()) }
    misfit
  })
}

// The integral's cells crowd around whatever is awkward in the density, so their edges are tested
// too.
inline fn add_test_points(span: Span, edit points: List<F64>, integral: Integral) {
  claim points.size >= old points.size

  first = integral.shares.partition_point(share => share <= span.from.share)
  for fraction in test_fractions { points.push(span.share_at(fraction)) }
  for share in integral.shares[first..] {
    if share >= span.to.share { break }
    points.push(share)
  }
}

// The errors at a gap's two ends add up to its share of the draws, so a piece could meet a loose
// tolerance and still draw there too often. Returns the excess as that piece's misfit, and any
// other's as it is. Each end counts twice, since the other may be in the next piece.
fn misfit_with_gaps(
  span: Span,
  piece: Piece,
  misfit: F64,
  integral: Integral,
  tolerance: F64,
) -> F64 {
  var excess = 0.0
  for end in integral.gap_ends[integral.gap_ends.partition_point(at => at < span.from.at)..] {
    if end > span.to.at { break }
    below =
      gap_parts.partition_point(i => piece.at(span.share_at(F64(i) / F64(gap_parts)) * ticks) < end)
    error = (span.share_at(F64(below) / F64(gap_parts)) - integral.share_below(end)).abs()
    excess = max(excess, 2.0 * error - gap_allowance)
  }

  if integral.error + misfit <= tolerance < integral.error + excess { excess } else { misfit }
}

proof fn starts_rise(a: Trial, b: Trial) {
  require a.span.is_before(b.span)

  claim a.piece.start <= b.piece.start

  prove a.span.from.share * ticks <= b.span.from.share * ticks
}
