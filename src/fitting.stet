// Fits pieces to the inverse of an integral, by choosing which spans to split. Each span's piece is
// made in shaping.stet, and measured in piece_error.stet.

import ./integral { Integral }
import ./inverse { is_row }
import ./piece { Piece, ticks }
import ./piece_error { PieceError, errors_of }
import ./refusal { Refusal }
import ./shaping { shape_piece, surveys_of }
import ./span { Mark, Span, first_spans }

// A piece aims for this part of the tolerance. The rest is room for the integral's error, and for
// what happens between test points.
const aim = 0.5

// If the integral's error leaves less than that, a piece aims for what's left, down to this part.
const least_aim = 0.25

// The most trials that are split side by side.
const max_batch = 256

type Trial { span: Span, median: F64, piece: Piece, error: PieceError }
  claim @span.holds(@piece)

// A trial that's in the table so far, and what becomes of it when it's the worst.
type Leaf { trial: Trial, fate: Fate }
  claim if @fate is :split(halves) { @trial.span.is_made_of(halves.left.span, halves.right.span) }

type Fate = undecided | kept | split(Box<Halves>)
type Halves { left: Trial, right: Trial }

// A leaf's place in the queue.
type Rank { curable_error: F64, leaf: Size }

// Starts with a piece between each two cuts, and splits the worst piece until all are good enough
// or there's no room for another. Returns them in order.
pub fn fit_pieces(integral: Integral, cuts: [F64], tolerance: F64, max_pieces: Int) -> List<Piece> {
  proved require cuts.size > 0 and cuts[0] <= cuts[cuts.size - 1]

  claim if succeeds { result.size <= max_pieces } else { fails :needs_more_pieces(_) }
  claim if succeeds { is_row(result, cuts[0], cuts[cuts.size - 1]) }

  spans = first_spans(integral, cuts)
  if spans.is_empty() { panic("some stretch between the cuts has mass") }
  if spans.size > max_pieces { fail Refusal.needs_more_pieces(spans.size) }

  var leaves = fit_spans(integral, spans, tolerance).map(trial => Leaf.of(trial, tolerance))
  prove are_apart(leaves) and are_within(leaves, cuts[0], cuts[cuts.size - 1])
  split_leaves(edit leaves, integral, tolerance, max_pieces)
  pieces_in_order(leaves)
}

// The leaves are in no order, but no two overlap, so sorting them makes one rising curve.
spec fn are_apart(leaves: [Leaf]) -> Bool {
  every i in 0..leaves.size {
    every j in 0..leaves.size {
      i == j or leaves[i].trial.span.is_apart_from(leaves[j].trial.span)
    }
  }
}

spec fn are_within(leaves: [Leaf], low: F64, high: F64) -> Bool {
  every leaf in leaves {
    low <= leaf.trial.span.from.at and leaf.trial.span.to.at <= high
  }
}

fn pieces_in_order(take leaves: List<Leaf>) -> List<Piece> {
  proved require leaves.size > 0 and are_apart(leaves)

  claim result.size == old leaves.size
  claim every low: F64 {
    every high: F64 {
      if are_within(old leaves, low, high) { is_row(result, low, high) }
    }
  }

  leaves.sort_by(leaf => leaf.trial.span.from.share)
  prove are_apart(leaves)
  prove every i in 1..leaves.size { leaves[i - 1].trial.span.is_before(leaves[i].trial.span) }
  prove every i in 1..leaves.size {
    leaves[i - 1].trial.piece.start <= leaves[i].trial.piece.start
  } by {
    starts_rise(leaves[i - 1].trial, leaves[i].trial)
  }

  leaves.map(leaf => leaf.trial.piece)
}

fn split_leaves(edit leaves: List<Leaf>, integral: Integral, tolerance: F64, max_pieces: Int) {
  proved require are_apart(leaves)

  claim old leaves.size <= leaves.size <= max(old leaves.size, max_pieces)
  claim are_apart(leaves)
  claim every low: F64 {
    every high: F64 {
      if are_within(old leaves, low, high) { are_within(leaves, low, high) }
    }
  }

  var open = Heap.of(List.filled_by(leaves.size, i => rank_of(leaves, i)), is_worse)
  while leaves.size < max_pieces {
    decreases (max_pieces - leaves.size, open.size)
    invariant every rank in open.items() { rank.leaf < leaves.size }
    invariant are_apart(leaves)  // Two halves take up just the room that their parent did.

    worst = open.pop(is_worse) else break
    if leaves[worst.leaf].fate is :undecided {
      // Those at the front of the heap are likely to be next.
      batch = [worst] + open.unordered().first_items(min(max_pieces - leaves.size, max_batch) - 1)
      decide(edit leaves, batch, integral, tolerance)
    }

    if split(edit leaves, worst.leaf, tolerance) {
      open.push(rank_of(leaves, worst.leaf), is_worse)
      open.push(rank_of(leaves, leaves.size - 1), is_worse)
    }
  }
}

// If a leaf has halves, puts the left one in its place and the right one at the end.
fn split(edit leaves: List<Leaf>, index: Size, tolerance: F64) -> Bool {
  require index < leaves.size
  proved require are_apart(leaves)

  claim leaves.size == old leaves.size + Int(result)
  claim are_apart(leaves)
  claim every low: F64 {
    every high: F64 {
      if are_within(old leaves, low, high) { are_within(leaves, low, high) }
    }
  }

  :split(halves) = leaves[index].fate else return false
  (left, right) = (Leaf.of(halves.left, tolerance), Leaf.of(halves.right, tolerance))
  leaves[index] = left
  leaves.push(right)
  true
}

fn Leaf.of(trial: Trial, tolerance: F64) -> Leaf {
  Leaf { trial, fate: if needs_split(trial.error, tolerance) { :undecided } else { :kept } }
}

fn needs_split(error: PieceError, tolerance: F64) -> Bool {
  room = tolerance - error.incurable()
  error.curable > tolerance * aim or error.curable > room > tolerance * least_aim
}

fn rank_of(leaves: [Leaf], leaf: Size) -> Rank {
  require leaf < leaves.size

  Rank { curable_error: leaves[leaf].trial.error.curable, leaf }
}

fn is_worse(a: Rank, b: Rank) -> Bool { a.curable_error > b.curable_error }

// Fits the halves of these leaves ahead of their turns, since many fits at once are much cheaper.
fn decide(edit leaves: [Leaf], ranks: [Rank], integral: Integral, tolerance: F64) {
  proved require every rank in ranks { rank.leaf < leaves.size }

  claim every i, leaf in leaves { identical(leaf.trial, (old leaves)[i].trial) }

  var parents = List<Size>(), halves = List<Span>()
  for rank in ranks {
    invariant halves.size == 2 * parents.size
    invariant every i, parent in parents {
      parent < leaves.size
        and (old leaves)[parent].trial.span.is_made_of(halves[2 * i], halves[2 * i + 1])
    }

    edit leaf = leaves[rank.leaf]
    if leaf.fate is not :undecided { continue }
    leaf.fate = :kept
    if leaf.trial.span.halves(Mark.of(integral, leaf.trial.median)) is some((left, right)) {
      parents.push(rank.leaf)
      halves.extend([left, right])
    }
  }

  trials = fit_spans(integral, halves, tolerance)
  for i, parent in parents {
    leaves[parent].fate = :split(Box.of(Halves { left: trials[2 * i], right: trials[2 * i + 1] }))
  }
}

fn fit_spans(integral: Integral, spans: [Span], tolerance: F64) -> List<Trial> {
  claim result.size == spans.size and every i, span in spans { identical(result[i].span, span) }

  surveys = surveys_of(spans, integral, tolerance)
  pieces = List.filled_by(spans.size, i => shape_piece(spans[i], surveys[i]))
  errors = errors_of(pieces, spans, integral, tolerance)
  List.filled_by(spans.size, i => {
    error = errors[i]
    piece = Piece { ..pieces[i], own_error: error.total, error: error.total }
    Trial { span: spans[i], median: surveys[i].at(:median), piece, error }
  })
}

proof fn starts_rise(a: Trial, b: Trial) {
  require a.span.is_before(b.span)

  claim a.piece.start <= b.piece.start

  prove a.span.from.share * ticks <= b.span.from.share * ticks
}
