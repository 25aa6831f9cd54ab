// A row of pieces that make one rising curve, with an index that finds a piece in constant time.

import ./piece { Piece, piece_rises, ticks }

// With this many, most slots lie within one piece, so a search seldom takes a step.
const slots_per_piece = 16

pub type Inverse {
  pub readonly pieces: List<Piece>,
  pub readonly low: F64,
  pub readonly high: F64,
  // For each equal slot of uniform numbers, the piece that serves its first one.
  guide: List<Size>,
}
  where guide.size > 0
    and (every index in guide { index < pieces.size })
    and low <= high
    and (every piece in pieces { low <= piece.high and piece.low <= high })
    and every i in 1..pieces.size {
      pieces[i - 1].start <= pieces[i].start and pieces[i - 1].high <= pieces[i].low
    }

pub fn Inverse.new(take pieces: List<Piece>, low: F64, high: F64) -> Inverse {
  require pieces.size > 0

  slots = pieces.size * slots_per_piece
  guide = List.filled_by(
    slots,
    slot => Size(
      pieces[1..].partition_point(piece => piece.start <= F64(slot) / F64(slots) * ticks)
    ),
  )
  Inverse { pieces, low, high, guide }
}

pub fn Inverse.at(self, tick: F64) -> F64 {
  claim result.is_finite() and @low <= result <= @high

  @pieces[@piece_for(tick)].within(tick, @low, @high)
}

// Returns the index of the last piece that starts at or before the tick, or else of the first.
fn Inverse.piece_for(self, tick: F64) -> Int {
  claim 0 <= result < @pieces.size
  claim result == 0 or not tick < @pieces[result].start
  claim result == @pieces.size - 1 or not @pieces[result + 1].start <= tick

  var index: Int = @guide[(tick / ticks * F64(@guide.size)).to_int_clamped(0, @guide.size - 1)]

  // Rounding can put a tick in the slot after its own.
  while tick < @pieces[index].start and index > 0 { index -= 1 }
  while index + 1 < @pieces.size and @pieces[index + 1].start <= tick { index += 1 }
  index
}

pub proof fn inverse_rises(inverse: Inverse, a: F64, b: F64) {
  require a <= b

  claim inverse.at(a) <= inverse.at(b)

  (i, j) = (inverse.piece_for(a), inverse.piece_for(b))
  if i == j {
    piece_rises(inverse.pieces[i], a, b)
  } else {
    in_order(inverse, min(i, j), max(i, j))
  }
}

proof fn in_order(inverse: Inverse, i: Int, j: Int) {
  require 0 <= i < j < inverse.pieces.size

  claim inverse.pieces[i].start <= inverse.pieces[j].start
  claim inverse.pieces[i].high <= inverse.pieces[j].low

  if i < j - 1 { in_order(inverse, i, j - 1) }
}
