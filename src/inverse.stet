// A row of pieces that make one rising curve, with an index that finds a piece in constant time.
//
// The ticks are divided into equal slots, and each slot has a shortcut to the piece at its middle.
// About 99 ticks in 100 are well inside that piece, where a draw needs no search and no clamping.

import cpu/simd512
import ./piece { Piece, batch_size, inner_agrees, piece_rises, ticks }

// The count of slots is rounded up to a power of two. Pieces are split at their medians, so most of
// them then begin where a slot does.
const slots_per_piece = 8
const min_slots = 512
const max_slots = slots_per_piece << 16

// A slot holds this if its ticks have to be searched for. A table with more pieces than this has no
// shortcuts at all.
const no_shortcut = u16.max_value()

// Only the first slot and the last have ticks that are closer than this to an end.
const edge = ticks / F64(2 * max_slots)

const pieces_per_guide = 4

pub type Inverse {
  pub readonly pieces: List<Piece>,
  pub readonly low: F64,
  pub readonly high: F64,
  // How far the share at an end can be off, if a restriction made that end.
  pub readonly cut_error: F64,
  shortcuts: List<u16>,
  // Where a search begins, for each equal run of ticks.
  guide: List<Size>,
} where guide.size > 0 and every index in guide { index < pieces.size }
  claim is_row(@pieces, @low, @high)
  claim every index in @shortcuts {
    index >= @pieces.size or @pieces[index].is_regular(end_of(@pieces, index))
  }
  claim if @shortcuts.size > 0 {
    @shortcuts[0] >= @pieces.size
      and @shortcuts[@shortcuts.size - 1] >= @pieces.size
      and cuts_only_edges(@pieces, @low, @high)
      and @shortcuts.size <= max_slots
  }

// Whether these pieces make one rising curve, with each of them in reach of the range.
pub spec fn is_row(pieces: [Piece], low: F64, high: F64) -> Bool {
  pieces.size > 0
    and low <= high
    and (every piece in pieces { low <= piece.high and piece.low <= high })
    and every i in 1..pieces.size {
      pieces[i - 1].start <= pieces[i].start and pieces[i - 1].high <= pieces[i].low
    }
}

pub fn Inverse.new(take pieces: List<Piece>, low: F64, high: F64, cut_error: F64 = 0.0) -> Inverse {
  proved require is_row(pieces, low, high)

  claim identical((result.pieces, result.low, result.high), (old pieces, low, high))

  (shortcuts, guide) = (shortcuts_to(pieces, low, high), guide_to(pieces))
  Inverse { pieces, low, high, cut_error, shortcuts, guide }
}

fn shortcuts_to(pieces: [Piece], low: F64, high: F64) -> List<u16> {
  require pieces.size > 0

  if pieces.size > no_shortcut { return [] }
  slots = max(1 << (pieces.size * slots_per_piece - 1).bit_width(), min_slots)
  if not cuts_only_edges(pieces, low, high) { return [] }

  // The first slot and the last get no shortcut, since the range may cut their pieces short.
  var shortcuts = List.filled(slots, no_shortcut), from = 1
  for index, piece in pieces {
    end = end_of(pieces, index)
    to = (end / ticks * F64(slots) + 0.5).to_int_clamped(from, slots - 1)
    if from < to and piece.is_regular(end) { shortcuts[from..to].fill(u16(index)) }
    from = to
  }

  shortcuts
}

// Whether the range leaves every draw alone, apart from those at the edges.
fn cuts_only_edges(pieces: [Piece], low: F64, high: F64) -> Bool {
  pieces.size > 0 and low <= pieces[0].at(edge) and pieces[pieces.size - 1].at(ticks - edge) <= high
}

// Returns the first tick that's past a piece.
fn end_of(pieces: [Piece], index: Size) -> F64 { pieces.get(index + 1)?.start else F64.infinity() }

fn guide_to(pieces: [Piece]) -> List<Size> {
  require pieces.size > 0

  claim result.size > 0 and every index in result { index < pieces.size }

  runs = pieces.size.ceil_div(pieces_per_guide)
  var index: Size = 0
  List.filled_by(runs, run => {
    middle = (F64(run) + 0.5) * (ticks / F64(runs))
    while index + 1 < pieces.size and pieces[index + 1].start <= middle { index += 1 }
    index
  })
}

pub spec fn Inverse.is_in_range(self, x: F64) -> Bool { x.is_finite() and @low <= x <= @high }

// The piece that gives the draw for a uniform number.
pub spec fn Inverse.piece_at(self, u: F64) -> Piece { @pieces[@piece_for(u * ticks)] }

// Returns the draw for a uniform number.
pub inline fn Inverse.at(self, u: F64) -> F64 {
  claim result == @search(u * ticks)

  proof inner_slot_is_off_edges(u, @shortcuts.size)
  @in_slot((u * F64(@shortcuts.size)).to_int_clamped(), u * ticks)
}

// Returns the draw for the number that `Rng.float` would make of these random bits.
pub inline fn Inverse.for_bits(self, bits: u64) -> F64 {
  claim result == @search(F64(Int(bits >> 11)))

  @in_slot(@slot_of(bits), F64(Int(bits >> 11)))
}

// Returns the draw for 1 minus that number.
pub inline fn Inverse.opposite(self, bits: u64) -> F64 {
  claim result == @search(ticks - F64(Int(bits >> 11)))

  @in_slot(@shortcuts.size - 1 - @slot_of(bits), ticks - F64(Int(bits >> 11)))
}

// Replaces each uniform number by its draw. It's quickest if one piece serves them all.
pub simd fn Inverse.turn_into_draws(self, edit numbers: [F64]) {
  require 0 < numbers.size <= batch_size

  claim every x in numbers { @is_in_range(x) }
  claim every i in 0..numbers.size { numbers[i] == @search((old numbers)[i] * ticks) }

  simd512.enable()
  index = @piece_for(numbers[0] * ticks)
  (piece, end) = (@pieces[index], end_of(@pieces, index))
  var strays = 0
  for i, u in numbers {
    invariant strays > 0 or every k in 0..i { piece.start <= numbers[k] * ticks < end }

    strays += Int(not ((piece.start <= u * ticks) & (u * ticks < end)))
  }

  if strays == 0 {
    prove every u in numbers { @piece_for(u * ticks) == index } by {
      serves(self, index, u * ticks)
    }

    piece.turn_into_draws(edit numbers, @low, @high)
  } else {
    for edit number in numbers { number = @at(number) }
  }
}

inline fn Inverse.slot_of(self, bits: u64) -> Int {
  claim if 0 < result < @shortcuts.size - 1 { 1 << 33 <= Int(bits >> 11) <= (1 << 53) - (1 << 33) }

  Int(bits.mul_high(u64(@shortcuts.size)))
}

inline fn Inverse.in_slot(self, slot: Int, tick: F64) -> F64 {
  claim if not 0 < slot < @shortcuts.size - 1 or edge <= tick <= ticks - edge {
    result == @search(tick)
  }

  if @shortcuts.get(slot) is some(index)
      and @pieces.get(index) is some(piece)
      and piece.inner_at(tick) is some(x) {
    proof shortcut_agrees(self, index, tick)
    return x
  }

  @search(tick)
}

// Returns the draw for a tick without a shortcut.
pub fn Inverse.search(self, tick: F64) -> F64 {
  claim @is_in_range(result)

  @pieces[@piece_for(tick)].within(tick, @low, @high)
}

// Returns the index of the last piece that starts at or before the tick, or else of the first.
fn Inverse.piece_for(self, tick: F64) -> Int {
  claim 0 <= result < @pieces.size
  claim result == 0 or not tick < @pieces[result].start
  claim result == @pieces.size - 1 or not @pieces[result + 1].start <= tick

  var index: Int = @guide[(tick / ticks * F64(@guide.size)).to_int_clamped(0, @guide.size - 1)]
  while tick < @pieces[index].start and index > 0 { index -= 1 }
  while index + 1 < @pieces.size and @pieces[index + 1].start <= tick { index += 1 }
  index
}

pub proof fn inverse_rises(inverse: Inverse, a: F64, b: F64) {
  require a <= b

  claim inverse.search(a) <= inverse.search(b)

  (i, j) = (inverse.piece_for(a), inverse.piece_for(b))
  if i == j {
    piece_rises(inverse.pieces[i], a, b)
  } else {
    in_order(inverse, min(i, j), max(i, j))
  }
}

proof fn shortcut_agrees(inverse: Inverse, index: Int, tick: F64) {
  require 0 <= index < inverse.pieces.size
  require inverse.pieces[index].is_regular(end_of(inverse.pieces, index))
  require inverse.pieces[index].inner_at(tick) is not none
  require cuts_only_edges(inverse.pieces, inverse.low, inverse.high)

  claim if edge <= tick <= ticks - edge {
    inverse.pieces[index].inner_at(tick) == inverse.search(tick)
  }

  (piece, last) = (inverse.pieces[index], inverse.pieces.size - 1)
  inner_agrees(piece, tick, end_of(inverse.pieces, index))
  serves(inverse, index, tick)
  if edge <= tick <= ticks - edge {
    piece_rises(piece, edge, tick)
    piece_rises(piece, tick, ticks - edge)
    x = piece.place_at(piece.step_at(tick))
    prove if index > 0 { inverse.low <= inverse.pieces[index - 1].high <= piece.low }
    prove if index < last { piece.high <= inverse.pieces[index + 1].low <= inverse.high }
    prove piece.at(edge) <= x
    prove x <= piece.at(ticks - edge)
    prove inverse.low <= x <= inverse.high
    prove piece.within(tick, inverse.low, inverse.high) == x
  }
}

// A search finds the piece whose run of ticks has this one.
proof fn serves(inverse: Inverse, index: Int, tick: F64) {
  require 0 <= index < inverse.pieces.size
  require inverse.pieces[index].start <= tick < end_of(inverse.pieces, index)

  claim inverse.piece_for(tick) == index

  // An earlier piece ends by this one's start, and a later one starts at or after its end.
  found = inverse.piece_for(tick)
  if found + 1 < index { in_order(inverse, found + 1, index) }
  if index + 1 < found { in_order(inverse, index + 1, found) }
}

proof fn inner_slot_is_off_edges(u: F64, slots: Int) {
  require 0 <= slots <= max_slots

  spec is_inner = 0 < (u * F64(slots)).to_int_clamped() < slots - 1
  claim if is_inner { edge <= u * ticks <= ticks - edge }
}

pub proof fn all_in_order(inverse: Inverse) {
  claim every j in 0..inverse.pieces.size {
    every i in 0..j { inverse.pieces[i].high <= inverse.pieces[j].low }
  }
}

proof fn in_order(inverse: Inverse, i: Int, j: Int) {
  require 0 <= i < j < inverse.pieces.size

  claim inverse.pieces[i].start <= inverse.pieces[j].start
  claim inverse.pieces[i].high <= inverse.pieces[j].low

  if i < j - 1 { in_order(inverse, i, j - 1) }
}
