// One piece of an inverse table, which turns a run of uniform numbers into draws.

import ./curve { Curve, Step, height_rises, steps, unit }

// Inside a table, a uniform number is counted in ticks, and this many make 1. That's the unit in
// which a generator makes them. Scaling by a power of two changes no rounding.
pub const ticks = F64(1 << 53)

// A step that's at least this far from both ends is an inner one. That's all but one in two
// million.
const margin = 1 << 30

// The most draws that are made side by side.
pub const batch_size = 64

pub data Piece {
  // The first tick that it serves, and how many of the curve's steps each tick takes.
  start: F64,
  rate: F64,
  curve: Curve,
  // The curve's ends. A restricted table may use only a part of what's between them.
  low: F64,
  high: F64,
  // The width for each unit of the curve's height.
  grain: F64,
  // Its error in probability: the integral's, plus either its misfit at its test points or its
  // excess of draws in a gap. Restricting magnifies that, and it and converting add their rounding.
  own_error: F64,
  // That, and what the cuts of any restrictions add to it.
  error: F64,
} where is_sound(start, rate, low, high, grain)

// Whether a piece can be made of these numbers.
pub fn is_sound(start: F64, rate: F64, low: F64, high: F64, grain: F64) -> Bool {
  start.is_finite()
    and 0.0 < rate <= F64.max_value()
    and low.is_finite()
    and high.is_finite()
    and low <= high
    and 0.0 <= high - low <= F64.max_value()
    and 0.0 <= grain <= F64.max_value()
}

// How many ticks its whole curve takes.
pub fn Piece.run(self) -> F64 { F64(steps) / @rate }

pub fn Piece.at(self, tick: F64) -> F64 { @within(tick, @low, @high) }

// Returns the draw for a tick, in a table that has this range.
pub fn Piece.within(self, tick: F64, low: F64, high: F64) -> F64 {
  claim if max(@low, low) <= min(@high, high) { max(@low, low) <= result <= min(@high, high) }

  // Rounding could otherwise carry the curve's end just past the start of the next piece.
  @place_at(@step_at(tick)).clamp(max(@low, low), min(@high, high))
}

// Replaces each uniform number by what `within` gives for it, in loops that can be vectorized.
pub inline fn Piece.turn_into_draws(self, edit numbers: [F64], low: F64, high: F64) {
  require numbers.size <= batch_size

  claim every i in 0..numbers.size {
    identical(numbers[i], @within((old numbers)[i] * ticks, low, high))
  }

  var inputs: [Step; batch_size] = [0; batch_size], heights = [0; batch_size]
  for i, u in numbers { inputs[i] = @step_at(u * ticks) }
  @curve.find_heights(inputs[..numbers.size], edit heights[..numbers.size])
  (least, most) = (max(@low, low), min(@high, high))
  for i in 0..numbers.size {
    numbers[i] = (@low + @distance_for(heights[i])).clamp(least, most)
  }
}

// The piece is level before its first step and after its last.
pub fn Piece.step_at(self, tick: F64) -> Step {
  ((tick - @start) * @rate).to_int_clamped(0, steps - 1)
}

pub fn Piece.place_at(self, step: Step) -> F64 {
  claim not result.is_nan()

  @low + @distance_for(@curve.height(step))
}

fn Piece.distance_for(self, height: Int) -> F64 {
  proved require -4 * unit <= height <= 4 * unit

  claim not result.is_nan()

  proof product_rises(@grain, F64(height), F64(height))
  if @has_exact_grain() { @grain * F64(height) } else { (@high - @low) * (F64(height) / F64(unit)) }
}

// A piece that's narrower than about 1e-290 gets no grain, since one that has underflowed is both
// inexact and slow to multiply by.
pub fn grain_of(width: F64) -> F64 {
  if width >= F64.smallest_normal() * F64(unit) { width / F64(unit) } else { 0.0 }
}

fn Piece.has_exact_grain(self) -> Bool { @grain * F64(unit) == @high - @low }

// Returns the draw for a tick that's at an inner step, with no clamping.
pub inline fn Piece.inner_at(self, tick: F64) -> F64? {
  step = try ((tick - @start) * @rate).to_int(margin, steps - margin - 1)
  @low + @grain * F64(@curve.height(step))
}

// Whether `inner_at` answers only for ticks before `end`, and gives what `at` does. That's so
// unless the piece is only a few floats wide, or has no grain.
pub fn Piece.is_regular(self, end: F64) -> Bool {
  @step_at(end) >= steps - margin
    and @has_exact_grain()
    and @low <= @place_at(margin)
    and @place_at(steps - margin) <= @high
}

pub proof fn inner_agrees(piece: Piece, tick: F64, end: F64) {
  require piece.is_regular(end), piece.inner_at(tick) is not none

  spec step = piece.step_at(tick)
  claim piece.start <= tick < end
  claim piece.inner_at(tick) == piece.place_at(step)
  claim piece.low <= piece.place_at(step) <= piece.high

  prove margin <= step < steps - margin
  prove piece.step_at(piece.start) == 0
  if tick < piece.start { step_rises(piece, tick, piece.start) }
  if end <= tick { step_rises(piece, end, tick) }
  place_rises(piece, margin, step)
  place_rises(piece, step, steps - margin)
}

pub proof fn place_rises(piece: Piece, s: Step, t: Step) {
  require s <= t

  claim piece.place_at(s) <= piece.place_at(t)

  height_rises(piece.curve, s, t)
  (a, b) = (piece.curve.height(s), piece.curve.height(t))
  prove F64(a) <= F64(b)
  prove F64(a) / F64(unit) <= F64(b) / F64(unit)
  product_rises(piece.grain, F64(a), F64(b))
  product_rises(piece.high - piece.low, F64(a) / F64(unit), F64(b) / F64(unit))
  prove piece.distance_for(a) <= piece.distance_for(b)
  prove piece.low + piece.distance_for(a) <= piece.low + piece.distance_for(b)
}

proof fn product_rises(factor: F64, a: F64, b: F64) {
  require 0.0 <= factor <= F64.max_value(), a.is_finite(), b.is_finite(), a <= b

  claim factor * a <= factor * b
}

proof fn step_rises(piece: Piece, a: F64, b: F64) {
  require a <= b

  claim piece.step_at(a) <= piece.step_at(b)

  prove (a - piece.start) * piece.rate <= (b - piece.start) * piece.rate
}

pub proof fn piece_rises(piece: Piece, a: F64, b: F64) {
  require a <= b

  claim piece.place_at(piece.step_at(a)) <= piece.place_at(piece.step_at(b))

  step_rises(piece, a, b)
  place_rises(piece, piece.step_at(a), piece.step_at(b))
}

pub fn worst_error(pieces: [Piece]) -> F64 {
  claim result.is_nan() or (result >= 0.0 and every piece in pieces { piece.error <= result })
  claim result == 0.0 or any piece in pieces { identical(piece.error, result) }

  var worst = 0.0
  for piece in pieces { worst = max(worst, piece.error) }
  worst
}
