// Turns a density function into a table that draws from it.
//
//     bell = samplers.fit(x => (-x * x / 2.0).exp(), -F64.infinity(), F64.infinity())
//     for miss in bell.misses() { Log.line("{miss}") }
//     x = bell.draw(edit rng)
//
// Every error and tolerance here is in probability. It's the difference between a uniform number
// and the share of the density's mass that's below the draw for that number.

pub module

must only panic explicitly

import random { Rng }
import ./src/conversion { converted, has_moved_pieces, new_ends, overflows }
import ./src/fitting { fit_pieces }
import ./src/integral { Integral }
import ./src/inverse { Inverse, all_in_order, inverse_rises }
import ./src/log_integral { LogIntegral }
import ./src/piece { Piece, ticks, worst_error }
import ./src/refinement { integration_aim }
import ./src/refusal
import ./src/stream
import ./src/truncation { inherits, truncate }
import ./src/uniform { advanced, next_tick }

pub type Refusal = refusal.Refusal
pub type Reading = refusal.Reading
pub type SortedDraws = stream.SortedDraws

// A fitted inverse distribution. It doesn't keep the density, and drawing doesn't change it.
pub type Table {
  inverse: Inverse,
  pub readonly tolerance: F64,
  // The density's integral over the range. It's 0 or infinity where a float can't hold it.
  pub readonly mass: F64,
  // The natural logarithm of that integral.
  pub readonly log_mass: F64,
}
  claim 0.0 < @tolerance < 1.0
  claim @log_mass.is_finite()

// A piece that missed the tolerance: the draws that it gives, and its error.
pub data Miss { low: F64, high: F64, error: F64 }

pub Miss is Shown {
  fn text(self) -> Text {
    "draws from {@low} to {@high} may be off by {@error} in probability"
  }
}

// Fits a table to a density, which needn't integrate to 1. Either end may be infinite.
//
// The breaks are where the density jumps, has a corner, is infinite or has a narrow peak. They may
// be in any order, and those outside the range don't matter. The density is never called at an end,
// at a break or at 0. A gap that would get under a hundredth of the draws can go unseen, unless its
// ends are breaks. Looking for gaps takes up to 300 calls, and as many again after any are found.
//
// `max_splits` limits how often the integration subdivides, at up to 51 calls of the density each.
// It stops by itself where only the density's rounding is left. If either limit, that rounding or
// the spacing of floats puts the tolerance out of reach, a table is still returned, and `misses`
// says where it falls short.
pub fn fit<E>(
  density: fn(F64) -> F64 fails E,
  low: F64,
  high: F64,
  breaks: [F64] = [],
  tolerance: F64 = 1e-10,
  max_pieces: Int = 10_000,
  max_splits: Size = 50_000,
) -> Table fails Refusal | E {
  claim if succeeds { result.low() == low and result.high() == high }
  claim if succeeds {
    1 <= result.piece_count() <= max_pieces and result.tolerance == tolerance
  }

  check_request(low, high, tolerance)
  cuts = cuts_of(low, high, breaks)
  integral = Integral.of(density, cuts, tolerance * integration_aim, max_splits)
  pieces = fit_pieces(integral, cuts, tolerance, max_pieces)
  mass = integral.mass
  Table { inverse: Inverse.new(pieces, low, high), tolerance, mass, log_mass: log_times(0.0, mass) }
}

// Fits a table as `fit` does, but to the natural logarithm of a density, which may be of any
// height. Minus infinity is a density of 0.
//
// If the function rises to one peak and then falls, that peak needs no break. On a level floor,
// it has to cover a ten-thousandth of a finite range. If there are several, list the narrow ones.
pub fn fit_log<E>(
  log_density: fn(F64) -> F64 fails E,
  low: F64,
  high: F64,
  breaks: [F64] = [],
  tolerance: F64 = 1e-10,
  max_pieces: Int = 10_000,
  max_splits: Size = 50_000,
) -> Table fails Refusal | E {
  claim if succeeds { result.low() == low and result.high() == high }
  claim if succeeds {
    1 <= result.piece_count() <= max_pieces and result.tolerance == tolerance
  }

  check_request(low, high, tolerance)
  cuts = cuts_of(low, high, breaks)
  scaled = LogIntegral.of(log_density, cuts, tolerance * integration_aim, max_splits)
  pieces = fit_pieces(scaled.integral, cuts, tolerance, max_pieces)
  log_mass = log_times(scaled.log_scale, scaled.integral.mass)
  Table { inverse: Inverse.new(pieces, low, high), tolerance, mass: log_mass.exp(), log_mass }
}

// Returns a table for the part of this one's range that's between `low` and `high`.
//
// Errors grow as the mass shrinks: a subrange with a hundredth of it has up to about 200 times the
// error. The new table's misses allow for that, and go by this one's tolerance unless you give
// another.
pub fn Table.restrict(self, low: F64, high: F64, tolerance: F64? = none) -> Table fails Refusal {
  claim if succeeds {
    result.low() == max(low, @low()) and result.high() == min(high, @high())
  }

  claim if succeeds { result.piece_count() <= @piece_count() }
  claim if succeeds { result.tolerance == (tolerance else @tolerance) }
  claim if succeeds { result.log_mass <= @log_mass }
  claim terminates

  // No piece in the subrange is lost, and none comes to look more accurate than it did.
  claim if succeeds { inherits(result.inverse, @inverse, low, high) }

  new_tolerance = tolerance else @tolerance
  check_request(low, high, new_tolerance)
  (inverse, share) = truncate(@inverse, low, high) else fail Refusal.subrange_too_rare
  log_mass = log_times(@log_mass, share)

  // A float may hold a part's mass, though it couldn't hold the whole's.
  mass = if @mass.is_finite() { @mass * share } else { log_mass.exp() }
  Table { inverse, tolerance: new_tolerance, mass, log_mass }
}

// Returns a table for `factor * X + offset`, where this one is for X. Its range and its misses are
// in the new units.
//
// Its draws still rise with the uniform number. So if the factor is negative, the draw for u is
// the one that this table gives for 1 - u, converted.
//
// If floats are too far apart in the new units, as they are after a huge offset, draws lose
// accuracy. The new table's misses allow for that.
pub fn Table.convert(self, factor: F64, offset: F64 = 0.0) -> Table fails Refusal {
  spec has_good_factor = factor.is_finite() and factor != 0.0
  claim if not has_good_factor { fails :bad_factor }
  claim if has_good_factor and not offset.is_finite() { fails :bad_offset }
  claim if has_good_factor and offset.is_finite() and fails {
    fails :conversion_overflows
      and any piece in @inverse.pieces { overflows(piece, factor, offset) }
  }

  claim if succeeds {
    (result.low(), result.high()) == new_ends(@low(), @high(), factor, offset)
  }

  claim if succeeds {
    identical(result.mass, @mass) and result.log_mass == @log_mass
  }

  claim if succeeds {
    result.piece_count() == @piece_count() and result.tolerance == @tolerance
  }

  claim if factor == 1.0 and offset == 0.0 { succeeds and identical(result, self) }
  claim terminates

  // No piece is lost or misplaced, and none comes to look more accurate than it did.
  claim if succeeds { has_moved_pieces(result.inverse, @inverse, factor, offset) }

  if factor == 0.0 or not factor.is_finite() { fail Refusal.bad_factor }
  if not offset.is_finite() { fail Refusal.bad_offset }
  if factor == 1.0 and offset == 0.0 { return self }

  inverse = converted(@inverse, factor, offset) else fail Refusal.conversion_overflows
  Table { ..self, inverse }
}

fn check_request(low: F64, high: F64, tolerance: F64) {
  if not low < high { fail Refusal.bad_range }
  if not 0.0 < tolerance < 1.0 { fail Refusal.bad_tolerance }
}

// Returns the range's ends and the breaks between them, in rising order.
fn cuts_of(low: F64, high: F64, breaks: [F64]) -> List<F64> {
  claim if fails { fails :bad_break }
  claim if succeeds and low < high {
    result.size > 0 and result[0] == low and result[result.size - 1] == high
  }

  if breaks.any(at => at.is_nan()) { fail Refusal.bad_break }

  var cuts = [low] + breaks.filter(at => low < at < high).sorted_by(at => at) + [high]
  cuts.dedup()
  cuts
}

// Returns the logarithm of exp(log) * factor, for a factor that's positive and finite.
fn log_times(log: F64, factor: F64) -> F64 {
  claim result.is_finite()
  claim if factor <= 1.0 { result <= log }

  // The prover can't follow `ln`, so these are checked. It adds at most 745, which can't overflow.
  sum = log + factor.ln()
  if not (sum.is_finite() and (factor > 1.0 or sum <= log)) {
    panic("a log mass is finite, and a share of it is no greater")
  }

  sum
}

// The draw for a uniform number that's counted in ticks, of which 2^53 make 1. Each way of drawing
// claims which tick it gives the draw for.
pub spec fn Table.draw_at(self, tick: F64) -> F64 { @inverse.search(tick) }

pub proof fn draw_rises(fitted: Table, a: F64, b: F64) {
  require a <= b

  claim fitted.draw_at(a) <= fitted.draw_at(b)

  inverse_rises(fitted.inverse, a, b)
}

// Turns a uniform number into a draw. A larger number never gives a smaller draw.
pub inline fn Table.quantile(self, u: F64) -> F64 {
  require 0.0 <= u <= 1.0

  claim @is_in_range(result)
  claim result == @draw_at(u * ticks)
  claim never panics

  @inverse.at(u)
}

pub proof fn quantile_rises(fitted: Table, a: F64, b: F64) {
  require 0.0 <= a <= b <= 1.0

  claim fitted.quantile(a) <= fitted.quantile(b)

  draw_rises(fitted, a * ticks, b * ticks)
}

pub inline fn Table.draw(self, edit rng: Rng) -> F64 {
  claim @is_in_range(result)
  claim result == @draw_at(next_tick(old rng))
  claim identical(rng, advanced(old rng))
  claim never panics

  @inverse.for_bits(rng.next())
}

// Returns an antithetic pair: the draws for u and for 1 - u. When one is low the other is high, so
// their average varies less than that of two separate draws.
pub inline fn Table.draw_pair(self, edit rng: Rng) -> (F64, F64) {
  spec tick = next_tick(old rng)
  claim @is_in_range(result.0) and @is_in_range(result.1)
  claim result.0 == @draw_at(tick) and result.1 == @draw_at(ticks - tick)
  claim identical(rng, advanced(old rng))
  claim never panics

  bits = rng.next()
  (@inverse.for_bits(bits), @inverse.opposite(bits))
}

// Returns a draw from each table for the same u, to compare two models under the same luck.
pub inline fn Table.draw_with(self, other: Table, edit rng: Rng) -> (F64, F64) {
  spec tick = next_tick(old rng)
  claim @is_in_range(result.0) and other.is_in_range(result.1)
  claim result.0 == @draw_at(tick) and result.1 == other.draw_at(tick)
  claim identical(rng, advanced(old rng))
  claim never panics

  bits = rng.next()
  (@inverse.for_bits(bits), other.inverse.for_bits(bits))
}

// Streams a sample of `count` independent draws from least to greatest, in constant memory. The
// stream seeds a generator of its own from `rng`.
pub fn Table.sorted_draws(self, count: Size, edit rng: Rng) -> SortedDraws {
  stream.start(@inverse, count, edit rng)
}

// The ends of the range that every draw is in.
pub fn Table.low(self) -> F64 { @inverse.low }
pub fn Table.high(self) -> F64 { @inverse.high }

pub spec fn Table.is_in_range(self, x: F64) -> Bool { x.is_finite() and @low() <= x <= @high() }

pub fn Table.piece_count(self) -> Int { @inverse.pieces.size }

// Returns the largest error of any piece.
pub fn Table.error(self) -> F64 { worst_error(@inverse.pieces) }

// Lists the pieces that missed the tolerance, from left to right.
pub fn Table.misses(self) -> List<Miss> {
  // There's one miss for each piece that's over the tolerance, with its range and its error.
  spec missed = @inverse.pieces.filter(piece => not piece.error <= @tolerance)
  claim result.size == missed.size
  claim every i, miss in result {
    miss.low == max(missed[i].low, @low())
      and miss.high == min(missed[i].high, @high())
      and identical(miss.error, missed[i].error)
  }

  claim every piece in @inverse.pieces {
    piece.error <= @tolerance or any miss in result {
      miss.low == max(piece.low, @low()) and miss.high == min(piece.high, @high())
    }
  }

  // No warning is needless, outside the range, or about a stretch that another one covers.
  claim every miss in result { not miss.error <= @tolerance }
  claim every miss in result { @low() <= miss.low <= miss.high <= @high() }
  claim every i in 1..result.size { result[i - 1].high <= result[i].low }

  claim result.is_empty() == (@error() <= @tolerance)

  proof all_in_order(@inverse)
  @inverse.pieces.filter(piece => not piece.error <= @tolerance).map(piece => @miss_of(piece))
}

fn Table.miss_of(self, piece: Piece) -> Miss {
  Miss { low: max(piece.low, @low()), high: min(piece.high, @high()), error: piece.error }
}

// A draw that no miss covers comes from a piece that met the tolerance.
pub proof fn bad_draw_is_listed(fitted: Table, u: F64) {
  require 0.0 <= u <= 1.0

  claim fitted.inverse.piece_at(u).error <= fitted.tolerance
    or any miss in fitted.misses() { miss.low <= fitted.quantile(u) <= miss.high }
}
