// A plain model of today's `fit`, `restrict` and ways of drawing. It covers neither `fit_log` nor
// `convert`. This file stands for samplers.stet, and the others in its folder for those in src/.
//
// It follows the same rules as the package, without the batches, vectors and shortcuts, and
// tests/same_answers.tests compares the two. So a change of rule has to be made in both. Keep their
// code apart, or one slip would change both. They share only src/refusal.stet.

import random { Rng }
import ./fitting { fit_pieces }
import ./integral { Integral }
import ./inverse { Inverse }
import ./piece { Piece, worst_error }
import /src/refusal
import ./stream
import ./truncation { truncate }

const integration_aim = 0.05

pub type Refusal = refusal.Refusal
pub type SortedDraws = stream.SortedDraws

pub type Table {
  inverse: Inverse,
  pub readonly tolerance: F64,
  pub readonly mass: F64,
  pub readonly log_mass: F64,
}

pub data Miss { low: F64, high: F64, error: F64 }

pub fn fit<E>(
  density: fn(F64) -> F64 fails E,
  low: F64,
  high: F64,
  breaks: [F64] = [],
  tolerance: F64 = 1e-10,
  max_pieces: Int = 10_000,
  max_splits: Size = 50_000,
) -> Table fails Refusal | E {
  check_request(low, high, tolerance)
  if breaks.any(at => at.is_nan()) { fail Refusal.bad_break }

  var cuts = [low] + breaks.filter(at => low < at < high).sorted_by(at => at) + [high]
  cuts.dedup()
  integral = Integral.of(density, cuts, tolerance * integration_aim, max_splits)
  pieces = fit_pieces(integral, cuts, tolerance, max_pieces)
  Table {
    inverse: Inverse.new(pieces, low, high),
    tolerance,
    mass: integral.mass,
    log_mass: integral.mass.ln(),
  }
}

pub fn Table.restrict(self, low: F64, high: F64, tolerance: F64? = none) -> Table fails Refusal {
  new_tolerance = tolerance else @tolerance
  check_request(low, high, new_tolerance)
  (inverse, share) = truncate(@inverse, low, high) else fail Refusal.subrange_too_rare
  Table { inverse, tolerance: new_tolerance, mass: @mass * share, log_mass: @log_mass + share.ln() }
}

fn check_request(low: F64, high: F64, tolerance: F64) {
  if not low < high { fail Refusal.bad_range }
  if not 0.0 < tolerance < 1.0 { fail Refusal.bad_tolerance }
}

pub fn Table.quantile(self, u: F64) -> F64 {
  require 0.0 <= u <= 1.0

  @inverse.at(u)
}

pub fn Table.draw(self, edit rng: Rng) -> F64 { @inverse.at(rng.float()) }

pub fn Table.draw_pair(self, edit rng: Rng) -> (F64, F64) {
  u = rng.float()
  (@inverse.at(u), @inverse.at(1.0 - u))
}

pub fn Table.draw_with(self, other: Table, edit rng: Rng) -> (F64, F64) {
  u = rng.float()
  (@inverse.at(u), other.inverse.at(u))
}

pub fn Table.sorted_draws(self, count: Size, edit rng: Rng) -> SortedDraws {
  stream.start(@inverse, count, edit rng)
}

pub fn Table.low(self) -> F64 { @inverse.low }
pub fn Table.high(self) -> F64 { @inverse.high }

pub fn Table.piece_count(self) -> Int { @inverse.pieces.size }

pub fn Table.error(self) -> F64 { worst_error(@inverse.pieces) }

pub fn Table.misses(self) -> List<Miss> {
  @inverse.pieces.filter(piece => not piece.error <= @tolerance).map(miss_of)
}

fn miss_of(piece: Piece) -> Miss {
  Miss { low: piece.low, high: piece.high, error: piece.error }
}

// The uniform numbers at which the pieces start.
pub fn Table.joins(self) -> List<F64> { @inverse.pieces.map(piece => piece.start) }
