// Runs the package at sizes that are too large for an ordinary test.

import random
import samplers { Table, fit, fit_log }

const infinity = F64.infinity()

fn bell(x: F64) -> F64 { (-x * x / 2.0).exp() }
fn bell_cdf(x: F64) -> F64 { (-x / 2.0.sqrt()).erfc() / 2.0 }

fn check_many_breaks() {
  bars =
    fit(x => 1.0 + x.floor().floor_mod(4.0), 0.0, 10_000.0, List.filled_by(10_000, i => F64(i)))
  if bars.piece_count() != 10_000 or not bars.misses().is_empty() { panic("a bar isn't one piece") }
  if not bars.quantile(0.5).is_near(5000.0, 1e-6) { panic("the bars have the wrong median") }
}

// Each stretch between two breaks has a narrow peak of its own to climb.
fn check_many_log_peaks() {
  edges = List.filled_by(5000, i => F64(i))
  teeth = fit_log(x => -1e5 * (x.floor_mod(1.0) - 0.3).abs() - 5000.0, 0.0, 5000.0, edges, 1e-3)
  if not teeth.misses().is_empty() { panic("a tooth was missed") }
  if not teeth.log_mass.is_near(0.1.ln() - 5000.0, 1e-5) { panic("a tooth's mass was lost") }
}

// Each of these is rough with rounding, which would take minutes to chase.
fn check_long_sums() {
  places = List.filled_by(30_000, i => 5e6 + 5.0 * F64(i).sin())
  estimate = fit(x => places.sum(y => bell((x - y) / 2.0)), 5e6 - 30.0, 5e6 + 30.0)
  readings = List.filled_by(50_000, i => 3.0 + F64(i).sin())
  posterior = fit_log(x => readings.sum(y => -(y - x) * (y - x) / 2.0), 0.0, 10.0)
  if estimate.misses().size + posterior.misses().size > 0 { panic("a long sum has misses") }
}

fn check_many_pieces() {
  hopeless = fit(bell, -infinity, infinity, tolerance: 1e-20, max_pieces: 50_000)
  if hopeless.piece_count() != 50_000 { panic("the piece limit wasn't what stopped it") }
  if hopeless.misses().size != 50_000 { panic("a miss wasn't listed") }
}

// A table of more than 65,535 pieces has no shortcuts, and finds each piece by a search.
fn check_draws_from_huge_tables() {
  for max_pieces in [65_535, 65_536] {
    huge = fit(bell, -infinity, infinity, tolerance: 1e-20, max_pieces: max_pieces)
    if huge.piece_count() != max_pieces { panic("the table is smaller than was meant") }
    var rng = random.new(2), twin = random.new(2)
    for _ in 0..1_000_000 {
      (u, x) = (twin.float(), huge.draw(edit rng))
      if x != huge.quantile(u) or not bell_cdf(x).is_near(u, 1e-13) { panic("a draw is off") }
    }
  }
}

fn check_huge_conversions() {
  huge = fit(bell, -infinity, infinity, tolerance: 1e-20, max_pieces: 200_000)
  scores = huge.convert(-15.0, 100.0)
  var rng = random.new(3), twin = random.new(3)
  for _ in 0..1_000_000 {
    z = (scores.draw(edit rng) - 100.0) / 15.0
    if not bell_cdf(z).is_near(twin.float(), 1e-13) { panic("a converted draw is off") }
  }

  // Every piece lands on the same float, so each one's error depends on all the others.
  point = huge.convert(1.0, 1e30)
  if point.misses().count(miss => miss.error > 0.99) != 200_000 { panic("a miss is understated") }
}

fn check_long_stream(normal: Table) {
  count = 10_000_000
  var rng = random.new(1), rank = 0, previous = -infinity
  for x in normal.sorted_draws(count, edit rng) {
    if x < previous { panic("the stream fell") }
    if not bell_cdf(x).is_near(F64(rank) / F64(count), 1.95 / F64(count).sqrt()) {
      panic("the stream drifted from its distribution")
    }

    previous = x
    rank += 1
  }

  if rank != count { panic("the stream has the wrong size") }
}

fn main() {
  check_many_breaks()
  check_many_log_peaks()
  check_long_sums()
  check_many_pieces()
  check_draws_from_huge_tables()
  check_huge_conversions()
  check_long_stream(fit(bell, -infinity, infinity))
}
