// The density's integral over one short interval.
//
// A cell reads the density at Chebyshev points, and keeps the integral of the polynomial through
// them. So it can tell the mass below any place inside it without calling the density again. Its
// ends are among the points, or a jump just inside one would go unseen.

import math { pi }
import ./refusal { Reading, Refusal }

const degree = 16
const point_count = degree + 1
pub const term_count = point_count + 1

// Row k has the Chebyshev polynomial of degree k at each point. So row 1 has the points themselves,
// which fall from 1 to -1.
const chebyshev = chebyshev_table()

// Slivers begin at these parts of a cell's width, which no regular grid lines up with.
const sliver_starts = [0.2137, 0.4891, 0.7573]

// A sliver is this part of its cell, but is at least a few floats wide. Detail that's rough even
// there would take tens of thousands of splits, in that one cell.
const sliver_part = 1e-4
const sliver_floats = 8.0

// A sliver that's this many times rougher than another has probably met a real jump.
const sliver_spread = 30.0

// Probes leave about this share of the whole mass between any two readings. A gap of a hundredth
// has to be found, so this leaves room for a density that's far from level between two points.
const unread_share = 1.0 / 300.0

type Series = [F64; point_count]

pub type Cell {
  pub readonly low: F64,
  pub readonly high: F64,
  pub readonly mass: F64,
  // An estimate of how far `mass` and `mass_below` can be off.
  pub readonly error: F64,
  // The place whose reading agreed least with the others. A flat cell has no readings.
  odd_point: F64?,
  // Whether the density is 0 at each point.
  is_empty: [Bool; point_count] = [false; point_count],
  // The Chebyshev coefficients of the integral from `low`.
  pub readonly integral: [F64; term_count],
}

pub fn Cell.measure<E>(density: fn(F64) -> F64 fails E, low: F64, high: F64) -> Cell
    fails Refusal | E {
  claim if fails :negative_density(found) { found.value < 0.0 and density(found.at) == found.value }

  var values = [0.0; point_count]
  for j in 0..point_count {
    values[j] = read_density(density, point(low, high, j)) * (high - low) / 2.0
  }

  series = series_through(values)
  integral = integral_of(series)
  mass = max(integral.sum(), 0.0)  // It can round to below 0 where the values underflow.
  error = series[degree - 3..].sum(term => term.abs())
  if not (mass + error).is_finite() { fail Refusal.infinite_mass(low) }

  var is_empty = [false; point_count]
  for j in 0..point_count { is_empty[j] = values[j] == 0.0 }
  Cell { low, high, mass, error, odd_point: point(low, high, oddest(series)), is_empty, integral }
}

// Spreads a known mass evenly.
pub fn Cell.flat(low: F64, high: F64, mass: F64) -> Cell {
  var series = [0.0; point_count]
  series[0] = mass / 2.0
  Cell { low, high, mass, error: 0.0, odd_point: none, integral: integral_of(series) }
}

// A flat cell stands for what a ladder has left beside an anchor, so it's never probed or split.
fn Cell.is_flat(self) -> Bool { @odd_point is none }

// Every value that goes into a table comes through here.
pub fn read_density<E>(density: fn(F64) -> F64 fails E, at: F64) -> F64 fails Refusal | E {
  reading = Reading { at, value: density(at) }
  if reading.refusal() is some(refusal) { fail refusal }
  reading.value
}

// Whether it's a NaN or plus infinity. Minus infinity is left to be refused as negative.
pub fn is_broken(value: F64) -> Bool { not value <= F64.max_value() }

pub fn zero_if_broken(value: F64) -> F64 {
  if is_broken(value) { 0.0 } else { value }
}

pub fn Cell.mass_below(self, x: F64) -> F64 {
  if x <= @low { return 0.0 }
  if x >= @high { return @mass }

  // This is Clenshaw's recurrence.
  z = (x - @low) / (@high - @low) * 2.0 - 1.0
  var sum = 0.0, previous = 0.0
  for term in reverse @integral[1..] { (sum, previous) = (term - previous + 2.0 * z * sum, sum) }

  // The polynomial can overshoot beside a jump, which a true integral never does.
  (@integral[0] - previous + z * sum).clamp(0.0, @mass)
}

// Returns the edges of the smaller cells that should replace this one, or none if no float is
// inside it. The odd point is one of them, since it may be the only sign of a narrow peak, which
// two plain halves would lose.
pub fn Cell.finer_edges(self) -> List<F64>? {
  var edges: List<F64> = [@low, @low + (@high - @low) / 2.0, try @odd_point, @high]
  edges.sort_by(edge => edge)
  edges.dedup()
  if edges.size > 2 { edges } else { none }
}

// Estimates how much of the cell's error is rounding, which no splitting would cure. Real detail
// is smooth on a thin sliver of the cell, but rounding is as rough there as anywhere. This goes by
// the median of three slivers.
pub fn Cell.measure_rounding<E>(self, density: fn(F64) -> F64 fails E) -> F64 fails Refusal | E {
  claim if fails :negative_density(found) { found.value < 0.0 and density(found.at) == found.value }

  width = @high - @low
  var errors = [0.0; 3]
  for i, start in sliver_starts {
    low = @low + width * start
    thickness = max(width * sliver_part, (low.nextafter(@high) - low) * sliver_floats)
    errors[i] = Cell.measure(density, low, min(low + thickness, @high)).error * (width / thickness)
  }

  errors.sort_by(error => error)
  min(errors[1], errors[0] * sliver_spread)
}

// Probes between the points that have much of the whole mass between them, where a gap could hide.
// If readings there are far too low, returns the cell with an error that covers the mass in
// question, and with one of their places as its odd point.
pub fn Cell.with_hidden_gaps<E>(self, density: fn(F64) -> F64 fails E, whole_mass: F64) -> Cell?
    fails Refusal | E {
  claim if fails :negative_density(found) { found.value < 0.0 and density(found.at) == found.value }

  if @is_flat() or not @mass / whole_mass > unread_share { return none }

  var error = 0.0, odd_point = @odd_point
  for j in 0..degree {
    (low, high) = (point(@low, @high, j + 1), point(@low, @high, j))
    mass = @mass_below(high) - @mass_below(low)
    parts = (mass / whole_mass / unread_share).ceil().to_int() else panic("a share is at most 1")
    for i in 1..parts {
      at = low + (high - low) * (F64(i) / F64(parts))
      if low < at < high and read_density(density, at) * (high - low) < mass / 2.0 {
        (error, odd_point) = (error + mass, at)
        break
      }
    }
  }

  if error > @error { Cell { ..self, error, odd_point } } else { none }
}

// Returns each point that has density while its neighbor has none, from left to right.
pub fn Cell.gap_ends(self) -> List<F64> {
  var ends = List<F64>()
  for j in reverse 0..degree {
    if @is_empty[j] != @is_empty[j + 1] { ends.push(point(@low, @high, j + Int(@is_empty[j]))) }
  }

  ends
}

// Each point is measured from the nearer end, so that rounding can't put it outside.
fn point(low: F64, high: F64, j: Int) -> F64 {
  require 0 <= j < point_count

  z = chebyshev[1][j]
  inset = (high - low) * ((1.0 - z.abs()) / 2.0)
  if z > 0.0 { high - inset } else { low + inset }
}

fn series_through(values: Series) -> Series {
  var series = [0.0; point_count]
  for j in 0..point_count {
    weighted = values[j] * (end_weight(j) * 2.0 / F64(degree))
    for k in 0..point_count { series[k] += weighted * chebyshev[j][k] }
  }

  for k in 0..point_count { series[k] *= end_weight(k) }
  series
}

fn end_weight(index: Int) -> F64 {
  if index == 0 or index == degree { 0.5 } else { 1.0 }
}

fn integral_of(series: Series) -> [F64; term_count] {
  var integral = [0.0; term_count]
  for k in 1..=point_count {
    before = if k == 1 { 2.0 * series[0] } else { series[k - 1] }
    after = if k < degree { series[k + 1] } else { 0.0 }
    integral[k] = (before - after) / F64(2 * k)

    // The constant term makes the sum 0 at the low end.
    integral[0] += if k % 2 == 1 { integral[k] } else { -integral[k] }
  }

  integral
}

// Returns the index of the point where the fast half of the series is largest.
fn oddest(series: Series) -> Int {
  claim 0 <= result < point_count

  var ripples = [0.0; point_count]
  for k in degree / 2..point_count {
    for j in 0..point_count { ripples[j] += series[k] * chebyshev[k][j] }
  }

  // Every term peaks at the ends, which would otherwise outdo a spike that's next to them.
  for j in 0..point_count { ripples[j] *= end_weight(j).sqrt() }
  ripples.find_max_by(ripple => ripple.abs()) else panic("a cell has points")
}

fn chebyshev_table() -> [Series; point_count] {
  var rows = [[0.0; point_count]; point_count]
  for k in 0..point_count {
    for j in 0..point_count {
      rows[k][j] = (pi * F64(k * j % (2 * degree)) / F64(degree)).cos()
    }
  }

  rows
}
