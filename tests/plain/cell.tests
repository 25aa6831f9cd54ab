// The plain model of src/cell.stet.
// plain.tests says what the model is for.

import math { pi }
import /src/refusal { Reading, Refusal }

const degree = 16
const point_count = degree + 1

const chebyshev = chebyshev_table()

type Series = [F64; point_count]

pub type Cell {
  pub readonly low: F64,
  pub readonly high: F64,
  pub readonly mass: F64,
  pub readonly error: F64,
  odd_point: F64,
  is_flat: Bool = false,
  is_empty: [Bool; point_count] = [false; point_count],
  integral: [F64; point_count + 1],
}

pub fn Cell.measure<E>(density: fn(F64) -> F64 fails E, low: F64, high: F64) -> Cell
    fails Refusal | E {
  var values = [0.0; point_count]
  for j in 0..point_count {
    values[j] = read_density(density, point(low, high, j)) * (high - low) / 2.0
  }

  series = series_through(values)
  integral = integral_of(series)
  mass = max(integral.sum(), 0.0)
  error = series[degree - 3..].sum(term => term.abs())
  if not (mass + error).is_finite() { fail Refusal.infinite_mass(low) }

  var is_empty = [false; point_count]
  for j in 0..point_count { is_empty[j] = values[j] == 0.0 }
  Cell { low, high, mass, error, odd_point: point(low, high, oddest(series)), is_empty, integral }
}

pub fn Cell.flat(low: F64, high: F64, mass: F64) -> Cell {
  var series = [0.0; point_count]
  series[0] = mass / 2.0
  Cell { low, high, mass, error: 0.0, odd_point: low, is_flat: true, integral: integral_of(series) }
}

pub fn read_density<E>(density: fn(F64) -> F64 fails E, at: F64) -> F64 fails Refusal | E {
  reading = Reading { at, value: density(at) }
  if reading.refusal() is some(refusal) { fail refusal }
  reading.value
}

pub fn Cell.mass_below(self, x: F64) -> F64 {
  if x <= @low { return 0.0 }
  if x >= @high { return @mass }

  z = (x - @low) / (@high - @low) * 2.0 - 1.0
  var sum = 0.0, previous = 0.0
  for term in reverse @integral[1..] { (sum, previous) = (term - previous + 2.0 * z * sum, sum) }

  (@integral[0] - previous + z * sum).clamp(0.0, @mass)
}

pub fn Cell.place_of(self, mass: F64) -> F64 {
  var low = @low, high = @high, shortfall = mass, excess = @mass - mass, should_halve = false
  while min(shortfall, excess) > 4.0 * F64.epsilon() * @mass {
    guess = low + (high - low) * if should_halve { 0.5 } else { shortfall / (shortfall + excess) }
    if should_halve and not low < guess < high { break }
    over = @mass_below(guess) - mass
    if over < 0.0 { (low, shortfall) = (guess, -over) } else { (high, excess) = (guess, over) }

    should_halve = not should_halve
  }

  if shortfall <= excess { low } else { high }
}

pub fn Cell.finer_edges(self) -> List<F64>? {
  var edges: List<F64> = [@low, @low + (@high - @low) / 2.0, @odd_point, @high]
  edges.sort_by(edge => edge)
  edges.dedup()
  if edges.size > 2 { edges } else { none }
}

pub fn Cell.measure_rounding<E>(self, density: fn(F64) -> F64 fails E) -> F64 fails Refusal | E {
  width = @high - @low
  errors = [0.2137, 0.4891, 0.7573].map(start => {
    low = @low + width * start
    thickness = max(width * 1e-4, (low.nextafter(@high) - low) * 8.0)
    Cell.measure(density, low, min(low + thickness, @high)).error * (width / thickness)
  })

  sorted = errors.sorted_by(error => error)
  min(sorted[1], sorted[0] * 30.0)
}

pub fn Cell.probed<E>(self, density: fn(F64) -> F64 fails E, whole_mass: F64) -> Cell
    fails Refusal | E {
  if @is_flat or @mass == 0.0 { return self }

  var probed = Cell { ..self, error: 0.0 }
  for j in 0..degree {
    (low, high) = (point(@low, @high, j + 1), point(@low, @high, j))
    mass = @mass_below(high) - @mass_below(low)
    parts = (mass / whole_mass / (1.0 / 300.0)).ceil()
    var part = 1.0
    while part < parts {
      at = low + (high - low) * (part / parts)
      if low < at < high and read_density(density, at) * (high - low) < mass / 2.0 {
        (probed.error, probed.odd_point) = (probed.error + mass, at)
        break
      }

      part += 1.0
    }
  }

  if probed.error > @error { probed } else { self }
}

pub fn Cell.gap_ends(self) -> List<F64> {
  var ends = List<F64>()
  for j in reverse 0..degree {
    if @is_empty[j] != @is_empty[j + 1] { ends.push(point(@low, @high, j + Int(@is_empty[j]))) }
  }

  ends
}

fn point(low: F64, high: F64, j: Int) -> F64 {
  z = chebyshev[1][j]
  inset = (high - low) * ((1.0 - z.abs()) / 2.0)
  if z > 0.0 { high - inset } else { low + inset }
}

fn series_through(values: Series) -> Series {
  var series = [0.0; point_count]
  for j in 0..point_count {
    weighted = values[j] * (end_weight(j) * 2.0 / F64(degree))
    for k in 0..point_count { series[k] += weighted * chebyshev[j][k] }
  }

  for k in 0..point_count { series[k] *= end_weight(k) }
  series
}

fn end_weight(index: Int) -> F64 {
  if index == 0 or index == degree { 0.5 } else { 1.0 }
}

fn integral_of(series: Series) -> [F64; point_count + 1] {
  var integral = [0.0; point_count + 1]
  for k in 1..=point_count {
    before = if k == 1 { 2.0 * series[0] } else { series[k - 1] }
    after = if k < degree { series[k + 1] } else { 0.0 }
    integral[k] = (before - after) / F64(2 * k)

    integral[0] += if k % 2 == 1 { integral[k] } else { -integral[k] }
  }

  integral
}

fn oddest(series: Series) -> Int {
  var ripples = [0.0; point_count]
  for k in degree / 2..point_count {
    for j in 0..point_count { ripples[j] += series[k] * chebyshev[k][j] }
  }

  for j in 0..point_count { ripples[j] *= end_weight(j).sqrt() }
  ripples.find_max_by(ripple => ripple.abs()) else panic("a cell has points")
}

fn chebyshev_table() -> [Series; point_count] {
  var rows = [[0.0; point_count]; point_count]
  for k in 0..point_count {
    for j in 0..point_count {
      rows[k][j] = (pi * F64(k * j % (2 * degree)) / F64(degree)).cos()
    }
  }

  rows
}
