// A density's cumulative distribution, found by adaptive integration.

import math { ExactSum }
import cpu/simd512
import ./cell { Cell }
import ./cell_lanes { CellLanes, Lane, Searches, lane_count, zeros }
import ./hints { Hints }
import ./mesh { Mesh }
import ./refinement { refined }
import ./refusal { Refusal }

// What rounding alone can add to a share.
const share_rounding = 4.0 * F64.epsilon()

pub type Integral {
  // The cells that have any mass, in order.
  cells: List<Cell>,
  // The share of the mass below each cell, and then 1.
  pub readonly shares: List<F64>,
  pub readonly mass: F64,
  // An estimate of how far any share can be off.
  pub readonly error: F64,
  // The places just outside each stretch where the density was found to be 0, in order.
  pub readonly gap_ends: List<F64>,
} where cells.size > 0 and shares.size == cells.size + 1

// Integrates between the cuts until the error is `goal`, only rounding is left, or `max_splits` is
// used up.
pub fn Integral.of<E>(
  density: fn(F64) -> F64 fails E,
  cuts: [F64],
  goal: F64,
  max_splits: Int,
  hints: Hints = Hints {},
) -> Integral fails Refusal | E {
  claim if fails :negative_density(found) { found.value < 0.0 and density(found.at) == found.value }

  mesh = Mesh.lay(density, cuts, hints)
  reachable_goal = max(goal, max(share_rounding, hints.least_error))
  var cells = refined(density, mesh, reachable_goal, max_splits)
  for lapse in mesh.lapses { cells.push(lapse.cell) }  // Splitting these would meet their NaNs.
  error = cells.sum(cell => cell.error) + mesh.doubtful_mass()
  cells.retain(cell => cell.mass > 0.0)
  cells.sort_by(cell => cell.low)

  totals = running_totals(cells)
  mass = totals[cells.size]
  if mass < F64.smallest_normal() { fail Refusal.no_mass }
  if mesh.doubts.first_where(doubt => not doubt.mass < mass) is some(doubt) {
    fail Refusal.infinite_mass(doubt.near)
  }

  Integral {
    cells,
    shares: totals.map(total => total / mass),
    mass,
    error: max(error / mass, hints.least_error) + share_rounding,
    gap_ends: gap_ends_of(cells),
  }
}

// Returns where the mass begins and ends.
pub fn Integral.extent(self) -> (F64, F64) { (@cells[0].low, @cells[@cells.size - 1].high) }

pub fn Integral.share_below(self, x: F64) -> F64 {
  index = @cells.partition_point(cell => cell.high <= x)
  cell = @cells.get(index) else return 1.0
  min(@shares[index] + cell.mass_below(x) / @mass, @shares[index + 1])
}

// Replaces each place by the share of the mass that's below it.
pub simd fn Integral.turn_into_shares(self, edit numbers: [F64]) {
  simd512.enable()
  var lanes = CellLanes.new(), places = zeros, least = zeros, most = zeros, index = 0
  for from in 0..numbers.size by lane_count {
    edit chunk = numbers[from..min(from + lane_count, numbers.size)]
    for lane, x in chunk {
      index = @cell_for(x, near: index)
      lanes.load(Lane(lane), @cells[index])
      (places[lane], least[lane], most[lane]) = (x, @shares[index], @shares[index + 1])

      // Only the last cell can end at or before x.
      if x >= @cells[index].high { least[lane] = 1.0 }
    }

    var shares = lanes.masses_below(places)
    for k in 0..lane_count { shares[k] = min(least[k] + shares[k] / @mass, most[k]) }
    chunk.copy_from(shares[..chunk.size])
  }
}

// Returns the index of the first cell that ends after x, or else of the last.
inline fn Integral.cell_for(self, x: F64, near: Int) -> Int {
  if @cells[near].low <= x < @cells[near].high { return near }
  @cells[..@cells.size - 1].partition_point(cell => cell.high <= x)
}

// Returns a place for each share, which has that share of the mass below it.
pub simd fn Integral.places_of(self, shares: [F64]) -> List<F64> {
  claim result.size == shares.size

  simd512.enable()
  var places = List.filled(shares.size, 0.0), searches = Searches.new()

  // Some searches take three times as long as others, so a lane gets a new one as soon as it's
  // idle.
  var jobs = [0; lane_count], idle = u32.max_value(), next = 0, index = 0
  loop {
    decreases (shares.size - next, searches.room(), Int(idle != u32.max_value()))
    invariant 0 <= index < @cells.size and 0 <= next <= shares.size and places.size == shares.size
    invariant (next > 0 or idle == u32.max_value())
      and every job in jobs { 0 <= job < max(next, 1) }

    spec before = (next, searches, idle)
    while idle != 0 and next < shares.size {
      invariant next > before.0 or identical((next, searches, idle), before)
      invariant 0 <= index < @cells.size and 0 <= next <= shares.size and places.size == shares.size
      invariant (next > 0 or idle == u32.max_value())
        and every job in jobs { 0 <= job < max(next, 1) }

      (share, lane) = (shares[next], Lane(idle.trailing_zeros()))
      if not @shares[index] < share <= @shares[index + 1] {
        // The last cell ends at a share of 1, so it needs no test.
        index = @shares[1..@cells.size].partition_point(end => end < share)
      }

      if share == @shares[index + 1] {
        places[next] = @cells[index].high
      } else if searches.begin(lane, @cells[index], (share - @shares[index]) * @mass) {
        jobs[lane] = next
        idle &= idle - 1
      } else {
        places[next] = searches.place(lane)
      }

      next += 1
    }

    if idle == u32.max_value() { return places }
    var ended = searches.step() & ~idle
    idle |= ended
    while ended != 0 {
      lane = Lane(ended.trailing_zeros())
      places[jobs[lane]] = searches.place(lane)
      ended &= ended - 1
    }
  }
}

// Returns the mass below each cell, and then the whole mass.
fn running_totals(cells: [Cell]) -> List<F64> {
  claim if succeeds {
    result.size == cells.size + 1 and result[0] == 0.0
  } else {
    fails :infinite_mass(_)
  }

  var totals: List<F64> = [0.0], sum = ExactSum.new()
  for cell in cells {
    sum.add(cell.mass)
    total = sum.value()
    if not total.is_finite() { fail Refusal.infinite_mass(cell.low) }
    totals.push(total)
  }

  totals
}

fn gap_ends_of(cells: [Cell]) -> List<F64> {
  var ends = List<F64>()
  for i, cell in cells {
    if i > 0 and cells[i - 1].high < cell.low { ends.extend([cells[i - 1].high, cell.low]) }
    ends.append(cell.gap_ends())
  }

  ends
}
