// The plain model of src/integral.stet and refinement.stet.
// plain.tests says what the model is for.

import math { ExactSum }
import ./cell { Cell }
import ./mesh { Mesh }
import /src/refusal { Refusal }

const rounding_error = 4.0 * F64.epsilon()

pub type Integral {
  cells: List<Cell>,
  pub readonly shares: List<F64>,
  pub readonly mass: F64,
  pub readonly error: F64,
  pub readonly gap_ends: List<F64>,
} where cells.size > 0 and shares.size == cells.size + 1

pub fn Integral.of<E>(
  density: fn(F64) -> F64 fails E,
  cuts: [F64],
  goal: F64,
  max_splits: Int,
) -> Integral fails Refusal | E {
  mesh = Mesh.lay(density, cuts)
  var cells = refined(density, mesh, max(goal, rounding_error), max_splits)
  for lapse in mesh.lapses { cells.push(lapse.cell) }
  error = cells.sum(cell => cell.error) + mesh.doubts.sum(doubt => doubt.mass)
  cells.retain(cell => cell.mass > 0.0)
  cells.sort_by(cell => cell.low)

  totals = running_totals(cells)
  mass = totals[cells.size]
  if mass < F64.smallest_normal() { fail Refusal.no_mass }
  if mesh.doubts.first_where(doubt => not doubt.mass < mass) is some(doubt) {
    fail Refusal.infinite_mass(doubt.near)
  }

  Integral {
    cells,
    shares: totals.map(total => total / mass),
    mass,
    error: error / mass + rounding_error,
    gap_ends: gap_ends_of(cells),
  }
}

pub fn Integral.extent(self) -> (F64, F64) { (@cells[0].low, @cells[@cells.size - 1].high) }

pub fn Integral.share_below(self, x: F64) -> F64 {
  index = @cells.partition_point(cell => cell.high <= x)
  cell = @cells.get(index) else return 1.0
  min(@shares[index] + cell.mass_below(x) / @mass, @shares[index + 1])
}

pub fn Integral.place_of(self, share: F64) -> F64 {
  require 0.0 <= share <= 1.0

  index = @shares[1..].partition_point(end => end < share)
  cell = @cells[index]
  if share == @shares[index + 1] { return cell.high }
  cell.place_of((share - @shares[index]) * @mass)
}

fn refined<E>(density: fn(F64) -> F64 fails E, mesh: Mesh, goal: F64, max_splits: Int) -> List<Cell>
    fails Refusal | E {
  var work = Refinement {}, settled = List<Cell>(), splits = 0, stalls = 0
  var lasting_error = mesh.doubts.sum(doubt => doubt.mass)
  for cell in mesh.cells { work.add(cell) }
  loop {
    if splits >= max_splits or work.meets(goal) {
      var open = List<Cell>()
      for cell in work.open.unordered() {
        probed = cell.probed(density, work.mass.value())
        work.open_error.add(-cell.error)
        work.open_error.add(probed.error)
        open.push(probed)
      }

      for i in reverse 0..settled.size {
        probed = settled[i].probed(density, work.mass.value())
        if probed.error > settled[i].error {
          lasting_error -= settled.swap_remove(i).error
          work.open_error.add(probed.error)
          open.push(probed)
        }
      }

      work.open = Heap.of(open, is_worse)
    }

    if splits >= max_splits or work.meets(goal) { break }
    worst = work.open.pop(is_worse) else break
    work.open_error.add(-worst.error)
    work.mass.add(-worst.mass)
    splits += 1

    var parts: List<Cell> = [worst], is_final = true
    if worst.finer_edges() is some(edges) {
      parts = List.filled_by(edges.size - 1, i => Cell.measure(density, edges[i], edges[i + 1]))
      error = parts.sum(part => part.error)
      has_stalled = worst.error / 4.0 < error < worst.mass * 0.01
      is_final = has_stalled
        and lasting_error > 20.0 * goal * work.mass.value()
        and lasting_error > error + work.open_error.value()
      if has_stalled and not is_final {
        if stalls.isqrt().pow(2) == stalls and splits < max_splits {
          splits += 1
          is_final = error <= worst.measure_rounding(density) * 2.5
        }

        stalls = if is_final { 0 } else { stalls + 1 }
      }
    }

    for part in parts {
      if is_final {
        work.mass.add(part.mass)
        lasting_error += part.error
        settled.push(part)
      } else {
        work.add(part)
      }
    }
  }

  work.open.into_list() + settled
}

type Refinement {
  open: Heap<Cell> = Heap(),
  open_error: ExactSum = ExactSum.new(),
  mass: ExactSum = ExactSum.new(),
}

fn Refinement.add(edit self, take cell: Cell) {
  @mass.add(cell.mass)
  @open_error.add(cell.error)
  @open.push(cell, is_worse)
}

fn Refinement.meets(self, goal: F64) -> Bool { @open_error.value() <= goal * @mass.value() }

fn is_worse(a: Cell, b: Cell) -> Bool { a.error > b.error }

fn running_totals(cells: [Cell]) -> List<F64> {
  var totals: List<F64> = [0.0], sum = ExactSum.new()
  for cell in cells {
    sum.add(cell.mass)
    total = sum.value()
    if not total.is_finite() { fail Refusal.infinite_mass(cell.low) }
    totals.push(total)
  }

  totals
}

fn gap_ends_of(cells: [Cell]) -> List<F64> {
  var ends = List<F64>()
  for i, cell in cells {
    if i > 0 and cells[i - 1].high < cell.low { ends.extend([cells[i - 1].high, cell.low]) }
    ends.append(cell.gap_ends())
  }

  ends
}
