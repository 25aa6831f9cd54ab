// Splits cells until they're accurate, or until what's left of their error is the density's own
// rounding, and sees that no large gap hides between their readings.

import math { ExactSum }
import ./cell { Cell }
import ./mesh { Mesh }
import ./refusal { Refusal }

// The integration's goal is this part of the tolerance.
pub const integration_aim = 0.05

// A split has stalled if it leaves more than this part of the error.
const stalled_part = 0.25

// An error that's more than this part of its cell's mass is never put down to rounding.
const max_rounding = 0.01

// Both are rough estimates, so an error may be this many times the rounding that explains it.
const rounding_margin = 2.5

// An error of this many goals misses the tolerance, whatever else is cured.
const hopeless_goals = 1.0 / integration_aim

// An open cell may still be split. A settled one isn't worth it, but its error counts all the same.
type Standing = open | settled

// Sums over the cells, which only `add` and `remove` change. Two are exact, because a first
// estimate can be so much too large that taking it back out of a float would leave only rounding.
type Totals {
  mass: ExactSum = ExactSum.new(),
  open_error: ExactSum = ExactSum.new(),
  // The error of the settled cells and the mesh's doubts.
  lasting_error: F64,
}

type Refinement {
  goal: F64,
  splits_left: Int,
  open: Heap<Cell> = Heap(),
  settled: List<Cell> = [],
  totals: Totals,
  // How many splits have stalled since rounding was last found.
  stalls: Size = 0,
}

// Splits the cell with the largest error, again and again.
pub fn refined<E>(
  density: fn(F64) -> F64 fails E,
  mesh: Mesh,
  goal: F64,
  max_splits: Int,
) -> List<Cell> fails Refusal | E {
  claim if fails :negative_density(found) { found.value < 0.0 and density(found.at) == found.value }

  totals = Totals { lasting_error: mesh.doubtful_mass() }
  var work = Refinement { goal, splits_left: max_splits, totals }
  for cell in mesh.cells { work.add(cell, :open) }
  loop {
    decreases work.splits_left

    // A gap that's found takes mass away, which makes the others larger shares of what's left. So
    // the cells are probed whenever the work seems to be over.
    if work.splits_left <= 0 or work.meets_goal() { work.probe(density) }
    if work.splits_left <= 0 or work.meets_goal() { break }
    work.split(density, work.pop_worst() else break)
  }

  work.open.into_list() + work.settled
}

fn Refinement.meets_goal(self) -> Bool {
  @totals.open_error.value() <= @goal * @totals.mass.value()
}

// Looks in every cell for gaps, and reopens those that have one.
fn Refinement.probe<E>(edit self, density: fn(F64) -> F64 fails E) fails Refusal | E {
  claim if fails :negative_density(found) { found.value < 0.0 and density(found.at) == found.value }

  mass = @totals.mass.value()
  var open = replace(edit @open, Heap()).into_list()
  for edit cell in open {
    gapped = cell.with_hidden_gaps(density, mass) else continue
    @totals.remove(cell, :open)
    @totals.add(gapped, :open)
    cell = gapped
  }

  for i in reverse 0..@settled.size {
    gapped = @settled[i].with_hidden_gaps(density, mass) else continue
    @totals.remove(@settled.swap_remove(i), :settled)
    @totals.add(gapped, :open)
    open.push(gapped)
  }

  @open = Heap.of(open, is_worse)
}

fn Refinement.split<E>(edit self, density: fn(F64) -> F64 fails E, cell: Cell) fails Refusal | E {
  require @splits_left > 0

  claim if fails :negative_density(found) { found.value < 0.0 and density(found.at) == found.value }
  claim 0 <= @splits_left < old @splits_left

  @splits_left -= 1
  edges = cell.finer_edges() else return @add(cell, :settled)
  var parts = List<Cell>()
  for i in 1..edges.size { parts.push(Cell.measure(density, edges[i - 1], edges[i])) }

  error = parts.sum(part => part.error)
  has_stalled = cell.error * stalled_part < error < cell.mass * max_rounding
  standing: Standing = if not has_stalled {
    :open
  } else if @is_drowned(error) {
    :settled
  } else {
    @look_for_rounding(density, cell, error)
  }

  for part in parts { @add(part, standing) }
}

// Whether the tolerance is lost already, and by more than this error and all the open ones.
fn Refinement.is_drowned(self, error: F64) -> Bool {
  hopeless_error = hopeless_goals * @goal * @totals.mass.value()
  @totals.lasting_error > max(hopeless_error, error + @totals.open_error.value())
}

// Counts a stall, and spends a split on a look if one is due. Looks get ever rarer while they find
// only real detail. The cell's parts are settled if rounding explains the error that's left in
// them.
fn Refinement.look_for_rounding<E>(
  edit self,
  density: fn(F64) -> F64 fails E,
  cell: Cell,
  error: F64,
) -> Standing fails Refusal | E {
  claim if fails :negative_density(found) { found.value < 0.0 and density(found.at) == found.value }

  is_due = @stalls.isqrt().pow(2) == @stalls
  @stalls += 1
  if not is_due or @splits_left <= 0 { return :open }

  @splits_left -= 1
  is_explained = error <= cell.measure_rounding(density) * rounding_margin
  if not is_explained { return :open }

  @stalls = 0
  :settled
}

fn Refinement.add(edit self, take cell: Cell, standing: Standing) {
  @totals.add(cell, standing)
  match standing {
    :open => @open.push(cell, is_worse)
    :settled => @settled.push(cell)
  }
}

fn Refinement.pop_worst(edit self) -> Cell? {
  worst = try @open.pop(is_worse)
  @totals.remove(worst, :open)
  worst
}

fn Totals.add(edit self, cell: Cell, standing: Standing) {
  @mass.add(cell.mass)
  match standing {
    :open => @open_error.add(cell.error)
    :settled => @lasting_error += cell.error
  }
}

fn Totals.remove(edit self, cell: Cell, standing: Standing) {
  @mass.add(-cell.mass)
  match standing {
    :open => @open_error.add(-cell.error)
    :settled => @lasting_error -= cell.error
  }
}

fn is_worse(a: Cell, b: Cell) -> Bool { a.error > b.error }
