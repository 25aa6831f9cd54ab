// Splits cells until they're accurate, or until what's left of their error is the density's own
// rounding, and sees that no large gap hides between their readings.

import math { ExactSum }
import ./cell { Cell }
import ./mesh { Mesh }
import ./refusal { Refusal }

// A split has stalled if it leaves more than this part of the error.
const stalled_part = 0.25

// An error that's more than this part of its cell's mass is never put down to rounding.
const max_rounding = 0.01

// Both are rough estimates, so an error may be this many times the rounding that explains it.
const rounding_margin = 2.5

// An error of this many goals misses the tolerance, whatever else is cured.
const hopeless_goals = 20.0

// The sums are exact, because a first estimate can be so much too large that taking it back out of
// a float would leave only rounding.
type Refinement {
  goal: F64,
  splits_left: Int,
  mass: ExactSum = ExactSum.new(),
  open: Heap<Cell> = Heap(),
  open_error: ExactSum = ExactSum.new(),
  // These cells aren't worth splitting. Their errors still count in the integral's.
  settled: List<Cell> = [],
  // The error of the settled cells and the mesh's doubts.
  lasting_error: F64,
  // How many splits have stalled since rounding was last found.
  stalls: Size = 0,
}

// Splits the cell with the largest error, again and again.
pub fn refined<E>(
  density: fn(F64) -> F64 fails E,
  mesh: Mesh,
  goal: F64,
  max_splits: Int,
) -> List<Cell> fails Refusal | E {
  claim if fails :negative_density(found) { found.value < 0.0 and density(found.at) == found.value }

  var work = Refinement { goal, splits_left: max_splits, lasting_error: mesh.doubtful_mass() }
  for cell in mesh.cells { work.add(cell) }
  loop {
    decreases work.splits_left

    // A gap that's found takes mass away, which makes the others larger shares of what's left. So
    // the cells are probed whenever the work seems to be over.
    if work.splits_left <= 0 or work.meets_goal() { work.probe(density) }
    if work.splits_left <= 0 or work.meets_goal() { break }
    work.split(density, work.pop_worst() else break)
  }

  work.open.into_list() + work.settled
}

fn Refinement.meets_goal(self) -> Bool { @open_error.value() <= @goal * @mass.value() }

// Looks in every cell for gaps, and reopens those that have one.
fn Refinement.probe<E>(edit self, density: fn(F64) -> F64 fails E) fails Refusal | E {
  claim if fails :negative_density(found) { found.value < 0.0 and density(found.at) == found.value }

  mass = @mass.value()
  var open = replace(edit @open, Heap()).into_list()
  for edit cell in open {
    gapped = cell.with_hidden_gaps(density, mass) else continue
    @open_error.add(-cell.error)
    @open_error.add(gapped.error)
    cell = gapped
  }

  for i in reverse 0..@settled.size {
    gapped = @settled[i].with_hidden_gaps(density, mass) else continue
    @lasting_error -= @settled.swap_remove(i).error
    @open_error.add(gapped.error)
    open.push(gapped)
  }

  @open = Heap.of(open, is_worse)
}

fn Refinement.split<E>(edit self, density: fn(F64) -> F64 fails E, cell: Cell) fails Refusal | E {
  require @splits_left > 0

  claim if fails :negative_density(found) { found.value < 0.0 and density(found.at) == found.value }
  claim 0 <= @splits_left < old @splits_left

  @splits_left -= 1
  edges = cell.finer_edges() else return @settle(cell)
  var parts = List<Cell>()
  for i in 1..edges.size { parts.push(Cell.measure(density, edges[i - 1], edges[i])) }

  error = parts.sum(part => part.error)
  has_stalled = cell.error * stalled_part < error < cell.mass * max_rounding
  should_stop = has_stalled and (@is_drowned(error) or @finds_rounding(density, cell, error))
  for part in parts {
    if should_stop { @settle(part) } else { @add(part) }
  }
}

// Whether the tolerance is lost already, and by more than this error and all the open ones.
fn Refinement.is_drowned(self, error: F64) -> Bool {
  @lasting_error > max(hopeless_goals * @goal * @mass.value(), error + @open_error.value())
}

// Whether rounding is found to explain the error that a cell's split has left. A look counts as a
// split, so they get ever rarer while they find only real detail.
fn Refinement.finds_rounding<E>(
  edit self,
  density: fn(F64) -> F64 fails E,
  cell: Cell,
  error: F64,
) -> Bool fails Refusal | E {
  claim if fails :negative_density(found) { found.value < 0.0 and density(found.at) == found.value }

  is_due = @stalls.isqrt().pow(2) == @stalls
  @stalls += 1
  if not is_due or @splits_left <= 0 { return false }

  @splits_left -= 1
  is_explained = error <= cell.measure_rounding(density) * rounding_margin
  if is_explained { @stalls = 0 }
  is_explained
}

fn Refinement.add(edit self, take cell: Cell) {
  @mass.add(cell.mass)
  @open_error.add(cell.error)
  @open.push(cell, is_worse)
}

fn Refinement.settle(edit self, take cell: Cell) {
  @mass.add(cell.mass)
  @lasting_error += cell.error
  @settled.push(cell)
}

fn Refinement.pop_worst(edit self) -> Cell? {
  worst = try @open.pop(is_worse)
  @mass.add(-worst.mass)
  @open_error.add(-worst.error)
  worst
}

fn is_worse(a: Cell, b: Cell) -> Bool { a.error > b.error }
