// Lays the first cells over a range, before any are refined.
//
// The density is never read at an anchor. Instead a ladder of ever smaller cells closes in on it,
// and a ladder of ever larger ones runs toward infinity.

import ./anchors { nearest_place, stretches }
import ./cell { Cell, is_broken, zero_if_broken }
import ./hints { Hints }
import ./ladder { Foothold, Ladder, min_decay }
import ./progress { floats_apart, is_progress }
import ./refusal { Reading, Refusal }

const parts_between_anchors = 32

// A rung with less than this share of the mass may have a NaN or an infinity.
const quiet_share = 1e-12

// A cliff can't be read between its last float and the anchor. This puts half of that mass in
// doubt.
const cliff_decay = 0.5

pub type Mesh {
  // These are in no order.
  pub readonly cells: List<Cell> = [],
  pub readonly doubts: List<Doubt> = [],
  pub readonly lapses: List<Lapse> = [],
}

// Ordinary formulas break down where they have long since died away: x * x * exp(-x) is infinity
// times 0 at 1e200. This is a rung with such a reading, which its cell counts as 0. `stake` is the
// mass that seems to be there.
pub data Lapse { reading: Reading, cell: Cell, stake: F64 }

// Mass that may be at a place which no cell can measure.
pub data Doubt { near: F64, mass: F64 }

// The cuts are the range's ends and its breaks, in rising order.
pub fn Mesh.lay<E>(density: fn(F64) -> F64 fails E, cuts: [F64], hints: Hints = Hints {}) -> Mesh
    fails Refusal | E {
  claim if fails :negative_density(found) { found.value < 0.0 and density(found.at) == found.value }

  var mesh = Mesh {}
  for (low, high) in stretches(cuts) { mesh.append(Mesh.between(density, low, high, hints)) }

  mesh.check_lapses()
  mesh
}

// Covers what lies between two neighboring anchors.
fn Mesh.between<E>(density: fn(F64) -> F64 fails E, low: F64, high: F64, hints: Hints) -> Mesh
    fails Refusal | E {
  claim if fails :negative_density(found) { found.value < 0.0 and density(found.at) == found.value }

  var mesh = Mesh {}
  if nearest_place(low, high) > nearest_place(high, low) { return mesh }

  start = if low.is_finite() and high.is_finite() {
    mesh.cover_finite(density, low, high, hints)
  } else {
    mesh.cover_tail(density, low, high, hints)
  }

  mesh.check_start(Reading { at: start, value: density(start) })
  mesh
}

// Lays even cells across a finite stretch, and a ladder toward each of its ends. Returns where the
// lower ladder starts.
fn Mesh.cover_finite<E>(
  edit self,
  density: fn(F64) -> F64 fails E,
  low: F64,
  high: F64,
  hints: Hints,
) -> F64 fails Refusal | E {
  claim if fails :negative_density(found) { found.value < 0.0 and density(found.at) == found.value }

  (first, last) = (nearest_place(low, high), nearest_place(high, low))
  part = (high - low) / F64(parts_between_anchors)
  var edges =
    List.filled_by(parts_between_anchors - 1, i => (low + part * F64(i + 1)).clamp(first, last))
  (from, to) = (edges[0], edges[edges.size - 1])
  if hints.broken_between(from, to) is some(reading) { fail Refusal.density_not_finite(reading) }
  for at in hints.edges_between(from, to) {
    edges.insert(edges.partition_point(edge => edge < at), at)
  }

  edges.dedup()
  for i in 1..edges.size { @cells.push(Cell.measure(density, edges[i - 1], edges[i])) }
  @close_in(density, low, from, last, hints)
  @close_in(density, high, to, first, hints)
  from
}

// Lays two ladders on an infinite stretch, one toward its anchor and one away. Returns where both
// start.
fn Mesh.cover_tail<E>(
  edit self,
  density: fn(F64) -> F64 fails E,
  low: F64,
  high: F64,
  hints: Hints,
) -> F64 fails Refusal | E {
  claim if fails :negative_density(found) { found.value < 0.0 and density(found.at) == found.value }

  (first, last) = (nearest_place(low, high), nearest_place(high, low))
  (anchor, far) = if low.is_finite() { (low, high) } else { (high, low) }

  // Beside a huge anchor, a step of 1 would be rounded away.
  start = (anchor + max(1.0, anchor.abs() * 1e-9).copysign(far)).clamp(first, last)
  @close_in(density, anchor, start, nearest_place(far, anchor), hints)
  ladder = @add_ladder(density, anchor, start, far, hints)
  @doubts.push(Doubt { near: far, mass: ladder.mass_ahead() })
  start
}

// A formula that's broken where a stretch's ladders start may be so all along, as exp(-sqrt(x)) is
// below zero. Mass in another stretch doesn't excuse that.
fn Mesh.check_start(self, reading: Reading) {
  claim if reading.value < 0.0 { fails :negative_density(found) and identical(found, reading) }

  refusal = reading.refusal() else return
  if not is_broken(reading.value) or @rough_mass() == 0.0 { fail refusal }
  @check_lapses()
}

// Covers what's between `start` and an anchor. `limit` is the stretch's furthest float from there.
fn Mesh.close_in<E>(
  edit self,
  density: fn(F64) -> F64 fails E,
  anchor: F64,
  start: F64,
  limit: F64,
  hints: Hints,
) fails Refusal | E {
  claim if fails :negative_density(found) { found.value < 0.0 and density(found.at) == found.value }

  edge = @add_ladder(density, anchor, start, anchor, hints).edge
  is_cliff = hints.has_cliff(edge.at)
  decay = if is_cliff { cliff_decay } else { edge.inward_decay(density, anchor, limit) }
  beyond = edge.mass_beyond(decay)
  mass = if decay > min_decay { beyond } else { edge.weight() }
  @cells.push(Cell.flat(min(edge.at, anchor), max(edge.at, anchor), mass))
  @doubts.push(Doubt { near: anchor, mass: (beyond - edge.weight()).abs() })
}

// Adds a ladder of cells from `start` toward `goal`, which is the anchor or an infinity.
fn Mesh.add_ladder<E>(
  edit self,
  density: fn(F64) -> F64 fails E,
  anchor: F64,
  start: F64,
  goal: F64,
  hints: Hints,
) -> Ladder fails Refusal | E {
  claim if fails :negative_density(found) { found.value < 0.0 and density(found.at) == found.value }

  var ladder = Ladder(anchor, Foothold.find(density, anchor, start), goal)
  while ladder.goes_on(hints) {
    decreases (Int(ladder.edge.at != ladder.last), floats_apart(ladder.edge.at, ladder.last))

    at = ladder.next_place(hints)
    if not is_progress(ladder.edge.at, at, ladder.last) { panic("each rung moves toward the goal") }

    next = Foothold.find(density, anchor, at)
    mass = @add_rung(density, ladder.edge, next, hints)

    // Where floats lose a tail, the rest of it is judged from its last reading that isn't 0.
    if ladder.overflows_at(density, next, hints) {
      @doubts.push(Doubt { near: goal, mass: ladder.mass_ahead() })
    }

    underflows = ladder.underflows_at(next)
    ladder.step_to(next, mass)
    if underflows {
      @doubts.push(Doubt { near: goal, mass: ladder.mass_ahead() })
    }
  }

  ladder
}

// Adds the cell between two footholds, and returns its mass.
fn Mesh.add_rung<E>(
  edit self,
  density: fn(F64) -> F64 fails E,
  edge: Foothold,
  next: Foothold,
  hints: Hints,
) -> F64 fails Refusal | E {
  claim if fails :negative_density(found) { found.value < 0.0 and density(found.at) == found.value }

  (low, high) = (min(edge.at, next.at), max(edge.at, next.at))
  var broken = hints.broken_between(low, high)
  cell = Cell.measure(at => {
    value = density(at)
    if is_broken(value) { broken = Reading { at, value } }
    zero_if_broken(value)
  }, low, high)

  if broken is some(reading) {
    @lapses.push(Lapse { reading, cell, stake: max(cell.mass, edge.weight()) })
  } else {
    @cells.push(cell)
  }

  cell.mass
}

// Refuses a NaN or an infinity, unless next to none of this mesh's mass is beside it.
fn Mesh.check_lapses(self) {
  worst = @lapses.max_by(lapse => lapse.stake) else return
  if worst.stake > @rough_mass() * quiet_share { fail Refusal.density_not_finite(worst.reading) }
}

fn Mesh.append(edit self, take other: Mesh) {
  @cells.append(other.cells)
  @doubts.append(other.doubts)
  @lapses.append(other.lapses)
}

fn Mesh.rough_mass(self) -> F64 { @cells.sum(cell => cell.mass) }
pub fn Mesh.doubtful_mass(self) -> F64 { @doubts.sum(doubt => doubt.mass) }
