// Lays the first cells over a range, before any are refined.
//
// The density is never read at an anchor. Instead a ladder of ever smaller cells closes in on it,
// and a ladder of ever larger ones runs toward infinity.

import ./anchors { nearest_place, stretches }
import ./cell { Cell, read_density }
import ./hints { Hints }
import ./progress { floats_apart, is_progress }
import ./refusal { Reading, Refusal }

const parts_between_anchors = 32
const inward_ratio = 1.0 / 16.0
const outward_ratio = 2.0

// A rung with less than this share of the mass may have a NaN or an infinity.
const quiet_share = 1e-12

// A ladder looks this much further for a second peak, once its rungs add nothing to its mass. It
// goes on from there for as long as they grow.
const max_idle_rungs = 40

// A tail that shrinks more slowly than this power of its distance is taken not to shrink.
const min_decay = 1e-4

// A power tail that drops to 0 further out than this has overflowed, as x / (1 + x * x) does. It's
// a little short of where a tenth power would. A tail that really ends there needs a break.
pub const overflow_distance = 1e30

// Two rungs follow the same power if their decays are this close.
pub const same_power = 1e-3

// A formula's rounding can move its pole by a float. That changes the decay by up to this much on
// the step from 16 floats away to 1, and on the step from 256 to 16.
const inner_blur = 0.3
const outer_blur = 0.03

// A cliff can't be read between its last float and the anchor. This puts half of that mass in
// doubt.
const cliff_decay = 0.5

pub type Mesh {
  // These are in no order.
  pub readonly cells: List<Cell> = [],
  pub readonly doubts: List<Doubt> = [],
  pub readonly lapses: List<Lapse> = [],
}

// Ordinary formulas break down where they have long since died away: x * x * exp(-x) is infinity
// times 0 at 1e200. This is a rung with such a reading, which its cell counts as 0. `stake` is the
// mass that seems to be there.
pub data Lapse { reading: Reading, cell: Cell, stake: F64 }

// Mass that may be at a place which no cell can measure.
pub data Doubt { near: F64, mass: F64 }

// An edge between two rungs, with its distance from the anchor and the density there.
type Foothold { at: F64, distance: F64, density: F64 }

// The cuts are the range's ends and its breaks, in rising order.
pub fn Mesh.lay<E>(density: fn(F64) -> F64 fails E, cuts: [F64], hints: Hints = Hints {}) -> Mesh
    fails Refusal | E {
  claim if fails :negative_density(found) { found.value < 0.0 and density(found.at) == found.value }

  var mesh = Mesh {}
  for (low, high) in stretches(cuts) { mesh.append(Mesh.between(density, low, high, hints)) }

  mesh.check_lapses()
  mesh
}

// Covers what lies between two neighboring anchors.
fn Mesh.between<E>(density: fn(F64) -> F64 fails E, low: F64, high: F64, hints: Hints) -> Mesh
    fails Refusal | E {
  claim if fails :negative_density(found) { found.value < 0.0 and density(found.at) == found.value }

  var mesh = Mesh {}
  if nearest_place(low, high) > nearest_place(high, low) { return mesh }

  start = if low.is_finite() and high.is_finite() {
    mesh.cover_finite(density, low, high, hints)
  } else {
    mesh.cover_tail(density, low, high, hints)
  }

  mesh.check_start(Reading { at: start, value: density(start) })
  mesh
}

// Lays even cells across a finite stretch, and a ladder toward each of its ends. Returns where the
// lower ladder starts.
fn Mesh.cover_finite<E>(
  edit self,
  density: fn(F64) -> F64 fails E,
  low: F64,
  high: F64,
  hints: Hints,
) -> F64 fails Refusal | E {
  claim if fails :negative_density(found) { found.value < 0.0 and density(found.at) == found.value }

  (first, last) = (nearest_place(low, high), nearest_place(high, low))
  part = (high - low) / F64(parts_between_anchors)
  var edges =
    List.filled_by(parts_between_anchors - 1, i => (low + part * F64(i + 1)).clamp(first, last))
  (from, to) = (edges[0], edges[edges.size - 1])
  if hints.broken_between(from, to) is some(reading) { fail Refusal.density_not_finite(reading) }
  for at in hints.edges_between(from, to) {
    edges.insert(edges.partition_point(edge => edge < at), at)
  }

  edges.dedup()
  for i in 1..edges.size { @cells.push(Cell.measure(density, edges[i - 1], edges[i])) }
  @close_in(density, low, from, last, hints)
  @close_in(density, high, to, first, hints)
  from
}

// Lays two ladders on an infinite stretch, one toward its anchor and one away. Returns where both
// start.
fn Mesh.cover_tail<E>(
  edit self,
  density: fn(F64) -> F64 fails E,
  low: F64,
  high: F64,
  hints: Hints,
) -> F64 fails Refusal | E {
  claim if fails :negative_density(found) { found.value < 0.0 and density(found.at) == found.value }

  (first, last) = (nearest_place(low, high), nearest_place(high, low))
  (anchor, far) = if low.is_finite() { (low, high) } else { (high, low) }

  // Beside a huge anchor, a step of 1 would be rounded away.
  start = (anchor + max(1.0, anchor.abs() * 1e-9).copysign(far)).clamp(first, last)
  @close_in(density, anchor, start, nearest_place(far, anchor), hints)
  (edge, decay) = @climb(density, anchor, start, far, hints)
  @doubts.push(Doubt { near: far, mass: edge.mass_beyond(decay) })
  start
}

// A formula that's broken where a stretch's ladders start may be so all along, as exp(-sqrt(x)) is
// below zero. Mass in another stretch doesn't excuse that.
fn Mesh.check_start(self, reading: Reading) {
  refusal = reading.refusal() else return
  if not is_broken(reading.value) or @rough_mass() == 0.0 { fail refusal }
  @check_lapses()
}

// Covers what's between `start` and an anchor. `limit` is the stretch's furthest float from there.
fn Mesh.close_in<E>(
  edit self,
  density: fn(F64) -> F64 fails E,
  anchor: F64,
  start: F64,
  limit: F64,
  hints: Hints,
) fails Refusal | E {
  claim if fails :negative_density(found) { found.value < 0.0 and density(found.at) == found.value }

  (edge, _) = @climb(density, anchor, start, anchor, hints)
  is_cliff = hints.has_cliff(edge.at)
  decay = if is_cliff { cliff_decay } else { edge.inward_decay(density, anchor, limit) }
  beyond = edge.mass_beyond(decay)
  mass = if decay > min_decay { beyond } else { edge.weight() }
  @cells.push(Cell.flat(min(edge.at, anchor), max(edge.at, anchor), mass))
  @doubts.push(Doubt { near: anchor, mass: (beyond - edge.weight()).abs() })
}

// Adds a ladder of cells from `start` toward `goal`, which is the anchor or an infinity. Returns
// its last edge, and the decay on its last rung. It goes on past every hinted edge. Those split its
// rungs, but don't move them, so it sees all that it would without them.
fn Mesh.climb<E>(
  edit self,
  density: fn(F64) -> F64 fails E,
  anchor: F64,
  start: F64,
  goal: F64,
  hints: Hints,
) -> (Foothold, F64) fails Refusal | E {
  claim if fails :negative_density(found) { found.value < 0.0 and density(found.at) == found.value }

  ratio = if goal.is_finite() { inward_ratio } else { outward_ratio }
  last = nearest_place(goal, start)
  var edge = Foothold.find(density, anchor, start), mass = 0.0, idle_rungs = 0
  var decay = F64.nan(), decay_before = F64.nan(), rung_start = edge
  while edge.at != last
      and (idle_rungs < max_idle_rungs
        or decay < 0.0
        or hints.next_edge(edge.at, last) is not none) {
    decreases (Int(edge.at != last), floats_apart(edge.at, last))

    rung_end = (anchor + (rung_start.at - anchor) * ratio).clamp(min(start, last), max(start, last))
    at = hints.next_edge(edge.at, rung_end) else rung_end
    if not is_progress(edge.at, at, last) { panic("each rung moves toward the goal") }

    next = Foothold.find(density, anchor, at)
    rung_mass = @add_rung(density, edge, next, hints)

    // This goes by the ladder's own mass, so that a peak elsewhere can't cut its search short.
    mass += rung_mass
    is_idle = rung_mass < mass * F64.epsilon()
    idle_rungs = if is_idle { min(idle_rungs + Int(at == rung_end), max_idle_rungs) } else { 0 }
    if next.density == 0.0
        and F64.smallest_normal() <= edge.density
        and max(overflow_distance, edge.distance) < next.distance
        and decay.is_near(decay_before, same_power)
        and not hints.dead_tails.has(goal)
        and (overflow_distance < edge.distance or is_long_tail(density, anchor, goal)) {
      @doubts.push(Doubt { near: goal, mass: edge.mass_beyond(decay) })
    }

    // A part of a rung can be too short to measure a decay on.
    if at == rung_end {
      (decay_before, decay, rung_start) = (decay, rung_start.decay_to(next), next)
    }

    if 0.0 < next.density < F64.smallest_normal() <= edge.density {
      // The density is about to read as 0, however much of its tail is left.
      @doubts.push(Doubt { near: goal, mass: next.mass_beyond(decay) })
    }

    edge = next
  }

  (edge, decay)
}

// Whether a tail still has density just past the distance from which its end would be an overflow.
fn is_long_tail<E>(density: fn(F64) -> F64 fails E, anchor: F64, goal: F64) -> Bool
    fails Refusal | E {
  claim if fails :negative_density(found) { found.value < 0.0 and density(found.at) == found.value }

  at = (anchor + overflow_distance.copysign(goal)).nextafter(goal)
  Foothold.find(density, anchor, at).density > 0.0
}

// Adds the cell between two footholds, and returns its mass.
fn Mesh.add_rung<E>(
  edit self,
  density: fn(F64) -> F64 fails E,
  edge: Foothold,
  next: Foothold,
  hints: Hints,
) -> F64 fails Refusal | E {
  claim if fails :negative_density(found) { found.value < 0.0 and density(found.at) == found.value }

  (low, high) = (min(edge.at, next.at), max(edge.at, next.at))
  var broken = hints.broken_between(low, high)
  cell = Cell.measure(at => {
    value = density(at)
    if is_broken(value) { broken = Reading { at, value } }
    zero_if_broken(value)
  }, low, high)

  if broken is some(reading) {
    @lapses.push(Lapse { reading, cell, stake: max(cell.mass, edge.weight()) })
  } else {
    @cells.push(cell)
  }

  cell.mass
}

// Refuses a NaN or an infinity, unless next to none of this mesh's mass is beside it.
fn Mesh.check_lapses(self) {
  worst = @lapses.max_by(lapse => lapse.stake) else return
  if worst.stake > @rough_mass() * quiet_share { fail Refusal.density_not_finite(worst.reading) }
}

fn Mesh.append(edit self, take other: Mesh) {
  @cells.append(other.cells)
  @doubts.append(other.doubts)
  @lapses.append(other.lapses)
}

fn Mesh.rough_mass(self) -> F64 { @cells.sum(cell => cell.mass) }
pub fn Mesh.doubtful_mass(self) -> F64 { @doubts.sum(doubt => doubt.mass) }

// A broken reading is left for the rungs to judge.
fn Foothold.find<E>(density: fn(F64) -> F64 fails E, anchor: F64, at: F64) -> Foothold
    fails Refusal | E {
  Foothold {
    at,
    distance: (at - anchor).abs(),
    density: read_density(x => zero_if_broken(density(x)), at),
  }
}

// The mass that a level density would have between here and the anchor.
fn Foothold.weight(self) -> F64 { @density * @distance }

// The power of the distance by which the weight shrinks from here to there.
fn Foothold.decay_to(self, next: Foothold) -> F64 {
  (@weight() / next.weight()).ln() / (@distance / next.distance).ln().abs()
}

// Returns the decay from here to the anchor, judged over the two steps that lead here. A pole
// climbs on both. A jump that rounding has put a few floats from its break climbs on only one.
fn Foothold.inward_decay<E>(self, density: fn(F64) -> F64 fails E, anchor: F64, limit: F64) -> F64
    fails Refusal | E {
  claim if fails :negative_density(found) { found.value < 0.0 and density(found.at) == found.value }

  ratio = min(1.0 / inward_ratio, ((limit - anchor).abs() / @distance).sqrt())
  middle = Foothold.find(density, anchor, @further(anchor, ratio, limit))
  outer = Foothold.find(density, anchor, @further(anchor, ratio * ratio, limit))

  // This is a level step's decay, even if it has no height or no length to work that out from.
  if outer.density == middle.density or middle.density == @density { return 1.0 }

  (outer_decay, inner_decay) = (outer.decay_to(middle), middle.decay_to(self))
  if inner_decay < inner_blur {
    // Rounding could decide whether this diverges, so the same power is looked for further out.
    near = Foothold.find(density, anchor, @further(anchor, ratio.powi(4), limit))
    far = Foothold.find(density, anchor, @further(anchor, ratio.powi(5), limit))
    sharp_decay = far.decay_to(near)
    if sharp_decay.is_near(outer_decay, outer_blur) { return sharp_decay }
  }

  outer_decay.max_ignoring_nan(inner_decay)
}

// Returns the place that's this many times as far from the anchor, but not past the limit.
fn Foothold.further(self, anchor: F64, times: F64, limit: F64) -> F64 {
  (anchor + (@at - anchor) * times).clamp(min(@at, limit), max(@at, limit))
}

// Supposes that the weight goes on shrinking by the same power of the distance, which is `decay`.
fn Foothold.mass_beyond(self, decay: F64) -> F64 { @weight() / decay.max_ignoring_nan(min_decay) }

// Minus infinity is left as it is, to be refused as negative.
fn is_broken(value: F64) -> Bool { not value <= F64.max_value() }

fn zero_if_broken(value: F64) -> F64 {
  if is_broken(value) { 0.0 } else { value }
}
