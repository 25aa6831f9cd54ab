// The plain model of src/mesh.stet, with anchors.stet and ladder.stet.
// plain.tests says what the model is for.

import ./cell { Cell, read_density }
import /src/refusal { Reading, Refusal }

const parts_between_anchors = 32
const inward_ratio = 1.0 / 16.0
const outward_ratio = 2.0

const quiet_share = 1e-12

const max_idle_rungs = 40

const min_decay = 1e-4

const overflow_distance = 1e30

const same_power = 1e-3

const inner_blur = 0.3
const outer_blur = 0.03

pub type Mesh {
  pub readonly cells: List<Cell> = [],
  pub readonly doubts: List<Doubt> = [],
  pub readonly lapses: List<Lapse> = [],
}

pub data Lapse { reading: Reading, cell: Cell, stake: F64 }

pub data Doubt { near: F64, mass: F64 }

type Foothold { at: F64, distance: F64, density: F64 }

pub fn Mesh.lay<E>(density: fn(F64) -> F64 fails E, cuts: [F64]) -> Mesh fails Refusal | E {
  var mesh = Mesh {}
  for i in 1..cuts.size {
    (low, high) = (cuts[i - 1], cuts[i])
    if low < 0.0 < high {
      mesh.append(Mesh.between(density, low, 0.0))
      mesh.append(Mesh.between(density, 0.0, high))
    } else {
      mesh.append(Mesh.between(density, low, high))
    }
  }

  mesh.check_lapses()
  mesh
}

fn Mesh.between<E>(density: fn(F64) -> F64 fails E, low: F64, high: F64) -> Mesh fails Refusal | E {
  var mesh = Mesh {}
  (first, last) = (nearest_place(low, high), nearest_place(high, low))
  if first > last { return mesh }

  inside = if low.is_finite() and high.is_finite() {
    part = (high - low) / F64(parts_between_anchors)
    var edges =
      List.filled_by(parts_between_anchors - 1, i => (low + part * F64(i + 1)).clamp(first, last))
    edges.dedup()
    for i in 1..edges.size {
      mesh.cells.push(Cell.measure(density, edges[i - 1], edges[i]))
    }

    mesh.close_in(density, low, edges[0], last)
    mesh.close_in(density, high, edges[edges.size - 1], first)
    edges[0]
  } else {
    (anchor, far) = if low.is_finite() { (low, high) } else { (high, low) }

    start = (anchor + max(1.0, anchor.abs() * 1e-9).copysign(far)).clamp(first, last)
    mesh.close_in(density, anchor, start, nearest_place(far, anchor))
    (edge, decay) = mesh.climb(density, anchor, start, far)
    mesh.doubts.push(Doubt { near: far, mass: edge.mass_beyond(decay) })
    start
  }

  reading = Reading { at: inside, value: density(inside) }
  if reading.refusal() is some(refusal) {
    if not is_broken(reading.value) or mesh.rough_mass() == 0.0 { fail refusal }
    mesh.check_lapses()
  }

  mesh
}

fn Mesh.close_in<E>(edit self, density: fn(F64) -> F64 fails E, anchor: F64, start: F64, limit: F64)
    fails Refusal | E {
  (edge, _) = @climb(density, anchor, start, anchor)
  decay = edge.inward_decay(density, anchor, limit)
  beyond = edge.mass_beyond(decay)
  mass = if decay > min_decay { beyond } else { edge.weight() }
  @cells.push(Cell.flat(min(edge.at, anchor), max(edge.at, anchor), mass))
  @doubts.push(Doubt { near: anchor, mass: (beyond - edge.weight()).abs() })
}

fn Mesh.climb<E>(
  edit self,
  density: fn(F64) -> F64 fails E,
  anchor: F64,
  start: F64,
  goal: F64,
) -> (Foothold, F64) fails Refusal | E {
  ratio = if goal.is_finite() { inward_ratio } else { outward_ratio }
  last = nearest_place(goal, start)
  var edge = Foothold.find(density, anchor, start), mass = 0.0, idle_rungs = 0
  var decay = F64.nan(), decay_before = F64.nan()
  while edge.at != last and (idle_rungs < max_idle_rungs or decay < 0.0) {
    at = (anchor + (edge.at - anchor) * ratio).clamp(min(start, last), max(start, last))
    next = Foothold.find(density, anchor, at)
    rung_mass = @add_rung(density, edge, next)

    mass += rung_mass
    idle_rungs = if rung_mass < mass * F64.epsilon() { idle_rungs + 1 } else { 0 }
    if next.density == 0.0
        and F64.smallest_normal() <= edge.density
        and max(overflow_distance, edge.distance) < next.distance
        and decay.is_near(decay_before, same_power) {
      just_past = (anchor + overflow_distance.copysign(goal)).nextafter(goal)
      if overflow_distance < edge.distance
          or Foothold.find(density, anchor, just_past).density > 0.0 {
        @doubts.push(Doubt { near: goal, mass: edge.mass_beyond(decay) })
      }
    }

    (decay_before, decay) = (decay, edge.decay_to(next))
    if 0.0 < next.density < F64.smallest_normal() <= edge.density {
      @doubts.push(Doubt { near: goal, mass: next.mass_beyond(decay) })
    }

    edge = next
  }

  (edge, decay)
}

fn Mesh.add_rung<E>(
  edit self,
  density: fn(F64) -> F64 fails E,
  edge: Foothold,
  next: Foothold,
) -> F64 fails Refusal | E {
  var broken: Reading? = none
  cell = Cell.measure(
    at => {
      value = density(at)
      if is_broken(value) { broken = Reading { at, value } }
      zero_if_broken(value)
    },
    min(edge.at, next.at),
    max(edge.at, next.at),
  )

  if broken is some(reading) {
    @lapses.push(Lapse { reading, cell, stake: max(cell.mass, edge.weight()) })
  } else {
    @cells.push(cell)
  }

  cell.mass
}

fn Mesh.check_lapses(self) {
  worst = @lapses.max_by(lapse => lapse.stake) else return
  if worst.stake > @rough_mass() * quiet_share { fail Refusal.density_not_finite(worst.reading) }
}

fn Mesh.append(edit self, take other: Mesh) {
  @cells.append(other.cells)
  @doubts.append(other.doubts)
  @lapses.append(other.lapses)
}

fn Mesh.rough_mass(self) -> F64 { @cells.sum(cell => cell.mass) }

fn Foothold.find<E>(density: fn(F64) -> F64 fails E, anchor: F64, at: F64) -> Foothold
    fails Refusal | E {
  Foothold {
    at,
    distance: (at - anchor).abs(),
    density: read_density(x => zero_if_broken(density(x)), at),
  }
}

fn Foothold.weight(self) -> F64 { @density * @distance }

fn Foothold.decay_to(self, next: Foothold) -> F64 {
  (@weight() / next.weight()).ln() / (@distance / next.distance).ln().abs()
}

fn Foothold.inward_decay<E>(self, density: fn(F64) -> F64 fails E, anchor: F64, limit: F64) -> F64
    fails Refusal | E {
  ratio = min(1.0 / inward_ratio, ((limit - anchor).abs() / @distance).sqrt())
  middle = Foothold.find(density, anchor, @further(anchor, ratio, limit))
  outer = Foothold.find(density, anchor, @further(anchor, ratio * ratio, limit))

  if outer.density == middle.density or middle.density == @density { return 1.0 }

  (outer_decay, inner_decay) = (outer.decay_to(middle), middle.decay_to(self))
  if inner_decay < inner_blur {
    near = Foothold.find(density, anchor, @further(anchor, ratio.powi(4), limit))
    far = Foothold.find(density, anchor, @further(anchor, ratio.powi(5), limit))
    sharp_decay = far.decay_to(near)
    if sharp_decay.is_near(outer_decay, outer_blur) { return sharp_decay }
  }

  outer_decay.max_ignoring_nan(inner_decay)
}

fn Foothold.further(self, anchor: F64, times: F64, limit: F64) -> F64 {
  (anchor + (@at - anchor) * times).clamp(min(@at, limit), max(@at, limit))
}

fn Foothold.mass_beyond(self, decay: F64) -> F64 { @weight() / decay.max_ignoring_nan(min_decay) }

fn nearest_place(anchor: F64, toward: F64) -> F64 {
  if anchor == 0.0 { F64.smallest_normal().copysign(toward) } else { anchor.nextafter(toward) }
}

fn is_broken(value: F64) -> Bool { not value <= F64.max_value() }

fn zero_if_broken(value: F64) -> F64 {
  if is_broken(value) { 0.0 } else { value }
}
