// A ladder's rungs shrink toward an anchor, or grow toward infinity. This decides where they go and
// when they stop, and judges how much mass is left beyond them. The mesh lays a cell on each.

import ./anchors { nearest_place }
import ./cell { read_density, zero_if_broken }
import ./hints { Hints }
import ./refusal { Refusal }

const inward_ratio = 1.0 / 16.0
const outward_ratio = 2.0

// A ladder looks this much further for a second peak, once its rungs add nothing to its mass. It
// goes on from there for as long as they grow.
const max_idle_rungs = 40

// A tail that shrinks more slowly than this power of its distance is taken not to shrink.
pub const min_decay = 1e-4

// A power tail that drops to 0 further out than this has overflowed, as x / (1 + x * x) does. It's
// a little short of where a tenth power would. A tail that really ends there needs a break.
pub const overflow_distance = 1e30

// Two rungs follow the same power if their decays are this close.
pub const same_power = 1e-3

// A formula's rounding can move its pole by a float. That changes the decay by up to this much on
// the step from 16 floats away to 1, and on the step from 256 to 16.
const inner_blur = 0.3
const outer_blur = 0.03

// An edge between two cells, with its distance from the anchor and the density there.
pub data Foothold { at: F64, distance: F64, density: F64 }

pub type Ladder {
  anchor: F64,
  start: F64,
  // The anchor or an infinity, and the last place before it that can be read.
  goal: F64,
  pub readonly last: F64,
  // How far it has got. That's partway along a rung if it's at a hinted edge.
  pub readonly edge: Foothold,
  rung_start: Foothold,
  mass: F64 = 0.0,
  // How many rungs in a row have added nothing to that mass.
  idle_rungs: Size = 0,
  // The decays on the last two whole rungs.
  decay: F64 = F64.nan(),
  decay_before: F64 = F64.nan(),
}

pub fn Ladder.new(anchor: F64, start: Foothold, goal: F64) -> Ladder {
  last = nearest_place(goal, start.at)
  Ladder { anchor, start: start.at, goal, last, edge: start, rung_start: start }
}

// A ladder that has long been idle stops, unless it's gaining again or a hinted edge is ahead.
pub fn Ladder.goes_on(self, hints: Hints) -> Bool {
  if @edge.at == @last { return false }
  @idle_rungs < max_idle_rungs or @decay < 0.0 or hints.next_edge(@edge.at, @last) is not none
}

// Hinted edges split the rungs, but don't move them, so a ladder sees all that it would without.
pub fn Ladder.next_place(self, hints: Hints) -> F64 {
  end = @rung_end()
  hints.next_edge(@edge.at, end) else end
}

fn Ladder.rung_end(self) -> F64 {
  ratio = if @goal.is_finite() { inward_ratio } else { outward_ratio }
  (@anchor + (@rung_start.at - @anchor) * ratio).clamp(min(@start, @last), max(@start, @last))
}

// Moves on across a cell that has this mass.
pub fn Ladder.step_to(edit self, next: Foothold, mass: F64) {
  ends_rung = next.at == @rung_end()
  @edge = next

  // This goes by the ladder's own mass, so that a peak elsewhere can't cut its search short.
  @mass += mass
  is_idle = mass < @mass * F64.epsilon()
  @idle_rungs = if is_idle { min(@idle_rungs + Int(ends_rung), max_idle_rungs) } else { 0 }

  // A part of a rung can be too short to measure a decay on.
  if ends_rung {
    (@decay_before, @decay, @rung_start) = (@decay, @rung_start.decay_to(next), next)
  }
}

// Estimates the mass between the edge and the goal.
pub fn Ladder.mass_ahead(self) -> F64 { @edge.mass_beyond(@decay) }

// Whether a tail that reads as 0 at the next foothold has only overflowed. One that really ends
// does so nearer in, or fades into underflow, or falls ever faster and so follows no one power.
pub fn Ladder.overflows_at<E>(
  self,
  density: fn(F64) -> F64 fails E,
  next: Foothold,
  hints: Hints,
) -> Bool fails Refusal | E {
  claim if fails :negative_density(found) { found.value < 0.0 and density(found.at) == found.value }

  drops_to_zero = next.density == 0.0 and @edge.density >= F64.smallest_normal()
  if not drops_to_zero or hints.dead_tails.has(@goal) { return false }

  is_far_out = next.distance > max(overflow_distance, @edge.distance)
  follows_a_power = @decay.is_near(@decay_before, same_power)
  if not (is_far_out and follows_a_power) { return false }
  if @edge.distance > overflow_distance { return true }

  // This step crosses that distance, so it takes another reading to tell which side the drop is on.
  just_past = (@anchor + overflow_distance.copysign(@goal)).nextafter(@goal)
  Foothold.find(density, @anchor, just_past).density > 0.0
}

// Whether the density turns subnormal there. It's then about to read as 0, however much is left.
pub fn Ladder.underflows_at(self, next: Foothold) -> Bool {
  0.0 < next.density < F64.smallest_normal() <= @edge.density
}

// A broken reading is left for the rungs to judge.
pub fn Foothold.find<E>(density: fn(F64) -> F64 fails E, anchor: F64, at: F64) -> Foothold
    fails Refusal | E {
  Foothold {
    at,
    distance: (at - anchor).abs(),
    density: read_density(x => zero_if_broken(density(x)), at),
  }
}

// The mass that a level density would have between here and the anchor.
pub fn Foothold.weight(self) -> F64 { @density * @distance }

// The power of the distance by which the weight shrinks from here to there.
fn Foothold.decay_to(self, next: Foothold) -> F64 {
  (@weight() / next.weight()).ln() / (@distance / next.distance).ln().abs()
}

// Returns the decay from here to the anchor, judged over the two steps that lead here. A pole
// climbs on both. A jump that rounding has put a few floats from its break climbs on only one.
pub fn Foothold.inward_decay<E>(
  self,
  density: fn(F64) -> F64 fails E,
  anchor: F64,
  limit: F64,
) -> F64 fails Refusal | E {
  claim if fails :negative_density(found) { found.value < 0.0 and density(found.at) == found.value }

  ratio = min(1.0 / inward_ratio, ((limit - anchor).abs() / @distance).sqrt())
  middle = Foothold.find(density, anchor, @further(anchor, ratio, limit))
  outer = Foothold.find(density, anchor, @further(anchor, ratio * ratio, limit))

  // This is a level step's decay, even if it has no height or no length to work that out from.
  if outer.density == middle.density or middle.density == @density { return 1.0 }

  (outer_decay, inner_decay) = (outer.decay_to(middle), middle.decay_to(self))
  if inner_decay < inner_blur {
    // Rounding could decide whether this diverges, so the same power is looked for further out.
    near = Foothold.find(density, anchor, @further(anchor, ratio.powi(4), limit))
    far = Foothold.find(density, anchor, @further(anchor, ratio.powi(5), limit))
    sharp_decay = far.decay_to(near)
    if sharp_decay.is_near(outer_decay, outer_blur) { return sharp_decay }
  }

  outer_decay.max_ignoring_nan(inner_decay)
}

// Returns the place that's this many times as far from the anchor, but not past the limit.
fn Foothold.further(self, anchor: F64, times: F64, limit: F64) -> F64 {
  (anchor + (@at - anchor) * times).clamp(min(@at, limit), max(@at, limit))
}

// Supposes that the weight goes on shrinking by the same power of the distance, which is `decay`.
pub fn Foothold.mass_beyond(self, decay: F64) -> F64 {
  @weight() / decay.max_ignoring_nan(min_decay)
}
