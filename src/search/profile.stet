// A first look at a log density between two neighboring anchors, before it's integrated.
//
// A logarithm still has a slope where the density itself has long since underflowed. So a few
// readings at each scale show roughly where it's highest, and the slope leads from there to the
// peak. Where it's level there's no slope to follow, so it's swept in even strides.

import ../anchors { can_read, nearest_place }
import ../refusal { Reading }
import ./strides { Strides }

const infinity = F64.infinity()

// Each place of a scan is this many times as far from its anchor as the one before.
pub const scan_ratio = 16.0

// That many steps lead from the smallest float to beyond the largest.
const max_scan_steps = 525

// This many steps cover about as much as the mesh's idle rungs.
const max_idle_steps = 10

// A golden section shrinks its bracket to neighboring floats in fewer steps than this.
const golden_part = 0.381966
const max_climb_steps = 200

// A value is level with the peak if it's lower by no more than this, plus this part of its size.
// That allows for a floor whose formula doesn't always round the same way.
const level_slack = 1e-9
const level_part = 1e-14

// A float's spacing can be doubled this often before it's as large as the float.
const max_flank_steps = 54

// A weight whose logarithm is this far below another's is lost in its rounding.
const negligible = 36.0

// A scan toward infinity looks this close to the largest float, to see if it's still rising there.
const nearly = 0.999999

pub type Profile {
  pub readonly low: F64,
  pub readonly high: F64,
  // The scan, from left to right.
  readings: List<Reading> = [],
  pub readonly peak: Reading,
  // Places on either side of the peak, at the scale of its width and then ever further out.
  flanks: List<F64> = [],
  // The NaNs and plus infinities that were met, in no order.
  pub readonly broken: List<Reading> = [],
}

// The clue is a reading that was made some other way, and may be outside this stretch. The stride
// is the whole range's.
pub fn Profile.of<E>(
  log_density: fn(F64) -> F64 fails E,
  low: F64,
  high: F64,
  clue: Reading?,
  stride: F64,
) -> Profile fails E {
  var profile = Profile { low, high, peak: Reading { at: low, value: -infinity } }
  if clue is some(reading) and low < reading.at < high { profile.peak = reading }
  profile.scan(log_density)
  profile.climb(log_density)

  // A stretch that's all minus infinity is left to the comb. One that's below the clue could only
  // hide a second peak, and sweeping it on each attempt would cost too many calls.
  top = profile.peak
  if top.value > -infinity and top.value >= height_of(clue) {
    profile.sweep(log_density, top.at, -stride)
    profile.sweep(log_density, top.at, stride)
    if profile.peak.value > top.value { profile.climb(log_density) }
  }

  // A peak that's beside an anchor needs no more, since the mesh closes in on those.
  if profile.bracket() is none { return profile }
  profile.add_flank(log_density, low)
  profile.add_flank(log_density, high)
  profile
}

pub fn height_of(clue: Reading?) -> F64 { clue?.value else -infinity }

fn Profile.scan<E>(edit self, log_density: fn(F64) -> F64 fails E) fails E {
  var places = scan_places(@low, @high)
  if @low == -infinity { places.reverse() }
  for at in places {
    reading = @read(log_density, at)
    @readings.push(reading)
    if reading.value > @peak.value { @peak = reading }
    if @is_tail() and @is_spent() { break }
  }

  if @low == -infinity { @readings.reverse() }
}

pub fn Profile.is_tail(self) -> Bool { not (@high - @low).is_finite() }

// Whether an outward scan has left its mass well behind, and isn't gaining any. It stops there, as
// the mesh would, since large terms that cancel can give any value at all further out.
fn Profile.is_spent(self) -> Bool {
  recent = @readings.last_items(max_idle_steps)
  [first, .., before, last] = recent else return false
  if @peak.value == -infinity or @distance(first.at) < max(1.0, @distance(@peak.at)) {
    return false
  }

  if @log_weight(last, @peak.value) > @log_weight(before, @peak.value) { return false }

  least = @rough_log_mass(@peak.value) - negligible
  not recent.any(reading => @log_weight(reading, @peak.value) > least)
}

// Returns the scan's places on either side of the peak.
pub fn Profile.bracket(self) -> (F64, F64)? {
  left = try @readings.last_where(reading => reading.at < @peak.at)
  right = try @readings.first_where(reading => reading.at > @peak.at)
  (left.at, right.at)
}

// Moves the peak to the highest float in its bracket, by golden sections.
fn Profile.climb<E>(edit self, log_density: fn(F64) -> F64 fails E) fails E {
  (left, right) = @bracket() else return
  var near = left, far = right
  for _ in 0..max_climb_steps {
    if (near - @peak.at).abs() > (far - @peak.at).abs() { (near, far) = (far, near) }
    at = @peak.at + (far - @peak.at) * golden_part
    if at == @peak.at or at == far { break }

    reading = @read(log_density, at)
    if reading.value > @peak.value { (near, @peak) = (@peak.at, reading) } else { far = at }
  }
}

// Strides away from a place, and moves the peak to any higher value. It stops where the function
// falls, since a single peak can't be beyond that.
fn Profile.sweep<E>(edit self, log_density: fn(F64) -> F64 fails E, from: F64, stride: F64)
    fails E {
  var previous = from
  for at in Strides(from, stride, @low, @high) {
    if at == previous { continue }
    previous = at

    reading = @read(log_density, at)
    if reading.value > @peak.value { @peak = reading }
    has_fallen = @peak.value - reading.value > level_slack + level_part * @peak.value.abs()
    if not has_fallen { continue }

    // A floor may go on past a gap. But if the very first stride finds no density, there's no floor
    // on this side, and a lone peak shouldn't pay for a sweep of the whole range.
    is_gap_in_floor = reading.value == -infinity and at != from + stride
    if not is_gap_in_floor { break }
  }
}

// Doubles a step from the peak toward an anchor. The flank begins where the density has fallen by a
// factor of e, and ends where the mesh's own cells are small enough.
fn Profile.add_flank<E>(edit self, log_density: fn(F64) -> F64 fails E, anchor: F64) fails E {
  var step = @peak.at.nextafter(anchor) - @peak.at, has_fallen = false
  for _ in 0..max_flank_steps {
    at = @peak.at + step
    if not (step.abs() < @distance(@peak.at) and can_read(at, @low, @high)) { break }

    has_fallen = has_fallen or @read(log_density, at).value < @peak.value - 1.0
    if has_fallen { @flanks.push(at) }
    step *= 2.0
  }
}

// Returns the places that lead the mesh to all the mass that was seen here.
pub fn Profile.edges(self) -> List<F64> {
  least = @rough_log_mass(@peak.value) - negligible
  weighty = @readings.filter(reading => @log_weight(reading, @peak.value) > least)
  ends = (weighty.first_items(1) + weighty.last_items(1)).map(reading => reading.at)
  if @log_weight(@peak, @peak.value) > least { ends + [@peak.at] + @flanks } else { ends }
}

// Returns roughly the logarithm of the stretch's mass, once `height` is taken off each value.
pub fn Profile.rough_log_mass(self, height: F64) -> F64 {
  var most = @log_weight(@peak, height)
  for reading in @readings { most = most.max_ignoring_nan(@log_weight(reading, height)) }
  most
}

pub fn Profile.readings_from(self, end: F64) -> List<Reading> {
  if end == @low { @readings } else { @readings.reversed() }
}

// Whether this is the only finite value that was seen.
pub fn Profile.is_level_at(self, height: F64) -> Bool {
  (@readings + [@peak]).all(reading => reading.value == height or not reading.value.is_finite())
}

// A weight is the mass that a level density would have between a reading and the nearer anchor.
pub fn Profile.log_weight(self, reading: Reading, height: F64) -> F64 {
  (reading.value - height) + @distance(reading.at).ln()
}

pub fn Profile.distance(self, at: F64) -> F64 { (at - @low).min_ignoring_nan(@high - at) }

// A NaN or plus infinity is noted for the mesh to judge. Here both read as a NaN, which is neither
// above nor below any value.
fn Profile.read<E>(edit self, log_density: fn(F64) -> F64 fails E, at: F64) -> Reading fails E {
  value = log_density(at)
  if value < infinity { return Reading { at, value } }
  @broken.push(Reading { at, value })
  Reading { at, value: F64.nan() }
}

fn scan_places(low: F64, high: F64) -> List<F64> {
  (first, last) = (nearest_place(low, high), nearest_place(high, low))
  if first > last { return [] }

  furthest = nearly * F64.max_value()
  middle = (low / 2.0 + high / 2.0).clamp(-furthest, furthest).clamp(first, last)
  places = places_from(low, high) + [middle] + places_from(high, low).reversed()
  places.filter(at => can_read(at, low, high)).sorted_by(at => at)
}

// Returns places that lead away from an anchor, and stop well short of the stretch's middle.
fn places_from(anchor: F64, other: F64) -> List<F64> {
  if not anchor.is_finite() { return [nearest_place(anchor, other)] }

  var places = List<F64>(), offset = nearest_place(anchor, other) - anchor
  for _ in 0..max_scan_steps {
    if not offset.abs() < (other - anchor).abs() / 4.0 { break }
    places.push(anchor + offset)
    offset *= scan_ratio
  }

  places
}
