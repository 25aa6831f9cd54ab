// Integrates a density that's given by its logarithm, by scaling it until floats can hold it.

import ./integral { Integral }
import ./progress { floats_apart, is_progress }
import ./refusal { Reading, Refusal }
import ./search/comb { comb }
import ./search/profile { height_of }
import ./search/search { Search }

const infinity = F64.infinity()

// A value may be this far above the highest one that was known, before the scale has to change.
const headroom = 100.0

// The integral is that of the density divided by exp(log_scale).
pub data LogIntegral { integral: Integral, log_scale: F64 }

// What's taken off each value. The parts are kept apart, since a huge height would absorb the
// other.
type LogScale { height: F64, offset: F64 }

// The one way to start again. The clue is a reading that's far above all that the search found.
type Restart { clue: Reading }

pub fn LogIntegral.of<E>(
  log_density: fn(F64) -> F64 fails E,
  cuts: [F64],
  goal: F64,
  max_splits: Int,
) -> LogIntegral fails Refusal | E {
  claim never fails :negative_density(_)

  var clue: Reading? = none
  loop {
    decreases (Int(height_of(clue) != infinity), floats_apart(height_of(clue), infinity))

    return attempt(log_density, cuts, goal, max_splits, clue) catch Restart(restart) {
      if not is_progress(height_of(clue), restart.clue.value, infinity) {
        panic("each attempt starts higher")
      }

      clue = restart.clue
      continue
    }
  }
}

fn attempt<E>(
  log_density: fn(F64) -> F64 fails E,
  cuts: [F64],
  goal: F64,
  max_splits: Int,
  clue: Reading?,
) -> LogIntegral fails Restart | Refusal | E {
  claim never fails :negative_density(_)

  search = Search.of(log_density, cuts, clue)
  if search.divergence() is some(refusal) { fail refusal }

  scale = LogScale.of(search)
  least_error = if search.is_level() { 0.0 } else { scale.least_error() }
  integral = Integral.of(
    at => scale.density(Reading { at, value: log_density(at) }),
    cuts,
    goal,
    max_splits,
    search.hints(least_error),
  ) catch Refusal.no_mass {
    // With a clue, a finite value is known already, and the comb could do no better.
    if clue is not none { fail Refusal.no_mass }
    fail Restart { clue: comb(log_density, cuts) else fail Refusal.no_mass }
  }

  LogIntegral { integral, log_scale: scale.total() }
}

fn LogScale.of(search: Search) -> LogScale {
  if search.height == -infinity { return LogScale { height: -infinity, offset: 0.0 } }

  // With a peak of 1, the mass could be anything from 1e-308 to 1e308. Meeting halfway leaves both
  // of them room for faint tails.
  LogScale { height: search.height, offset: search.rough_log_mass() / 2.0 }
}

fn LogScale.total(self) -> F64 { @height + @offset }

// Each value is off by up to half the spacing of floats at this height. At worst they're too high
// on one side of the median and too low on the other, which moves its share by half of that.
fn LogScale.least_error(self) -> F64 {
  spacing = (@total() - @total().nextafter(0.0)).abs()
  min(spacing / 4.0, 1.0)
}

// A NaN or plus infinity is passed on as it is, to be refused or forgiven like a plain density's.
fn LogScale.density(self, reading: Reading) -> F64 {
  claim if succeeds { not result < 0.0 }

  if reading.value == -infinity { return 0.0 }
  if not reading.value.is_finite() { return reading.value }
  if reading.value - @height > headroom { fail Restart { clue: reading } }

  // The `abs` changes nothing, but the prover can't see that `exp` is never negative.
  (reading.value - @height - @offset).exp().abs()
}
