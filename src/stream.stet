// Draws a sample in rising order, without storing or sorting it.
//
// The least of n uniform numbers leaves a share V^(1/n) of the interval above it, where V is itself
// uniform, and the others are uniform in what's left.

import random { Rng }
import ./inverse { Inverse }

pub type SortedDraws {
  inverse: read Inverse,
  rng: Rng,
  pub readonly remaining: Size,
  // The latest uniform number.
  u: F64 = 0.0,
  // The logarithm of 1 - u, which keeps its precision at both ends of a long stream.
  log_above: F64 = 0.0,
}

pub fn start(inverse: Inverse, count: Size, edit seeds: Rng) -> SortedDraws {
  SortedDraws { inverse, rng: random.new(seeds.next()), remaining: count }
}

pub SortedDraws is Iterator {
  fn next(edit self) -> F64? {
    if @remaining == 0 { return none }
    @log_above += (1.0 - @rng.float()).ln() / F64(@remaining)
    @remaining -= 1

    // Nothing promises that expm1 never steps back by a bit.
    u = -@log_above.expm1()
    if u > @u { @u = u }
    @inverse.at(@u)
  }
}
