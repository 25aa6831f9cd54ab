// Draws a sample in rising order, without storing or sorting it.
//
// The least of n uniform numbers leaves a share V^(1/n) of the interval above it, where V is itself
// uniform, and the others are uniform in what's left.

import random { Rng }
import ./inverse { Inverse, inverse_rises }

pub type SortedDraws {
  inverse: read Inverse,
  rng: Rng,
  pub readonly remaining: Size,
  // The latest uniform number.
  u: F64 = 0.0,
  // The logarithm of 1 - u, which keeps its precision at both ends of a long stream.
  log_above: F64 = 0.0,
}

pub fn start(inverse: Inverse, count: Size, edit seeds: Rng) -> SortedDraws {
  SortedDraws { inverse, rng: random.new(seeds.next()), remaining: count }
}

// No draw that's still to come is below this.
pub fn SortedDraws.least_next(self) -> F64 { @inverse.at(@u) }

pub spec fn SortedDraws.range(self) -> (F64, F64) { (@inverse.low, @inverse.high) }

pub SortedDraws is Iterator {
  fn next(edit self) -> F64? {
    claim (result is none) == (old @remaining == 0)
    claim @remaining == max(old @remaining - 1, 0) and identical(@range(), (old self).range())
    claim if result is some(x) { (old self).least_next() <= x and x == @least_next() }

    if @remaining == 0 { return none }
    @log_above += (1.0 - @rng.float()).ln() / F64(@remaining)
    @remaining -= 1

    // Nothing promises that expm1 never steps back by a bit.
    u = -@log_above.expm1()
    if u > @u {
      proof inverse_rises(@inverse, @u, u)
      @u = u
    }

    @inverse.at(@u)
  }
}
