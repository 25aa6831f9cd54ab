// The plain model of src/stream.stet.
// plain.tests says what the model is for.

import random { Rng }
import ./inverse { Inverse }

pub type SortedDraws {
  inverse: read Inverse,
  rng: Rng,
  pub readonly remaining: Size,
  u: F64 = 0.0,
  log_above: F64 = 0.0,
}

pub fn start(inverse: Inverse, count: Size, edit seeds: Rng) -> SortedDraws {
  SortedDraws { inverse, rng: random.new(seeds.next()), remaining: count }
}

pub fn SortedDraws.least_next(self) -> F64 { @inverse.at(@u) }

pub SortedDraws is Iterator {
  fn next(edit self) -> F64? {
    if @remaining == 0 { return none }
    @log_above += (1.0 - @rng.float()).ln() / F64(@remaining)
    @remaining -= 1

    u = -@log_above.expm1()
    if u > @u { @u = u }

    @inverse.at(@u)
  }
}
