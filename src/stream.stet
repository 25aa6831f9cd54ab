// Draws a sample in rising order, without storing or sorting it.
//
// The least of n uniform numbers leaves a share V^(1/n) of the interval above it, where V is itself
// uniform, and the others are uniform in what's left.

import random { Rng }
import cpu/simd512
import ./inverse { Inverse }
import ./piece { batch_size }

pub type SortedDraws {
  inverse: read Inverse,
  pub readonly remaining: Size,
  uniforms: Uniforms,
  // Draws are made a batch at a time, so that the work fills vectors.
  batch: [F64; batch_size] = [0.0; batch_size],
  used: Size = batch_size,
  latest: F64,
}
  claim @inverse.is_in_range(@latest)
  claim every i in @used..min(@used + @remaining, batch_size) { @inverse.is_in_range(@batch[i]) }

// Makes the stream's uniform numbers.
type Uniforms {
  rng: Rng,
  // The logarithm of 1 minus the last number, which keeps its precision at both ends of a stream.
  log_above: F64 = 0.0,
}

pub fn start(inverse: Inverse, count: Size, edit seeds: Rng) -> SortedDraws {
  uniforms = Uniforms { rng: random.new(seeds.next()) }
  SortedDraws { inverse, remaining: count, uniforms, latest: inverse.at(0.0) }
}

// No draw that's still to come is below this.
pub fn SortedDraws.least_next(self) -> F64 { @latest }

pub spec fn SortedDraws.range(self) -> (F64, F64) { (@inverse.low, @inverse.high) }

pub SortedDraws is Iterator {
  inline fn next(edit self) -> F64? {
    claim (result is none) == (old @remaining == 0)
    claim @remaining == max(old @remaining - 1, 0) and identical(@range(), (old self).range())
    claim if result is some(x) { (old self).least_next() <= x and x == @least_next() }

    if @remaining == 0 { return none }
    if @used >= batch_size {
      edit numbers = @batch[..min(@remaining, batch_size)]
      @uniforms.fill(edit numbers, @remaining)
      @inverse.turn_into_draws(edit numbers)
      @used = 0
    }

    // Nothing promises that expm1 never steps back by a bit.
    if @batch[@used] >= @latest { @latest = @batch[@used] }
    @used += 1
    @remaining -= 1
    @latest
  }
}

// Makes the next numbers of a stream that has this many left. The steps that depend on the number
// before have loops of their own, so that the others are vectorized.
simd fn Uniforms.fill(edit self, edit numbers: [F64], remaining: Size) {
  simd512.enable()
  for edit number in numbers { number = @rng.float() }
  for i in 0..numbers.size { numbers[i] = (1.0 - numbers[i]).ln() / F64(remaining - i) }
  for edit number in numbers {
    @log_above += number
    number = @log_above
  }

  for edit number in numbers { number = -number.expm1() }
}
