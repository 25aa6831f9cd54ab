// Lets a claim say which uniform number a draw is for. A claim can't edit a generator, so these
// work on a copy.

import random { Rng }
import ./piece { ticks }

// Returns the number that the generator's `float` would.
pub fn next_float(rng: Rng) -> F64 {
  claim result == next_tick(rng) / ticks

  var twin = copy rng
  twin.float()
}

// Returns that number in ticks.
pub fn next_tick(rng: Rng) -> F64 {
  var twin = copy rng
  F64(Int(twin.next() >> 11))
}

// Returns the generator as it would be after giving that number.
pub fn advanced(rng: Rng) -> Rng {
  var twin = copy rng
  _ = twin.float()
  twin
}

// The uniform numbers of a sorted sample, worked out one at a time.
//
// The least of n uniform numbers leaves a share V^(1/n) of the interval above it, where V is itself
// uniform, and the others are uniform in what's left.
pub data Sample { rng: Rng, count: Size }

// The number that has `rank` others before it.
pub spec fn Sample.uniform(self, rank: Int) -> F64 { -@log_above(rank + 1).expm1() }

// This would always be true without rounding.
pub spec fn Sample.is_in_order_at(self, rank: Int) -> Bool {
  0.0 <= @uniform(rank) and every earlier in 0..rank { @uniform(earlier) <= @uniform(rank) }
}

// The logarithm of the share that's above the first n numbers.
pub spec fn Sample.log_above(self, n: Int) -> F64 {
  if n <= 0 { 0.0 } else { @log_above(n - 1) + @log_step(n - 1) }
}

pub spec fn Sample.log_step(self, rank: Int) -> F64 {
  if 0 <= rank < @count {
    (1.0 - next_float(@rng_after(rank))).ln() / F64(@count - rank)
  } else {
    0.0
  }
}

pub spec fn Sample.rng_after(self, n: Int) -> Rng {
  if n <= 0 { @rng } else { advanced(@rng_after(n - 1)) }
}

// Returns the sample that a stream would seed from this generator.
pub fn next_sample(seeds: Rng, count: Size) -> Sample {
  var twin = copy seeds
  Sample { rng: random.new(twin.next()), count }
}
