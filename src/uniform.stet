// Lets a claim say which uniform number a draw is for. A claim can't edit a generator, so these
// work on a copy.

import random { Rng }
import ./piece { ticks }

// Returns the number that the generator's `float` would.
pub fn next_float(rng: Rng) -> F64 {
  claim result == next_tick(rng) / ticks

  var twin = copy rng
  twin.float()
}

// Returns that number in ticks.
pub fn next_tick(rng: Rng) -> F64 {
  var twin = copy rng
  F64(Int(twin.next() >> 11))
}

// Returns the generator as it would be after giving that number.
pub fn advanced(rng: Rng) -> Rng {
  var twin = copy rng
  _ = twin.float()
  twin
}
