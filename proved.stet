// Laws about several calls. This file is only here for its proofs.

import random { Rng }
import ./samplers { Table }

// A sorted stream gives exactly the number of draws that was asked for, in range and in order.
pub fn whole_stream(fitted: Table, count: Size, edit rng: Rng) -> List<F64> {
  claim result.size == count
  claim every x in result { fitted.is_in_range(x) }
  claim every i in 1..result.size { result[i - 1] <= result[i] }

  var stream = fitted.sorted_draws(count, edit rng), draws = List<F64>()
  loop {
    invariant draws.size + stream.remaining == count
    invariant draws.is_empty() or draws[draws.size - 1] == stream.least_next()

    x = stream.next() else return draws
    draws.push(x)
  }
}
