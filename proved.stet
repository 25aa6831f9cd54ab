// Laws about several calls. This file is only here for its proofs.

import random { Rng }
import ./samplers { Table, fit }

pub data Model { density: fn(F64) -> F64, low: F64, high: F64, breaks: List<F64> }

// A function that takes a closure is proved only for the calls that are made of it. This call
// stands for any density and any arguments.
pub fn fit_any(model: Model, tolerance: F64, max_pieces: Int, max_splits: Size) -> Table {
  claim if succeeds { result.piece_count() <= max_pieces }
  claim if succeeds { result.low() == model.low and result.high() == model.high }

  fit(x => model.density(x), model.low, model.high, model.breaks, tolerance, max_pieces, max_splits)
}

// A sorted stream gives exactly the number of draws that was asked for, in range and in order.
pub fn whole_stream(fitted: Table, count: Size, edit rng: Rng) -> List<F64> {
  claim result.size == count
  claim every x in result { fitted.is_in_range(x) }
  claim every i in 1..result.size { result[i - 1] <= result[i] }

  var stream = fitted.sorted_draws(count, edit rng), draws = List<F64>()
  loop {
    invariant draws.size + stream.remaining == count
    invariant draws.is_empty() or draws[draws.size - 1] == stream.least_next()

    x = stream.next() else return draws
    draws.push(x)
  }
}
