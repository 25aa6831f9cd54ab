// Laws about several calls. This file is only here for its proofs.

import random { Rng }
import ./samplers { Reading, Table, draw_rises, fit, fit_log }
import ./src/piece { ticks }
import ./src/stream { sample_of, source_of }
import ./src/uniform { Sample, next_sample }

// The density returns none where it fails.
pub data Model { density: fn(F64) -> F64?, low: F64, high: F64, breaks: List<F64> }
pub data DensityFailed {}

// A function that takes a closure is proved only for the calls that are made of it. This call
// stands for any density and any arguments. The density notes its own first negative value, so the
// claims cover every call of it, wherever in `fit` that's made.
pub fn fit_any(
  model: Model,
  tolerance: F64,
  max_pieces: Int,
  max_splits: Size,
  edit negative: Reading?,
) -> Table {
  claim if succeeds { result.piece_count() <= max_pieces }
  claim if succeeds { result.low() == model.low and result.high() == model.high }
  claim terminates

  // One negative value is enough for a refusal, which has that value and its place.
  claim if negative is some(reading) {
    fails :negative_density(found) and identical(found, reading)
  }

  negative = none
  fit(
    x => {
      invariant negative is none

      value = model.density(x) else fail DensityFailed {}
      if value < 0.0 and negative is none { negative = Reading { at: x, value } }
      value
    },
    model.low,
    model.high,
    model.breaks,
    tolerance,
    max_pieces,
    max_splits,
  )
}

// A density is never blamed for a negative value that it doesn't have.
pub fn blame_is_fair(model: Model, tolerance: F64, max_pieces: Int, max_splits: Size) -> Table {
  claim if fails :negative_density(found) {
    found.value < 0.0 and model.density(found.at) == found.value
  }

  fit(
    x => model.density(x) else fail DensityFailed {},
    model.low,
    model.high,
    model.breaks,
    tolerance,
    max_pieces,
    max_splits,
  )
}

// This stands for any log density, as `fit_any` does for any plain one.
pub fn fit_any_log(model: Model, tolerance: F64, max_pieces: Int, max_splits: Size) -> Table {
  claim if succeeds { result.piece_count() <= max_pieces }
  claim if succeeds { result.low() == model.low and result.high() == model.high }
  claim terminates
  claim never fails :negative_density(_)

  fit_log(
    x => model.density(x) else fail DensityFailed {},
    model.low,
    model.high,
    model.breaks,
    tolerance,
    max_pieces,
    max_splits,
  )
}

// A sorted stream gives exactly the number of draws that was asked for, in range and in order.
pub fn whole_stream(fitted: Table, count: Size, edit rng: Rng) -> List<F64> {
  claim result.size == count
  claim never panics
  claim terminates
  claim every x in result { fitted.is_in_range(x) }
  claim every i in 1..result.size { result[i - 1] <= result[i] }

  // Each is the table's draw for its uniform number, or an earlier draw if that's greater.
  spec sample = next_sample(old rng, count)
  claim every i in 0..count { result[i] == highest_draw(fitted, sample, i + 1) }

  var stream = fitted.sorted_draws(count, edit rng), draws = List<F64>()
  spec source = source_of(stream)
  loop {
    decreases stream.remaining
    invariant draws.size + stream.remaining == count
    invariant draws.is_empty() or draws[draws.size - 1] == stream.least_next()
    invariant identical(sample_of(stream), sample) and identical(source_of(stream), source)
    invariant stream.least_next() == highest_draw(fitted, sample, draws.size)

    x = stream.next() else return draws
    draws.push(x)
  }
}

// The greatest of the draws for a sample's first n numbers.
spec fn highest_draw(fitted: Table, sample: Sample, n: Int) -> F64 {
  if n <= 0 { return fitted.draw_at(0.0) }
  max(fitted.draw_at(sample.uniform(n - 1) * ticks), highest_draw(fitted, sample, n - 1))
}

// An earlier draw is only repeated where rounding has put the uniform numbers out of order.
pub proof fn sorted_draw_is_its_own(fitted: Table, sample: Sample, rank: Size) {
  require sample.is_in_order_at(rank)

  claim highest_draw(fitted, sample, rank + 1) == fitted.draw_at(sample.uniform(rank) * ticks)

  none_is_higher(fitted, sample, rank, sample.uniform(rank))
}

proof fn none_is_higher(fitted: Table, sample: Sample, n: Int, u: F64) {
  require 0.0 <= u, every i in 0..n { sample.uniform(i) <= u }

  claim highest_draw(fitted, sample, n) <= fitted.draw_at(u * ticks)

  if n <= 0 {
    draw_rises(fitted, 0.0, u * ticks)
  } else {
    none_is_higher(fitted, sample, n - 1, u)
    prove sample.uniform(n - 1) <= u
    draw_rises(fitted, sample.uniform(n - 1) * ticks, u * ticks)
  }
}
