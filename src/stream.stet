// Draws a sample in rising order, without storing or sorting it. `Sample` in uniform.stet has the
// method in its plain form.

import random { Rng }
import cpu/simd512
import ./inverse { Inverse }
import ./piece { batch_size, ticks }
import ./uniform { Sample, advanced, next_float, next_sample }

pub type SortedDraws {
  inverse: read Inverse,
  pub readonly remaining: Size,
  uniforms: Uniforms,
  // Draws are made a batch at a time, so that the work fills vectors.
  batch: [F64; batch_size] = [0.0; batch_size],
  used: Size = batch_size,
  latest: F64,
}
  claim @inverse.is_in_range(@latest)
  claim @remaining <= @uniforms.sample.count and @used <= batch_size
  claim every i in @used..min(@used + @remaining, batch_size) { @inverse.is_in_range(@batch[i]) }
  // The rest of the batch is the draws for the next ranks, and `uniforms` goes on from there.
  claim every i in @used..min(@used + @remaining, batch_size) {
    rank = @uniforms.sample.count - @remaining + i - @used
    @batch[i] == @inverse.search(@uniforms.sample.uniform(rank) * ticks)
  }
  claim @uniforms.has_left(max(@remaining - (batch_size - @used), 0))

// Makes the stream's uniform numbers.
type Uniforms {
  rng: Rng,
  // The logarithm of 1 minus the last number, which keeps its precision at both ends of a stream.
  log_above: F64 = 0.0,
  sample: ProofOnly<Sample>,
}

spec fn Uniforms.has_left(self, remaining: Int) -> Bool {
  made = @sample.count - remaining
  made >= 0
    and identical(@rng, @sample.rng_after(made))
    and identical(@log_above, @sample.log_above(made))
}

pub fn start(inverse: Inverse, count: Size, edit seeds: Rng) -> SortedDraws {
  claim identical(sample_of(result), next_sample(old seeds, count))
  claim identical(seeds, advanced(old seeds))

  rng = random.new(seeds.next())
  uniforms = Uniforms { rng, sample: proof_only(Sample { rng, count }) }
  SortedDraws { inverse, remaining: count, uniforms, latest: inverse.at(0.0) }
}

// No draw that's still to come is below this.
pub fn SortedDraws.least_next(self) -> F64 { @latest }

pub spec fn SortedDraws.range(self) -> (F64, F64) { (@inverse.low, @inverse.high) }

// As methods, these two would make their types part of the package's interface.
pub spec fn source_of(stream: SortedDraws) -> Inverse { stream.inverse }

pub spec fn sample_of(stream: SortedDraws) -> Sample { stream.uniforms.sample }

pub SortedDraws is Iterator {
  inline fn next(edit self) -> F64? {
    claim (result is none) == (old @remaining == 0)
    claim @remaining == max(old @remaining - 1, 0) and identical(@range(), (old self).range())
    claim if result is some(x) { (old self).least_next() <= x and x == @least_next() }

    // It's the table's draw for the sample's next number, unless that would be a step back.
    spec sample = sample_of(old self)
    spec u = sample.uniform(sample.count - old @remaining)
    claim if result is some(x) {
      x == max(source_of(self).search(u * ticks), (old self).least_next())
    }

    claim identical(sample_of(self), sample_of(old self))
      and identical(source_of(self), source_of(old self))

    if @remaining == 0 { return none }
    if @used >= batch_size {
      edit numbers = @batch[..min(@remaining, batch_size)]
      @uniforms.fill(edit numbers, @remaining)
      @inverse.turn_into_draws(edit numbers)
      @used = 0
    }

    // Nothing promises that expm1 never steps back by a bit.
    if @batch[@used] >= @latest { @latest = @batch[@used] }
    @used += 1
    @remaining -= 1
    @latest
  }
}

// Makes the next numbers of a stream that has this many left. The steps that depend on the number
// before have loops of their own, so that the others are vectorized.
simd fn Uniforms.fill(edit self, edit numbers: [F64], remaining: Size) {
  require numbers.size <= remaining
  proved require @has_left(remaining)

  spec sample = old @sample
  spec first = sample.count - remaining
  claim every i in 0..numbers.size { identical(numbers[i], sample.uniform(first + i)) }
  claim @has_left(remaining - numbers.size)

  simd512.enable()
  for i, edit number in numbers {
    invariant identical(@rng, sample.rng_after(first + i))
    invariant every k in 0..i {
      identical(numbers[k], next_float(sample.rng_after(first + k)))
    }

    number = @rng.float()
  }

  for i in 0..numbers.size { numbers[i] = (1.0 - numbers[i]).ln() / F64(remaining - i) }
  for i, edit number in numbers {
    invariant identical(@log_above, sample.log_above(first + i))
    invariant every k in 0..i { identical(numbers[k], sample.log_above(first + k + 1)) }

    @log_above += number
    number = @log_above
  }

  for edit number in numbers { number = -number.expm1() }
}
