# samplers
A Stet package that draws random numbers from any density you can write down. It integrates your function once, and fits a table of rising polynomials to the inverse. The table then turns uniform numbers into draws, and never calls the function again.

Add it to a project with `stet add PATH/TO/THIS/FOLDER local/samplers`, and then:

```stet
import random
import local/samplers

fn main() {
  waits = samplers.fit(x => x * x * (-x).exp(), 0.0, F64.infinity())
  for miss in waits.misses() { Console.print("warning: {miss}") }

  var rng = random.new(1)
  Console.print("the median is {waits.quantile(0.5)}, and one draw is {waits.draw(edit rng)}")

  long_waits = waits.restrict(5.0, F64.infinity(), tolerance: 1e-8)
  for miss in long_waits.misses() { Console.print("warning: {miss}") }
  for wait in long_waits.sorted_draws(3, edit rng) { Console.print("{wait}") }
}
```

demo/main.stet is a longer example, which `stet build demo/main.stet -o tmp/demo` builds.

| Call | What it does |
|-|-|
| `fit(density, low, high)` | Makes a table. The density needn't integrate to 1, and either end may be infinite. |
| `quantile(u)` | Turns your own uniform number, from 0 to 1, into a draw. |
| `draw(edit rng)` | Makes one draw. |
| `draw_pair(edit rng)` | Makes an antithetic pair, from `u` and `1 - u`. |
| `draw_with(other, edit rng)` | Makes a draw from each of two tables, with the same `u`. |
| `sorted_draws(count, edit rng)` | Streams a sample from least to greatest, in constant memory. |
| `restrict(low, high)` | Makes a table for a subrange. It can take a new `tolerance`. |
| `misses()` | Lists the pieces that missed the tolerance, each with its range and error. |
| `error()`, `piece_count()`, `low()`, `high()`, `mass`, `tolerance` | Describe the table. `mass` is the density's integral. |

| Option of `fit` | Default | Meaning |
|-|-|-|
| `breaks` | none | Places where the density jumps, has a corner, is infinite or has a narrow peak. |
| `tolerance` | 1e-10 | How far the probability below `quantile(u)` may be from `u`. |
| `max_pieces` | 10,000 | The most pieces that the table may have. |
| `max_splits` | 50,000 | How often the integration may subdivide. |

`fit` and `restrict` fail with a `Refusal`, which prints as a sentence. For a negative density it's `:negative_density(found)`, with `found.at` and `found.value`.

A normal distribution takes 186 pieces and about 4,000 calls of its density. Its table takes 22 KB. When bench/load.stet was measured, a typical fit took 0.5 ms, a draw 5 ns, a sorted draw 8 ns and a restriction about 1 µs. To time it yourself, run `stet build bench/load.stet -o tmp/load && tmp/load`.

## Getting an accurate table
- **Look at `misses()`.** A table that couldn't reach the tolerance is still returned.
- **List narrow peaks as breaks.** The density is only sampled, so a peak or a negative dip that falls between the samples goes unseen, and isn't listed. The search is closest around the ends, the breaks and zero.
- **Restricting magnifies the error,** by up to about 200 times for a subrange with a hundredth of the mass. For a very rare tail, call `fit` on that range itself.
- **Put a pole at zero if you can.** Floats are too far apart elsewhere: `1 / sqrt(1 - x)` has 1e-8 of its mass between 1 and the float before it, so it misses any finer tolerance. No density gets much below 1e-14.

## What's proved
These hold for every table, with floating-point rounding included:
- A larger uniform number never gives a smaller draw.
- Every draw is finite and in the range that was given to `fit`, and in any that was given to `restrict`.
- A table never has more than `max_pieces` pieces, and restricting it adds none.
- `misses()` lists every piece whose recorded error is over the tolerance, and each error that it lists is over it. Measuring the errors is only tested.
- A sorted stream gives exactly the number of draws that was asked for, in order and in range.

The proofs of order and range rest on the pieces being finite, in order and overlapping the range. That's checked at run time, once, whenever a table is made. What's said of `fit` is proved for any density that has no side effects and doesn't fail.

The check on a density's value is proved to refuse each negative one, with its place. That `fit` puts every value through it is only tested.

The rest is only tested: accuracy, against distributions that are known exactly; how paired and sorted draws are distributed; and that `fit` finishes, accepts good densities and doesn't panic. An error is an estimate from test points, and not a bound.

tests/plain has a slow, plain version of the whole package. That the two give the same tables, draws and refusals, to the last bit, is only tested.
