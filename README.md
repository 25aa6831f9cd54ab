# samplers
A Stet package that draws random numbers from any density you can write down. It integrates your function once, and fits a table of rising polynomials to the inverse. The table then turns uniform numbers into draws, and never calls the function again.

Add it to a project with `stet add PATH/TO/THIS/FOLDER local/samplers`, and then:

```stet
import random
import local/samplers

fn main() {
  waits = samplers.fit(x => x * x * (-x).exp(), 0.0, F64.infinity())
  for miss in waits.misses() { Console.print("warning: {miss}") }

  var rng = random.new(1)
  Console.print("the median is {waits.quantile(0.5)}, and one draw is {waits.draw(edit rng)}")

  long_waits = waits.restrict(5.0, F64.infinity(), tolerance: 1e-8)
  for miss in long_waits.misses() { Console.print("warning: {miss}") }
  for wait in long_waits.sorted_draws(3, edit rng) { Console.print("{wait}") }
}
```

demo/main.stet is a longer example, which `stet build demo/main.stet -o tmp/demo` builds.

| Call | What it does |
|-|-|
| `fit(density, low, high)` | Makes a table. The density needn't integrate to 1, and either end may be infinite. |
| `quantile(u)` | Turns your own uniform number, from 0 to 1, into a draw. |
| `draw(edit rng)` | Makes one draw. |
| `draw_pair(edit rng)` | Makes an antithetic pair, from `u` and `1 - u`. |
| `draw_with(other, edit rng)` | Makes a draw from each of two tables, with the same `u`. |
| `sorted_draws(count, edit rng)` | Streams a sample from least to greatest, in constant memory. |
| `restrict(low, high)` | Makes a table for a subrange. It can take a new `tolerance`. |
| `misses()` | Lists the pieces that missed the tolerance, each with its range and error. |
| `error()`, `piece_count()`, `low()`, `high()`, `mass`, `tolerance` | Describe the table. `mass` is the density's integral. |

| Option of `fit` | Default | Meaning |
|-|-|-|
| `breaks` | none | Places where the density jumps, has a corner, is infinite or has a narrow peak. |
| `tolerance` | 1e-10 | How far the probability below `quantile(u)` may be from `u`. |
| `max_pieces` | 10,000 | The most pieces that the table may have. |
| `max_splits` | 50,000 | How often the integration may subdivide. |

`fit` and `restrict` fail with a `Refusal`, which prints as a sentence. For a negative density it's `:negative_density(found)`, with `found.at` and `found.value`.

A normal distribution takes 186 pieces and about 4,000 calls of its density. Its table takes 24 KB. Each break costs about 900 more calls, and 20 KB while `fit` runs. When bench/load.stet was measured, a typical fit took 0.5 ms, a draw 5 ns, a sorted draw 8 ns and a restriction about 1 µs. To time it yourself, run `stet build bench/load.stet -o tmp/load && tmp/load`.

## Getting an accurate table
- **Look at `misses()`.** A table that couldn't reach the tolerance is still returned.
- **List narrow peaks as breaks.** The density is only sampled, so a peak or a negative dip that falls between the samples goes unseen, and isn't listed. The search is closest around the ends, the breaks and zero.
- **List each pole as a break, at its very float.** An unlisted one is often refused. If it isn't, the true error can be tens of times the recorded one, and a miss can go unlisted.
- **Keep the formula from overflowing where it has mass,** by adding logarithms. A NaN or an infinity in a tail that seems empty counts as 0, so a second peak can hide behind it.
- **Restricting magnifies the error,** by up to about 200 times for a subrange with a hundredth of the mass. The first restriction can double it even if it cuts little off, but a chain of them costs about what a single one would. For a very rare tail, call `fit` on that range itself.
- **Put a pole at zero if you can.** Floats are too far apart elsewhere: `1 / sqrt(1 - x)` has 1e-8 of its mass between 1 and the float before it, so it misses any finer tolerance. No density gets much below 1e-14.

## What's proved
These hold for every table, with floating-point rounding included. What's said of `fit` is proved for any density that returns or fails, and has no side effects.

**Draws**
- A larger uniform number never gives a smaller draw.
- Every draw is finite and in the range that was given to `fit`, and in any that was given to `restrict`.
- `draw`, `draw_pair` and `draw_with` each take one number `u` from the generator. They give the draws for `u`, for `u` and `1 - u`, and for the same `u` in both tables. The proof counts `u` in units of 2^-53. That converting it loses nothing, so that `quantile(rng.float())` is the very same draw, is only tested.
- No draw panics, apart from a `quantile` outside 0 to 1.

**Sorted streams**
- A stream gives exactly the number of draws that was asked for, in order and in range.
- Each is the table's draw for its own uniform number, as a plain recurrence defines those. The draw before is repeated only if rounding has put that number below 0 or an earlier one, or made it a NaN. That the recurrence gives a fair sample is only tested.

**Fitting**
- If any call of the density returns a negative value, `fit` gives no table, and its refusal has that value and its place. It never reports a negative value that the density doesn't have.
- A table never has more than `max_pieces` pieces. They're in order and don't overlap.
- `fit` never runs forever. For one of its loops, that rests on the first check below.

**Misses**
- `misses()` has one entry for each piece whose recorded error is over the tolerance, and no others. Each has that piece's range and error, and they run from left to right.
- A draw that no miss covers comes from a piece whose recorded error meets the tolerance.
- The list is empty exactly when `error()` meets the tolerance.

**Restricting**
- The search for the cuts ends, and finds exactly where the table's draws enter and leave the subrange, among the multiples of 2^-53.
- Every piece that reaches into the subrange is kept, and its recorded error doesn't shrink. The count of pieces doesn't grow. How far the pieces are stretched, and how much their errors grow, is only tested.

## What's checked at run time
No index or integer can go out of range. But `fit` and `restrict` check three things, and panic if one fails. That none ever does is only tested.
- Each step of the integration toward an end, a break or 0 gets closer to it.
- A density that has mass gets at least one piece.
- A new piece's own numbers are finite, and its ends are in order. The proofs of order and range use this.

## What's only tested
- **That a recorded error is right.** It's an estimate from test points, and not a bound. Tests compare each piece with distributions that are known exactly, after `fit` and after `restrict`. Where the spacing of floats is the limit, it can be a few times too small.
- That `mass` is the density's integral.
- That good densities and subranges are accepted, that the other refusals are given, and the other rules in NOTES.md.
- That the package gives the same tables, draws and refusals, to the last bit, as its untuned version in tests/plain. That shows only that the tuning changed nothing.
