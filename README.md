# samplers
A Stet package that draws random numbers from any density you can write down. It integrates your function once, and fits a table of rising polynomials to the inverse. The table then turns uniform numbers into draws, and never calls the function again.

Add it to a project with `stet add PATH/TO/THIS/FOLDER local/samplers`, and then:

```stet
import random
import local/samplers

fn main() {
  waits = samplers.fit(x => x * x * (-x).exp(), 0.0, F64.infinity())
  for miss in waits.misses() { Console.print("warning: {miss}") }

  var rng = random.new(1)
  Console.print("the median is {waits.quantile(0.5).to_fixed(7)}")
  Console.print("one draw is {waits.draw(edit rng).to_fixed(3)}")

  long_waits = waits.restrict(5.0, F64.infinity(), tolerance: 1e-8)
  for miss in long_waits.misses() { Console.print("warning: {miss}") }
  for wait in long_waits.sorted_draws(3, edit rng) { Console.print(wait.to_fixed(3)) }
}
```

It prints:

```text
the median is 2.6740603
one draw is 3.632
5.547
6.950
7.200
```

demo/main.stet is a longer example, which `stet build demo/main.stet -o tmp/demo` builds.

| Call | What it does |
|-|-|
| `fit(density, low, high)` | Makes a table. The density needn't integrate to 1, and either end may be infinite. |
| `fit_log(log_density, low, high)` | Makes a table from the density's natural logarithm. |
| `quantile(u)` | Turns your own uniform number, from 0 to 1, into a draw. |
| `draw(edit rng)` | Makes one draw. |
| `draw_pair(edit rng)` | Makes an antithetic pair, from `u` and `1 - u`. |
| `draw_with(other, edit rng)` | Makes a draw from each of two tables, with the same `u`. |
| `sorted_draws(count, edit rng)` | Streams a sample from least to greatest, in constant memory. |
| `restrict(low, high)` | Makes a table for a subrange. It can take a new `tolerance`. |
| `convert(factor, offset)` | Makes a table for `factor * X + offset`, in other units. The offset is 0 unless you give one. |
| `misses()` | Lists the pieces that missed the tolerance, each with its range and error. |
| `error()`, `piece_count()`, `low()`, `high()`, `tolerance` | Describe the table. |
| `mass`, `log_mass` | The density's integral, and its natural logarithm. `mass` is 0 or infinity where a float can't hold it, but `log_mass` is always finite. |

| Option of `fit` and `fit_log` | Default | Meaning |
|-|-|-|
| `breaks` | none | Places where the density jumps, has a corner, is infinite or has a narrow peak. |
| `tolerance` | 1e-10 | How far the probability below `quantile(u)` may be from `u`. |
| `max_pieces` | 10,000 | The most pieces that the table may have. |
| `max_splits` | 50,000 | How often the integration may subdivide. It stops sooner by itself, once only rounding is left. |

`fit`, `fit_log`, `restrict` and `convert` fail with a `Refusal`, which prints as a sentence. For a negative density it's `:negative_density(found)`, with `found.at` and `found.value`.

A normal distribution takes 186 pieces and about 4,000 calls of its density. Up to 300 of any smooth density's calls go to looking for gaps. The normal's table takes 24 KB. Each break costs about 900 more calls, and 23 KB while `fit` runs. When bench/load.stet was measured, a typical fit took 0.6 ms, a draw 5 ns, a sorted draw 8 ns and a restriction about 1 µs. To time it yourself, run `stet build bench/load.stet -o tmp/load && tmp/load`.

## Fitting a log density
A likelihood is often too large or too small for a float. `fit_log` takes its logarithm, and finds its height and its peak for you. This is the posterior of a coin's bias, after 599 heads and 1,399 tails:

```stet
import local/samplers

fn main() {
  bias = samplers.fit_log(p => 599.0 * p.ln() + 1399.0 * (1.0 - p).ln(), 0.0, 1.0)
  for miss in bias.misses() { Console.print("warning: {miss}") }

  (low, high) = (bias.quantile(0.025), bias.quantile(0.975))
  Console.print("95% of the mass is from {low.to_fixed(6)} to {high.to_fixed(6)}")
  Console.print("the log of the evidence is {bias.log_mass.to_fixed(6)}")
}
```

It prints:

```text
95% of the mass is from 0.280114 to 0.320265
the log of the evidence is -1223.829636
```

- **Values.** Any finite value is allowed, and minus infinity is a density of 0. A NaN or plus infinity is refused or forgiven as it is by `fit`.
- **One peak needs no break,** even if it's narrow and far from 0, so long as the function rises to it and then falls. Its far tails may overflow to minus infinity. But if that leaves it finite only over less than a thousandth of its distance from 0, it may be refused as having no mass until you list it. Beyond 1e9 or under 1e-9, that grows slowly to a fortieth. A ten-thousandth of a finite range is always enough.
- **A peak on a level floor** has no slope that leads to it. On a finite range, it needs no break if it stands above the floor over at least a ten-thousandth of the range. A narrower one can go unseen, and no miss will say so. A floor that rises away from the peak counts as a second peak.
- **With several peaks, list the narrow ones as breaks.** The search climbs only one peak between each two breaks. Another narrow one can go unseen, and no miss will say so.
- **Height.** A constant of up to 10,000 costs no accuracy at the default tolerance. From about two million on, the rounding of the values puts that tolerance out of reach, and the table lists its misses. A function that rounds to the same value everywhere is taken to be level.
- **Cost.** A standard normal takes about 4,600 calls, the posterior above 6,300, and a likelihood of 20,000 observations 7,000. A function that's level at its highest, over all or part of a finite range, takes up to about 14,000 more, in case a peak is hiding there. An infinite stretch with no mass, such as the half of the line that the peak isn't in, takes about 23,000 more, so leave it out of the range if you can. A function that's minus infinity wherever it's read is tried at up to half a million more places before it's refused.

## Converting to other units
`convert` turns a table for X into one for `factor * X + offset`, without another fit. The result is an ordinary table, with the same mass, log mass and tolerance. Its range, its misses and any subrange that you give it are in the new units.

```stet
import local/samplers

fn main() {
  hours = samplers.fit(x => (-x).exp(), 0.0, F64.infinity())

  // This is the same job in minutes, with 5 more to set it up.
  minutes = hours.convert(60.0, offset: 5.0)
  for miss in minutes.misses() { Console.print("warning: {miss}") }
  Console.print("the median job takes {minutes.quantile(0.5).to_fixed(6)} minutes")

  // This is what's left of a shift of 480 minutes.
  left = minutes.convert(-1.0, offset: 480.0)
  for miss in left.misses() { Console.print("warning: {miss}") }
  Console.print("one job in ten leaves under {left.quantile(0.1).to_fixed(6)} minutes")
}
```

It prints:

```text
the median job takes 46.588831 minutes
one job in ten leaves under 336.844894 minutes
```

- **A negative factor turns the table around,** so that its draws still rise. Its draw for `u` is the old one for `1 - u`, converted. So `minutes.draw_with(left, edit rng)` pairs a long job with a lot of time left, and the two don't add up to 480.
- **Look at `misses()` again.** Floats may be too far apart in the new units, as they are if you add 1e9 to a standard normal, or move a pole off zero. Each piece's error allows for the worst of that rounding, so it can be overstated. At the default tolerance, a standard normal lists misses from an offset of about a million.
- **Refusals.** A factor of 0 is refused, and so is a factor or an offset that's infinite or NaN. So is a conversion in which an end or the width of a piece would overflow.

## Getting an accurate table
- **Look at `misses()`.** A table that couldn't reach the tolerance is still returned.
- **List narrow peaks as breaks.** The density is only sampled, so a peak or a negative dip that falls between the samples goes unseen, and isn't listed. The search is closest around the ends, the breaks and zero.
- **List the ends of small gaps as breaks.** In a freshly fitted table with no misses, no unlisted stretch where the density is 0 gets more than a hundredth of the draws, plus the tolerance. A smaller gap can go unseen and get its full share, and restricting the table makes that share larger.
- **List each pole as a break, at its very float.** An unlisted one is often refused. If it isn't, the true error can be tens of times the recorded one, and a miss can go unlisted.
- **If the formula can overflow where it has mass, give its logarithm to `fit_log`.** A NaN or an infinity in a tail that seems empty counts as 0, so a second peak can hide behind it.
- **List a tail's end as a break, if it's more than 1e30 out.** An infinite tail that follows a power and then drops to 0 beyond that is taken to have overflowed, as `x^4 / (1 + x^5)` does. The rest of it counts in the error, or is refused if it diverges. One that drops nearer in is taken to end there, with no miss, even if that's an overflow of `x^11`.
- **Rounding in your function costs few calls, but counts in the error.** That covers a long sum, or a density far from 0. A unit normal at a million has no misses, and one at 1e9 lists them. Real detail takes the calls that it needs, such as 60,000 for `1 + 1e-5 * sin(10000 * x)` on 0 to 1. Rounding passes for real detail if it's over about a hundredth of the density, or makes a staircase of wide steps, as `(1 - cos(x)) / x^2` does beside 0. That can use up `max_splits`, which is 2.5 million calls by default.
- **Restricting magnifies the error,** by up to about 200 times for a subrange with a hundredth of the mass. The first restriction can double it even if it cuts little off, but a chain of them costs about what a single one would. For a very rare tail, call `fit` or `fit_log` on that range itself.
- **Put a pole at zero if you can.** Floats are too far apart elsewhere: `1 / sqrt(1 - x)` has 1e-8 of its mass between 1 and the float before it, so it misses any finer tolerance. No density gets much below 1e-14.

## When a formula loses its digits
Your function is taken at its word. If rounding makes it return wrong values, the table follows them, and no miss need say so. The search goes very close to 0 and very far along an infinite tail, which is where textbook formulas break down. The sign is a median that's absurdly tiny or huge.

| Where | Log density | Range | Its median | The true one |
|-|-|-|-|-|
| Beside 0 | `-30 (1 + 1/x) ln(1 + 2x)` | 0 to 5 | 2.8e-17 | 0.145894 |
| Far out | `-30 (x + 1) ln(1 + 2/x) - 2 ln(1 + x)` | 0 to infinity | 3.6e16 | 8.614933 |

In both, `1 + t` rounds to 1 once `t` is under about 1e-16. Its logarithm is then 0, so a term that should be -60 vanishes, and that false peak takes nearly all of the draws. `fit` does the same. There are two cures:
- **Rewrite the formula.** With `t.log1p()` in place of `(1.0 + t).ln()`, both get their true medians. `t.expm1()` does as much for `t.exp() - 1.0`.
- **Move the range's end** to where the formula still works. As first written, but on 1e-9 to 5 and on 0 to 1e6, their medians are 0.145894 and 8.614875. The mass beyond the new end is left out.

**An overflow to minus infinity can hide infinite mass,** since it reads as a density of 0. On the whole line, the log density `10 (x - ln(1 + exp(x)))` levels off and never falls. But `exp` overflows at 710, so it gets a table with a median of 356 and no misses. Written as `-10 ln(1 + exp(-x))`, it's refused.

## What's proved
These hold for every table, from `fit` or from `fit_log`, however it's been restricted or converted, with floating-point rounding included. What's said of the two fits is proved for any function that returns or fails, and has no side effects.

**None of them says that the draws follow your density.** That's only tested, for fitted, restricted and converted tables alike. A piece's *recorded error* is an estimate from the places where your function was called, so a table with no misses can still be wrong.

**Draws**
- A larger uniform number never gives a smaller draw.
- Every draw is finite and in the range that was given to `fit` or `fit_log`, and in any that was given to `restrict`. After `convert`, it's in the converted range.
- `draw`, `draw_pair` and `draw_with` each take one number `u` from the generator. They give the draws for `u`, for `u` and `1 - u`, and for the same `u` in both tables. That `draw` gives exactly what `quantile(rng.float())` would is only tested.
- No draw panics, apart from a `quantile` outside 0 to 1.

**Sorted streams**
- A stream gives exactly the number of draws that was asked for, in order and in range.
- The stream makes uniform numbers one at a time, and gives the table's draw for each. If rounding puts a number out of order, it repeats the draw before. That those numbers are a fair sample is only tested.

**Fitting**
- If any call of the density returns a negative value, `fit` gives no table, and its refusal has that value and its place. It never reports a negative value that the density doesn't have.
- A table never has more than `max_pieces` pieces. They're in order and don't overlap.
- `fit_log` never refuses a function as negative.
- Neither `fit` nor `fit_log` runs forever. That relies on the first two run-time checks below, which would panic rather than loop.

**Misses**
- `misses()` has one entry for each piece whose recorded error is over the tolerance, and no others. Each has that piece's range and error, and they run from left to right.
- A draw that no miss covers comes from a piece whose recorded error meets the tolerance.
- The list is empty exactly when `error()` meets the tolerance.

**Restricting**
- `restrict` never runs forever. Of the uniform numbers that a generator can make, it finds exactly those at which the table's draws enter and leave the subrange.
- Every piece that reaches into the subrange is kept, and its recorded error doesn't shrink. The count of pieces doesn't grow. Which draw each uniform number then gets, and how much the errors grow, is only tested.

**Converting**
- The mass, the log mass, the tolerance and the count of pieces stay the same.
- The ends of the range and of every piece become `factor * x + offset`, in reverse order if the factor is negative. No piece's recorded error shrinks, so no miss is lost. Which draw each uniform number then gets, and how much the errors grow, is only tested.
- A factor of 1 with an offset of 0 gives the very same table.
- A factor of 0, and a factor or an offset that isn't finite, are refused as such. Anything else is refused only if an end or the width of a piece overflows, which can happen even where every draw would fit.
- It can't call the density, which a table doesn't keep, or change the old table, which it only reads. The compiler sees to both.

## What's checked at run time
No index or integer can go out of range. But `fit`, `fit_log`, `restrict` and `convert` check six things, and panic if one fails. That none ever does is only tested.
- Each step of the integration toward an end, a break or 0 gets closer to it.
- If `fit_log` starts its integration again, it's from a higher value than the time before.
- A table's `log_mass` is finite, and restricting it doesn't raise that. It's proved that every table goes through this check.
- The share of the mass between two readings, which sets how closely gaps are looked for, is a finite number.
- A density that has mass gets at least one piece.
- A new piece's own numbers are finite, and its ends are in order. The proofs of order and range use this.

## What's only tested
- **That a recorded error is right.** It's an estimate from test points, and not a bound. Tests compare each piece with distributions that are known exactly, after `fit` and after `restrict`, and do the same for draws after `convert`. Where the spacing of floats is the limit, it can be a few times too small.
- That a converted table's draws are the old ones in the new units, to within rounding. Tests compare them with draws that were converted by hand, at generated factors and offsets.
- That `mass` is the density's integral, and `log_mass` its logarithm.
- That `fit_log` finds the height and the peak, is as accurate as `fit`, never reports a finite value as infinite, and never calls the function outside the range, at an end, at a break or at 0. Tests compare it with known distributions at generated places, widths and heights.
- That a peak on a floor is found, that no gap gets over a hundredth of the draws plus the tolerance, and that an overflowed tail is counted. Tests generate such peaks, gaps and tails, right up to the limits above.
- That a fit stops at rounding but not at real detail, and that stopping hides no miss. Tests compare blurred and rippled densities with their exact distributions.
- That good densities and subranges are accepted, that the other refusals are given, and the other rules in NOTES.md.
- That `fit` gives the same tables, draws and refusals, to the last bit, as its untuned version in tests/plain. That shows only that the tuning changed nothing.
