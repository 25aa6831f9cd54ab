# samplers
This Stet package draws random numbers from any density that you can write down. It integrates your function once, and fits a table of rising polynomial *pieces* to the inverse. The table then turns uniform numbers into draws, and never calls your function again.

## Fitting a density and drawing from it
Add the package to your project with `stet add PATH/TO/THIS/FOLDER local/samplers`. Then give `fit` your density and its range. The density needn't integrate to 1, and either end of the range may be infinite.

```stet
import random
import local/samplers

fn main() {
  waits = samplers.fit(x => x * x * (-x).exp(), 0.0, F64.infinity())
  for miss in waits.misses() { Console.print("warning: {miss}") }

  var rng = random.new(1)
  Console.print("the median is {waits.quantile(0.5).to_fixed(7)}")
  Console.print("one draw is {waits.draw(edit rng).to_fixed(3)}")

  long_waits = waits.restrict(5.0, F64.infinity(), tolerance: 1e-8)
  for miss in long_waits.misses() { Console.print("warning: {miss}") }
  for wait in long_waits.sorted_draws(3, edit rng) { Console.print(wait.to_fixed(3)) }
}
```

It prints:

```text
the median is 2.6740603
one draw is 3.632
5.547
6.950
7.200
```

**Look at `misses()` whenever you fit, restrict or convert.** A table that couldn't reach the tolerance is still returned, and each piece that fell short is listed there as a *miss*. If there can be no table at all, the call fails with a `Refusal`, which prints as a sentence. For a negative density, that's `:negative_density(found)`, with `found.at` and `found.value`.

| Option | Default | What it sets |
|-|-|-|
| `breaks` | none | The places where the density jumps, has a corner, is infinite or has a narrow peak. |
| `tolerance` | 1e-10 | How far the probability below `quantile(u)` may be from `u`. |
| `max_pieces` | 10,000 | The most pieces that the table may have. |
| `max_splits` | 50,000 | How often the integration may subdivide. |

| On a table | What it does |
|-|-|
| `draw(edit rng)` | Makes one draw. |
| `quantile(u)` | Turns your own uniform number, from 0 to 1, into a draw. |
| `draw_pair(edit rng)` | Makes an antithetic pair, from `u` and `1 - u`. |
| `draw_with(other, edit rng)` | Makes a draw from each of two tables, with the same `u`. |
| `sorted_draws(count, edit rng)` | Streams a sample from least to greatest, in constant memory. |
| `restrict(low, high)` | Makes a table for a subrange. It can take a new `tolerance`. |
| `convert(factor, offset)` | Makes a table for `factor * X + offset`. The offset is 0 unless you give one. |
| `misses()` | Lists the misses, each with its range and error. |
| `error()`, `piece_count()`, `low()`, `high()`, `tolerance` | Describe the table. |
| `mass`, `log_mass` | Give the density's integral, and its natural logarithm. `mass` is 0 or infinity where a float can't hold it. |

demo/main.stet is a longer example, which `stet run demo/main.stet` runs.

### Fitting a log density
A likelihood is often too large or too small for a float. `fit_log` takes its natural logarithm, with the same options as `fit`, and finds its height and its peak for you. Any finite value is allowed, and minus infinity is a density of 0. This is the posterior of a coin's bias, after 599 heads and 1,399 tails:

```stet
import local/samplers

fn main() {
  bias = samplers.fit_log(p => 599.0 * p.ln() + 1399.0 * (1.0 - p).ln(), 0.0, 1.0)
  for miss in bias.misses() { Console.print("warning: {miss}") }

  (low, high) = (bias.quantile(0.025), bias.quantile(0.975))
  Console.print("95% of the mass is from {low.to_fixed(6)} to {high.to_fixed(6)}")
  Console.print("the log of the evidence is {bias.log_mass.to_fixed(6)}")
}
```

It prints:

```text
95% of the mass is from 0.280114 to 0.320265
the log of the evidence is -1223.829636
```

### Converting to other units
`convert` gives an ordinary table without another fit. Its range, its misses and any subrange that you give it are in the new units.

```stet
import local/samplers

fn main() {
  hours = samplers.fit(x => (-x).exp(), 0.0, F64.infinity())

  // This is the same job in minutes, with 5 more to set it up.
  minutes = hours.convert(60.0, offset: 5.0)
  for miss in minutes.misses() { Console.print("warning: {miss}") }
  Console.print("the median job takes {minutes.quantile(0.5).to_fixed(6)} minutes")

  // This is what's left of a shift of 480 minutes.
  left = minutes.convert(-1.0, offset: 480.0)
  for miss in left.misses() { Console.print("warning: {miss}") }
  Console.print("one job in ten leaves under {left.quantile(0.1).to_fixed(6)} minutes")
}
```

It prints:

```text
the median job takes 46.588831 minutes
one job in ten leaves under 336.844894 minutes
```

## Limits and warnings
Your function is only sampled, most closely around the range's ends, the breaks and 0, though never right at them. Each piece's *recorded error* is an estimate from those samples, so **a table with no misses can still be wrong.**

### What to list as a break
- **List narrow peaks.** A peak or a negative dip that falls between the samples goes unseen. `fit_log` finds one peak between each two breaks by itself, even a narrow one far from 0, if the function rises to it and then falls. There are two exceptions:
  - A peak on a level floor is sure to be found only if it stands above the floor over a ten-thousandth of a finite range. A floor that rises away from it counts as a second peak.
  - A peak with minus infinity on both sides may be refused as having no mass, if it's finite over less than a thousandth of its distance from 0. Beyond 1e9 or under 1e-9, that grows slowly to a fortieth. A ten-thousandth of a finite range is always enough.
- **List the ends of small gaps,** where the density is 0. In a freshly fitted table with no misses, no unlisted gap gets more than a hundredth of the draws, plus the tolerance. A smaller gap can go unseen and get its full share, which restricting the table makes larger.
- **List each pole, at its very float.** An unlisted one is often refused. If it isn't, the true error can be tens of times the recorded one.
- **List the end of a tail, if it's more than 1e30 out.** An infinite tail that follows a power and drops to 0 beyond that is taken to have overflowed, as `x^4 / (1 + x^5)` does. The rest of it counts in the error, or is refused if it diverges. One that drops nearer in is taken to end there, with no miss, even if that's an overflow of `x^11`.

### Where a formula breaks down
Your function is taken at its word. If rounding or an overflow makes its values wrong, the table follows them, and no miss need say so.
- **An overflow can hide a second peak.** Both fits count a NaN or plus infinity as a density of 0 in a tail that seems empty, and refuse one beside real mass. If your formula can overflow where it has mass, give its logarithm to `fit_log`.
- **An overflow to minus infinity can hide infinite mass.** On the whole line, the log density `10 (x - ln(1 + exp(x)))` levels off and never falls. But `exp` overflows at 710, so it gets a table with a median of 356. Written as `-10 ln(1 + exp(-x))`, it's refused.
- **Lost digits can make a false peak,** very close to 0 or very far along a tail. The sign is a median that's absurdly tiny or huge. In both formulas below, `1 + t` rounds to 1 once `t` is under about 1e-16, so a term that should be -60 vanishes. `fit` is misled just as `fit_log` is.

| Log density | Range | Its median | The true one | On a shorter range |
|-|-|-|-|-|
| `-30 (1 + 1/x) ln(1 + 2x)` | 0 to 5 | 2.8e-17 | 0.145894 | 0.145894, from 1e-9 |
| `-30 (x + 1) ln(1 + 2/x) - 2 ln(1 + x)` | 0 to infinity | 3.6e16 | 8.614933 | 8.614875, up to 1e6 |

One cure is to write `t.log1p()` for `(1.0 + t).ln()`, which gives both their true medians, and likewise `t.expm1()` for `t.exp() - 1.0`. The other is to move the range's end to where the formula still works, which leaves out the mass beyond it.

### What floats can't resolve
- No density gets an error much below 1e-14. Where the spacing of floats is the limit, a recorded error can be a few times too small.
- Put a pole at 0 if you can. `1 / sqrt(1 - x)` has 1e-8 of its mass between 1 and the float before it, so it misses any finer tolerance.
- Rounding in your function counts in the error, as it does in a long sum or far from 0. A unit normal at a million has no misses, and one at 1e9 lists them.
- A constant of up to 10,000, of either sign, costs a log density no accuracy at the default tolerance. From about two million on, the table lists misses. A function that rounds to the same value everywhere is taken to be level.

### Restricting and converting
- **Restricting magnifies the error,** by up to about 200 times for a subrange with a hundredth of the mass. The first restriction can double it even if it cuts little off, but a chain of them costs about what a single one would. For a very rare tail, fit a table to that range itself.
- **Converting adds error where floats are too far apart in the new units,** as they are after a huge offset, or if a pole moves off 0. It allows for the worst rounding, so the error can be overstated. At the default tolerance, a standard normal lists misses from an offset of about a million.
- **A negative factor turns the table around,** so that its draws still rise. Its draw for `u` is the old one for `1 - u`, converted. So `minutes.draw_with(left, edit rng)` pairs a long job with a lot of time left, and the two don't add up to 480.
- **A conversion is refused** if the factor is 0, or if the factor or the offset isn't finite. It's also refused if an end or the width of a piece would overflow, even where every draw would fit.

### What it costs
A fit stops subdividing once only rounding is left, so rounding usually costs few calls. But it passes for real detail if it's over about a hundredth of the density, or makes a staircase of wide steps, as `(1 - cos(x)) / x^2` does beside 0. That can use up `max_splits`.

| For | Calls of your function, roughly |
|-|-|
| A normal | 4,000, or 4,600 by `fit_log` |
| The coin's posterior above | 6,300 |
| A log likelihood of 20,000 observations | 7,000 |
| The fine detail of `1 + 1e-5 * sin(10000 * x)`, on 0 to 1 | 60,000 |
| Using up the default `max_splits` | 2.5 million |
| Looking for gaps in a smooth density | up to 300 of its calls |
| Each break | 900 more |
| A log density that's level at its highest, over any part of a finite range | up to 14,000 more |
| An infinite stretch where a log density has no mass, so leave that out if you can | 23,000 more |
| A log density that's minus infinity wherever it's read | up to half a million more, before it's refused |

A normal's table has 186 pieces and takes 24 KB, and each break takes 23 KB while a fit runs. When it was measured, a typical fit took 0.6 ms, a draw 5 ns, a sorted draw 8 ns and a restriction about 1 µs. To time your own machine, run `stet build bench/load.stet -o tmp/load && tmp/load`.

## What's proved
These hold for every table, from either fit, however it's been restricted or converted, with floating-point rounding included. What's said of the two fits is proved for any function that returns or fails, and has no side effects. **None of them says that the draws follow your density.**

**Draws**
- A larger uniform number never gives a smaller draw.
- Every draw is finite, and is in the range that was fitted and in any that was given to `restrict`. After `convert`, it's in the converted range.
- `draw`, `draw_pair` and `draw_with` each take one number `u` from the generator. They give the draws for `u`, for `u` and `1 - u`, and for the same `u` in both tables.
- No draw panics, apart from a `quantile` outside 0 to 1.
- A sorted stream gives exactly the number of draws that was asked for, in order and in range. Each is the table's draw for a uniform number that the stream made. If rounding puts that number out of order, the draw before is repeated.

**Fitting**
- If any call of the density returns a negative value, `fit` gives no table, and its refusal has that value and its place. It never reports a negative value that the density doesn't have, and `fit_log` never refuses a function as negative.
- A table never has more than `max_pieces` pieces. They're in order and don't overlap.
- Neither fit runs forever. That relies on the first two run-time checks below, which would panic rather than loop.

**Misses**
- `misses()` has one entry for each piece whose recorded error is over the tolerance, and no others. Each has that piece's range and error, and they run from left to right.
- A draw that no miss covers comes from a piece whose recorded error meets the tolerance.
- The list is empty exactly when `error()` meets the tolerance.

**Restricting**
- `restrict` never runs forever. Of the uniform numbers that a generator can make, it finds exactly those at which the table's draws enter and leave the subrange.
- Every piece that reaches into the subrange is kept, and its recorded error doesn't shrink. The count of pieces doesn't grow.

**Converting**
- The mass, the log mass, the tolerance and the count of pieces stay the same.
- The ends of the range and of every piece become `factor * x + offset`, in reverse order if the factor is negative. No piece's recorded error shrinks, so no miss is lost, even if you convert back.
- A factor of 1 with an offset of 0 gives the very same table.
- A bad factor or offset is refused as such, and anything else is refused only if a piece overflows.
- It can't call the density, which a table doesn't keep, or change the old table, which it only reads. The compiler sees to both.

## What's checked at run time
No index or integer can go out of range. But `fit`, `fit_log`, `restrict` and `convert` check six things, and panic if one fails. That none ever does is only tested.
- Each step of the integration toward an end, a break or 0 gets closer to it.
- If `fit_log` starts its integration again, it's from a higher value than the time before.
- A table's `log_mass` is finite, and restricting it doesn't raise that. It's proved that every table goes through this check.
- The share of the mass between two samples is a finite number.
- A density that has mass gets at least one piece.
- A new piece's own numbers are finite, and its ends are in order. The proofs of order and range use this.

## What's only tested
- **Accuracy is only tested.** Tests compare the draws, recorded errors and masses of fitted, restricted and converted tables with distributions that are known exactly. That covers which draw each uniform number gets after `restrict` or `convert`, and how much the errors grow.
- Tests generate peaks, heights, floors, gaps and overflowing tails, right up to the limits above, and check that each is found or counted.
- Blurred and rippled densities test that a fit stops at rounding but not at real detail, and that stopping hides no miss.
- Tests check that `draw` gives exactly what `quantile(rng.float())` would, and that a sorted stream is a fair sample.
- Tests check that good densities and subranges are accepted, that the other refusals are given, and where your function is called. They also cover the rest of NOTES.md, and run the examples on this page.
- `fit`, `restrict` and every way of drawing are compared, to the last bit, with a plain model of the same rules in tests/plain. That shows only that the package's shortcuts change nothing. The model covers neither `fit_log` nor `convert`.

To check it all, run `stet prove --thorough` and `stet test --thorough --scripts`. Then `sh slow/install.sh` tries installing the package, which takes about a minute.
