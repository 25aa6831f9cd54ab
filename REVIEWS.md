# Reviews

## 2027-01-08, at 9a43794
I tried these through a program that imports the package:
- About 40 textbook log densities and posteriors, written as a modeler would, and likelihoods summed
  over up to 50,000 observations.
- Poles, heavy tails, plateaus, ripples and mixtures, against their exact distributions, some at
  tolerances from 0.1 to 1e-13. Also 10,000 breaks, and a fit inside another's density.
- 20,000 random chains of `convert` and `restrict`, with factors of either sign, against exact
  distributions. None hid a miss. Also 10,000 sign flips in a row, extreme factors, and 10 million
  sorted draws from a converted table of 300,000 pieces.

I found two bugs in `fit_log`, and none in converting, restricting or drawing. Options are the
defaults unless a case gives one.

### Bugs
1. **A single peak on a level floor is lost, and no miss says so.**
   - Input: `fit_log(m => 20.0 * (1e-6 + (-(m - 2100.0) * (m - 2100.0) / 2.0).exp()).ln(), 0.0, 10000.0)`.
     That's the likelihood of 20 readings, each with a small chance of being an outlier.
   - Right answer: 95% of the draws from 2099.56 to 2100.44, and a log mass of -0.578907. The
     function is finite, rises to one peak and falls, so README.md and NOTES.md say that it needs no
     break. With the peak at 2000 or 3000, the package gives that width and log mass.
   - What it did: it fitted the floor alone, so its draws are uniform over the whole range. Of the
     peaks at 100, 200, … 9900, it lost 24. With the places and the range ten times as large, it
     lost 82. There the peak at 37,000 gave one piece, no misses, an `error()` of 1.4e-15 and a log
     mass of -264.797286.
   - NOTES.md's rule on a function that's level "all through the search" describes this, but is
     about huge heights, and conflicts with "A single peak needs no break". README.md excepts only a
     function that rounds to the same value everywhere, and this one varies by 276.
2. **A log likelihood that's summed over thousands of observations takes minutes, where a second would do.**
   - Input: `ys = List.filled_by(20000, i => 3.0 + F64(i).sin())`, and then
     `fit_log(m => ys.sum(y => -(1.0 + (y - m) * (y - m)).ln()), 0.0, 10.0)`.
   - Right answer: about a second. With 10,000 observations it takes 6,699 calls and 0.5 s. With all
     20,000 and `max_splits: 100`, it takes 11,016 calls and 1.4 s, and has no misses.
   - What it did: 2,433,686 calls and 276 s, for a table that's no better. Both have 186 pieces and
     an error of 6.1e-11, and their draws for 0.025, 0.5 and 0.975 agree to 1e-14.
   - A normal likelihood of 50,000 such observations took 151 s in place of 0.7 s. The calls also
     jump, from 6,661 to 2,447,470, for the posterior of 300,000 coin flips with 30% heads, once its
     peak's height was subtracted. README.md's "Cost" leads a user to expect about 6,000.

### For the owner to decide
Each of these gives a table with no misses. README.md and NOTES.md don't mention the first.
- **A formula that loses its digits beside 0 can take over the table.** The generalized Pareto
  likelihood `fit_log(k => -30.0 * (1.0 + 1.0 / k) * (1.0 + 2.0 * k).ln(), 0.0, 5.0)` gives a median
  of 2.8e-17 and a log mass of -37.43. Written with `log1p`, it gives the right 0.145894 and -61.34.
  `fit` does the same. The function really does return that spike in floats, so I don't call it a
  bug, but it's the textbook's formula. Should it be refused, or warned of?
- **An overflow to minus infinity can hide a divergence.** On the whole line,
  `10.0 * (x - (1.0 + x.exp()).ln())` is the likelihood of the log odds after ten successes, and has
  infinite mass. It gets a table with a median of 356. As `-10.0 * (1.0 + (-x).exp()).ln()`, it's
  refused.
- **A faint divergence is accepted.** On 0 to infinity, the log density
  `-t.ln() - 4.0 * (1.0 + t * t).ln() - 100.0 / (1.0 + t * t)` diverges at 0, as a variance's
  posterior does under a prior of `1 / t`. It gets a log mass of -17.28.
- **A second peak can be lost, with half of the mass,** as README.md warns. I saw it in `fit_log`
  with unit normals at 0 and 10,000, and in `fit` with NOTES.md's `exp(-x) + x^170 * exp(-x) / 170!`.
- **A narrow negative dip isn't refused,** as README.md warns. I saw it with a density of 1 on 0 to
  1 that's -1 from 0.4001 to 0.4002.

The other named gaps that I tried did no silent harm. Unlisted poles were refused, listed misses or
met the tolerance. `1 + 1e-5 / x` lists every piece, and `-cosh(x - 1e9)` and a conversion that
overflows are refused.

## 2027-01-08, second review, at 9b48fec
The code is as it was, so the two bugs above are still open. I tried these through a program that
imports the package:
- 20,000 random single peaks through `fit_log`, with no breaks: skewed, cut off or heavy-tailed, in
  units from 1e-12 to 1e12. Also 20,000 mixtures with their breaks listed, through both fits. Both
  had random ranges, tolerances and limits, and were compared with exact distributions. The only
  refusals were of peaks as narrow as README.md warns of. Four tables were over their tolerance with
  no miss, by up to 2.3 times, all at tolerances under 5e-11 and near the spacing of floats.
- 10,000 histograms with gaps and ties, through chains of `restrict` and `convert`, with cuts on the
  bins' edges and tight piece limits. Draws, masses, listed gaps and refusals were all right.
- Sorted streams of 1 to 100 million draws from a restricted and mirrored table, which were fair
  samples, and 32 tasks that shared one table.
- Ranges as wide as the largest float, 9,000 breaks, and textbook formulas that overflow or cancel
  in an infinite tail.

I tried only native builds. I found two more bugs, both in fitting. Options are the defaults unless
a case gives one.

### Bugs
1. **An unlisted gap can get its full share of the draws, and no miss says so.**
   - Input: `fit(x => if 90.0 < x < 95.0 { 0.0 } else { (-x / 100.0).exp() }, 0.0, F64.infinity())`.
     That's a wait with a mean of about 100 minutes, which can't end during a pause of 5.
   - Right answer: a mass of 98.017136, and next to no draws from 90 to 95. NOTES.md says that "a gap
     whose ends weren't listed may get draws, about as seldom as the tolerance", which is 1e-10. With
     `breaks: [90.0, 95.0]`, the package gives that mass and no such draw.
   - What it did: 20,037 of a million draws were in the gap. The table has a mass of 100, no misses
     and an `error()` of 5e-11. Of the 60 such gaps that begin at 5, 10, … 300, 19 got draws.
     `fit_log` does the same.
   - README.md warns that a peak or a negative dip can go unseen, but not that a gap can. No fit
     that samples can find every gap, so NOTES.md's rule may be what's wrong.
2. **A plain `fit` of data that's far from 0 takes minutes, where a second would do.**
   - Input: `ys = List.filled_by(30000, i => 5e6 + 5.0 * F64(i).sin())`, and then
     `fit(x => ys.sum(y => (-(x - y) * (x - y) / 8.0).exp()), 5e6 - 30.0, 5e6 + 30.0)`. That's a kernel
     estimate of 30,000 map positions in meters, with a bandwidth of 2.
   - Right answer: under a second. With `max_splits: 100` it takes 5,735 calls and 0.4 s, and has no
     misses.
   - What it did: 2,493,515 calls and 146 s, for a table that's no better. Its error is 6.6e-11
     against 6.4e-11, it has 2,034 pieces against 1,010, and their draws for 0.025, 0.5 and 0.975
     are the same floats.
   - This looks like the first review's bug 2, but it needs no logarithm, no large values and no
     sum. A unit normal at 1e6, on the 20 to either side, takes 2,493,262 calls in `fit`, and about
     as many in `fit_log`. At 1e5 it takes 841.

### For the owner to decide
- **A formula that loses its digits far out can take over the table too.** The first review saw
  this beside 0. No page warns of either, and a finite upper end cured each case here.
  - `fit_log(a => -30.0 * (a + 1.0) * (1.0 + 2.0 / a).ln() - 2.0 * (1.0 + a).ln(), 0.0, F64.infinity())`
    is a posterior of a Lomax shape. It has no misses and a median of 3.6e16. Written with `log1p`,
    it gives the right 8.614933. `fit` does the same.
  - A ratio of gamma functions, written with `ln_gamma`, has no such easy rewriting. On a range up
    to infinity, posteriors of a Student's t's degrees of freedom, a negative binomial's size and a
    beta-binomial's concentration got medians from 9e15 to 3e17, with every piece listed. Up to 1e6,
    they got 13.7, 19.9 and 2.9, with no misses. The Yule density
    `exp(ln_gamma(x) - ln_gamma(x + 3))`, from 1 to infinity, is refused for a NaN at 2.6e305.
- **A power tail that overflows nearer than 1e70 is taken to end there, with no miss.** NOTES.md
  gives that limit, but a fifth power already passes the largest float inside it. README.md's cure,
  to fit the logarithm, doesn't help if the logarithm has the same power in it.
  - On 0 to infinity, `x^4 / (1 + x^5)` has infinite mass, and gets a table with a median of 6.7e30
    from either fit. `x^3 / (1 + x^4)` is refused.
  - The Burr log density `9.0 * x.ln() - 1.02 * (1.0 + x.powi(10)).ln()` gets a table that's off by
    6.8e-7 in probability, with an `error()` of 5.4e-11.
