# Notes

## Open questions about the spec
None.

## Rules that must always hold
1. A larger uniform number never gives me a smaller draw.
2. Every draw is inside the range that I asked for, or the subrange that I restricted it to.
3. My table never has more pieces than I allowed.
4. Every piece either meets my tolerance at its test points, or is listed as a miss.
5. If my density is found to be negative, I get no table, and I'm told where.
6. A sorted stream gives me exactly as many draws as I asked for, in order.
7. A table from a log density keeps rules 1 to 4 and 6, like any other.
8. My log density is never refused as negative.
9. Every table's log mass is finite, and restricting a table never raises it.
10. A converted table keeps rules 1 to 4 and 6 in its new units, even if the factor is negative.
11. Converting never calls my density, and leaves my old table as it was.
12. A converted table has the same mass and log mass as the old one, and no more pieces.
13. A factor of 1 with an offset of 0 changes no draw.
14. On a finite range, I don't lose my log density's single peak if it stands above its floor over
    at least a ten-thousandth of the range.
15. A fit that stops early never hides a miss.
16. In a freshly fitted table with no misses, no unlisted gap gets more than a hundredth of my draws,
    plus the tolerance.

## Other rules that a user would notice
- The tolerance is in probability: the share of the mass below the draw for `u` may differ from `u`
  by that much. It says nothing about distance along the axis, so a rarer tail isn't resolved.
- There are two kinds of pair: `u` and `1 - u` in one table, and the same `u` in two.
- The function is taken at its word. Values that rounding or an overflow has made wrong are fitted
  like any others, and no miss need say so.
- Either end of the range may be infinite.
- The density is never called at an end of the range, at a break, or at 0.
- Breaks may be unsorted or repeated, and those outside the range are ignored. A NaN is refused.
- A density that's NaN or infinite is refused, with the place. The exception is in an infinite
  tail, or close to an end, a break or 0, where under 1e-12 of the mass seems to be left. There it
  counts as 0, since ordinary formulas overflow in such places. It's still refused in the middle of a
  finite stretch, or if it fills an infinite one that has no mass of its own.
- An overflow in a tail is forgiven even if it hides a second peak, as in
  `exp(-x) + x^170 * exp(-x) / 170!`. The cure is to fit the log density.
- A pole that isn't listed as a break is refused only if a reading lands on it. Otherwise its error
  is understated.
- A density with no mass is refused, and so is one whose integral diverges at an end, a break or 0.
  That's judged by the few readings closest to the place. So a finite density that climbs like a
  pole over its last 256 floats can be refused too. A divergence as faint as `1 + 1e-5 / x`, or as
  slow as `1 / (x * ln(x))`, isn't refused, and only adds to the error.
- Once a tail adds no more mass, it's searched about 1e12 times further out, or 1e48 times closer to
  an end, a break or 0, and then for as long as it's gaining mass again. What's beyond goes unseen.
  So a floor under an infinite tail, as in `max(p, 1e-300)`, is refused as diverging.
- An infinite tail that follows a power of the distance, and then drops to 0 more than 1e30 out, is
  taken to have overflowed, as `x / (1 + x * x)` does. The rest of it counts in the error, or is
  refused if it diverges. If it really ends there, that place has to be a break.
- Each stretch between breaks that has mass needs a piece. A `max_pieces` below that is refused.
- If the integral itself misses the tolerance, every piece is listed, since each draw depends on it.
- A fit stops calling the function where only its rounding is left, and that counts in the error.
  Roughness is taken for rounding if it's under about a hundredth of the density, and is no smoother
  on a ten-thousandth of the part that's being subdivided. So rounding that's coarser, or that makes
  a staircase of wide steps, is followed like real detail. Each look for rounding counts as a split.
- Once the tolerance is out of reach, slight roughness isn't followed if it could at most double the
  error.
- A thin tail is cut where a hundredth of the tolerance is left beyond it. So `quantile(0)` and
  `quantile(1)` needn't be the range's ends.
- No draw lands inside a stretch between breaks that has no mass. A gap that's too small for rule 16
  can go unseen, and get its full share of the draws, until its ends are listed. Looking for gaps may
  cost a smooth density 1,000 more calls.
- `quantile` panics on a number outside 0 to 1, as a caller's mistake.
- `restrict` uses the overlap of the subrange and the table's range. It refuses one with so little
  mass that the new table's error could reach 1.

### For a log density
- The rules above hold for the density that it stands for. Minus infinity is a density of 0, and so
  is a part that's too faint beside the rest to show in a float, even if that part diverges.
- A NaN or plus infinity is refused or forgiven as above, and is reported as the function returned
  it. A finite value is never reported as infinite.
- A constant of up to 10,000, of either sign, costs no accuracy at the default tolerance. Where the
  rounding of larger values puts the tolerance out of reach, the table comes with its misses. At
  the default, that's from about two million on. But a function that has the same finite value all
  through the search is taken to be exactly level, however large that is.
- A function that falls steeply from an end or a break, as a normal's tail does from 1e9, isn't taken
  for a pole. One that rises along an infinite tail, as a power's logarithm or to above a million,
  and then stops being finite more than 1e30 out, is refused as having overflowed. If it really ends
  there, that place has to be a break.
- A single peak needs no break if the function slopes toward it, or if rule 14 covers it. Of several,
  the narrow ones do. A peak that the package finds isn't a break, so it needs no piece of its own.
- A floor may be minus infinity, or differ on the peak's two sides. One that rises away from the peak
  makes a second peak.
- A function that looks level, over all or part of a finite range, may take 20,000 more calls.
- If the function is minus infinity nearly everywhere, the search may give up after about half a
  million calls, and the peak then has to be a break. On the whole line, it finds `-cosh(x - 1e6)`,
  but refuses `-cosh(x - 1e9)` as having no mass.
- The search climbs an unlisted pole like any peak, so a reading usually does land on it.
- The log mass is that of the function as it was written. `mass` is 0 or infinity where a float
  can't hold it.
- A standard normal takes at most three times the calls of a plain fit.

### For a converted table
- The ends of the range, of each miss and of each gap are what `factor * x + offset` gives in
  floats. An end of the range that overflows, where no piece does, becomes infinite.
- A conversion is refused if an end or the width of any piece would overflow. That's so even where
  its draws would fit, as with one piece that would run from -1e308 to 1e308, or one that overflows
  only in the part that a restriction cut off.
- A conversion isn't refused for its rounding, even if the whole range becomes one float. The table
  comes with its misses.
- Converting never lowers an error, so converting back doesn't clear a miss. A factor of 1 with an
  offset of 0 raises none.
