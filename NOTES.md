# Notes

## Open questions about the spec
None.

## Rules that must always hold
Rules 1 to 6 are for every table, whether it came from a density or a log density, and however it's
been restricted or converted. After a conversion they hold in the new units, for either sign of factor.

1. A larger uniform number never gives me a smaller draw.
2. Every draw is inside the range that I asked for, or the subrange that I restricted it to.
3. My table never has more pieces than I allowed.
4. Every piece either meets my tolerance at its test points, or is listed as a miss. A fit that stops
   early never hides one.
5. A sorted stream gives me exactly as many draws as I asked for, in order.
6. My table's log mass is finite, and restricting never raises it.
7. If my density is found to be negative, I get no table, and I'm told where. My log density is never
   refused as negative.
8. Converting never calls my density or changes my old table. The new one has the same mass and log
   mass, and no more pieces. A factor of 1 with an offset of 0 changes no draw.
9. On a finite range, I don't lose my log density's single peak if it stands above its floor over at
   least a ten-thousandth of the range.
10. In a freshly fitted table with no misses, no unlisted gap gets more than a hundredth of my draws,
    plus the tolerance.

## Other rules, which neither SPEC.md nor README.md gives
- Breaks may be unsorted or repeated, and those outside the range are ignored. A NaN is refused.
- Each stretch between breaks that has mass needs a piece, and a `max_pieces` below that is refused.
  No draw lands inside a stretch that has none.
- The tolerance says nothing about distance along the axis, so a rarer tail isn't resolved. A thin
  tail is cut where a hundredth of the tolerance is left, so `quantile(0)` and `quantile(1)` needn't
  be the range's ends.
- If the integral itself misses the tolerance, every piece is listed, since each draw depends on it.
- A NaN or an infinity is forgiven only in an infinite tail, or close to an end, a break or 0, where
  under 1e-12 of the mass seems to be left. It's refused, with the place, in the middle of a finite
  stretch, or if it fills an infinite one that has no mass of its own.
- An unlisted pole is refused only if a reading lands on it. In `fit_log` one usually does, since the
  search climbs a pole like any peak.
- A density with no mass is refused, and so is one whose integral diverges at an end, a break or 0.
  That's judged by the few readings closest to the place. So a finite density that climbs like a
  pole over its last 256 floats can be refused too. A divergence as faint as `1 + 1e-5 / x`, or as
  slow as `1 / (x * ln(x))`, isn't refused, and only adds to the error.
- Once a tail adds no more mass, it's searched about 1e12 times further out, or 1e48 times closer to
  an end, a break or 0, and then for as long as it's gaining mass again. What's beyond goes unseen.
  So a floor under an infinite tail, as in `max(p, 1e-300)`, is refused as diverging.
- Slight roughness is taken for rounding if it's no smoother on a ten-thousandth of the part that's
  being subdivided. Each look for rounding counts as a split.
- Once the tolerance is out of reach, slight roughness isn't followed if it could at most double the
  error.
- README.md gives today's costs, and three have ceilings. Looking for gaps may cost a smooth density
  1,000 more calls, and a log density that looks level 20,000 more. A standard normal may take three
  times as many in `fit_log` as in `fit`.
- `restrict` uses the overlap of the subrange and the table's range. It refuses one with so little
  mass that the new table's error could reach 1.

### For a log density
- The rules above hold for the density that it stands for. A part that's too faint beside the rest
  to show in a float is a density of 0, even if that part diverges.
- A refused NaN or plus infinity is reported as the function returned it. A finite value is never
  reported as infinite.
- A function that has the same finite value all through the search loses no accuracy to its height,
  however large that is.
- A function that falls steeply from an end or a break, as a normal's tail does from 1e9, isn't taken
  for a pole.
- A function that rises along an infinite tail, as a power's logarithm or to above a million, and
  then stops being finite more than 1e30 out, is refused as having overflowed, unless that place is
  a break.
- A peak that the package finds isn't a break, so it needs no piece of its own.
- A peak's floor may be minus infinity, or differ on its two sides.

### For a converted table
- The ends of each miss and of each gap are what `factor * x + offset` gives in floats. An end of the
  range that overflows, where no piece does, becomes infinite.
- A piece's overflow is refused even if it's only in the part that a restriction cut off.
- A conversion isn't refused for its rounding, even if the whole range becomes one float. The table
  comes with its misses.
