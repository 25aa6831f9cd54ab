# Notes

## Open questions about the spec
- **What does the tolerance measure?** It's taken as an error in probability: the share of the
  density's mass below the draw for `u` may differ from `u` by that much. It says nothing about
  distance along the axis, so a tail that's rarer than the tolerance isn't resolved.
- **What are "paired draws"?** They could be antithetic draws from one table (`u` and `1 - u`), or
  draws from two tables with the same `u`. Both are offered.
- **May the range be infinite?** It's taken that either end may be.
- **Should an overflow in a tail be forgiven?** It is, or `x * x * exp(-x)` would be refused. But then
  `exp(-x) + x^170 * exp(-x) / 170!` silently loses its second peak, which overflows before it shows.
- **Should a pole that isn't listed as a break be refused?** It is only if a reading lands on it.
  Otherwise its error is understated. Refusing it would take a guess at what's a pole and what's a jump.

## Rules that must always hold
1. A larger uniform number never gives me a smaller draw.
2. Every draw is inside the range that I asked for, or the subrange that I restricted it to.
3. My table never has more pieces than I allowed.
4. Every piece either meets my tolerance at its test points, or is listed as a miss.
5. If my density is found to be negative, I get no table, and I'm told where.
6. A sorted stream gives me exactly as many draws as I asked for, in order.

## Other rules that a user would notice
- The density is never called at an end of the range, at a break, or at 0.
- Breaks may be unsorted or repeated, and those outside the range are ignored. A NaN is refused.
- A density that's NaN or infinite is refused, with the place. The exception is in an infinite
  tail, or close to an end, a break or 0, where under 1e-12 of the mass seems to be left. There it
  counts as 0, since ordinary formulas overflow in such places. It's still refused in the middle of a
  finite stretch, or if it fills an infinite one that has no mass of its own.
- A density with no mass is refused, and so is one whose integral diverges at an end, a break or 0.
  That's judged by the few readings closest to the place. So a finite density that climbs like a
  pole over its last 256 floats can be refused too. A divergence as faint as `1 + 1e-5 / x`, or as
  slow as `1 / (x * ln(x))`, isn't refused, and only adds to the error.
- Once a tail adds no more mass, it's searched about 1e12 times further out, or 1e48 times closer to
  an end, a break or 0, and then for as long as it's gaining mass again. What's beyond goes unseen.
  So a floor under an infinite tail, as in `max(p, 1e-300)`, is refused as diverging.
- An infinite tail that follows a power of the distance, and then drops to 0 more than 1e70 out, is
  taken to have overflowed, as `x / (1 + x * x)` does. The rest of it counts in the error, or is
  refused if it diverges. If it really ends there, that place has to be a break.
- Each stretch between breaks that has mass needs a piece. A `max_pieces` below that is refused.
- If the integral itself misses the tolerance, every piece is listed, since each draw depends on it.
- A thin tail is cut where a hundredth of the tolerance is left beyond it. So `quantile(0)` and
  `quantile(1)` needn't be the range's ends.
- No draw lands inside a stretch between breaks that has no mass. A gap whose ends weren't listed
  may get draws, about as seldom as the tolerance.
- `quantile` panics on a number outside 0 to 1, as a caller's mistake.
- `restrict` uses the overlap of the subrange and the table's range. It refuses one with so little
  mass that the new table's error could reach 1.
