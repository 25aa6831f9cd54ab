# Notes

## Open questions about the spec
- **What does the tolerance measure?** It's taken as an error in probability: the share of the
  density's mass below the draw for `u` may differ from `u` by that much. It says nothing about
  distance along the axis, so a tail that's rarer than the tolerance isn't resolved.
- **What are "paired draws"?** They could be antithetic draws from one table (`u` and `1 - u`), or
  draws from two tables with the same `u`. Both are offered.
- **May the range be infinite?** It's taken that either end may be.

## Rules that must always hold
1. A larger uniform number never gives me a smaller draw.
2. Every draw is inside the range that I asked for, or the subrange that I restricted it to.
3. My table never has more pieces than I allowed.
4. Every piece either meets my tolerance at its test points, or is listed as a miss.
5. If my density is found to be negative, I get no table, and I'm told where.
6. A sorted stream gives me exactly as many draws as I asked for, in order.
