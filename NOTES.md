# Notes

## Rules that must always hold
1. Material never moves to a coarser size class.
2. Each mineral's mass is conserved: what was fed is in the mill, on its way back, or in the product. In a
   plan, all of that product is counted as good or as off spec.
3. Sieve sizes are strictly ordered, without duplicates.
4. A feed rate whose returned load is still growing at the end is never recommended.
5. Output that's outside any mineral's limit for the recipe being fed is never called clean in a change,
   or good in a plan.
6. Nothing that's coarser than its recipe's target is called a finished batch, or good in a plan.
7. No order is called filled short of its tons.
8. A rate that's recommended with a margin is at least that far under the highest one.
9. An order with its own rate runs at exactly that rate, whatever the margin.
10. More time never raises an order's rate above the one from runs of 100 h.
11. Nothing on a later line is taken as part of a comment.

## Other rules
### Input
- A line ends at LF, CR, CR LF (counted once), U+000B, U+000C, U+0085, U+2028 or U+2029, and the line
  numbers in messages count these.
- A number in a file or in an option has at most two places, or six for a breakage rate. So a power of
  `1.200`, which is twelve hundred in Spanish, is refused and not read as 1.2.
- Sieves that aren't listed from coarse to fine are refused and not sorted. Their sizes are whole
  micrometers, and the cut and the target have to be among them.
- Percentages have to add up to exactly 100. They're never scaled to fit.
- The holdup and the feed rate go from 0.01 to 1,000, an order from 0.01 to 1,000,000 t, and a bypass of
  100% is refused.
- The circuit needs `target_um` and `target_residue_percent` even if every recipe has its own. A mineral
  with either name is refused.
- A key that's unknown or repeated is refused. Names are matched exactly, including their case.
- The whole orders file is checked before anything is run, and one with no orders is refused.

### Runs
- A run starts with an empty circuit, except for the new recipe's in a change. Its figures are those of
  its last minute, and it has no grinding time until it's steady.
- A load is "still growing" if it ends more than 0.01% (plus a milligram, for rounding) above any
  reading in the last quarter of the run, or has over 0.1% still to gain, even if that would take years.
- In judging whether the product has settled, the differences in every class of every mineral are added
  up.
- A return line overflows if it's over its capacity after any one second, and the time of that is
  rounded up to a minute. It's reported on either side of a change, and for an order that only inherited
  the load.
- A run or a plan goes on through an overflow or a runaway. `run` exits with 0 even then, since that's
  its answer.
- An order is warned of if its rate runs away, even if it never began. If no rate can be recommended for
  it, the plan isn't run, even if the time would have been up before that order.

### Recommending
- `recommend` steps down from the runaway limit by 10% at a time, and then narrows to 0.01 t/h. If no
  step is good, it tries the slowest rate that settles.
- If the rate that a margin leaves fails its run, no other rate is tried, and the "Margin" row says why.
  If the margin leaves less than 0.01 t/h, the report has no such row.

### Changing recipe
- `change` runs each recipe for `--hours`, and gives a time only if both end steady. Before is judged by
  the old recipe's target, and After by the new one's.
- The Tolerance row gives the limits for the new recipe, even of minerals that neither recipe has.

### Hints
- With no rate to give, `recommend` suggests a longer run if a rate that it tried hadn't settled. It
  doesn't at 1,000 h, or if endless grinding would leave more than the recipe's target. Exactly the
  target meets it.
- With no time to give, `change` says that no rate settles if either recipe's runaway limit is 0.
  Otherwise it points to `recommend` if either runs away, or else suggests a longer run, except at 1,000
  h.
