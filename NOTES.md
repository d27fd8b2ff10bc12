# Notes

## Open questions about the spec
None.

## Rules that must always hold
1. Material never moves to a coarser size class.
2. Each mineral's mass is conserved: what was fed is in the mill, on its way back, or in the product.
3. Sieve sizes are strictly ordered, without duplicates.
4. A feed rate whose returned load is still growing at the end is never recommended.
5. Output is never called clean while some of it is outside any mineral's limit for the new recipe.
6. A batch is never called done while it's coarser than its recipe's target.
7. In a plan, nothing that's outside any mineral's limit for its order's recipe, or coarser than that
   recipe's target, counts as good, and no order is called filled short of its tons.
8. Over a whole plan, each mineral's feed equals its good, off-spec and remaining mass.
9. A rate that's recommended with a margin is at least that far under the highest one.
10. An order with its own rate runs at exactly that rate, whatever the margin.
11. Nothing on a later line is taken as part of a comment.
12. More time never raises an order's rate above the one from runs of 100 h.

## Other rules
- A load is "still growing" if it ends more than 0.01% (plus a milligram, for rounding) above any
  reading in the last quarter of the run. It's also growing if it has over 0.1% still to gain before the
  level that the mass balance gives, even if that would take years.
- The mill's power and its breakage rates don't depend on the load. Breakage rates are first-order.
- "Grinding time" is how long a closed batch takes to reach the target, or in a continuous run, how long
  each mineral spends in the mill.
- "Steady" is judged on the whole blend, and not on each mineral.
- Sieves that aren't listed from coarse to fine are refused and not sorted. Their sizes are whole
  micrometers, and the cut and the target have to be among them.
- Percentages have to add up to exactly 100. They're never scaled to fit.
- A number in the file or in an option has at most two places, or six for a breakage rate. So a power
  of `1.200`, which is twelve hundred in Spanish, is refused and not read as 1.2.
- The holdup and the feed rate go from 0.01 to 1,000, and a bypass of 100% is refused.
- A recipe's `target_um` and `target_residue_percent` each replace the circuit's for that recipe alone,
  in every command. The circuit still needs both. A mineral with either name is refused.
- A key that's unknown or repeated is refused. Names are matched exactly, including their case.
- A batch's charge is the holdup. Every other run, and a plan, starts with an empty circuit.
- A run's figures are those of its last minute. It's "steady" only if the product, as well as the
  returned load, has stayed within 0.01% (plus a milligram) for the last quarter. For the product, the
  differences in every class of every mineral are added up. Until then it has no grinding time.
- A return line that overflows is reported, on either side of a change too, but the run goes on as if
  it hadn't. One second over its capacity counts, and the time is rounded up to a minute.
- `run` exits with 0 even for a runaway, since that's its answer.
- `recommend` steps down from the runaway limit by 10% at a time, and then narrows to 0.01 t/h. If no
  step is good, it tries the slowest rate that settles. It can still find nothing if the run is so
  short that no step settles.
- With no rate to give, `recommend` suggests a longer run if a rate that it tried hadn't settled. It doesn't
  at 1,000 h, or if endless grinding would leave more than the recipe's target. Exactly the target meets it.
- `--margin N`, from 0 to 50, takes N percent off the highest rate, and rounds down to 0.01 t/h. It's 0
  unless it's given. If that leaves less than 0.01 t/h, the report is the usual one for no rate.
- The lowered rate gets a run of its own, which has to be steady, on target and within the return line's
  capacity. If it isn't, nothing is recommended, no other rate is tried, and the "Margin" row says why.
  A slower feed takes longer to settle, so it can fail where the highest rate passed.
- `change` runs each recipe for `--hours`, and gives a time only if both end steady. Output is mixed until
  every mineral's share of each second's product stays within its limit for the new recipe, whatever
  its fineness. Times are rounded up to a minute. Before is judged by the old recipe's target, and After
  by the new one's.
- With no time to give, `change` hints that no rate settles if either recipe's runaway limit is 0. Otherwise
  it points to `recommend` if either runs away, or else suggests a longer run, except at 1,000 h. The
  targets play no part in that, since the mixed output doesn't depend on them.
- The Tolerance row in `change` gives the limits for the new recipe, even of minerals that neither has.
- An order is `RECIPE = TONS` or `RECIPE = TONS at RATE`, for 0.01 to 1,000,000 t. The whole orders file
  is checked before anything is run, and one with no orders is refused.
- An order without a rate gets `recommend`'s with the same margin, from runs of 100 hours, or of
  `--hours` if that's more, but no higher than runs of 100 hours give, if they give one. If the longer
  runs give none, the plan isn't run, even if the time would have been up before that order.
- `plan` judges each second's product whole, against the order being fed: mixed if any mineral is off the
  recipe by more than its limit, or else coarse if it misses the recipe's target, or else good.
- An order keeps the whole second that fills it, and the next starts on the circuit as it was left.
  `--hours` is the time for the whole plan, which goes on through a runaway or an overflow.
- An order is warned of if its rate runs away, even if it never began, if the return line is over its
  capacity after any of its seconds, even with a load that it inherited, and if it isn't filled. `plan`
  exits with 1 on any warning.
