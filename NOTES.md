# Notes

## Open questions about the spec
- **What counts as "still growing"?** A load that approaches a level keeps rising by ever smaller
  amounts, so the rule needs a threshold. Here a load is growing if it ends more than 0.01% (plus a
  milligram, for rounding) above any reading in the last quarter of the run. A slow climb could hide
  under that, so it's also growing if it has over 0.1% still to gain before the level that the mass
  balance gives, even if that would take years. At or over the runaway limit there's no such level.
  The alternative is to ignore growth beyond some horizon, such as the time between clean-outs.
- **What limits the mill?** The spec doesn't say why the load runs away. Here the mill is well mixed,
  holds a fixed mass and overflows the rest, so it can only break so much in an hour. Its power and
  its breakage rates don't depend on the load.
- **What is a "breakage rate"?** Here it's the usual first-order rate, so 0.8 a minute breaks 55% in a
  minute. If the technician's figures are the fraction that breaks in a minute, they need converting.
- **What is "grinding time"?** Both readings are given: how long a closed batch takes to reach the
  target fineness, and how long each mineral spends in the mill when it's fed continuously.
- **Does each mineral have to settle?** Here "steady" is judged on the whole blend. So in a short run, a
  mineral that's about 0.01% of the recipe can be given a grinding time that's several times too low.
  Judging each mineral alone would mend that, but would take longer runs and recommend less.
- **When is output "mixed"?** Here, from the change of feed until every mineral's share of the
  product stays within a tolerance of the new recipe. The technician can set the tolerance.

## Rules that must always hold
1. Material never moves to a coarser size class.
2. Each mineral's mass is conserved: what was fed is in the mill, on its way back, or in the product.
3. Sieve sizes are strictly ordered, without duplicates.
4. A feed rate whose returned load is still growing at the end is never recommended.
5. Output is never called clean while some of it is still off the new recipe.
6. A batch is never called done while it's coarser than the target.

## Other rules
- Sieves that aren't listed from coarse to fine are refused and not sorted. Their sizes are whole
  micrometers, and the cut and the target have to be among them.
- Percentages have to add up to exactly 100. They're never scaled to fit.
- A number in the file or in an option has at most two places, or six for a breakage rate. So a power
  of `1.200`, which is twelve hundred in Spanish, is refused and not read as 1.2.
- The holdup and the feed rate go from 0.01 to 1,000, and a bypass of 100% is refused.
- A key that's unknown or repeated is refused. Names are matched exactly, including their case.
- A batch's charge is the holdup. Every other run starts with an empty circuit.
- A run's figures are those of its last minute. It's "steady" only if the product, as well as the
  returned load, has stayed within 0.01% (plus a milligram) for the last quarter. For the product, the
  differences in every class of every mineral are added up. Until then it has no grinding time.
- A return line that overflows is reported, on either side of a change too, but the run goes on as if
  it hadn't. One second over its capacity counts, and the time is rounded up to a minute.
- `run` exits with 0 even for a runaway, since that's its answer.
- `recommend` steps down from the runaway limit by 10% at a time, and then narrows to 0.01 t/h. If no
  step is good, it tries the slowest rate that settles. It can still find nothing if the run is so
  short that no step settles, and then suggests a longer one. It adds no safety margin.
- `change` runs each recipe for `--hours`, and gives a time only if both end steady. Each second's
  product is judged by the minerals' shares alone, and not by fineness. Times are rounded up to a minute.
