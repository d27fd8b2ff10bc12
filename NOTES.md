# Notes

## Open questions about the spec
- **What counts as "still growing"?** A load that approaches a level keeps rising by ever smaller
  amounts, so the rule needs a threshold. Here a load is growing if it ends more than 0.01% (plus a
  milligram, for rounding) above any reading in the last quarter of the run. A very slow runaway
  could hide under any threshold, so a rate at or over the runaway limit is refused as well.
- **What limits the mill?** The spec doesn't say why the load runs away. Here the mill is well mixed,
  holds a fixed mass and overflows the rest, so it can only break so much in an hour. Its power and
  its breakage rates don't depend on the load.
- **What is "grinding time"?** Both readings are given: how long a closed batch takes to reach the
  target fineness, and how long each mineral spends in the mill when it's fed continuously.
- **When is output "mixed"?** Here, from the change of feed until every mineral's share of the
  product stays within a tolerance of the new recipe. The technician can set the tolerance.

## Rules that must always hold
1. Material never moves to a coarser size class.
2. Each mineral's mass is conserved: what was fed is in the mill, on its way back, or in the product.
3. Sieve sizes are strictly ordered, without duplicates.
4. A feed rate whose returned load is still growing at the end is never recommended.
5. Output is never called clean while some of it is still off the new recipe.
6. A batch is never called done while it's coarser than the target.
