# grind

Steps clay, feldspar, sand or any other minerals through their size classes, in a mill with a
returning sieve. It predicts grinding time, product fineness, energy per ton, the feed rate at which
the returned load runs away, how long a recipe change leaves mixed output, and the hours and waste of
a week's orders.

## Running it
Build it with `stet release -o out/grind`. Then:

    out/grind examples/tile-works.txt batch porcelain
    out/grind examples/tile-works.txt run porcelain --rate 20
    out/grind examples/tile-works.txt recommend porcelain
    out/grind examples/tile-works.txt change wall porcelain --rate 20
    out/grind examples/tile-works.txt plan examples/week.txt --hours 168

| Command | What it tells you |
|-|-|
| `batch` | The time and energy to grind one closed charge to the target, and how far each mineral lags |
| `run` | What a feed rate in t/h leads to: returned load, fineness, energy, time in the mill, mass balance |
| `recommend` | The highest rate it finds that settles, meets the target and doesn't overflow the return line. It also takes `--margin` |
| `change` | The time and the tons of mixed output after a switch. It also takes `--new-rate` and `--tolerance` |
| `plan` | The time, the good product and the waste of orders that are run back to back. It also takes `--tolerance` and `--margin` |

Each simulates up to 100 hours, or `--hours N` up to 1,000. `recommend` begins like this:

    Feed rate for porcelain, from runs of 100 h

    Recommended    23.49 t/h
    Next rate up   23.50 t/h: product too coarse
    At the end     steady
    Runaway limit  79.49 t/h
    Returned load  11.61 t/h, 49% of the feed

A trace mineral's grinding time needs a long run. "Steady" is judged on the whole blend, so in a short
run, a mineral that's about 0.01% of the recipe can be given a time that's several times too low.

The exit code is 1 if it finds no such time or rate, or a plan has a warning, 2 for a mistake in the
input, and 3 if output was lost.

## Planning orders
An orders file has one order on each line, as `RECIPE = TONS` or `RECIPE = TONS at RATE`. Comments and
numbers are as in the plant file. These are the orders in [examples/week.txt](examples/week.txt):

    wall = 1800
    porcelain = 900
    wall = 1200 at 40
    porcelain = 600 at 22  # a little slower, so that none of it is too coarse

With `--hours 168`, which is the time available for all of them, the plan is:

    Order        Feed, t/h              Time  Good, t  Mixed, t  Coarse, t  kWh/good t
    1 wall           42.62  45 h 35 min 38 s  1800.01    120.70       0.00       15.20
    2 porcelain      23.49  45 h 36 min 46 s   900.01     83.92      89.06       30.41
    3 wall           40.00  32 h 39 min 44 s  1200.01    105.30       0.00       16.33
    4 porcelain      22.00  30 h 49 min 54 s   600.01     79.60       0.00       30.83
    total                -  154 h 42 min 2 s  4500.03    389.52      89.06       20.63

    Mineral     Fed, t   Good, t  Off spec, t  In circuit, t
    clay      2812.202  2550.285      255.880          6.036
    feldspar  1437.323  1275.004      152.296         10.023
    sand       749.916   674.737       70.404          4.775

An order without a rate gets the one that `recommend` gives, from runs of 100 hours, or of `--hours` if
that's more. If there's none, that's all that `plan` says. Longer runs can lower the rate, but it's never
higher than the one from runs of 100 hours, if they give one. The circuit starts empty, and each order
takes it over as the last one left it.

Each second's product is *mixed* if any mineral is off the order's recipe by more than its limit,
which the next section gives. Otherwise it's *coarse* if it misses the recipe's target,
and otherwise *good*. An order ends with the second that brings its good product to its tons. Warnings
follow the tables if an order's rate runs away, the return line overflows, or it isn't filled in time.

## How far a mineral may be off
In `plan` and `change`, a mineral's share of the product may be off the recipe that's being fed by the
tolerance, which is 0.5 percentage points, or `--tolerance N`. A small ingredient has a tighter limit.
Take its percentage in that recipe or, if that's 0, the least above 0 that any recipe in the file gives
it. If that's under 5, it may be off by only a tenth of it, unrounded, or by the tolerance if that's less.
Exactly that far off is within the limit.

So a blue with 0.4% of stain has to have from 0.36% to 0.44%, and a recipe without stain may have 0.04%
at most. `change` lists each limit that's under the tolerance:

    Tolerance     ±0.5 on each mineral's percentage, ±0.04 on stain's

The rule stops at 5%, and only knows the recipes in the file. A mineral at 5% or more keeps the whole
tolerance, so one of 5 or more can let it go missing. If the only blue in the file has 5% of stain, wall
may have 0.5% and still count as good. Whether that shows in a tile is for you to judge.

## Keeping a margin
`recommend` and `plan` take `--margin N`, a percentage from 0 to 50, which is 0 unless you give it. The
recommended rate is then the highest one less N percent of it, rounded down to 0.01 t/h. With
`--margin 2`, the report for porcelain has:

    Recommended    23.02 t/h
    Margin         2% under 23.49 t/h

The rows below those describe the lowered rate, and the table at the end is still the search for the
highest. In a plan, each order without a rate gets the lowered one, and an order's own rate is left alone.

On the example's week, `--margin 2` saves all 89 t of the porcelain that's too coarse after wall, and
fills that order three hours sooner. The first wall order takes 52 minutes longer, so the week is about
two hours shorter, at 152 h 35 min 5 s, and takes 20.34 kWh for each good ton in place of 20.63.

There's no rate to recommend if the margin leaves less than 0.01 t/h, or a rate that fails the checks that
the highest one passed. A slower feed takes longer to settle, so a wide margin may need more `--hours`.

## The plant file
Copy [examples/tile-works.txt](examples/tile-works.txt), and put in your own figures. Write decimals
with a point. Every list runs from coarse to fine, and the pan is what passes all the sieves.
A comment runs from `#` to the end of its line. A line ends at LF, CR, CR LF (counted once), U+000B,
U+000C, U+0085, U+2028 or U+2029, and the line numbers in messages count these.

- `[circuit]` has the sieve sizes, the mill, the return and the target. The example explains each line.
- `[mineral NAME]` has `feed_percent`, for each sieve and the pan, and `breakage_per_minute`, each
  sieve's first-order rate (0 to 60). A sixtieth of that breaks in each second, so 0.8 breaks 55% in a
  minute, and not 80%. If you measured that a fraction p breaks in a minute, enter -ln(1 - p). For each
  sieve, `split SIZE` says what percentage of its fragments lands on each finer sieve and in the pan.
- `[recipe NAME]` has each mineral's percentage of the feed. It may also have its own `target_um`,
  `target_residue_percent` or both, which replace the circuit's for that recipe in every command.

List as many minerals as you like. A command only simulates those in the recipes that it runs.

## The model
Each second, fresh feed and returned material enter a well-mixed mill, and whatever is over its holdup
goes to the sieve. That sends back all that's coarser than the cut, and the bypass share of the rest.
Then a fixed share of each class in the mill breaks. Energy is the mill's power over its output.

The mill can only break so much in an hour. The *runaway limit* is its holdup divided by the mean time
that the feed takes to pass the cut. Under that limit, the same balance gives the level that the returned
load is heading for, and a run isn't steady until it's within 0.1% of it. [NOTES.md](NOTES.md) has the
finer rules.

## How far it's checked
**Proved,** for any number of minerals and sieves:
- **No mass is lost or made.** For each mineral, what a run holds and has made is what it began with
  plus its feed, to the microgram. A batch ends with just as much of each as it was charged with.
- **The feed is the recipe's.** Each second's is the rate, rounded down to a microgram, and a batch's is
  the holdup. It's divided by the recipe's percentages, and then by each mineral's sizes, to within two
  micrograms for each part that it's divided into.
- **Nothing gets coarser.** Grinding never adds to what would stay on any sieve, and discharging and
  returning material leave it in its size class. So no run or batch ends with more of a mineral above a
  sieve's size than it began with and was fed.
- **Leaving out unfed minerals** keeps each one that the recipes have, with its figures and percentages.
- **A list of sieves** is accepted exactly when it isn't empty and strictly falls.
- **A run's readings,** one for each minute, match the simulation: the returned load at the end of that
  minute, its peak during the minute, and the product made in it.
- **An overflow** of the return line is found if it's over its capacity after any second of a run.
- **A steady run** has kept its returned load and its product within 0.01% and a milligram of their last
  readings, in every reading of its last quarter.
- **A recommended rate,** with or without a margin, was itself simulated from empty for the whole time, and
  was steady. Its returned load ended at most 0.01% and a milligram above any reading of the last quarter,
  and never overflowed the return line. Its last minute's product met the recipe's target. Without a
  margin, any "next rate up" is 0.01 t/h higher.
- **A margin** gives the highest rate, in steps of 0.01 t/h, that's at least that percentage under the one
  found without it. It gives none only if that's less than 0.01 t/h, or fails its own run. A margin of 0
  changes nothing.
- **An order's own rate** is the one that it's fed at, whatever the margin. Any other order gets the rate
  that the plan found for its recipe. With over 100 hours, that's the lower of those from runs of that
  length and of 100 hours, if both give one. That each of these is `recommend`'s rate, with the same
  margin, is only tested.
- **A batch** is called done exactly when its residue on the target's sieve is within its recipe's target.
- **Each mineral's limit** is as given above, with the least percentage taken from all the file's recipes.
  Good or clean product has at least nine tenths of each ingredient that's under 5% of its recipe.
- **Mixed output.** From its reported end to the end of the run, every mineral's share of each second's
  product is within its limit for the new recipe. The reported end is the first whole minute for which
  that's true, and the tons are all the product until then. The new recipe starts on the circuit as the
  old one left it.
- **A plan's good product** is that of just the seconds in which every mineral was within its limit for
  the order's recipe, and the residue within that recipe's target. The other seconds count as mixed if a
  mineral was off, and otherwise as coarse. The orders run in turn from empty, each on the circuit as the
  last one left it.
- **An order** gets a "not filled" warning exactly when its good product is short of its tons, and that only
  happens once the time is up. No plan takes more than its time. An order gets an overflow warning
  exactly when the line is over its capacity after one of its seconds, with the minute of the first.
- **A plan's balance.** Each mineral's feed is that of the orders, at their rates and for their times. It
  equals the orders' good and off-spec product plus what's given as left in the circuit, to the microgram.

**Where the proofs stop:**
- They cover the calculation, after the input is read and before the report is printed, and only if it
  doesn't crash.
- They say nothing of the time after a run, and "steady" goes by one reading a minute. So a rate that
  only just meets its target can miss it in a longer run, or after another recipe.
- A recommended rate is proved to be checked against the runaway limit and the level that its load is
  heading for, and an order to be warned of exactly when it fails the check against that limit. The checks
  themselves, which work out the limit and the level in floats, are only tested.

**Only tested:**
- How much is broken, discharged and sent back in a second, and that each mineral breaks at its own
  rates. Runs, batches and plans are compared with a separate model in floats, on the example and on
  generated plants of one to four minerals and sieves, and with exact solutions.
- The runaway limit and the load's level, which are compared with worked cases and with steady runs,
  and that a steady load stays within 0.1% long after the run.
- That the search finds a rate, that no higher one is good, and that a batch stops at the first
  second that it could.
- That an order stops at the first second that fills it.
- That leaving out the minerals that aren't fed changes no figure, and that they cost next to no time.
- Which hint is given, and whether endless grinding would meet a target, which is compared with long batches.
- Reading the files and the command line, including which target each recipe gets.
- The exit code, and every figure as it's printed, including energy and a plan's totals.

**Checked at run time:** the range of each input, that a plant's lists have matching sizes, and that no
mass overflows or goes below zero.

Nothing has been compared with a real mill, and the example's figures are made up.
