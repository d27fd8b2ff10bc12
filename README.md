# grind

`grind` is a command for the technician of a tile works that grinds several minerals together, such as
clay, feldspar and sand. You describe your mill, your minerals and your recipes in a text file. It then
predicts how fast you can feed the mill, how fine the product will be, the time and energy that grinding
takes, how long a change of recipe leaves mixed output, and the hours and waste of a week's orders.

## The circuit, and the words for it
Fresh feed enters a mill, which holds a fixed mass of material, called its *holdup*. Anything more
spills onto a sieve, whose size is the *cut*. What passes the sieve is the product. What's too coarse
goes back to the mill along the *return line*, and so does a share of the fine material, called the
*bypass*. The material that's on its way back is the *returned load*.

The mill can only break so much in an hour, so a faster feed raises the returned load. The *runaway limit*
is the feed rate from which that load grows without end. Below the limit, the load and the product
settle in time, and the run is then *steady*.

The *residue* is the percentage of the product that would stay on a test sieve. The product meets its
*target* if the residue on a sieve that you choose is no more than you allow.

## Finding a feed rate
From this folder, build the program, and ask how fast the example's mill can grind porcelain:

    stet release -o out/grind
    out/grind examples/tile-works.txt recommend porcelain

After a few seconds, it prints this, followed by a table of the rates that it tried:

    Feed rate for porcelain, from runs of 100 h

    Recommended    23.49 t/h
    Next rate up   23.50 t/h: product too coarse
    At the end     steady
    Runaway limit  79.49 t/h
    Returned load  11.61 t/h, 49% of the feed
    Product        23.49 t/h
    Residue        12.00%, which meets the target
    Target         at most 12% over 63 µm
    Grinding time  51.1 min
    Energy         25.54 kWh/t

The recommended rate is the highest one it finds that ends steady, meets the target and never overflows
the return line. Here the target is what holds it back, far below the runaway limit. The grinding time is
how long the material spends in the mill, on average.

To stay under the highest rate, add `--margin N`, where N is a percentage from 0 to 50. That takes N
percent off the rate, and rounds down to 0.01 t/h, so `--margin 2` gives 23.02 t/h here. The summary
then describes the lowered rate, and the table is still the search for the highest. There's no rate to
recommend if the margin leaves less than 0.01 t/h, or if the lowered rate fails the same checks in a run
of its own. A slower feed takes longer to settle, so a wide margin may need longer runs.

## Describing your own plant
Copy [examples/tile-works.txt](examples/tile-works.txt), and put in your own figures. The file has three
kinds of section.

- `[circuit]` gives the sieve sizes, the mill, the return line and the target. The example explains each
  line. The sieves divide the material into size classes, and the *pan* is the class that passes them all.
- `[mineral NAME]` says how a mineral arrives and how it breaks. `feed_percent` has its percentage on each
  sieve and in the pan. `breakage_per_minute` has a rate from 0 to 60 for each sieve. For each sieve,
  `split SIZE` says what percentage of its fragments lands on each finer sieve and in the pan.
- `[recipe NAME]` gives each mineral's percentage of the feed. It may also have its own `target_um`,
  `target_residue_percent` or both, which replace the circuit's for that recipe in every command.

Breakage rates are first-order. A sixtieth of the rate breaks in each second, so a rate of 0.8 breaks
55% in a minute, and not 80%. If you measured that a fraction p breaks in a minute, enter -ln(1 - p).

Every list runs from coarse to fine, and decimals are written with a point. A comment runs from `#` to the
end of its line. You can list as many minerals as you like, since a command only simulates those in the
recipes that it runs.

## The other commands
    out/grind examples/tile-works.txt batch porcelain
    out/grind examples/tile-works.txt run porcelain --rate 20
    out/grind examples/tile-works.txt change wall porcelain --rate 20
    out/grind examples/tile-works.txt plan examples/week.txt --hours 168

- `batch` fills the mill once, and grinds with it closed. It gives the time and the energy that it takes
  to reach the target, and shows how far each mineral lags.
- `run` feeds the circuit at one rate, in tons an hour. It gives the returned load, the fineness, the
  energy, each mineral's time in the mill, and where all the feed ended up.
- `change` switches from one recipe to another, and gives the time and the tons of mixed output. If the
  feed rate changes too, give the second one as `--new-rate`.
- `plan` runs a file of orders back to back, and gives the time, the good product and the waste of each.

Every command simulates up to 100 hours, unless you give `--hours N`, which can be up to 1,000. The exit
code is 1 if there's no such time or rate as you asked for, or if a plan has a warning. It's 2 for a
mistake in the input, and 3 if output was lost.

### When output is mixed
In `change` and `plan`, the product is *mixed* while any mineral's share of it is further from the recipe
that's being fed than that mineral's limit. The limit is usually the *tolerance*, which is 0.5 percentage
points unless you give `--tolerance N`. Exactly that far off is still within the limit.

A small ingredient has a tighter limit. Take its percentage in the recipe or, if that's 0, the least
above 0 that any recipe in the file gives it. If that's under 5, the limit is a tenth of it, unrounded,
or the tolerance if that's less. So a blue with 0.4% of stain has to have from 0.36% to 0.44%, and a
recipe without stain may have 0.04% at most. `change` lists each limit that's under the tolerance.

### Planning orders
An orders file has one order on each line, as `RECIPE = TONS` or `RECIPE = TONS at RATE`. Comments and
numbers are as in the plant file. These are the orders in [examples/week.txt](examples/week.txt):

    wall = 1800
    porcelain = 900
    wall = 1200 at 40
    porcelain = 600 at 22  # a little slower, so that none of it is too coarse

In a plan, `--hours` is the time available for all the orders. With 168 hours, the plan is:

    Order        Feed, t/h              Time  Good, t  Mixed, t  Coarse, t  kWh/good t
    1 wall           42.62  45 h 35 min 38 s  1800.01    120.70       0.00       15.20
    2 porcelain      23.49  45 h 36 min 46 s   900.01     83.92      89.06       30.41
    3 wall           40.00  32 h 39 min 44 s  1200.01    105.30       0.00       16.33
    4 porcelain      22.00  30 h 49 min 54 s   600.01     79.60       0.00       30.83
    total                -  154 h 42 min 2 s  4500.03    389.52      89.06       20.63

    Mineral     Fed, t   Good, t  Off spec, t  In circuit, t
    clay      2812.202  2550.285      255.880          6.036
    feldspar  1437.323  1275.004      152.296         10.023
    sand       749.916   674.737       70.404          4.775

The circuit starts empty, and each order takes it over as the last one left it. Each second's product
that isn't mixed is *coarse* if it misses the recipe's target, and otherwise it's *good*. An order ends
with the second that brings its good product to its tons. Warnings follow the tables if an order's rate
runs away, if the return line overflows, or if an order isn't filled in time.

An order without a rate gets the one that `recommend` gives, from runs of 100 hours, or of `--hours` if
that's more. Longer runs can lower the rate, but it's never higher than the one from runs of 100 hours, if
they give one. If there's no rate for an order, the plan isn't run.

`plan` takes `--margin` too, which lowers the recommended rates, and leaves an order's own rate alone.
On this week, `--margin 2` saves all 89 t of the porcelain that's too coarse after wall. The week is
then about two hours shorter, at 152 h 35 min 5 s, and takes 20.34 kWh for each good ton in place of
20.63.

## How the figures are worked out
The program steps through time a second at a time, and keeps the mass of every mineral in every size
class. In each second, fresh feed and returned material enter a well-mixed mill, the excess goes to the
sieve, and then a fixed share of each class in the mill breaks. The energy is the mill's power divided
by its output.

The runaway limit is the holdup divided by the mean time that the feed takes to pass the cut. Under that
limit, the same balance gives the level that the returned load is heading for, and a run isn't steady
until it's within 0.1% of that. [NOTES.md](NOTES.md) has the finer rules.

## Limits that you should know
- Nothing has been compared with a real mill, and the example's figures are made up. The mill's power and
  its breakage rates are taken to be the same at any load.
- A rate that only just meets its target can miss it later, in a longer run or after another recipe. A
  margin leaves room for that.
- A trace mineral's grinding time can be too low, even in a run of 100 hours. "Steady" is judged on the
  whole blend, so a mineral that's about 0.01% of the recipe may still be building up in the mill.
- `recommend` can find nothing if its runs are so short that none of the rates that it tries settles.
- `plan` doesn't say why there's no rate for a recipe. `recommend` does, if you give it the same margin,
  and the same `--hours` if that's over 100.
- `plan` doesn't warn of an order's own rate that's just under the runaway limit, though such a rate can
  waste a great deal. `run` shows whether it settles.
- `change` doesn't count product that's too coarse after the mixed output ends, and `plan` does. In the
  week above, that's the 89 t of porcelain.
- Recommended rates can overflow the return line at a change of recipe. `plan` warns of that, and a margin
  can cure it.
- The tighter limit on small ingredients stops at 5%, and only knows the recipes in the file. A mineral
  at 5% or more keeps the whole tolerance, so a tolerance of 5 or more can let it go missing. If the
  only blue in the file has 5% of stain, wall may have 0.5% and still count as good. Whether that shows
  in a tile is for you to judge.

## What is proved, and what is only tested
### Proved
The compiler proves these for every input, with any number of minerals and sieves.
- **No mass is lost or made.** For each mineral, what a run holds and has made is what it began with
  plus its feed, to the microgram. A batch ends with just as much of each as it was charged with.
- **The feed is the recipe's.** Each second's is the rate, rounded down to a microgram, and a batch's is
  the holdup. It's divided by the recipe's percentages, and then by each mineral's sizes, to within two
  micrograms for each part that it's divided into.
- **Nothing gets coarser.** Grinding never adds to what would stay on any sieve, and discharging and
  returning material leave it in its size class. So no run or batch ends with more of a mineral above a
  sieve's size than it began with and was fed.
- **Leaving out unfed minerals** keeps each one that the recipes have, with its figures and percentages.
- **A list of sieves** is accepted exactly when it isn't empty and strictly falls.
- **A run's readings,** one for each minute, match the simulation: the returned load at the end of that
  minute, its peak during the minute, and the product made in it.
- **An overflow** of the return line is found if it's over its capacity after any second of a run.
- **A steady run** has kept its returned load and its product within 0.01% and a milligram of their last
  readings, in every reading of its last quarter.
- **A recommended rate,** with or without a margin, was itself simulated from empty for the whole time,
  and was steady. Its returned load ended at most 0.01% and a milligram above any reading of the last
  quarter, and never overflowed the return line. Its last minute's product met the recipe's target.
  Without a margin, any "next rate up" is 0.01 t/h higher.
- **A margin** gives the highest rate, in steps of 0.01 t/h, that's at least that percentage under the one
  found without it. It gives none only if that's less than 0.01 t/h, or fails its own run. A margin of 0
  changes nothing.
- **An order's own rate** is the one that it's fed at, whatever the margin. Any other order gets the rate
  that the plan found for its recipe. With over 100 hours, that's the lower of those from runs of that
  length and of 100 hours, if both give one. That each of these is `recommend`'s rate, with the same
  margin, is only tested.
- **A batch** is called done exactly when its residue on the target's sieve is within its recipe's target.
- **Each mineral's limit** is as given above, with the least percentage taken from all the file's recipes.
  Product that isn't mixed has at least nine tenths of each ingredient that's under 5% of its recipe.
- **Mixed output is over when it's said to be.** From its reported end to the end of the run, every
  mineral's share of each second's product is within its limit for the new recipe. The reported end is
  the first whole minute for which that's true, and the tons are all the product until then. The new
  recipe starts on the circuit as the old one left it.
- **A plan's good product** is that of just the seconds in which every mineral was within its limit for
  the order's recipe, and the residue within that recipe's target. The other seconds count as mixed if a
  mineral was off, and otherwise as coarse. The orders run in turn from empty, each on the circuit as the
  last one left it.
- **An order** gets a "not filled" warning exactly when its good product is short of its tons, and that
  only happens once the time is up. No plan takes more than its time. An order gets an overflow warning
  exactly when the line is over its capacity after one of its seconds, with the minute of the first.
- **A plan's masses add up.** Each mineral's feed is that of the orders, at their rates and for their
  times. It equals the orders' good and off-spec product plus what's given as left in the circuit, to
  the microgram.

### Where the proofs stop
- They cover the calculation, after the input is read and before the report is printed, and only if it
  doesn't crash.
- They say nothing of the time after a run, and "steady" goes by one reading a minute.
- A recommended rate is proved to be checked against the runaway limit and the level that its load is
  heading for, and an order to be warned of exactly when it fails the check against that limit. The checks
  themselves, which work out the limit and the level in floats, are only tested.

### Only tested
Tests try each of these on examples, and some on generated plants too.
- The amounts that are broken, discharged and sent back in a second are right, and each mineral breaks
  at its own rates. Runs, batches and plans are compared with exact solutions, and with a separate model
  in floats, on the example and on generated plants of one to four minerals and sieves.
- The runaway limit and the load's level agree with worked cases and with steady runs, and a steady load
  stays within 0.1% long after the run.
- The search finds a rate, and no higher one is good.
- A batch stops at the first second that it could, and an order at the first second that fills it.
- Leaving out the minerals that aren't fed changes no figure, and they cost next to no time.
- The right hint is given. Whether endless grinding would meet a target is compared with long batches.
- The files and the command line are read correctly, including which target each recipe gets.
- The exit code is right, and so is every figure as it's printed, including energy and a plan's totals.

As it runs, the program also checks the range of each input, that a plant's lists have matching sizes, and
that no mass overflows or goes below zero.
