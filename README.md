# grind

Steps clay, feldspar, sand or any other minerals through their size classes, in a mill with a
returning sieve. It predicts grinding time, product fineness, energy per ton, the feed rate at which
the returned load runs away, and how long a recipe change leaves mixed output.

## Running it
Build it with `stet release -o out/grind`. Then:

    out/grind examples/tile-works.txt batch porcelain
    out/grind examples/tile-works.txt run porcelain --rate 20
    out/grind examples/tile-works.txt recommend porcelain
    out/grind examples/tile-works.txt change wall porcelain --rate 20

| Command | What it tells you |
|-|-|
| `batch` | The time and energy to grind one closed charge to the target, and how far each mineral lags |
| `run` | What a feed rate in t/h leads to: returned load, fineness, energy, time in the mill, mass balance |
| `recommend` | The highest rate it finds that settles, meets the target and doesn't overflow the return line |
| `change` | The time and the tons of mixed output after a switch. It also takes `--new-rate` and `--tolerance` |

Each simulates up to 100 hours, or `--hours N` up to 1,000. `recommend` begins like this:

    Feed rate for porcelain, from runs of 100 h

    Recommended    23.49 t/h
    Next rate up   23.50 t/h: product too coarse
    At the end     steady
    Runaway limit  79.49 t/h
    Returned load  11.61 t/h, 49% of the feed

The exit code is 1 if there's no such time or rate, 2 for a mistake in the input, and 3 if output
was lost.

## The plant file
Copy [examples/tile-works.txt](examples/tile-works.txt), and put in your own figures. Write decimals
with a point. Every list runs from coarse to fine, and the pan is what passes all the sieves.

- `[circuit]` has the sieve sizes, the mill, the return and the target. The example explains each line.
- `[mineral NAME]` has `feed_percent`, for each sieve and the pan, and `breakage_per_minute`, the
  fraction of what's on each sieve that breaks in a minute (0 to 60). For each sieve, `split SIZE`
  says what percentage of its fragments lands on each finer sieve and in the pan.
- `[recipe NAME]` has each mineral's percentage of the feed.

## The model
Each second, fresh feed and returned material enter a well-mixed mill, and whatever is over its holdup
goes to the sieve. That sends back all that's coarser than the cut, and the bypass share of the rest.
Then a fixed share of each class in the mill breaks. Energy is the mill's power over its output.

The mill can only break so much in an hour. The *runaway limit* is its holdup divided by the mean time
that the feed takes to pass the cut. [NOTES.md](NOTES.md) has the finer rules.

## How far it's checked
**Proved:**
- Grinding never adds to what would stay on any sieve. Discharging and returning material leave it
  in its size class.
- Each mineral's mass in the mill, the return line and the product adds up to what was fed, to the
  microgram.
- A list of sieves is accepted exactly when it isn't empty and strictly falls.
- A recommended rate was itself simulated, and its returned load had stopped growing: it ended at most
  0.01% and a milligram above every reading in the last quarter of the run. The rate is also under the
  computed runaway limit, and its last minute's product passes the check against the target.
- A batch is called done exactly when it passes that check.
- From the reported end of mixed output to the end of the run, every minute passes the check against
  the new recipe, and the minute before didn't.

**Only tested:**
- How much is fed, broken and sent back, and the readings that are taken of it. These are compared with
  a separate model in floats, and with exact solutions.
- The runaway limit, the residue that's compared with the target, and the check against a recipe.
- That the search finds a rate, that the next one up is refused, and that the return line can carry it.
- Reading the file, and every figure as it's printed, including energy.

**Checked at run time:** the range of each input, and that no mass overflows or goes below zero.

Nothing has been compared with a real mill, and the example's figures are made up.
