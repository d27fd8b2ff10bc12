# Reviews

## 2027-01-07, at 514e24f
Two bugs, and neither is in the arithmetic. "The example" is examples/tile-works.txt.

**What I tried**
- `recommend` on 400 random plants, against a steady state that I solved separately. 306 got a rate. None
  was too high, the loads and residues agreed, and each margin gave the right rate or none (see question 3).
  Where the rate was under the best in theory, or there was none, a scan with `run` found no better one.
- The named gap of a run so short that no step settles: the example at 4 to 11 h, and random plants at 1 to
  48 h. A scan found no good rate that the search had missed.
- Odd spellings and limits of `--rate`, `--hours`, `--margin` and orders. The example cut short at every byte.
  Files given twice, swapped, linked, piped, in other encodings and with other line endings. A full disk.

### Bugs
**1. A comment that ends in a lone carriage return hides the orders after it.** Such files are rare (old Mac
line endings), but the plan comes out wrong with no warning.

    printf 'wall = 100 at 30  # Monday\rporcelain = 50 at 20\r' > orders
    grind examples/tile-works.txt plan orders

- Right answer: both orders, in 12 h 40 min 13 s, as with `\n`. Or exit 2, as it does for this file without
  the comment. An editor that reads these endings shows two orders.
- It did: planned only wall, gave a total of 6 h 44 min 34 s, and exited 0. U+2028 after a comment does the same.

**2. Minerals that no recipe uses turn a plan of seconds into minutes.** A works may well list all its raw
materials in one file. This one has 12 sieves, and six recipes that use only the first three minerals:

    plant() { awk -v minerals=$1 'BEGIN {
      n = split("4000 2000 1000 710 500 355 250 180 125 90 63 45", um)
      printf "[circuit]\nsieves_um ="; for (i = 1; i <= n; i++) printf " %s", um[i]
      print "\nholdup_t = 20\npower_kw = 600\ncut_um = 125\nreturn_seconds = 300"
      print "target_um = 63\ntarget_residue_percent = 8"
      for (m = 1; m <= minerals; m++) {
        print "[mineral m" m "]\nfeed_percent = 8 8 8 8 8 8 8 8 8 8 8 8 4"
        printf "breakage_per_minute ="; for (i = 1; i <= n; i++) printf " %.2f", 0.05 + m / 20
        for (i = 1; i <= n; i++) {
          printf "\nsplit %s =", um[i]; for (j = i; j < n; j++) printf " 8"; printf " %d", 100 - 8 * (n - i)
        }
        print ""
      }
      for (r = 1; r <= 6; r++) print "[recipe r" r "]\nm1 = " 25 + 5 * r "\nm2 = " 55 - 5 * r "\nm3 = 20"
    }'; }
    plant 3 > few; plant 20 > many
    for r in 1 2 3 4 5 6; do echo "r$r = 300"; done > orders
    grind few plan orders --hours 168
    grind many plan orders --hours 168

- Right answer: the same plan in about the same time, since none of the other 17 minerals is ever fed.
- It did: took 39 s for `few`, and 3 min 59 s for `many` (built by `stet build`), with the same table of orders.

### For the owner to decide
These follow README.md and NOTES.md, but could hurt a user. "The slow plant" is the example with
`holdup_t = 200` and every breakage rate divided by ten.

1. **Should a small ingredient have a tighter tolerance?** One under 0.5% of the recipe can be missing altogether
   from "good" product. Add `stain`, a copy of sand, and a recipe `blue`, which is wall with 0.4% stain in place
   of clay. The orders `wall = 500 at 30` and `blue = 5 at 30` give 5.01 t of good blue with 0.000 t of stain
   in it, and no warning. `change blue wall --rate 20` gives 0 min of mixed output. `--tolerance 0.05` cures
   the plan, but nothing suggests it.
2. **Should a recommended rate have to meet the target after the run too?** On the slow plant with
   `target_residue_percent = 13.18`, porcelain gets 26.53 t/h, which misses the target in a run of 1,000 h. After
   `wall = 500 at 30`, the order `porcelain = 300` makes no good product at all, and is "not filled". At 26.52 it's
   filled in 48 h 33 min. It's rare, as I had to search for that target, and any margin cures it.
3. **Should `plan` say why a margin left no rate?** This adds to the open question in NOTES.md, which can
   come up at the default 100 h. On the slow plant, `porcelain = 300` with `--margin 20` gives only "No rate can
   be recommended for porcelain". `--hours 168` cures it, but in a plan that's also the time available.
   And where a margin leaves under 0.01 t/h, `recommend` says "none of the rates tried" above a table with a
   rate that's "steady, and on target", and doesn't mention the margin.
4. **Should a trace mineral's grinding time be held back until it has settled?** README.md warns of short runs,
   but the default can be too short as well. With a mineral that's 0.01% of the recipe, of which 0.04% is coarse
   and breaks at 0.000083 a minute (1 t mill, 50% bypass, 1 s return, 50 t/h, the rest all fines), runs of 1, 100
   and 1,000 h are all "steady", and give it 1.2, 3.1 and 6.0 min.

## 2027-01-07, a second review, at 1293e0b
One small new bug, and no wrong figure. The code hasn't changed, so all that's above still stands.

**What I tried**
- The printed figures of `batch`, `run`, `change` and `plan` on 500 random plants, against a model of my own in
  floats. They had up to 6 minerals and 8 sieves, recipes with their own targets, and shuffled lines. 483 agreed
  throughout. The rest differed by rounding or a tie: a few seconds of an order, or once a residue's last digit.
- All five commands on 600 plants with values at their limits. None panicked or printed a NaN.
- Odd numbers in the plant file, recipes with names like `help`, `a=b` or `gres porcelánico`, options repeated
  or on the wrong command, orders pasted into the plant file, and two recipes exactly the tolerance apart.
- Large input. 100,000 orders, or 2,000 recipes, at their own rates, take under a second. In a release build,
  `recommend` with 32 sieves takes 21 s, or 3.5 min with `--hours 1000`.

### Bugs
**3. `recommend` suggests a longer run for a target that no rate can meet, even at the longest run.** Here the
sand on the 63 µm sieve never breaks, so wall's residue can't go under 7.25%, and the target is 5%:

    sed 's/0.03  0.02/0.03  0/; s/residue_percent = 12/residue_percent = 5/' examples/tile-works.txt > plant
    grind plant recommend wall
    grind plant recommend wall --hours 1000

- Right answer: no rate, and no such hint. NOTES.md gives the hint for a run "so short that no step settles",
  but at 100 h, 32 steps settle and are too coarse. No length of run can help.
- It did: rightly found no rate, but said "a longer run (--hours) may settle". Following that took 40 s in a
  release build, and gave the same hint at 1,000 h, though `--hours 1001` is refused.

### For the owner to decide
These follow README.md and NOTES.md too. "The three orders" are `wall = 900`, `porcelain = 900` and `wall = 900`.

5. **Should more time available make a plan worse?** If neither the target nor the return line limits the rate,
   a larger `--hours` moves it closer to the runaway limit, where the output stays mixed for longer. On the example
   with `cut_um = 63` and no `return_capacity_t_per_h`, the three orders take 74 h 41 min and waste 1,334 t. With
   `--hours 1000` they take 115 h 12 min and waste 4,468 t, for the same 2,700 t. Wall's rate then heads for a
   returned load of 20 times the feed, which the plan doesn't show. It exits 0, and `--margin 2` still wastes 3,261 t.
6. **Should `plan` warn of an order's own rate that's just under the runaway limit?** On the example with
   `target_residue_percent = 40` and no return capacity, `porcelain = 900 at 79` with `--hours 168` wastes 7,785 t
   and leaves 232 t in the return line of a 20 t mill. It gives no warning and exits 0, though `run` says "load
   still growing" of that rate.
7. **Should `change` mention product that's too coarse after the mixed output ends?** On the example,
   `change wall porcelain --rate 42.62 --new-rate 23.49` gives 84 t of mixed output, and says that Before and After
   both meet the target. Only `plan` shows the further 89 t that's too coarse, so someone who goes by `change`
   would send it on as good.
8. **Should a plan's recommended rates leave room in the return line for a change of recipe?** On the example
   with `target_residue_percent = 40`, the three orders overflow it twice, at rates that the program chose. It does
   warn, and exits 1. `--margin 2` leaves one overflow, and `--margin 5` none.
