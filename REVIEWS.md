# Reviews

## 2027-01-07, at 514e24f
Two bugs, and neither is in the arithmetic. "The example" is examples/tile-works.txt.

**What I tried**
- `recommend` on 400 random plants, against a steady state that I solved separately. 306 got a rate. None
  was too high, the loads and residues agreed, and each margin gave the right rate or none (see question 3).
  Where the rate was under the best in theory, or there was none, a scan with `run` found no better one.
- The named gap of a run so short that no step settles: the example at 4 to 11 h, and random plants at 1 to
  48 h. A scan found no good rate that the search had missed.
- Odd spellings and limits of `--rate`, `--hours`, `--margin` and orders. The example cut short at every byte.
  Files given twice, swapped, linked, piped, in other encodings and with other line endings. A full disk.

### Bugs
**1. A comment that ends in a lone carriage return hides the orders after it.** Such files are rare (old Mac
line endings), but the plan comes out wrong with no warning.

    printf 'wall = 100 at 30  # Monday\rporcelain = 50 at 20\r' > orders
    grind examples/tile-works.txt plan orders

- Right answer: both orders, in 12 h 40 min 13 s, as with `\n`. Or exit 2, as it does for this file without
  the comment. An editor that reads these endings shows two orders.
- It did: planned only wall, gave a total of 6 h 44 min 34 s, and exited 0. U+2028 after a comment does the same.

**2. Minerals that no recipe uses turn a plan of seconds into minutes.** A works may well list all its raw
materials in one file. This one has 12 sieves, and six recipes that use only the first three minerals:

    plant() { awk -v minerals=$1 'BEGIN {
      n = split("4000 2000 1000 710 500 355 250 180 125 90 63 45", um)
      printf "[circuit]\nsieves_um ="; for (i = 1; i <= n; i++) printf " %s", um[i]
      print "\nholdup_t = 20\npower_kw = 600\ncut_um = 125\nreturn_seconds = 300"
      print "target_um = 63\ntarget_residue_percent = 8"
      for (m = 1; m <= minerals; m++) {
        print "[mineral m" m "]\nfeed_percent = 8 8 8 8 8 8 8 8 8 8 8 8 4"
        printf "breakage_per_minute ="; for (i = 1; i <= n; i++) printf " %.2f", 0.05 + m / 20
        for (i = 1; i <= n; i++) {
          printf "\nsplit %s =", um[i]; for (j = i; j < n; j++) printf " 8"; printf " %d", 100 - 8 * (n - i)
        }
        print ""
      }
      for (r = 1; r <= 6; r++) print "[recipe r" r "]\nm1 = " 25 + 5 * r "\nm2 = " 55 - 5 * r "\nm3 = 20"
    }'; }
    plant 3 > few; plant 20 > many
    for r in 1 2 3 4 5 6; do echo "r$r = 300"; done > orders
    grind few plan orders --hours 168
    grind many plan orders --hours 168

- Right answer: the same plan in about the same time, since none of the other 17 minerals is ever fed.
- It did: took 39 s for `few`, and 3 min 59 s for `many` (built by `stet build`), with the same table of orders.

### For the owner to decide
These follow README.md and NOTES.md, but could hurt a user. "The slow plant" is the example with
`holdup_t = 200` and every breakage rate divided by ten.

1. **Should a small ingredient have a tighter tolerance?** One under 0.5% of the recipe can be missing altogether
   from "good" product. Add `stain`, a copy of sand, and a recipe `blue`, which is wall with 0.4% stain in place
   of clay. The orders `wall = 500 at 30` and `blue = 5 at 30` give 5.01 t of good blue with 0.000 t of stain
   in it, and no warning. `change blue wall --rate 20` gives 0 min of mixed output. `--tolerance 0.05` cures
   the plan, but nothing suggests it.
2. **Should a recommended rate have to meet the target after the run too?** On the slow plant with
   `target_residue_percent = 13.18`, porcelain gets 26.53 t/h, which misses the target in a run of 1,000 h. After
   `wall = 500 at 30`, the order `porcelain = 300` makes no good product at all, and is "not filled". At 26.52 it's
   filled in 48 h 33 min. It's rare, as I had to search for that target, and any margin cures it.
3. **Should `plan` say why a margin left no rate?** This adds to the open question in NOTES.md, which can
   come up at the default 100 h. On the slow plant, `porcelain = 300` with `--margin 20` gives only "No rate can
   be recommended for porcelain". `--hours 168` cures it, but in a plan that's also the time available.
   And where a margin leaves under 0.01 t/h, `recommend` says "none of the rates tried" above a table with a
   rate that's "steady, and on target", and doesn't mention the margin.
4. **Should a trace mineral's grinding time be held back until it has settled?** README.md warns of short runs,
   but the default can be too short as well. With a mineral that's 0.01% of the recipe, of which 0.04% is coarse
   and breaks at 0.000083 a minute (1 t mill, 50% bypass, 1 s return, 50 t/h, the rest all fines), runs of 1, 100
   and 1,000 h are all "steady", and give it 1.2, 3.1 and 6.0 min.
