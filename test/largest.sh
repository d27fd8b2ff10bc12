#!/bin/sh
# Runs the built program, $PROGRAM, at the limits of what it accepts.
set -eu
. "$(dirname "$0")/helpers.sh"

# Prints a plant with this holdup and return time, in which flint never breaks.
plant() {
  cat <<END
[circuit]
sieves_um = 9223372036854775807 1
holdup_t = $1
power_kw = 92233720368547758.07
cut_um = 1
bypass_percent = 99.99
return_seconds = $2
return_capacity_t_per_h = 92233720368547758.07
target_um = 1
target_residue_percent = 0
[mineral flint]
feed_percent = 100 0 0
breakage_per_minute = 0 0
split 9223372036854775807 = 100 0
split 1 = 100
[mineral chalk]
feed_percent = 100 0 0
breakage_per_minute = 60 60
split 9223372036854775807 = 0 100
split 1 = 100
[recipe flint]
flint = 100
[recipe chalk]
chalk = 100
END
}

plant 1000 1 > huge
plant 0.01 9223372036854775807 > slow

# A million tons pile up in each run, and all of them are accounted for.
expect_report 0 'flint    1000000.000    1000.000    999000.000       0.000' huge run flint --rate 1000 --hours 1000
# Each second's feed is rounded down, so the 999,000 t that come back each second are 2.8 g short.
expect_report 0 'Returned load  3596399999.99 t/h' huge run flint --rate 1000 --hours 1000
expect_report 1 'After         runs away' huge change flint flint --rate 1000 --hours 1000
expect_report 1 'After         runs away' slow change chalk flint --rate 1000 --hours 1000
expect_report 0 'load still growing' slow run chalk --rate 0.01 --hours 1000
expect_report 1 'target not reached in 1000 h' huge batch flint --hours 1000
expect_report 1 'never breaks' huge recommend flint --hours 1000
expect_report 0 'Recommended' huge recommend chalk --hours 1000
expect_report 0 'Margin         50% under' huge recommend chalk --hours 1000 --margin 50

# A longer run is suggested for as long as there is one. The other hints don't depend on the time.
for command in 'recommend chalk' 'change chalk chalk --rate 0.01'; do
  expect_report 1 'a longer run (--hours) may settle' slow $command --hours 999
  expect_report 1 'load still growing' slow $command --hours 1000
  if grep Hint out; then
    echo "$command: expected no hint at 1000 h"
    exit 1
  fi
done
expect_report 1 'recommend finds a rate that settles' slow change chalk chalk --rate 1000 --hours 1000
expect_report 1 'no rate settles' slow change flint chalk --rate 0.01 --hours 1000

# The largest order, at the highest rate for the longest time, and then a great many small ones.
echo 'flint = 1000000 at 1000' > orders
expect_report 1 'flint    1000000.000    0.000        0.000    1000000.000' huge plan orders --hours 1000
plant 1000 1 | sed 's/bypass_percent = 99.99/bypass_percent = 0/' > open
echo 'chalk = 1000000 at 1000' > orders
expect_report 1 '1000 h  999000.00' open plan orders --hours 1000
yes 'chalk = 0.01' | head -n 100000 > orders
expect_report 0 '100000 chalk' open plan orders
expect_report 0 '100000 chalk     500.00' open plan orders --hours 1000 --margin 50
