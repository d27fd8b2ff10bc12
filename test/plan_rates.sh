#!/bin/sh
# Checks which rate the built program, $PROGRAM, gives an order that has none, for each length of plan.
set -eu
. "$(dirname "$0")/helpers.sh"

plant=$(dirname "$0")/../examples/tile-works.txt

# Only the time that it has to settle in limits this plant's rate, so that shows how long the runs were.
cat > sand <<END
[circuit]
sieves_um = 63
holdup_t = 10
power_kw = 100
cut_um = 63
return_seconds = 300
target_um = 63
target_residue_percent = 0
[mineral sand]
feed_percent = 100 0
breakage_per_minute = 0.1
split 63 = 100
[recipe sand]
sand = 100
END
echo 'sand = 1' > orders
for case in '4 100 54.15' '101 101 54.18'; do
  set -- $case
  expect_exit 0 "$PROGRAM" sand recommend sand --hours "$2"
  expect_text out "Recommended    $3 t/h"
  expect_exit 0 "$PROGRAM" sand plan orders --hours "$1"
  expect_text out '1 sand      54.15 '
done

# The margin is taken off the rate from runs of 100 h too.
expect_exit 0 "$PROGRAM" sand plan orders --hours 168 --margin 10
expect_text out '1 sand      48.73 '

# In a mill that's a hundred times as slow, only the longer runs give a rate.
sed 's/holdup_t = 10/holdup_t = 1000/; s/minute = 0.1/minute = 0.001/' sand > slow
expect_exit 1 "$PROGRAM" slow plan orders
expect_text out 'No rate can be recommended for sand'
expect_exit 0 "$PROGRAM" slow plan orders --hours 300
expect_text out '1 sand      52.25 '

# This plant's 26.53 t/h only just meets the target after 100 h, and misses it in a longer run.
awk '/^breakage/ { for (i = 3; i <= NF; i++) $i /= 10 } { print }' "$plant" |
  sed 's/holdup_t = 20/holdup_t = 200/; s/residue_percent = 12/residue_percent = 13.18/' > drifting
echo 'porcelain = 1' > orders
expect_exit 0 "$PROGRAM" drifting recommend porcelain
expect_text out 'Recommended    26.53 t/h'
expect_exit 0 "$PROGRAM" drifting plan orders --hours 168
expect_text out '1 porcelain      26.52 '

# Neither the target nor the return line limits these rates, and more time doesn't change the plan.
sed 's/cut_um = 125/cut_um = 63/; /^return_capacity/d' "$plant" > open
printf 'wall = 900\nporcelain = 900\nwall = 900\n' > orders
expect_exit 0 "$PROGRAM" open plan orders
expect_text out '74 h 41 min 1 s  2700.02   1333.66'
mv out first
expect_exit 0 "$PROGRAM" open plan orders --hours 168
diff first out
