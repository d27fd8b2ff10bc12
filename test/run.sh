#!/bin/sh
# Tests the output and exit codes of the built program, $PROGRAM. It runs in an empty folder.
set -eu

# Runs a command, saves what it prints in the files out and err, and checks its exit code.
expect_exit() {
  expected_code=$1
  shift
  code=0
  "$@" > out 2> err || code=$?
  if [ "$code" != "$expected_code" ]; then
    echo "$*: expected exit code $expected_code, but got $code: $(cat err)"
    exit 1
  fi
}

expect_text() {
  grep -qF -- "$2" "$1" || { echo "expected '$2' in $1, but got: $(cat "$1")"; exit 1; }
}

plant=$(dirname "$0")/../examples/tile-works.txt

expect_exit 0 "$PROGRAM" "$plant" batch porcelain
expect_text out 'Grinding time  59 min 14 s'

# The steady-state balance gives a residue of 11.9996% at 23.49 t/h, and 12.0035% at 23.50.
expect_exit 0 "$PROGRAM" "$plant" recommend porcelain
expect_text out 'Recommended    23.49 t/h'
expect_text out 'Next rate up   23.50 t/h: product too coarse'

expect_exit 0 "$PROGRAM" "$plant" recommend porcelain --margin 2
expect_text out 'Recommended    23.02 t/h'
expect_text out 'Margin         2% under 23.49 t/h'

# In 12 hours, the highest rate settles, and half of it doesn't.
expect_exit 1 "$PROGRAM" "$plant" recommend porcelain --margin 50 --hours 12
expect_text out 'Margin         50% under 23.49 t/h is 11.74 t/h: not yet settled'

# In 24 hours, 7.79 t/h doesn't settle, and 8.66 misses this target. Some rates between them are good.
sed 's/residue_percent = 12/residue_percent = 5.2/' "$plant" > finer
expect_exit 0 "$PROGRAM" finer recommend porcelain --hours 24
expect_text out 'Recommended    8.62 t/h'

# Each mineral is back on the recipe at a time of its own, and the last of them ends the mixed output.
expect_exit 0 "$PROGRAM" "$plant" change wall porcelain --rate 20
expect_text out 'Mixed output  3 h 20 min, 66.46 t'
expect_text out 'off it for        3 h 18 min  3 h 20 min  1 h 14 min'

# Only the time that it has to settle in limits this plant's rate, so that shows how long the runs were.
cat > sand <<END
[circuit]
sieves_um = 63
holdup_t = 10
power_kw = 100
cut_um = 63
return_seconds = 300
target_um = 63
target_residue_percent = 0
[mineral sand]
feed_percent = 100 0
breakage_per_minute = 0.1
split 63 = 100
[recipe sand]
sand = 100
END
echo 'sand = 1' > orders
for case in '4 100 54.15' '101 101 54.18'; do
  set -- $case
  expect_exit 0 "$PROGRAM" sand recommend sand --hours "$2"
  expect_text out "Recommended    $3 t/h"
  expect_exit 0 "$PROGRAM" sand plan orders --hours "$1"
  expect_text out '1 sand      54.15 '
done

# The margin is taken off the rate from runs of 100 h too.
expect_exit 0 "$PROGRAM" sand plan orders --hours 168 --margin 10
expect_text out '1 sand      48.73 '

# In a mill that's a hundred times as slow, only the longer runs give a rate.
sed 's/holdup_t = 10/holdup_t = 1000/; s/minute = 0.1/minute = 0.001/' sand > slow
expect_exit 1 "$PROGRAM" slow plan orders
expect_text out 'No rate can be recommended for sand'
expect_exit 0 "$PROGRAM" slow plan orders --hours 300
expect_text out '1 sand      52.25 '

# This plant's 26.53 t/h only just meets the target after 100 h, and misses it in a longer run.
awk '/^breakage/ { for (i = 3; i <= NF; i++) $i /= 10 } { print }' "$plant" |
  sed 's/holdup_t = 20/holdup_t = 200/; s/residue_percent = 12/residue_percent = 13.18/' > drifting
echo 'porcelain = 1' > orders
expect_exit 0 "$PROGRAM" drifting recommend porcelain
expect_text out 'Recommended    26.53 t/h'
expect_exit 0 "$PROGRAM" drifting plan orders --hours 168
expect_text out '1 porcelain      26.52 '

# Neither the target nor the return line limits these rates, and more time doesn't change the plan.
sed 's/cut_um = 125/cut_um = 63/; /^return_capacity/d' "$plant" > open
printf 'wall = 900\nporcelain = 900\nwall = 900\n' > orders
expect_exit 0 "$PROGRAM" open plan orders
expect_text out '74 h 41 min 1 s  2700.02   1333.66'
mv out first
expect_exit 0 "$PROGRAM" open plan orders --hours 168
diff first out

expect_exit 2 "$PROGRAM" missing batch porcelain
expect_text err 'no such file or folder'

if [ -w /dev/full ]; then
  expect_exit 3 sh -c '"$0" "$1" batch porcelain > /dev/full' "$PROGRAM" "$plant"
  expect_text err 'output was lost'
fi

expect_exit 0 "$PROGRAM" --help
expect_text out usage
