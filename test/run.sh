#!/bin/sh
# Tests the output and exit codes of the built program, $PROGRAM. It runs in an empty folder.
set -eu
. "$(dirname "$0")/helpers.sh"

top=$(dirname "$0")/..
plant=$top/examples/tile-works.txt

expect_exit 0 "$PROGRAM" "$plant" batch porcelain
expect_text out 'Grinding time  59 min 14 s'

# The steady-state balance gives a residue of 11.9996% at 23.49 t/h, and 12.0035% at 23.50.
expect_exit 0 "$PROGRAM" "$plant" recommend porcelain
expect_text out 'Recommended    23.49 t/h'
expect_text out 'Next rate up   23.50 t/h: product too coarse'

# README.md shows that report, as far as its table.
sed '/^Energy/q' out > summary
sed -n '/^    Feed rate for /,/^    Energy  /s/^\(    \)\{0,1\}//p' "$top/README.md" | diff - summary

expect_exit 0 "$PROGRAM" "$plant" recommend porcelain --margin 2
expect_text out 'Recommended    23.02 t/h'
expect_text out 'Margin         2% under 23.49 t/h'

# In 12 hours, the highest rate settles, and half of it doesn't.
expect_exit 1 "$PROGRAM" "$plant" recommend porcelain --margin 50 --hours 12
expect_text out 'Margin         50% under 23.49 t/h is 11.74 t/h: not yet settled'

# In 24 hours, 7.79 t/h doesn't settle, and 8.66 misses this target. Some rates between them are good.
sed 's/residue_percent = 12/residue_percent = 5.2/' "$plant" > finer
expect_exit 0 "$PROGRAM" finer recommend porcelain --hours 24
expect_text out 'Recommended    8.62 t/h'

# Each mineral is back on the recipe at a time of its own, and the last of them ends the mixed output.
expect_exit 0 "$PROGRAM" "$plant" change wall porcelain --rate 20
expect_text out 'Mixed output  3 h 20 min, 66.46 t'
expect_text out 'off it for        3 h 18 min  3 h 20 min  1 h 14 min'

expect_exit 2 "$PROGRAM" missing batch porcelain
expect_text err 'no such file or folder'

if [ -w /dev/full ]; then
  expect_exit 3 sh -c '"$0" "$1" batch porcelain > /dev/full' "$PROGRAM" "$plant"
  expect_text err 'output was lost'
fi

expect_exit 0 "$PROGRAM" --help
expect_text out usage
