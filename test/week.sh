#!/bin/sh
# Plans the example's week with the built program, $PROGRAM, and checks that README.md shows that plan.
set -eu

top=$(dirname "$0")/..
"$PROGRAM" "$top/examples/tile-works.txt" plan "$top/examples/week.txt" --hours 168 > out
sed -n '/^    Order  /,/^    sand  /s/^\(    \)\{0,1\}//p' "$top/README.md" | diff - out
