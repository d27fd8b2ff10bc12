#!/bin/sh
# Plans the example's week with the built program, $PROGRAM, and checks that README.md shows that plan.
set -eu

top=$(dirname "$0")/..
"$PROGRAM" "$top/examples/tile-works.txt" plan "$top/examples/week.txt" --hours 168 > out
sed -n '/^    Order  /,/^    sand  /s/^\(    \)\{0,1\}//p' "$top/README.md" | diff - out

# What README.md says that a margin saves: nothing is coarse, in less time and with less energy.
"$PROGRAM" "$top/examples/tile-works.txt" plan "$top/examples/week.txt" --hours 168 --margin 2 > out
grep -e '^[12] ' -e '^total ' out > rows
diff - rows <<END
1 wall           41.76   46 h 27 min 8 s  1800.01    117.46       0.00       15.48
2 porcelain      23.02  42 h 36 min 58 s   900.00     82.48       0.00       28.41
total                -  152 h 35 min 5 s  4500.03    385.69       0.00       20.34
END
