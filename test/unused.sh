#!/bin/sh
# Checks that minerals which aren't fed cost the built program, $PROGRAM, next to no time.
set -eu

# Prints a plant with 12 sieves and this many minerals. Its six recipes use only the first three.
plant() {
  awk -v minerals="$1" 'BEGIN {
    n = split("4000 2000 1000 710 500 355 250 180 125 90 63 45", um)
    printf "[circuit]\nsieves_um ="; for (i = 1; i <= n; i++) printf " %s", um[i]
    print "\nholdup_t = 20\npower_kw = 600\ncut_um = 125\nreturn_seconds = 300"
    print "target_um = 63\ntarget_residue_percent = 8"
    for (m = 1; m <= minerals; m++) {
      print "[mineral m" m "]\nfeed_percent = 8 8 8 8 8 8 8 8 8 8 8 8 4"
      printf "breakage_per_minute ="; for (i = 1; i <= n; i++) printf " %.2f", 0.05 + m / 20
      for (i = 1; i <= n; i++) {
        printf "\nsplit %s =", um[i]; for (j = i; j < n; j++) printf " 8"; printf " %d", 100 - 8 * (n - i)
      }
      print ""
    }
    for (r = 1; r <= 6; r++) print "[recipe r" r "]\nm1 = " 25 + 5 * r "\nm2 = " 55 - 5 * r "\nm3 = 20"
  }'
}

# Runs a command on both plants. `many` may take twice as long as `few`, and a few seconds for noise.
expect_as_quick() {
  started=$(date +%s)
  few_code=0
  "$PROGRAM" few "$@" > few.out || few_code=$?
  allowed=$((2 * ($(date +%s) - started) + 5))
  many_code=0
  timeout "$allowed" "$PROGRAM" many "$@" > many.out || many_code=$?
  if [ "$few_code" -gt 1 ] || [ "$many_code" != "$few_code" ]; then
    echo "$*: exit codes $few_code and $many_code, where 124 means that it took over $allowed s"
    exit 1
  fi
}

plant 3 > few
plant 20 > many
echo 'r1 = 300' > orders
expect_as_quick plan orders --hours 168
test "$(head -n 3 few.out)" = "$(head -n 3 many.out)"

# Every command, beside 997 minerals that are in no recipe, or only in one that isn't being run.
plant 1000 > many
awk 'BEGIN { print "[recipe all]"; for (m = 1; m <= 500; m++) print "m" m " = 0.2" }' >> many
expect_as_quick run r1 --rate 20 --hours 300
expect_as_quick recommend r1 --hours 20
expect_as_quick change r1 r6 --rate 20
printf 'r1 = 1000 at 10\nr2 = 1000 at 10\n' > orders
expect_as_quick plan orders --hours 300
yes 'r1 = 0.01 at 10' | head -n 100000 > orders
expect_as_quick plan orders

# The search for one order's rate doesn't pay for the minerals of the next.
printf '[recipe all]\nm1 = 100\n' >> few
printf 'r1 = 0.01\nall = 0.01 at 10\n' > orders
expect_as_quick plan orders --hours 1

# This batch takes all its time, since m1 never breaks.
for file in few many; do
  awk '/^breakage/ && !done++ { for (i = 3; i <= NF; i++) $i = 0 } { print }' "$file" > changed
  mv changed "$file"
done
expect_as_quick batch r1 --hours 300
