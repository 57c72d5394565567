#!/bin/sh
# A large fund has been paid out but for what rounding left, and then one more claim arrives.
set -eu

header=kind,reference,household,class,amount

plan_with_late_claim() {
  printf '%s\nassessment,C0,Late,homes,%s\n' "$header" "$1" | "$PROGRAM" record late -
  "$PROGRAM" plan late > plan
}

"$PROGRAM" new late --cap 300000000 --class homes=0
awk -v header="$header" 'BEGIN {
  print header
  for (i = 1; i <= 20000; i++) printf "assessment,C%d,H%d,homes,%d\n", i, i, 100 + 5 * i
}' | "$PROGRAM" record late -
"$PROGRAM" pay late 1 > first
grep -q '^homes  *29\.938625% ' first
grep -q '^Unallocated  *108\.12$' first

# What's left covers this claim's share.
plan_with_late_claim 300
grep -q '^homes  *29\.938625% ' plan
grep -q '^Late  *89\.81  *89\.81$' plan
grep -q '^Unallocated  *18\.31$' plan
test "$(grep -c '^Warning' plan)" = 0

# It doesn't cover this one's.
plan_with_late_claim 1000
grep -q '^homes  *10\.812% ' plan
grep -q '^Late  *108\.12  *108\.12$' plan
grep -qx 'Warning: round 1 set homes at 29.938625%, which now needs 191.26 more.' plan

# An even split would have given most households a few cents less.
awk '/^Warning: earlier rounds put / { gsub(/[,.]/, "", $6); count++; cents += $6 }
  END { printf "%d %.0f\n", count, cents }' plan > excess
test "$(cat excess)" = '16690 30067'
