#!/bin/sh
# The cash for a large fund arrives in instalments. No round goes over its limit, the order of the
# households doesn't matter, and they all end with what one round with no limit would have paid.
set -eu

households=${HOUSEHOLDS:-20000}

# Each household has a claim for its home and one for its contents, and a third have advances. The
# cap covers the homes and about half of the contents.
new_fund() {
  "$PROGRAM" new "$1" --cap $((households * 58000)) --class homes=0 --class contents=0
  awk -v order="$1" -v count="$households" 'BEGIN {
    print "kind,reference,household,class,amount"
    for (n = 1; n <= count; n++) {
      i = order == "backward" ? count + 1 - n : n
      home = 10000 + (i * 7919) % 90000
      if (i % 3 == 0) printf "advance,A%d,H%d,,5000\n", i, i
      printf "assessment,B%d,H%d,homes,%d.%02d\n", i, i, home, i % 100
      printf "assessment,C%d,H%d,contents,%d\n", i, i, home / 10
    }
  }' | "$PROGRAM" record "$1" -
}

# What these reports pay each household in all, in cents.
totals() {
  awk '/^H[0-9]/ { gsub(/[,.]/, "", $2); cents[$1] += $2 }
    END { for (name in cents) printf "%s %.0f\n", name, cents[name] }' "$@" | sort
}

new_fund forward
new_fund backward
"$PROGRAM" plan forward > unlimited

round=0
for each in 1000 30000 23000; do
  round=$((round + 1))
  limit=$((households * each))
  "$PROGRAM" pay forward "$round" --limit "$limit" > "round$round"
  "$PROGRAM" pay backward "$round" --limit "$limit" > reversed
  grep -q '^Waiting for cash' "round$round"
  totals "round$round" > paid
  totals reversed | cmp - paid

  # Rounding keeps back under a cent a household, and a millionth of a percent of the damage, which
  # is under another.
  awk -v limit="$limit" -v count="$households" '
    { cents += $2 }
    END {
      left = limit * 100 - cents
      if (left < 0 || left >= 2 * count) { print "cents left: " left; exit 1 }
    }' paid
done

"$PROGRAM" pay forward 4 > round4
test "$(grep -c '^Waiting for cash' round4)" = 0
totals unlimited > expected
test "$(wc -l < expected)" -eq "$households"
totals round1 round2 round3 round4 | cmp - expected
