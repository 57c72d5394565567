#!/bin/sh
# A fund covers 60% of the damage, and every estimate and the allowance are 30% too low. With a
# margin of 50, no round is too generous, and early and late claimants all end at 60%.
set -eu

households=${HOUSEHOLDS:-20000}

# Each home has 10,000 of damage. At each stage a quarter of them are assessed, the next quarter are
# estimated, and the rest are left to the allowance.
entries() {
  awk -v stage="$1" -v quarter=$((households / 4)) 'BEGIN {
    print "kind,reference,household,class,amount"
    for (i = (stage - 1) * quarter; i < stage * quarter; i++) {
      printf "assessment,C%d,H%d,homes,10000\n", i, i
      if (stage < 4) printf "estimate,C%d,H%d,homes,7000\n", i + quarter, i + quarter
    }
    printf "allowance,,,homes,%.0f\n", stage < 3 ? (3 - stage) * quarter * 7000 : 0
  }'
}

set_margin() {
  printf 'kind,reference,household,class,amount\nmargin,,,homes,%d\n' "$1" |
    "$PROGRAM" record cautious -
}

"$PROGRAM" new cautious --cap $((households * 6000)) --class homes=0
set_margin 50
for stage in 1 2 3 4; do
  entries "$stage" | "$PROGRAM" record cautious -
  if [ "$stage" = 2 ]; then
    # 10,000 is 42.86% above 7,000.
    set_margin 42
    "$PROGRAM" plan cautious > plan
    grep -qx 'Warning: homes has been assessed 43% above its estimates, and its margin is 42%.' plan
    set_margin 50
  fi

  "$PROGRAM" pay cautious "$stage" > report
  test "$(grep -c '^Warning' report)" = 0
done

grep -q '^homes  *60% .* 50%  *60%$' report
test "$(grep -c '^H[0-9].* 6,000.00$' report)" = "$households"
