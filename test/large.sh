#!/bin/sh
# Takes the built program through a large earthquake, and adds up its payments independently.
set -eu

households=${HOUSEHOLDS:-100000}
cap=$((households * 30000))

# Each household has an advance, a claim for its home and a claim for its contents. At first, half
# of the homes have only estimates, which then turn out to be too low.
entries() {
  awk -v stage="$1" -v count="$households" 'BEGIN {
    print "kind,reference,household,class,amount"
    for (i = 1; i <= count; i++) {
      home = 10000 + (i * 7919) % 90000
      if (stage == 1) {
        printf "advance,A%d,H%d,,500\n", i, i
        printf "%s,B%d,H%d,homes,%d.%02d\n", i % 2 ? "estimate" : "assessment", i, i, home, i % 100
        printf "assessment,C%d,H%d,contents,%d\n", i, i, home / 10
      } else if (i % 2) {
        printf "assessment,B%d,H%d,homes,%d\n", i, i, home * 2
      }
    }
  }'
}

"$PROGRAM" new fund --cap "$cap" --class homes=0 --class contents=0
entries 1 | "$PROGRAM" record fund -
"$PROGRAM" pay fund 1 > first
entries 2 | "$PROGRAM" record fund -
"$PROGRAM" pay fund 2 > second
"$PROGRAM" show fund 1 | cmp - first

test "$(grep -c '^Warning' first)" = 0
grep -q '^Warning: round 1 set homes at' second
test "$(grep -c '^Warning: earlier rounds' second)" = $((households / 2))

# All of the cap is paid but for rounding, which keeps back under a cent a household, and a
# millionth of a percent of the damage, which is under another.
awk -v cap="$cap" -v count="$households" '
  /^H[0-9]/ { gsub(/[,.]/, "", $2); cents += $2 }
  END {
    left = cap * 100 - cents - count * 50000
    if (left < 0 || left >= 2 * count) { print "cents left: " left; exit 1 }
  }' first second

# Lookalikes are found by an index. Comparing every pair of these names would take many minutes.
names() {
  awk -v count=$((households * 2)) 'BEGIN {
    print "kind,reference,household,class,amount"
    for (i = 1; i <= count; i++) printf "assessment,C%d,Tāne %d,homes,1000\n", i, i
  }'
}

"$PROGRAM" new named --cap 1000 --class homes=0
names | timeout 30 "$PROGRAM" record named -
status=0
printf 'kind,reference,household,class,amount\nadvance,A1,TĀNE  %d,,1\n' "$households" |
  timeout 30 "$PROGRAM" record named - 2> refusal || status=$?
test "$status" = 1
grep -q "line 2: .*\"Tāne $households\"" refusal
