#!/bin/sh
# Has the built program, $PROGRAM, refuse a million stored keys, and follows its advice.
set -eu
export LC_ALL=C

# Each takes a few seconds. If each key were compared with all the others, it would take hours.
convert() { timeout 60 "$PROGRAM" convert "$@"; }

# Leaves the lines that a refusal names in the file `named`.
refuse() {
  code=0
  convert "$@" --keep key > keys.csv 2> refusal || code=$?
  test "$code" = 2
  test ! -s keys.csv
  cut -d: -f3 refusal > named
}

{ echo id,position; seq 1000000 | sed 's/.*/&,&/'; } | convert - > first.csv

# The last note is dragged to the top.
awk -F, '{ print $0 "," (NR == 1 ? "position" : $1 % 1000000) }' first.csv > dragged.csv
refuse dragged.csv
test "$(cat named)" = 1000001

# The keys are shuffled, in one list and then in 50,000.
awk -F, '
  BEGIN { srand(1) }
  NR == 1 { print $0 ",position,notebook"; next }
  { printf "%s,%.15f,%d\n", $0, rand(), $1 % 50000 }
' first.csv > shuffled.csv
for by in "" "--by notebook"; do
  refuse shuffled.csv $by
  awk -F, -v OFS=, 'NR == FNR { named[$1]; next } FNR in named { $2 = "" } 1' named shuffled.csv |
    convert - --keep key $by > keys.csv 2> warning
done
