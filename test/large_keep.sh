#!/bin/sh
# Converts a million notes with --keep through the built program, $PROGRAM.
set -eu
export LC_ALL=C

# Note n is in list n % 50000, and later rows come first in their lists.
awk 'BEGIN {
  print "id,notebook,position"
  for (n = 0; n < 1000000; n++) print n "," n % 50000 "," (1000000 - n)
}' > old.csv

# Adds the keys in the file $1 to the export, for just the notes whose ids are multiples of $2.
store() {
  awk -F, -v every="$2" '
    NR == FNR { key[$1] = $NF; next }
    { print $0 "," (FNR == 1 || $1 % every == 0 ? key[$1] : "") }
  ' "$1" old.csv
}

# Each takes a few seconds. If each empty cell searched for the next key, it would take far longer.
convert() { timeout 60 "$PROGRAM" convert "$@"; }

# One list, with runs of up to 400,000 empty cells at the top and between the kept keys.
convert old.csv > first.csv
store first.csv 400000 > stored.csv
convert stored.csv --keep key > keys.csv
cut -d, -f1 first.csv > expected
cut -d, -f1 keys.csv | cmp - expected
tail -n +2 keys.csv | cut -d, -f2 | sort -cu
test "$(tail -n +2 keys.csv | cut -d, -f2 | wc -L)" -lt 16
store keys.csv 400000 | cmp - stored.csv
store keys.csv 1 | convert - --keep key | cmp - keys.csv

# 50,000 lists, in which every seventh note keeps its key.
convert old.csv --by notebook > first.csv
store first.csv 7 > stored.csv
convert stored.csv --by notebook --keep key > keys.csv
cut -d, -f1,2 first.csv > expected
cut -d, -f1,2 keys.csv | cmp - expected
tail -n +2 keys.csv | sort -cu -t, -k2,2n -k3,3
store keys.csv 7 | cmp - stored.csv
store keys.csv 1 | convert - --by notebook --keep key | cmp - keys.csv
