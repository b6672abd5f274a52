#!/bin/sh
# Runs large inputs through the built program, $PROGRAM, and checks their order with sort.
set -eu
export LC_ALL=C

# A million notes, most of them tied with others.
awk 'BEGIN { print "id,position"; for (n = 0; n < 1000000; n++) print n "," (n * 7919) % 300007 }' > old.csv
"$PROGRAM" convert old.csv > keys.csv
tail -n +2 old.csv | sort -s -t, -k2,2n | cut -d, -f1 > expected
tail -n +2 keys.csv | cut -d, -f1 | cmp - expected
tail -n +2 keys.csv | cut -d, -f2 | sort -cu

# 5,000 notes, and then 100,000 moves that each put the last one second. That's a whole number of
# turns of the other 4,999, and 20 moves more.
awk 'BEGIN {
  for (n = 0; n < 5000; n++) print "add " n " last"
  for (n = 0; n < 100000; n++) print "move " (4999 - n % 4999) " after 0"
}' > session
code=0
"$PROGRAM" replay session --keys > keys.csv || code=$?
test "$code" = 1
{ echo 0; seq 4980 4999; seq 1 4979; } > expected
tail -n +2 keys.csv | cut -d, -f1 | cmp - expected
tail -n +2 keys.csv | cut -d, -f2 | sort -cu

# The longest key has the first note's letter, three a's, a counter of four letters, and a z that
# keeps it from ending in a.
test "$(tail -n +2 keys.csv | cut -d, -f2 | wc -L)" = 9
