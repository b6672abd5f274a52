#!/bin/sh
# Runs a million notes in 50,000 lists through the built program, $PROGRAM.
set -eu
export LC_ALL=C

# Note n is in list n % 50000, and later rows come first in their lists.
awk 'BEGIN {
  print "id,notebook,position"
  for (n = 0; n < 1000000; n++) print n "," n % 50000 "," (1000000 - n)
}' > old.csv
"$PROGRAM" convert old.csv --by notebook > keys.csv
tail -n +2 old.csv | sort -t, -k2,2n -k3,3n | cut -d, -f1,2 > expected
tail -n +2 keys.csv | cut -d, -f1,2 | cmp - expected
tail -n +2 keys.csv | sort -cu -t, -k2,2n -k3,3

# Each list hands its last note to the top of the next, and gets a new one after its former first.
awk 'BEGIN {
  for (n = 0; n < 50000; n++) {
    print "move " n " first in " (n + 1) % 50000
    print "add new" n " after " (950000 + n)
  }
}' > session
awk 'BEGIN {
  for (n = 0; n < 50000; n++) {
    print (n + 49999) % 50000 "," n
    print (950000 + n) "," n
    print "new" n "," n
    for (id = 900000 + n; id >= 50000; id -= 50000) print id "," n
  }
}' > expected

# This takes a few seconds. If each edit searched every list, it would take many minutes.
timeout 60 "$PROGRAM" replay session --from old.csv --by notebook --keys > keys.csv
tail -n +2 keys.csv | cut -d, -f1,2 | cmp - expected
tail -n +2 keys.csv | sort -cu -t, -k2,2n -k3,3

timeout 60 "$PROGRAM" replay session --from old.csv --by notebook > report
grep -qx 'Replayed 100,000 edits, leaving 1,050,000 notes in 50,000 lists.' report
grep -qx 'Lists with a wrong order: 0 of 50,000.' report
