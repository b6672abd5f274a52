#!/bin/sh
# Tries each command of the built program, $PROGRAM. It runs in an empty folder.
set -eu

test "$("$PROGRAM" between --after b --before c)" = bn

printf 'id,position\nzoo,2048\nmilk,1024\nbank,2048\n' > old.csv
printf 'id,key\nmilk,f\nzoo,n\nbank,v\n' > expected
"$PROGRAM" convert old.csv > out
diff expected out

# A note that's dropped into the old tie shows in the wrong place, so the exit code is 1.
code=0
echo 'add eggs after zoo' | "$PROGRAM" replay - --from old.csv > out || code=$?
test "$code" = 1
grep -qx 'First wrongly ordered note: eggs, at line 1' out
