#!/bin/sh
# Tries each command of the built program, $PROGRAM. It runs in an empty folder.
set -eu

test "$("$PROGRAM" between --after b --before c)" = bn

printf 'id,position\nzoo,2048\nmilk,1024\nbank,2048\n' > old.csv
printf 'id,key\nmilk,f\nzoo,n\nbank,v\n' > expected
"$PROGRAM" convert old.csv > out
diff expected out
