#!/bin/sh
# Gives the built program, $PROGRAM, a real pipe under each name for standard input.
set -eu

printf 'id,position\nmilk,1024\n' > notes.csv
echo 'add tea last' > session
printf 'id,key\nmilk,n\ntea,t\n' > expected
echo 'room: only one of the files can be standard input' > refusal

names='- /dev/stdin /dev/fd/0'
for name in $names; do
  cat session | "$PROGRAM" replay "$name" --from notes.csv --keys | cmp - expected
  cat notes.csv | "$PROGRAM" replay session --from "$name" --keys | cmp - expected

  for other in $names; do
    code=0
    cat notes.csv | "$PROGRAM" replay "$name" --from "$other" > out 2> error || code=$?
    test "$code" = 2 || { echo "replay $name --from $other exited with $code"; exit 1; }
    test ! -s out
    cmp error refusal
  done
done
