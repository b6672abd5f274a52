#!/bin/sh
# Runs README.md's examples on the built program, $PROGRAM, and compares all that they print.
set -eu
command -v sqlite3 > /dev/null || { echo "there's no sqlite3" > "$SKIP_FILE"; exit 0; }

project=$(dirname "$0")/..
cp -r "$project/examples" .
mkdir tmp
ln -s "$PROGRAM" tmp/main

# The examples are the indented lines. Blank lines are left out, here and below.
sed -n 's/^    //p' "$project/README.md" > expected
test -s expected
sed -n 's/^\$ //p' expected | while IFS= read -r command; do
  printf '$ %s\n' "$command"
  sh -c "$command" < /dev/null 2>&1 | grep . || true
done > actual
diff expected actual
