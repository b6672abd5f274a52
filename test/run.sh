#!/bin/sh
# Tries each command of the built program, $PROGRAM. It runs in an empty folder.
set -eu

test "$("$PROGRAM" between --after b --before c)" = bn
