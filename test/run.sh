#!/bin/sh
# Plays a short game with the built program, $PROGRAM.
set -eu

printf 'Once\na\nthere\n' | "$PROGRAM" --seed 1 > out
grep -q '^Me: time  *| Once upon a time$' out
[ "$(grep -c '^Me: ' out)" = 3 ]

"$PROGRAM" --help | grep -q usage
