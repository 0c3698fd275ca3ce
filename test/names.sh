#!/bin/sh
# Asks the built program, $PROGRAM, for a great many names in one story. No two may be the same.
set -eu

awk 'BEGIN {
  srand(1); count = split("the a named named named laughed laughed. died. monk zorb .", words, " ")
  for (line = 0; line < 5000; line++) print words[1 + int(rand() * count)]
}' | "$PROGRAM" --seed 8 > out

sed -n 's/^Me: \([^ ]*\) .* named \1\.\{0,1\}$/\1/p' out > names
[ "$(wc -l < names)" -gt 150 ]
[ -z "$(sort names | uniq -d)" ]
