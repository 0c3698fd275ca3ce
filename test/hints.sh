#!/bin/sh
# Plays a long game with the built program, $PROGRAM, with and without hints. Each hint has to have
# three words, however crowded the story gets, and all else has to be the same in both games.
set -eu

# NEW stands for a word that's never been used.
awk 'BEGIN {
  srand(1); count = split("the the a to from and stole gave ate married wanted it NEW NEW NEW.", words, " ")
  for (line = 0; line < 3000; line++) {
    word = words[1 + int(rand() * count)]
    fresh = "z"
    for (n = line; n > 0; n = int(n / 6)) fresh = fresh substr("bfkmpt", 1 + n % 6, 1)
    sub("NEW", fresh, word)
    if (line % 10 == 0) print "/hint"
    print word
  }
}' > typed

"$PROGRAM" --seed 5 < typed > hinted
grep -v '^/hint$' typed | "$PROGRAM" --seed 5 > plain

[ "$(grep -c '^You could say "[^"]*", "[^"]*" or "[^"]*"\.$' hinted)" = 300 ]
grep -v -e '^You could say ' -e '^Or end the sentence with a full stop\.$' hinted | cmp - plain
