#!/bin/sh
# Plays three very long games with the built program, $PROGRAM, and checks that each keeps moving to
# its end, and that the story, the turns and the afterword agree.
set -eu

# Prints 10,000 lines drawn from the given words. NEW stands for a word that's never been used.
player() {
  awk -v list="$1" 'BEGIN {
    srand(1); count = split(list, words, " ")
    for (line = 0; line < 10000; line++) {
      word = words[1 + int(rand() * count)]
      if (word == "NEW") {
        word = "z"
        for (n = line; n > 0; n = int(n / 6)) word = word substr("bfkmpt", 1 + n % 6, 1)
      }
      print word
    }
  }'
}

check() {
  player "$1" | "$PROGRAM" --seed 5 > out
  sed -n 's/^Me: \([^ ]*\) .*/\1/p' out > spoken
  [ "$(wc -l < spoken)" -gt 2500 ]

  # A line that isn't indented is a turn or a refusal. A game has stalled after 200 refusals in a row.
  awk '/^Me: / { refused = 0 } /^OUR STORY$/ { exit } /^[^ ]/ && ++refused > 200 { exit 1 }' out

  # Every second word of the final story is the one that the partner spoke at the time.
  sed -n '/^OUR STORY$/,/^WHAT I WAS/p' out | grep '^  ' | tr -d '.,' | tr -s ' ' '\n' | grep . \
    | awk 'NR % 2 == 0' > written
  cmp spoken written

  sed -n 's/^ *[0-9]*\. .*\[\(.*\)\].*/\1/p' out > explained
  cmp spoken explained
}

# The first game takes longest, so it's played beside the others.
mkdir first
(cd first; check 'the the a to and took gave ate killed burned married went met it NEW NEW NEW.') &
first=$!
trap wait EXIT

check 'then he she the a wanted wanted to to marry kill take go ate stabbed it NEW NEW.'
grep -q '^You offered: .* married ' out

check 'and and the a very wobbly who kissed took to'
wait "$first"
