#!/bin/sh
# Finds the figures of 10,000 legs that each cross 1000 by 1000 cells, and then flies them.
set -eu
. "$(dirname "$0")/helpers.sh"

awk 'BEGIN {
  for (k = 0; k < 10000; k++) print "route r" k, "0," k * 7919 % 100001 ",0", "100000," k * 104729 % 100001 ",0"
}' > routes

for top in level sloped; do
  {
    printf 'grid 0,0 1000x1000 100\nstep 10\nmargin terrain 200\nclearance terrain 1000\n'
    echo "top terrain $top"
    mesh 250 200 400 500 "$hills"
  } > land
  cat land routes > scene
  expect_exit 1 "$PROGRAM" scene out --legs

  # Each leg is flown level at its figure, and again 1 lower.
  awk 'function fly(name, height) { print "route", name, from "," height, to "," height }
  NR == FNR { if ($2 == "leg") figure[$1] = $8; next }
  {
    from = $3; to = $4; sub(/,0$/, "", from); sub(/,0$/, "", to)
    fly("at-" $2, figure[$2 ":"])
    fly("under-" $2, figure[$2 ":"] - 1)
  }' report routes | cat land - > flown
  expect_exit 1 "$PROGRAM" flown out
  [ "$(grep -c '^at-.*: clear$' report)" = 10000 ] || { echo "$top: a figure is too low"; exit 1; }
  if grep -q '^under-.*: clear$' report; then echo "$top: a figure is too high"; exit 1; fi
done
