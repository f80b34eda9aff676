#!/bin/sh
# Finds the figures of 10,000 legs that each cross 1000 by 1000 cells, and then flies them.
set -eu

# Runs the program on a scene, and expects a dip. The report is saved beside the scene.
expect_dips() {
  code=0
  "$PROGRAM" "$@" > $1.report || code=$?
  [ $code = 1 ] || { echo "$*: expected exit code 1, but got $code"; exit 1; }
}

awk 'BEGIN {
  for (k = 0; k < 10000; k++) print "route r" k, "0," k * 7919 % 100001 ",0", "100000," k * 104729 % 100001 ",0"
}' > routes

for top in level sloped; do
  awk -v top=$top 'function corner(i, j) {
    return i * 400 "," j * 500 "," int(3000 + 2000 * sin(i / 37) * cos(j / 51) + 600 * sin(i / 7 + j / 11))
  }
  BEGIN {
    print "grid 0,0 1000x1000 100\nstep 10\nmargin terrain 200\nclearance terrain 1000\ntop terrain", top
    for (j = 0; j < 200; j++) for (i = 0; i < 250; i++) {
      print "terrain a" i "-" j, corner(i, j), corner(i + 1, j), corner(i, j + 1)
      print "terrain b" i "-" j, corner(i + 1, j + 1), corner(i + 1, j), corner(i, j + 1)
    }
  }' > land
  cat land routes > scene
  expect_dips scene out --legs

  # Each leg is flown level at its figure, and again 1 lower.
  awk 'function fly(name, height) { print "route", name, from "," height, to "," height }
  NR == FNR { if ($2 == "leg") figure[$1] = $8; next }
  {
    from = $3; to = $4; sub(/,0$/, "", from); sub(/,0$/, "", to)
    fly("at-" $2, figure[$2 ":"])
    fly("under-" $2, figure[$2 ":"] - 1)
  }' scene.report routes | cat land - > flown
  expect_dips flown out
  [ "$(grep -c '^at-.*: clear$' flown.report)" = 10000 ] || { echo "$top: a figure is too low"; exit 1; }
  if grep -q '^under-.*: clear$' flown.report; then echo "$top: a figure is too high"; exit 1; fi
done
