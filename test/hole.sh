#!/bin/sh
# Runs a million triangles with no ground line on 4000 by 4000 cells, whole and with a hole.
set -eu

awk 'function corner(i, j) { return i * 400 "," j * 800 "," (i * 7 + j * 13) % 900 - 2000 }
BEGIN {
  print "grid 0,0 4000x4000 100\nstep 100\nmargin terrain 0\nclearance terrain 1000"
  print "zone z 8000 0,0 400000,0 0,400000 margin=0 clearance=0"
  for (j = 0; j < 500; j++) for (i = 0; i < 1000; i++) {
    print "terrain a" i "-" j, corner(i, j), corner(i + 1, j), corner(i, j + 1)
    print "terrain b" i "-" j, corner(i + 1, j + 1), corner(i + 1, j), corner(i, j + 1)
  }
}' > whole
"$PROGRAM" whole out
if grep -q ':ground' out/grid.txt; then echo 'a cell is named for the ground'; exit 1; fi

# This leaves out 4 by 8 cells under the zone. The neighbors still touch those at the rim.
grep -v '^terrain [ab]300-100 ' whole > holed
code=0
"$PROGRAM" holed refused > report 2> err || code=$?
[ $code = 2 ] || { echo "expected exit code 2, but got $code"; exit 1; }
grep -qF '12 of 16000000 cells, the first with its southwest corner at 120100,80600;' err ||
  { cat err; exit 1; }
[ ! -s report ] && [ ! -e refused ]
