#!/bin/sh
# Runs a million triangles with no ground line on 4000 by 4000 cells, whole and with a hole.
set -eu
. "$(dirname "$0")/helpers.sh"

{
  printf 'grid 0,0 4000x4000 100\nstep 100\nmargin terrain 0\nclearance terrain 1000\n'
  echo 'zone z 8000 0,0 400000,0 0,400000 margin=0 clearance=0'
  mesh 1000 500 400 800 '(i * 7 + j * 13) % 900 - 2000'
} > whole
expect_exit 0 "$PROGRAM" whole out
if grep -q ':ground' out/grid.txt; then echo 'a cell is named for the ground'; exit 1; fi

# This leaves out 4 by 8 cells under the zone. The neighbors still touch those at the rim.
grep -v '^terrain [ab]300-100 ' whole > holed
expect_exit 2 "$PROGRAM" holed refused
expect_text err '12 of 16000000 cells, the first with its southwest corner at 120100,80600;'
[ ! -s report ] && [ ! -e refused ]
