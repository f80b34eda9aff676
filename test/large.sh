#!/bin/sh
# Runs half a million triangles and 2,000 masts on 2000 by 2000 cells, in two orders.
set -eu
. "$(dirname "$0")/helpers.sh"

{
  printf 'grid 0,0 2000x2000 100\nstep 100\n'
  printf 'margin terrain 5556\nclearance terrain 1000\nmargin mast 3000\nclearance mast 500\n'
  mesh 500 500 400 400 "$hills"
  awk 'BEGIN {
    for (k = 0; k < 2000; k++) print "mast m" k, k * 7919 % 200000 "," k * 104729 % 200000 "," k * 31 % 7000
  }'
  echo 'zone z 8000 20000,20000 90000,30000 40000,40000 30000,90000 margin=2000 clearance=0'
  printf 'route high 0,0,8000 200000,200000,8000\nroute low 0,0,7999 200000,200000,7999\n'
} > scene
LC_ALL=C sort -r scene > reordered

for name in scene reordered; do
  expect_exit 1 "$PROGRAM" $name $name.out
  mv report $name.out/
done

diff -rq scene.out reordered.out
grep -qx 'high: clear' scene.out/report
grep -q '^low: dip 1 .* 1 below the floor of 8000 set by z$' scene.out/report

# Every cell is a whole step, and those under a mast or a triangle's corner clear it.
awk 'function cell_at(position) { return position == 200000 ? 1999 : int(position / 100) }
NR == FNR {
  if ($1 != "terrain" && $1 != "mast") next
  split($3, spot, ",")
  cell = (1999 - cell_at(spot[2])) * 2000 + cell_at(spot[1])
  needed = spot[3] + ($1 == "mast" ? 500 : 1000)
  if (needed > needs[cell]) needs[cell] = needed
  next
}
FNR > 2 {
  for (column = 1; column <= NF; column++) {
    floor = substr($column, 1, index($column, ":") - 1) + 0
    cell = cells++
    if (floor % 100 != 0 || (cell in needs && floor < needs[cell])) { print "bad cell " cell; exit 1 }
  }
}
END { if (cells != 4000000) exit 1 }' scene scene.out/grid.txt
