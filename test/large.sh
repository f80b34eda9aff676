#!/bin/sh
# Runs half a million triangles and 2,000 masts on 2000 by 2000 cells, in two orders.
set -eu

awk 'function corner(i, j) {
  return i * 400 "," j * 400 "," int(3000 + 2000 * sin(i / 37) * cos(j / 51) + 600 * sin(i / 7 + j / 11))
}
BEGIN {
  print "grid 0,0 2000x2000 100\nstep 100"
  print "margin terrain 5556\nclearance terrain 1000\nmargin mast 3000\nclearance mast 500"
  for (j = 0; j < 500; j++) for (i = 0; i < 500; i++) {
    print "terrain a" i "-" j, corner(i, j), corner(i + 1, j), corner(i, j + 1)
    print "terrain b" i "-" j, corner(i + 1, j + 1), corner(i + 1, j), corner(i, j + 1)
  }
  for (k = 0; k < 2000; k++) print "mast m" k, k * 7919 % 200000 "," k * 104729 % 200000 "," k * 31 % 7000
  print "zone z 8000 20000,20000 90000,30000 40000,40000 30000,90000 margin=2000 clearance=0"
  print "route high 0,0,8000 200000,200000,8000\nroute low 0,0,7999 200000,200000,7999"
}' > scene
LC_ALL=C sort -r scene > reordered

for name in scene reordered; do
  code=0
  "$PROGRAM" $name $name.out > report || code=$?
  [ $code = 1 ] || { echo "$name: expected exit code 1, but got $code"; exit 1; }
  mv report $name.out/
done

diff -rq scene.out reordered.out
grep -qx 'high: clear' scene.out/report
grep -q '^low: dip 1 .* 1 below the floor of 8000 set by z$' scene.out/report

# Every cell is a whole step, and those under a mast or a triangle's corner clear it.
awk 'function cell_at(position) { return position == 200000 ? 1999 : int(position / 100) }
NR == FNR {
  if ($1 != "terrain" && $1 != "mast") next
  split($3, spot, ",")
  cell = (1999 - cell_at(spot[2])) * 2000 + cell_at(spot[1])
  needed = spot[3] + ($1 == "mast" ? 500 : 1000)
  if (needed > needs[cell]) needs[cell] = needed
  next
}
FNR > 2 {
  for (column = 1; column <= NF; column++) {
    floor = substr($column, 1, index($column, ":") - 1) + 0
    cell = cells++
    if (floor % 100 != 0 || (cell in needs && floor < needs[cell])) { print "bad cell " cell; exit 1 }
  }
}
END { if (cells != 4000000) exit 1 }' scene scene.out/grid.txt
