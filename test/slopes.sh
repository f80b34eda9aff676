#!/bin/sh
# Runs a hundred thousand sloped triangles on 1000 by 1000 cells, with a margin of 20 cells.
set -eu

# Writes a mesh of hills, or of one plane, whose height is 3 for each 4 east and 1 for each 1 north.
mesh() {
  awk -v land="$1" 'function corner(i, j) {
    hills = int(3000 + 2000 * sin(i / 37) * cos(j / 51) + 600 * sin(i / 7 + j / 11))
    return i * 400 "," j * 500 "," (land == "plane" ? i * 300 + j * 500 : hills)
  }
  BEGIN {
    print "grid 0,0 1000x1000 100\nstep 1\nmargin terrain 2000\nclearance terrain 1000"
    print "top terrain sloped\nroute r 0,0,5000 100000,100000,5000"
    for (j = 0; j < 200; j++) for (i = 0; i < 250; i++) {
      print "terrain a" i "-" j, corner(i, j), corner(i + 1, j), corner(i, j + 1)
      print "terrain b" i "-" j, corner(i + 1, j + 1), corner(i + 1, j), corner(i, j + 1)
    }
  }'
}

mesh hills > hills
LC_ALL=C sort -r hills > reordered
mesh plane > plane
grep -v '^terrain' plane > whole
echo 'terrain a 0,0,0 100000,0,75000 0,100000,100000' >> whole
echo 'terrain b 100000,100000,175000 100000,0,75000 0,100000,100000' >> whole

for name in hills reordered plane whole; do
  code=0
  "$PROGRAM" $name $name.out > report || code=$?
  [ $code = 1 ] || { echo "$name: expected exit code 1, but got $code"; exit 1; }
  mv report $name.out/
done

diff -rq hills.out reordered.out

# The plane has the same floors in two triangles as in a hundred thousand. The southwest cell's is
# 175 at its corner, 2500 for the margin and 1000 for the clearance.
for name in plane whole; do sed 's/:[^ ]*//g' $name.out/grid.txt > $name.floors; done
cmp plane.floors whole.floors
tail -n 1 plane.floors | grep -q '^3675 3750 '
