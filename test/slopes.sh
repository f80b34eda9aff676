#!/bin/sh
# Runs a hundred thousand sloped triangles on 1000 by 1000 cells, with a margin of 20 cells.
set -eu
. "$(dirname "$0")/helpers.sh"

settings() {
  printf 'grid 0,0 1000x1000 100\nstep 1\nmargin terrain 2000\nclearance terrain 1000\n'
  printf 'top terrain sloped\nroute r 0,0,5000 100000,100000,5000\n'
}

{ settings; mesh 250 200 400 500 "$hills"; } > hills
LC_ALL=C sort -r hills > reordered

# The plane rises by 3 for each 4 east, and by 1 for each 1 north.
{ settings; mesh 250 200 400 500 'i * 300 + j * 500'; } > plane
settings > whole
echo 'terrain a 0,0,0 100000,0,75000 0,100000,100000' >> whole
echo 'terrain b 100000,100000,175000 100000,0,75000 0,100000,100000' >> whole

for name in hills reordered plane whole; do
  expect_exit 1 "$PROGRAM" $name $name.out
  mv report $name.out/
done

diff -rq hills.out reordered.out

# The plane has the same floors in two triangles as in a hundred thousand. The southwest cell's is
# 175 at its corner, 2500 for the margin and 1000 for the clearance.
for name in plane whole; do sed 's/:[^ ]*//g' $name.out/grid.txt > $name.floors; done
cmp plane.floors whole.floors
tail -n 1 plane.floors | grep -q '^3675 3750 '
