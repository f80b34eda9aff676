#!/bin/sh
# Tests the output and exit codes of the built program, $PROGRAM. It runs in an empty folder.
set -eu
. "$(dirname "$0")/helpers.sh"

printf 'grid 0,0 2x1 10\nstep 100\nground 0\nclearance terrain 1000\nmast M 1,1,1001 margin=0 clearance=0\n' > scene
printf 'grid 0,0 2x1 10\nstep 100\n1100:M 1000:ground\n' > expected
expect_exit 0 "$PROGRAM" scene floors/new
diff expected floors/new/grid.txt

# The limits name the scene and the folder by their positions, which the option mustn't shift.
{ cat scene; echo 'route R 1,1,2000 19,1,2000'; } > flown
for arguments in '--legs flown before' 'flown --legs between' 'flown after --legs'; do
  expect_exit 0 "$PROGRAM" $arguments
  expect_text report 'R: leg 1 would be clear at 1100 or above, set by M'
done

# A folder may end in /. whether it's new, already there or a link, but the scene is still kept.
ln -s dotted linked
for folder in dotted/. dotted/. linked/. ./. "$PWD/deep/er/."; do
  rm -f "$folder/grid.txt"
  expect_exit 0 "$PROGRAM" scene "$folder"
  diff expected "$folder/grid.txt"
done
cp scene dotted/grid.txt
expect_exit 2 "$PROGRAM" dotted/grid.txt dotted/.
expect_text err 'the output would overwrite the scene'
diff scene dotted/grid.txt

# No link in the output folder is followed out of it.
mkdir lesson
ln -s ../scene lesson/scene
expect_exit 2 "$PROGRAM" lesson/scene lesson
expect_text err 'access is denied'
expect_exit 0 "$PROGRAM" lesson/scene elsewhere
ln -s ../elsewhere/grid.txt lesson/grid.txt
expect_exit 3 "$PROGRAM" scene lesson
expect_text err 'access is denied'

expect_exit 2 "$PROGRAM" missing floors
expect_text err 'no such file or folder'

# A report that's lost mustn't pass for one that says every route is clear.
if [ -w /dev/full ]; then
  echo 'route R 1,1,2000 19,1,2000' >> scene
  expect_exit 3 sh -c '"$PROGRAM" scene floors/new > /dev/full'
  expect_text err 'the report is incomplete'
fi

# The same goes for a reader that leaves early. This report is too long for a pipe to hold.
awk '{ print } END { for (i = 0; i < 20000; i++) print "route r" i, "1,1,0 19,1,0" }' scene > long
{ "$PROGRAM" long floors/new 2> err && echo 'exit 0' > code || echo "exit $?" > code; } | true
expect_text code 'exit 3'
expect_text err 'the report is incomplete'

expect_exit 0 "$PROGRAM" --help
expect_text report usage
expect_text report --legs
