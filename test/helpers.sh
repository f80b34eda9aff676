# What the scripts share. This file has no #! line, so it isn't run as a test.

# Runs a command, saves what it prints in the files report and err, and checks its exit code.
expect_exit() {
  expected_code=$1
  shift
  code=0
  "$@" > report 2> err || code=$?
  if [ "$code" != "$expected_code" ]; then
    echo "$*: expected exit code $expected_code, but got $code: $(cat err)"
    exit 1
  fi
}

expect_text() {
  grep -qF -- "$2" "$1" || { echo "expected '$2' in $1, but got: $(cat "$1")"; exit 1; }
}

# Usage: mesh COLUMNS ROWS WIDTH DEPTH HEIGHT
# Prints two triangles for each of COLUMNS by ROWS rectangles, which are WIDTH by DEPTH. HEIGHT is
# an awk formula for the corner that's i rectangles east and j north of 0,0.
mesh() {
  awk -v columns="$1" -v rows="$2" -v width="$3" -v depth="$4" '
  function corner(i, j) { return i * width "," j * depth "," ('"$5"') }
  BEGIN {
    for (j = 0; j < rows; j++) for (i = 0; i < columns; i++) {
      print "terrain a" i "-" j, corner(i, j), corner(i + 1, j), corner(i, j + 1)
      print "terrain b" i "-" j, corner(i + 1, j + 1), corner(i + 1, j), corner(i, j + 1)
    }
  }'
}

# A HEIGHT for mesh.
hills='int(3000 + 2000 * sin(i / 37) * cos(j / 51) + 600 * sin(i / 7 + j / 11))'
