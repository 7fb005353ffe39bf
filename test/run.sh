#!/bin/sh
# Runs the built program, $PROGRAM, on large designs. It starts in an empty folder.
set -eu

# Runs the program, saves what it prints in the files out and err, and checks its exit code.
expect_exit() {
  expected_code=$1
  shift
  code=0
  "$PROGRAM" "$@" > out 2> err || code=$?
  if [ "$code" != "$expected_code" ]; then
    echo "$*: expected exit code $expected_code, but got $code: $(cat err)"
    exit 1
  fi
}

expect_line() {
  grep -qxF -- "$1" out || { echo "expected the line '$1', but got: $(head -c 2000 out)"; exit 1; }
}

# Every line and diagonal of a 200 by 200 grid, all unmarked.
awk -v n=200 'BEGIN {
  print "sheet", n, n
  for (i = 1; i < n; i++) printf "? %d,0 %d,%d\n? 0,%d %d,%d\n", i, i, n, i, n, i
  for (i = 0; i < n; i++) {
    printf "? %d,0 %d,%d\n? 0,%d %d,%d\n", i, n, n - i, i, n - i, n
    printf "? 0,%d %d,0\n? %d,%d %d,%d\n", i + 1, i + 1, i, n, n, i
  }
}' > dense

expect_exit 0 complete dense
mv out completed
expect_exit 0 check - < completed
expect_line 'Creases   239600 (239600 supplied, 0 filled in, 0 left unmarked)'
expect_line 'Folded    1 by 0.5'
expect_exit 0 faces dense
[ "$(wc -l < out)" -eq 160000 ]
expect_exit 0 draw dense
expect_line '</svg>'

# With its left half marked, the rest is filled in.
{ cat dense; awk -F '[ ,]' '/^[MV]/ && $2 <= 100 && $4 <= 100' completed; } > half
expect_exit 0 check --mirror half
expect_line 'Creases   239600 (119900 supplied, 119700 filled in, 0 left unmarked)'

# Marks that are scattered over both halves clash with their images all over the sheet.
{ cat dense; awk '/^[MV]/ { seed = (seed * 75 + 74) % 65537; if (seed % 10 < 3) print }' completed; } \
  > scattered
expect_exit 0 complete --mirror scattered
mv out mirrored
expect_exit 0 check mirrored
expect_line 'Creases   239600 (239600 supplied, 0 filled in, 0 left unmarked)'

# The largest sheet, with its diagonals all folded the same way.
n=1000000000
printf 'sheet %s %s\nM 0,0 %s,%s\nM 0,%s %s,0\n' $n $n $n $n $n $n > huge
for command in complete faces draw check; do expect_exit 1 $command huge; done
expect_line 'Folded    1000000000 by 500000000'
expect_line '500000000,500000000: 4 mountains and 0 valleys meet, but the counts must differ by 2'

# A mark at one end of the largest sheet is mirrored at the other.
printf 'sheet %s %s\nM 0,1 1,0\n? %s,0 %s,1\n' $n $n $((n - 1)) $n > corners
expect_exit 0 complete --mirror corners
expect_line 'M 999999999,0 1000000000,1'

# Output that can't be written isn't taken for a pass.
if [ -w /dev/full ]; then
  code=0
  "$PROGRAM" complete dense > /dev/full 2> err || code=$?
  [ "$code" -eq 3 ]
fi
