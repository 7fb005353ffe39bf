#!/bin/sh
# Runs the built program, $PROGRAM, on large designs. It starts in an empty folder.
set -eu
. "$(dirname "$0")/helpers.sh"

full_grid 200 > dense
expect_exit 0 complete dense
mv out completed
expect_exit 0 check - < completed
expect_line 'Creases   239600 (239600 supplied, 0 filled in, 0 left unmarked)'
expect_line 'Folded    1 by 0.5'
expect_exit 0 faces dense
[ "$(wc -l < out)" -eq 160000 ]
expect_exit 0 draw dense
expect_line '</svg>'

# The largest sheet, with its diagonals all folded the same way.
n=1000000000
printf 'sheet %s %s\nM 0,0 %s,%s\nM 0,%s %s,0\n' $n $n $n $n $n $n > huge
for command in complete faces draw check; do expect_exit 1 $command huge; done
expect_line 'Folded    1000000000 by 500000000'
expect_line '500000000,500000000: 4 mountains and 0 valleys meet, but the counts must differ by 2'

# Output that can't be written isn't taken for a pass.
if [ -w /dev/full ]; then
  code=0
  "$PROGRAM" complete dense > /dev/full 2> err || code=$?
  [ "$code" -eq 3 ]
fi
