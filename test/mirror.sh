#!/bin/sh
# Runs the built program, $PROGRAM, with --mirror on large tessellations whose mirrored directions
# often can't all stay. It starts in an empty folder.
set -eu

n=256

waterbomb() {
  awk -v n=$n 'BEGIN {
    print "sheet", n, n
    for (i = 1; i < n; i++) {
      print "?", i ",0", i "," n
      if (i % 2 == 0) print "?", "0," i, n "," i
    }
    for (y = 0; y < n; y++) for (x = 0; x < n; x++) {
      d = (x + y + int(y / 2)) % 2
      print "?", x + d "," y, x + 1 - d "," y + 1
    }
  }'
}

# The same, with each upright crease written a square at a time.
waterbomb_by_squares() {
  waterbomb | awk -F '[ ,]' '$2 != $4 { print; next }
    { for (y = $3; y < $5; y++) print "?", $2 "," y, $2 "," y + 1 }'
}

yoshimura() {
  awk -v n=$n 'BEGIN {
    print "sheet", n, n
    for (i = 1; i < n; i++) print "?", "0," i, n "," i
    for (y = 0; y < n; y++) for (x = 0; x < n; x++) {
      d = (x + y) % 2
      print "?", x + d "," y, x + 1 - d "," y + 1
    }
  }'
}

turned_yoshimura() {
  yoshimura | awk -F '[ ,]' 'NR == 1 { print; next } { print "?", $3 "," $2, $5 "," $4 }'
}

# Keeps the directions in the file `full` that meet a condition on their ends' columns, a and b, and
# mirrors them. That takes about a second, and is stopped after 10 s of the processor's time.
mirror_where() {
  awk -F '[ ,]' -v n=$n "{ a = \$2; b = \$4 } !/^[MV]/ || ($1)" full > marked
  (ulimit -t 10; "$PROGRAM" complete --mirror marked > mirrored 2> err) ||
    { echo "$pattern, marked where $1: too slow, or failed: $(cat err)"; exit 1; }
  "$PROGRAM" check mirrored > out
  grep -q ' 0 filled in, 0 left unmarked' out
}

for pattern in yoshimura turned_yoshimura waterbomb waterbomb_by_squares; do
  $pattern | "$PROGRAM" complete - > full 2> err
  mirror_where 'a <= n / 4 && b <= n / 4'
  mirror_where 'a <= n / 2 && b <= n / 2'
  mirror_where 'a >= n / 2 && b >= n / 2'
  mirror_where '(a <= n / 2 && b <= n / 2) || a == n || b == n'
  mirror_where 'a <= n / 2 && b <= n / 2 && (seed = (seed * 75 + 74) % 65537) % 2'
done
