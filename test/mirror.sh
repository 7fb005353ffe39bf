#!/bin/sh
# Runs the built program, $PROGRAM, with --mirror on large designs whose mirrored directions often
# can't all stay. It starts in an empty folder.
set -eu

n=256

waterbomb() {
  awk -v n=$n 'BEGIN {
    print "sheet", n, n
    for (i = 1; i < n; i++) {
      print "?", i ",0", i "," n
      if (i % 2 == 0) print "?", "0," i, n "," i
    }
    for (y = 0; y < n; y++) for (x = 0; x < n; x++) {
      d = (x + y + int(y / 2)) % 2
      print "?", x + d "," y, x + 1 - d "," y + 1
    }
  }'
}

# The same, with each upright crease written a square at a time.
waterbomb_by_squares() {
  waterbomb | awk -F '[ ,]' '$2 != $4 { print; next }
    { for (y = $3; y < $5; y++) print "?", $2 "," y, $2 "," y + 1 }'
}

yoshimura() {
  awk -v n=$n 'BEGIN {
    print "sheet", n, n
    for (i = 1; i < n; i++) print "?", "0," i, n "," i
    for (y = 0; y < n; y++) for (x = 0; x < n; x++) {
      d = (x + y) % 2
      print "?", x + d "," y, x + 1 - d "," y + 1
    }
  }'
}

turned_yoshimura() {
  yoshimura | awk -F '[ ,]' 'NR == 1 { print; next } { print "?", $3 "," $2, $5 "," $4 }'
}

# Keeps the directions in the file `full` that meet a condition on their ends' columns, a and b, and
# mirrors them. That takes about a second, and is stopped after 10 s of the processor's time.
mirror_where() {
  awk -F '[ ,]' -v n=$n "{ a = \$2; b = \$4 } !/^[MV]/ || ($1)" full > marked
  (ulimit -t 10; "$PROGRAM" complete --mirror marked > mirrored 2> err) ||
    { echo "$pattern, marked where $1: too slow, or failed: $(cat err)"; exit 1; }
  "$PROGRAM" check mirrored > out
  grep -q ' 0 filled in, 0 left unmarked' out
}

for pattern in yoshimura turned_yoshimura waterbomb waterbomb_by_squares; do
  $pattern | "$PROGRAM" complete - > full 2> err
  mirror_where 'a <= n / 4 && b <= n / 4'
  mirror_where 'a <= n / 2 && b <= n / 2'
  mirror_where 'a >= n / 2 && b >= n / 2'
  mirror_where '(a <= n / 2 && b <= n / 2) || a == n || b == n'
  mirror_where 'a <= n / 2 && b <= n / 2 && (seed = (seed * 75 + 74) % 65537) % 2'
done

# Checking one order of these 24,000 faces takes most of the work, so the mirrored directions can't
# be settled. There's still an order, and the summary says why they gave way.
awk -v w=48005 'BEGIN {
  print "sheet", w, 1
  for (x = 3; x < 24000; x += 4) {
    printf "V %d,0 %d,1\nM %d,0 %d,1\n", x, x, x + 1, x + 1
    printf "? %d,0 %d,1\n? %d,0 %d,1\n", w - x, w - x, w - x - 1, w - x - 1
  }
}' > long
"$PROGRAM" complete --layers --mirror long > out 2> err
grep -q '^creases: 12,000 mirrored directions gave way. The work ran out, .* can be stacked' err
[ "$(grep -c ' # gave way$' out)" -eq 12000 ]
