#!/bin/sh
# Runs the built program, $PROGRAM, with --mirror on large designs. It starts in an empty folder.
set -eu
. "$(dirname "$0")/helpers.sh"

# The same grid is marked in two ways below, with directions that pass together.
full_grid 200 > dense
expect_exit 0 complete dense
mv out completed

# With its left half marked, the rest is filled in.
{ cat dense; awk -F '[ ,]' '/^[MV]/ && $2 <= 100 && $4 <= 100' completed; } > half
expect_exit 0 check --mirror half
expect_line 'Creases   239600 (119900 supplied, 119700 filled in, 0 left unmarked)'

# Marks that are scattered over both halves clash with their images all over the sheet.
{ cat dense; awk '/^[MV]/ { seed = (seed * 75 + 74) % 65537; if (seed % 10 < 3) print }' completed; } \
  > scattered
expect_exit 0 complete --mirror scattered
mv out mirrored
expect_exit 0 check mirrored
expect_line 'Creases   239600 (239600 supplied, 0 filled in, 0 left unmarked)'

# A mark at one end of the largest sheet is mirrored at the other.
side=1000000000
printf 'sheet %s %s\nM 0,1 1,0\n? %s,0 %s,1\n' $side $side $((side - 1)) $side > corners
expect_exit 0 complete --mirror corners
expect_line 'M 999999999,0 1000000000,1'

# A pile of 1,001 whose left half is pleated gets the same pleats on its right.
awk 'BEGIN {
  print "sheet 1001 1"
  for (x = 1; x <= 1000; x++) printf "%s %d,0 %d,1\n", (x > 500 ? "?" : x % 2 ? "M" : "V"), x, x
}' > half
expect_exit 0 complete --layers --mirror half
[ "$(tail -n 500 out)" = "$(awk 'BEGIN {
  for (x = 501; x <= 1000; x++) printf "%s %d,0 %d,1\n", x % 2 ? "V" : "M", x, x
}')" ]

# In these tessellations, the mirrored directions often can't all stay.
n=256

waterbomb() {
  awk -v n=$n 'BEGIN {
    print "sheet", n, n
    for (i = 1; i < n; i++) {
      print "?", i ",0", i "," n
      if (i % 2 == 0) print "?", "0," i, n "," i
    }
    for (y = 0; y < n; y++) for (x = 0; x < n; x++) {
      d = (x + y + int(y / 2)) % 2
      print "?", x + d "," y, x + 1 - d "," y + 1
    }
  }'
}

# The same, with each upright crease written a square at a time.
waterbomb_by_squares() {
  waterbomb | awk -F '[ ,]' '$2 != $4 { print; next }
    { for (y = $3; y < $5; y++) print "?", $2 "," y, $2 "," y + 1 }'
}

yoshimura() {
  awk -v n=$n 'BEGIN {
    print "sheet", n, n
    for (i = 1; i < n; i++) print "?", "0," i, n "," i
    for (y = 0; y < n; y++) for (x = 0; x < n; x++) {
      d = (x + y) % 2
      print "?", x + d "," y, x + 1 - d "," y + 1
    }
  }'
}

turned_yoshimura() {
  yoshimura | awk -F '[ ,]' 'NR == 1 { print; next } { print "?", $3 "," $2, $5 "," $4 }'
}

# Keeps the directions in the file `full` that meet a condition on their ends' columns, a and b, and
# mirrors them. That takes about a second, and is stopped after 10 s of the processor's time.
mirror_where() {
  awk -F '[ ,]' -v n=$n "{ a = \$2; b = \$4 } !/^[MV]/ || ($1)" full > marked
  (ulimit -t 10; "$PROGRAM" complete --mirror marked > mirrored 2> err) ||
    { echo "$pattern, marked where $1: too slow, or failed: $(cat err)"; exit 1; }
  expect_exit 0 check mirrored
  grep -q ' 0 filled in, 0 left unmarked' out
}

for pattern in yoshimura turned_yoshimura waterbomb waterbomb_by_squares; do
  $pattern | "$PROGRAM" complete - > full 2> err
  mirror_where 'a <= n / 4 && b <= n / 4'
  mirror_where 'a <= n / 2 && b <= n / 2'
  mirror_where 'a >= n / 2 && b >= n / 2'
  mirror_where '(a <= n / 2 && b <= n / 2) || a == n || b == n'
  mirror_where 'a <= n / 2 && b <= n / 2 && (seed = (seed * 75 + 74) % 65537) % 2'
done

# Checking one order of these 24,000 faces takes most of the work, so the mirrored directions can't
# be settled. There's still an order, and the summary says why they gave way.
awk -v w=48005 'BEGIN {
  print "sheet", w, 1
  for (x = 3; x < 24000; x += 4) {
    printf "V %d,0 %d,1\nM %d,0 %d,1\n", x, x, x + 1, x + 1
    printf "? %d,0 %d,1\n? %d,0 %d,1\n", w - x, w - x, w - x - 1, w - x - 1
  }
}' > long
expect_exit 0 complete --layers --mirror long
grep -q '^creases: 12,000 mirrored directions gave way. The work ran out, .* can be stacked' err
[ "$(grep -c ' # gave way$' out)" -eq 12000 ]
