#!/bin/sh
# Runs the built program, $PROGRAM, with --layers on large designs. It starts in an empty folder.
set -eu
. "$(dirname "$0")/helpers.sh"

# Prints an unmarked grid of n by n squares, which all land in one pile.
map() {
  awk -v n="$1" 'BEGIN {
    print "sheet", n, n
    for (i = 1; i < n; i++) printf "? %d,0 %d,%d\n? 0,%d %d,%d\n", i, i, n, i, n, i
  }'
}

# The same, with scattered marks on the creases that reach the edge. The seed chooses them.
map_with_rim() {
  map "$1"
  awk -v n="$1" -v seed="$2" '
    function mark() { seed = (seed * 75 + 74) % 65537; return seed % 2 ? "M" : "V" }
    BEGIN {
      for (i = 1; i < n; i++) {
        printf "%s %d,0 %d,1\n", mark(), i, i
        printf "%s %d,%d %d,%d\n", mark(), i, n - 1, i, n
        printf "%s 0,%d 1,%d\n", mark(), i, i
        printf "%s %d,%d %d,%d\n", mark(), n - 1, i, n, i
      }
    }'
}

# An unmarked pile of 900 is stacked, and so is the marked design that it becomes.
map 30 > unmarked
expect_exit 0 complete --layers unmarked
mv out marked
expect_exit 0 faces --layers marked
[ "$(grep -c '^pile' out)" -eq 1 ]
[ "$(tail -n 1 out | wc -w)" -eq 901 ]
expect_exit 0 draw --layers marked

# A long pleat with one slip, where only three faces are to blame.
awk 'BEGIN {
  print "sheet 2000 1"
  for (i = 1; i < 1000; i++) {
    x = 2 * i + i % 2
    printf "%s %d,0 %d,1\n", (i % 2 == 1) != (i > 501) ? "V" : "M", x, x
  }
}' > slip
expect_exit 1 check --layers slip
[ "$(grep '^Face ' out | cut -d : -f 1 | tr '\n' ' ')" = 'Face 501 Face 502 Face 503 ' ]

# This takes a long search, and every run comes to the same answer.
map_with_rim 12 2 > rim
expect_exit 0 complete --layers rim
mv out completed
expect_exit 0 complete --layers rim
cmp out completed
expect_exit 0 check --layers completed

# A pile of 40,000 has too many pairs to start on.
gave_up='The search for an order of the layers gave up.'
warning="Passing the local tests doesn't prove that the layers can't collide."
map 200 > deep
expect_exit 4 check --layers deep
[ "$(tail -n 2 out)" = "$(printf '%s\n%s' "$gave_up" "$warning")" ]
for command in faces draw complete; do
  expect_exit 4 $command --layers deep
  [ "$(cat err)" = "creases: Every meeting passes the local tests. $gave_up $warning" ]
done
cmp out deep

# This one uses up all the work in the search itself.
map_with_rim 24 1 > hard
expect_exit 4 check --layers hard
