# What the scripts in this folder share.

# Runs the program, saves what it prints in the files out and err, and checks its exit code.
expect_exit() {
  expected_code=$1
  shift
  code=0
  "$PROGRAM" "$@" > out 2> err || code=$?
  if [ "$code" != "$expected_code" ]; then
    echo "$*: expected exit code $expected_code, but got $code: $(cat err)"
    exit 1
  fi
}

expect_line() {
  grep -qxF -- "$1" out || { echo "expected the line '$1', but got: $(head -c 2000 out)"; exit 1; }
}

# Prints every line and diagonal of a grid of n by n squares, all unmarked.
full_grid() {
  awk -v n="$1" 'BEGIN {
    print "sheet", n, n
    for (i = 1; i < n; i++) printf "? %d,0 %d,%d\n? 0,%d %d,%d\n", i, i, n, i, n, i
    for (i = 0; i < n; i++) {
      printf "? %d,0 %d,%d\n? 0,%d %d,%d\n", i, n, n - i, i, n - i, n
      printf "? 0,%d %d,0\n? %d,%d %d,%d\n", i + 1, i + 1, i, n, n, i
    }
  }'
}
