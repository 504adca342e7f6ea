#!/bin/sh
# Runs the built program, $PROGRAM, on patterns with so many sections that each takes about a second,
# but would take minutes if the time grew with their square.
set -eu

sections=200000

# Takes an awk expression for the width of section `at`, of `n`, and then a line to expect.
check() {
  awk -v n="$sections" "BEGIN {
    print \"sizes S\ngauge 5\ntolerance 1\"
    for (at = 1; at <= n; at++) print \"section P\" at \"\nrows 1\nwidth \" ($1)
  }" > many.knit

  code=0
  timeout 30 "$PROGRAM" many.knit > out || code=$?
  [ "$code" -le 1 ] || { echo "exit code $code (124 means too slow) for widths $1"; exit 1; }
  grep -qxF -- "$2" out || { echo "expected the line '$2' for widths $1"; exit 1; }
}

check 40 "  Bind off 200 sts."

# A conflict may lie anywhere, and may take in two sections or all of them.
check 'at == 1 ? 90 : 40' "    P1 needs 445 to 455 sts"
check 'at == n / 2 ? 90 : 40' "    P100000 needs 445 to 455 sts"
check 'at == n ? 90 : 40' "    P200000 needs 445 to 455 sts"
check 'at == 1 ? 39 : at == n ? 42 : 40' "    P1 needs 190 to 200 sts"
check 'at == n / 4 ? 39 : at == n / 2 ? 42 : 40' "    P50000 needs 190 to 200 sts"

# Takes awk expressions for size M's tolerance and repeat in section `at`, and then the most stitches
# that M can have. That's too few in every section, since size S has 204.
check_blame() {
  awk -v n="$sections" "BEGIN {
    print \"sizes S M\ngauge 1\"
    for (at = 1; at <= n; at++)
      print \"section P\" at \"\nrows 1\nwidth 204 96\ntolerance 0 \" ($1) \"\nrepeat \" ($2)
  }" > many.knit

  code=0
  timeout 30 "$PROGRAM" many.knit > out || code=$?
  [ "$code" = 1 ] || { echo "exit code $code (124 means too slow) for tolerances $1"; exit 1; }
  line="can have at most $3 sts ($3 in), but size S needs at least 204 sts (204 in)."
  [ "$(grep -cF -- "$line" out)" = "$sections" ] || { echo "expected '$line' everywhere"; exit 1; }
}

check_blame 5 1 101

# One section may hold all the others far below their tolerances, or each may be the tightest so far.
check_blame 'at == 1 ? 0 : 900000' 1 96
check_blame 'at == n ? 0 : 900000' 1 96
check_blame '4 * (n - at)' 1 96
check_blame '4 * (n - at) + 23' 'at % 2 ? 4 : 6' 108
