#!/bin/sh
# Runs the built program, $PROGRAM, on patterns with so many sections that each takes about a second,
# but would take minutes if the time grew with their square.
set -eu

sections=200000

# Takes an awk expression for the width of section `at`, of `n`, and then a line to expect.
check() {
  awk -v n="$sections" "BEGIN {
    print \"sizes S\ngauge 5\ntolerance 1\"
    for (at = 1; at <= n; at++) print \"section P\" at \"\nrows 1\nwidth \" ($1)
  }" > many.knit

  code=0
  timeout 30 "$PROGRAM" many.knit > out || code=$?
  [ "$code" -le 1 ] || { echo "exit code $code (124 means too slow) for widths $1"; exit 1; }
  grep -qxF -- "$2" out || { echo "expected the line '$2' for widths $1"; exit 1; }
}

check 40 "  Bind off 200 sts."

# A conflict may lie anywhere, and may take in two sections or all of them.
check 'at == 1 ? 90 : 40' "    P1 needs 445 to 455 sts"
check 'at == n / 2 ? 90 : 40' "    P100000 needs 445 to 455 sts"
check 'at == n ? 90 : 40' "    P200000 needs 445 to 455 sts"
check 'at == 1 ? 39 : at == n ? 42 : 40' "    P1 needs 190 to 200 sts"
check 'at == n / 4 ? 39 : at == n / 2 ? 42 : 40' "    P50000 needs 190 to 200 sts"
