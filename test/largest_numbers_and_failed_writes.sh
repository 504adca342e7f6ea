#!/bin/sh
# Runs the built program, $PROGRAM, on the largest numbers that a pattern may hold, and with output
# that cannot be written.
set -eu

expect_line() {
  grep -qxF -- "$1" out || { echo "expected the line '$1' in: $(head -c 2000 out)"; exit 1; }
}

expect_exit() {
  [ "$code" = "$1" ] || { echo "expected exit code $1, but got $code"; exit 1; }
}

# A million stitches, shaped on nearly every one of a million rows.
cat > yoke.knit <<END
sizes Giant
gauge 1
tolerance 0
section Yoke
  width 1000000
  wedges 1
  shrink to 1
  rows 1000000
END
"$PROGRAM" yoke.knit > out
expect_line "    Row 1: k999998, k2tog. (999999 sts)"
expect_line "    Row 1000000: k2tog. (1 st)"

# The same in pairs, with a margin that only the first half of the rows have room for.
cat > paired.knit <<END
sizes Giant
gauge 1
tolerance 0
section Yoke
  width 1000000
  wedges 2
  paired 250000
  shrink to 2
  rows 499999
END
"$PROGRAM" paired.knit > out
expect_line "    Row 1: k250000, k2tog, k499996, ssk, k250000. (999998 sts)"
expect_line "    Row 249999: k250000, k2tog, ssk, k250000. (500002 sts)"
expect_line "    Row 250000: k249999, k2tog, ssk, k249999. (500000 sts)"
expect_line "    Row 499999: k2tog, ssk. (2 sts)"

# Every count up to a million is a candidate, and any may follow almost any other.
cat > wide.knit <<END
sizes A B
gauge 1
tolerance 500000
adjust 1000000
section Wide
  width 500000
  rows 1
section Narrow
  width 309017
  rows 1
END
"$PROGRAM" - < wide.knit > out
expect_line "  Cast on 500000 sts."
expect_line "  Bind off 309017 sts."

# No count is both even and odd, however far the search goes.
cat > parity.knit <<END
sizes A
gauge 1
tolerance 500000
section Even
  width 500000
  repeat 2
  rows 1
section Odd
  width 500000
  repeat 2 + 1
  rows 1
END
code=0
"$PROGRAM" parity.knit > out || code=$?
expect_exit 1
expect_line "Size A is impossible."

# Output that's lost mustn't look like success.
if [ -w /dev/full ]; then
  code=0
  "$PROGRAM" parity.knit > /dev/full 2> err || code=$?
  expect_exit 3
fi

# The same goes for a reader that stops early. This output is far more than a pipe can hold.
{
  code=0
  "$PROGRAM" yoke.knit 2> err || code=$?
  echo "$code" > code
} | head -n 1 > out
code=$(cat code)
expect_exit 3
