#!/bin/sh
# Runs the built program, $PROGRAM, on large patterns with sleeves.
set -eu

# Twelve sizes of twelve sections, each of which has wedges. Takes 'join' or 'split', the tolerance,
# how many inches the body grows by from size to size, and an awk expression for what size `k` may
# adjust by in section `at`.
check() {
  awk -v meeting="$1" -v tolerance="$2" -v growth="$3" "
    function line(keyword, first, step,   k) {
      printf \"%s\", keyword
      for (k = 0; k < 12; k++) printf \" %s\", first + step * k
      print \"\"
    }

    BEGIN {
      line(\"sizes\", 1, 1)
      print \"gauge 8\ntolerance \" tolerance
      for (at = 0; at < 12; at++) {
        is_yoke = at < 8 && (at < 4) == (meeting == \"split\")
        width = at >= 8 ? 12 : is_yoke ? 52 : 32
        step = growth * (at >= 8 ? 0.25 : is_yoke ? 1.5 : 1)
        print (at < 8 ? \"section P\" : \"sleeve P\") at \"\nwedges 1\"
        if (at == 4) print meeting \" 8\"
        line(\"width\", width, step)
        line(\"grow to\", width, step)
        line(\"rows\", 1, 1)
        printf \"adjust\"
        for (k = 0; k < 12; k++) printf \" %d\", ($4)
        print \"\"
      }
    }" > sweater.knit

  code=0
  timeout 20 "$PROGRAM" sweater.knit > out || code=$?
  [ "$code" = 0 ] || { echo "exit code $code (124 means too slow) for: $*"; exit 1; }
  [ "$(grep -c 'sleeves (make 2)' out)" = 12 ] || { echo "expected 12 sleeves for: $*"; exit 1; }
}

for meeting in join split; do
  check $meeting 2 3 4

  # Sizes that overlap, each with its own limits, have more narrowest ways.
  check $meeting 2 0 0
  check $meeting 2 0.5 '(k * 7 + at * 5) % 9'
  check $meeting 2 1 'k > at % 4 ? 40 : 0'
  check $meeting 20 3 4
done

# The extra row may leave more stitches than any section can have.
cat > giant.knit <<END
sizes Giant
gauge 1
tolerance 0
adjust 1000000
section Body
  width 1000000
  rows 1
section Yoke
  join 250000
  width 1000000
  rows 1
sleeve Arm
  width 1000000
  rows 1
END
"$PROGRAM" giant.knit > out
line="    Row 3: (k2tog) 1000000 times. (1000000 sts)"
grep -qxF -- "$line" out || { echo "expected the line '$line'"; exit 1; }
