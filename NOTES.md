# Notes

## Open questions about the spec
- **May a larger size be narrower partway through a yoke?** It can be, if the sizes' yokes have
  different rows. Growing from 112 sts in 8 wedges, a size that reaches 200 in 40 rows is wider on row
  40 than one that reaches 208 in 48, which has 192. The alternatives are to shape the larger yoke
  unevenly, or to call that size impossible.
- **Is a garment one piece?** The spec doesn't mention sleeves. A pattern here is one piece, knitted
  from cast-on to bind-off, so no stitches are put on hold or joined in from another piece.
- **Which size gives way** when two can each be knitted, but only with the larger one narrower? The
  smaller size is kept, and the larger is reported as impossible. So one slip in the smallest size
  can make all the others impossible. The alternative is to keep as many sizes as can be kept.
- **Should the limits be lower?** A section with a million rows, or a million counts within its
  tolerance, takes about 30 MB, so hundreds of them can use up the memory. No garment comes near that.

## Rules that must always hold
1. Every row uses exactly the stitches that the previous row left.
2. Each section holds whole motifs, and a yoke's wedges are equal.
3. Each section is within its tolerance, and no adjustment is larger than the pattern allows.
4. A larger size is never narrower than a smaller one: in a straight section, at either end of a
   yoke, or on any row of a yoke that has the same number of rows in both.
5. A size is only called impossible when there's no way to knit it, or none that's as wide as the
   smaller sizes that were solved.
6. Increases and decreases are spread as evenly as possible.

## Other rules
- "Closest" means the least sum of squared errors, in stitches. A tie goes to the narrower count.
- If two sizes' closest counts would cross, the larger size keeps its own and the smaller narrows, as
  far as its rules let it. Past that, the larger widens. Two sizes may come out the same.
- A width exactly at the edge of its tolerance is accepted. Printed widths are rounded to 0.01 in:
  to the nearest in the table, and away from the measurement for an impossible size's nearest counts.
- A section holds at least one whole repeat, besides its extra stitches.
- An adjustment is one row in addition to the section's `rows`, and is left out if the count doesn't
  change. It can at most halve or double the stitches. The first section is cast on, with none.
- A shaping row changes each wedge by one stitch, so a yoke with too few rows is impossible. A yoke
  may end on the count that it started with. It has no `repeat`, and no stitches outside its wedges.
- Numbers go up to 1,000,000, and so do the stitches that a width plus its tolerance comes to. Inches
  and gauges have at most three decimal places, not counting zeros at the end. No number has a sign
  or an exponent. Anything else is refused, and never rounded.
- Two sizes can't have the same name. Control characters in a name are printed as U+FFFD.
