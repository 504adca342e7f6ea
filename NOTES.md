# Notes

## Rules that must always hold
1. Every row uses exactly the stitches that the previous row left, besides the sleeves' at a join. No
   stitch is lost or invented at a join or a split, and each underarm's two sides match.
2. Each section, of the body or of a sleeve, holds whole motifs and is within its tolerance. A yoke's
   wedges are equal, and no adjustment is larger than the pattern allows.
3. A larger size is never narrower than a smaller one, in its body or its sleeves: in a straight section,
   at either end of a yoke, or on any row of a yoke that has the same number of rows in both.
4. A size is only called impossible when no counts, for its body and any sleeves together, could solve
   it along with the smaller sizes that were solved.
5. A size that's impossible only because of smaller ones names the last of them that was solved, and
   every place that's to blame: each line of the table whose "at most" is below its "at least". Each of
   those counts can be reached, and neither can be passed. Without sleeves there's always such a place.
   With sleeves there may be none, and then it says so.
6. Increases and decreases are spread as evenly as possible.
7. The two halves of a pair mirror each other, with their shaping equally far from the edges.
8. A sleeve's round starts at the middle of its underarm, to within half a stitch, and the two parts
   add up to the underarm.
9. A pattern reads the same whichever line breaks it has.

## Other rules
These are the ones that neither SPEC.md nor README.md gives.

**Reading a pattern**
- Numbers go up to 1,000,000, and so do the stitches that a width plus its tolerance comes to. Inches
  and gauges have at most three decimal places, not counting zeros at the end. No number has a sign
  or an exponent. Anything else is refused, and never rounded.
- Two sizes can't have the same name. Control characters in a name are printed as U+FFFD.
- A yoke has no `repeat`, and no stitches outside its wedges.
- The section that joins or splits can't be the first `section`, even if a `sleeve` is written above it.
- A refusal of an unknown word lists every word that a line can start with. One for indentation names
  the section that the line would belong to, and one for a `shrink to` or `grow to` that goes the wrong
  way names the first such size.

**Choosing the counts**
- A section holds at least one whole repeat, besides its extra stitches. A width exactly at the edge of
  its tolerance is accepted, and a yoke may end on the count that it started with.
- The first section is never adjusted, so an `adjust` line has no effect there, or in the first sleeve
  section.
- In finding the closest counts, a sleeve's line of the table counts once, though there are two sleeves.
  A tie goes to the narrower count at the first line that differs.
- If two sizes' closest counts would cross, the larger size keeps its own and the smaller narrows, as
  far as its rules let it. Past that, the larger widens. Two sizes may come out the same.
- The underarm's stitches aren't compared between sizes.

**What's printed**
- Widths are at their section's gauge, and are rounded to 0.01 in: to the nearest in the table and for a
  place that's to blame, and away from the measurement for an impossible size's nearest counts.
- An "at least" can be fewer than the table shows. With sleeves, each place that's to blame may take a
  different way of knitting to reach its counts.
- The gap in "At the nearest" makes no allowance for `adjust`.
- A row that's too narrow for its `paired` gets no warning.
