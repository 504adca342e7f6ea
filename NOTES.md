# Notes

## Open questions about the spec
None.

## Rules that must always hold
1. Every row uses exactly the stitches that the previous row left, besides the sleeves' at a join.
2. Each section holds whole motifs, and a yoke's wedges are equal.
3. Each section is within its tolerance, and no adjustment is larger than the pattern allows.
4. A larger size is never narrower than a smaller one: in a straight section, at either end of a
   yoke, or on any row of a yoke that has the same number of rows in both.
5. A size is only called impossible when no counts, for its body and any sleeves together, could solve
   it along with the smaller sizes that were solved.
6. Increases and decreases are spread as evenly as possible.
7. A size that's impossible only because of smaller ones names every place that's to blame. Without
   sleeves there's always at least one. With sleeves there may be none, and then it says so.
8. Both counts on such a line are true and can't be bettered: each can be reached, and neither can be
   passed.
9. No stitch is lost or invented at a join or a split, and each underarm's two sides match.
10. Sleeves keep every rule that sections have, so a larger size's sleeve is never narrower.
11. The two halves of a pair mirror each other, with their shaping equally far from the edges.
12. A section without `paired` is shaped exactly as it was before that line was added.
13. A sleeve's round starts at the middle of its underarm, to within half a stitch, and the two parts
    add up to the underarm.
14. A pattern reads the same whichever line breaks it has.

## Other rules
- "Closest" means the least sum of squared errors, in stitches. Each line of the table counts once,
  though there are two sleeves. A tie goes to the narrower count at the first line that differs.
- If two sizes' closest counts would cross, the larger size keeps its own and the smaller narrows, as
  far as its rules let it. Past that, the larger widens. Two sizes may come out the same.
- If two sizes can each be knitted, but only with the larger one narrower, the smaller is kept.
- The larger then names the last smaller size that was solved, and lists each place whose "at most" is
  below its "at least". Equal counts aren't to blame. A place is a line of the table, and has the name
  and the order that it has there.
- "At most" is the most stitches that the size has there, in any way of knitting the whole of it, with
  the other sizes left aside. "At least" is the fewest that the named size has there, in any way of
  knitting it together with the solved sizes below it, which can be fewer than the table shows. With
  sleeves, each place may take a different way of knitting to reach its count.
- A width exactly at the edge of its tolerance is accepted. Printed widths are at their section's
  gauge, and are rounded to 0.01 in: to the nearest in the table and for a place that's to blame, and
  away from the measurement for an impossible size's nearest counts.
- The extra row of a join or a split is in addition to the section's `rows` and its adjustment. What
  it leaves has no line in the table, so it has no tolerance and isn't compared between sizes. Nor are
  the underarm's stitches.
- The section that joins or splits can't be the first `section`, even if a `sleeve` is written above it.
- The gap in "At the nearest" is between what the extra row leaves and the section's count, with no
  allowance for `adjust`.
- A section holds at least one whole repeat, besides its extra stitches.
- An adjustment is one row in addition to the section's `rows`, and is left out if the count doesn't
  change. It can at most halve or double the stitches. The first section has none, and nor has the
  first sleeve section, so an `adjust` line there has no effect.
- A shaping row changes each wedge by one stitch, so a yoke with too few rows is impossible. A yoke
  may end on the count that it started with. It has no `repeat`, and no stitches outside its wedges.
- `paired` only changes how a section's shaping rows are worked. It never changes a count, where those
  rows fall, or which sizes are possible. A row that's too narrow for it has as many plain stitches at
  its edges as fit, with no warning.
- The last line explains `ssk` just when some row has one. A paired section that only grows, keeps its
  count or is only in impossible sizes has none.
- Numbers go up to 1,000,000, and so do the stitches that a width plus its tolerance comes to. Inches
  and gauges have at most three decimal places, not counting zeros at the end. No number has a sign
  or an exponent. Anything else is refused, and never rounded.
- The complaint about a line that starts with an unknown word lists every word that a line can start
  with.
- A `gauge`, `tolerance` or `adjust` that's refused for its indentation is named with the section that it
  would belong to. A `shrink to` or `grow to` that goes the wrong way is named with the first such size.
- Two sizes can't have the same name. Control characters in a name are printed as U+FFFD.
