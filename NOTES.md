# Notes

## Open questions about the spec
- **Is a garment one piece?** The spec doesn't mention sleeves. A pattern here is one piece, knitted
  from cast-on to bind-off, so no stitches are put on hold or joined in from another piece.
- **Which size gives way** when two can each be knitted, but only with the larger one narrower? The
  smaller size is kept, and the larger is reported as impossible.

## Rules that must always hold
1. Every row uses exactly the stitches that the previous row left.
2. Each section holds whole motifs, and a yoke's wedges are equal.
3. Each section is within its tolerance, and no adjustment is larger than I allowed.
4. A larger size is never narrower than a smaller one.
5. A size is only called impossible when there's no way to knit it.
6. Increases and decreases are spread as evenly as possible.
