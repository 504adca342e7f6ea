# stitches

A command that solves a knitting pattern's stitch counts for every size, so that ribbing, motifs and
shaping rows all come out even. It prints the counts, and then the rows to knit for each size.

    stet build
    tmp/main examples/fern.knit

Give `-` in place of a file to read standard input. The exit code is 0 if every size was solved, 1 if
any is impossible, 2 if the pattern can't be read, and 3 if the output couldn't be written.

## A pattern

    sizes S M L
    gauge 5.5
    tolerance 0.75
    adjust 3

    section Ribbing
      width 35 40 44
      repeat 4
      rows 12

    section Lace
      width 35 40 45.5
      repeat 11 + 3
      rows 80 84 88

    section Yoke
      width 35 40 45
      wedges 8
      shrink to 19 20 21
      rows 36 40 44

| Line | Meaning |
|-|-|
| `title Fern` | An optional heading. |
| `sizes S M L` | The sizes' names, smallest first. |
| `gauge 5.5` | Stitches per inch. |
| `tolerance 0.75` | How many inches a width may be off, either way. |
| `adjust 3` | The most stitches that may be added or removed on the way into a section. 0 if it's left out. |
| `section Lace` | Starts a section. Sections are knitted in order. |
| `width 35 40 44` | The section's width in inches, which is its circumference if it's knitted in the round. |
| `rows 12` | How many rows the section has. |
| `repeat 11 + 3` | A multiple of 11 stitches, and 3 more. Without it, the section is plain. |
| `wedges 8` | Shapes the section in 8 equal wedges, from its `width` to the width on the next line. |
| `shrink to 19 20 21` | Where the wedges end. For a yoke that's knitted from the neck down, write `grow to`. |

`gauge`, `tolerance` and `adjust` may go at the top, and a section may give its own. Widths, `rows`,
`tolerance` and `adjust` take one value for all the sizes, or one for each. A `#` at the start of a
line, or by itself after a line's words, begins a comment.

## What it prints

For that pattern, in part:

    Stitches    S               M               L
    Ribbing     192 (34.91 in)  220 (40 in)     impossible
    Lace        190 (34.55 in)  223 (40.55 in)  impossible
    Yoke        192 (34.91 in)  224 (40.73 in)  impossible
    Yoke (end)  104 (18.91 in)  112 (20.36 in)  impossible

    Size S
      Cast on 192 sts.
      Ribbing
        Rows 1-12: work the 4-st repeat 48 times. (192 sts)
      Lace
        Row 13: k47, k2tog, k94, k2tog, k47. (190 sts)
        Rows 14-93: work the 11-st repeat 17 times, then 3 sts more. (190 sts)
      Yoke
        Row 94: k47, kfb, k94, kfb, k47. (192 sts)
        Row 95: k192. (192 sts)
        Row 96: (k22, k2tog) 8 times. (184 sts)
        Rows 97-98: k184. (184 sts)
        ...

    Size L is impossible.
      Lace has no count that comes out even within 0.75 in of 45.5 in.
      The nearest are 245 sts (44.54 in) and 256 sts (46.55 in).

If a size could be knitted, but only narrower than a smaller one, the smaller is kept, and each place
that's to blame gets a line. With a neck of 29 for 19 in size XS of examples/fern.knit:

    Size S is impossible.
      It could only be knitted narrower than size XS.
      Yoke (end) can have at most 112 sts (20.36 in), but size XS needs at least 160 sts (29.09 in).

Where several sets of counts would do, it takes the one that's closest to the measurements. The rows
are written for the right side, as in the round. On a wrong-side row of flat knitting, purl instead.

## What's proved, and what's tested

These are proved for every pattern, once it has been read. The proofs are about the counts and the
planned rows, and stop where those are put into words.

- Each section holds whole motifs and is within its tolerance, and so are both ends of a yoke. No
  adjustment is larger than allowed.
- A larger size never has fewer stitches than a smaller one, in a straight section or at either end
  of a yoke. If two sizes' yokes have the same number of rows, that holds after each of those rows
  too. If they don't, the larger size can be the narrower one partway through.
- No other counts for a size are closer to its measurements, unless they'd leave no room for a smaller
  size or be wider than a larger one.
- Every planned row uses exactly the stitches that the previous row left, and each section's rows end
  on its count.
- A section has just the rows that were asked for, after one adjusting row if the count changes. A
  straight section's rows are all in its motif. Each of a yoke's rows is plain, or is made of the
  number of equal wedges that was asked for.
- Every stretch of an adjusting row has its exact share of the increases or decreases, rounded up or
  down. So does every run of a yoke's rows, of the shaping rows. Each of a yoke's rows is as near to
  a straight slope between its ends as whole wedges allow.
- A size is called impossible only if no counts could solve it along with the smaller sizes that were
  solved. The sections or yoke ends that are blamed really can't be knitted together, and could be
  without the first of them or the last.
- The counts that a blamed section needs are exactly those that suit it. If none does, the nearest
  counts are the closest on either side of its width that hold whole motifs.
- A size that's impossible only because of smaller ones has at least one place to blame. The places
  that are found are just those where its "at most" is below the "at least" of the last smaller size
  that was solved, in the table's order.
- Both of those counts can be reached, and neither can be passed: "at most" by any way of knitting the
  size alone, and "at least" by any way of knitting the smaller size with the solved sizes below it.

It's also proved that reading a pattern's text, solving it and wording the result always finish, and
that reading, solving, planning the rows and explaining an impossible size don't crash. That supposes
that there's enough memory. One limit is checked at run time: the sum of the squared errors has to fit
in 128 bits, which it does for up to 10^14 sections.

These are only tested:

- That the file is read as it was meant, so that all sizes have the same gauge and wedges, for
  instance. The generated patterns have fractions, and their own values for each size and section.
- Putting the rows and the table into words, and that this doesn't crash. A simulated knitter follows
  the printed rows of those patterns, stitch by stitch. What it knits is checked for the rules above
  on motifs, tolerances, adjustments, rows and sizes, and against the table's counts and inches.
- The wording of an explanation, with its inches, the limits that it quotes, and a line for each place
  that was found to blame. It's compared with one that's found by trying every count.
- That a long pattern is solved and explained quickly, which is tried with 200,000 sections.
- Which counts a tie goes to, which is compared with trying every count on small patterns.
- The command line and the exit codes.
