# stitches

This command works out a knitting pattern's stitch counts for every size, so that ribbing, motifs and
shaping all come out even. You give it your stitches per inch, your measurements and the stitch patterns
that have to fit. It prints the counts and the rows to knit, or says why a size can't be knitted.

## An example

The file examples/cowl.knit describes a cowl in two sizes. Its edge is ribbed in fours, and its lace
needs a multiple of 11 stitches and 3 more.

    title Fern Cowl
    sizes Short Long
    gauge 5.5      # stitches per inch
    tolerance 0.5  # inches either way
    adjust 4       # the most stitches to add or remove between two sections

    section Edge
      width 22 44
      repeat 4
      rows 6

    section Lace
      width 22.5 44.5
      repeat 11 + 3
      rows 30 24

Build the program and run it, from this folder:

    stet build
    tmp/main examples/cowl.knit

It prints a table of the counts, and then the directions for each size:

    Fern Cowl

    Stitches  Short           Long
    Edge      120 (21.82 in)  244 (44.36 in)
    Lace      124 (22.55 in)  245 (44.55 in)

    Size Short
      Cast on 120 sts.
      Edge
        Rows 1-6: work the 4-st repeat 30 times. (120 sts)
      Lace
        Row 7: k14, kfb, (k29, kfb) 3 times, k15. (124 sts)
        Rows 8-37: work the 11-st repeat 11 times, then 3 sts more. (124 sts)
      Bind off 124 sts.

    Size Long
      Cast on 244 sts.
      Edge
        Rows 1-6: work the 4-st repeat 61 times. (244 sts)
      Lace
        Row 7: k121, kfb, k122. (245 sts)
        Rows 8-31: work the 11-st repeat 22 times, then 3 sts more. (245 sts)
      Bind off 245 sts.

    k = knit, k2tog = knit two together, kfb = knit into the front and the back of one stitch

The edge and the lace need different counts, so row 7 adds the few stitches between them. Such a row is
called an *adjustment*. It comes on top of the section's own rows, and only if the count changes. Its
increases or decreases are spread evenly, and it can at most halve or double the stitches.

Where several sets of counts would do, the program takes the one that's closest to the measurements. The
rows are written for the right side, as in the round. On a wrong-side row of flat knitting, purl instead.

## Writing a pattern

A pattern is a list of *sections*, which are knitted in order. Each has a width, a number of rows and
perhaps a *motif*, which is a group of stitches that repeats across the row.

| Line | Meaning |
|-|-|
| `title Fern` | An optional heading. |
| `sizes S M L` | The sizes' names, smallest first. A name can't start with `#`. |
| `gauge 5.5` | Stitches per inch. |
| `tolerance 0.75` | How many inches a width may be off, either way. |
| `adjust 3` | The most stitches that may be added or removed on the way into a section. 0 if it's left out. |
| `section Lace` | Starts a section. Sections are knitted in order. |
| `width 35 40 44` | The section's width in inches, which is its circumference if it's knitted in the round. |
| `rows 12` | How many rows the section has. |
| `repeat 11 + 3` | A multiple of 11 stitches, and 3 more. Without it, the section is plain. |

`gauge`, `tolerance` and `adjust` may go at the top, and a section may give its own. Widths, `rows`,
`tolerance` and `adjust` take one value for all the sizes, or one for each. A `#` at the start of a
line, or by itself after a line's words, begins a comment.

A section's `gauge`, `tolerance` or `adjust` belongs to the heading above it. If the section's `width`
is indented further than that heading, these lines have to be too, or they're refused. Each space or tab
counts as one. If the `width` isn't indented further, there's no such check, and a `gauge` that's written
just above the next heading goes to the section before, with no warning.

A line ends at a line feed, a carriage return or the two together, or at U+000B, U+000C, U+0085, U+2028
or U+2029. Each counts once in line numbers.

### Shaping in wedges

To make a section narrower or wider as it goes, divide its stitches into equal groups, called *wedges*,
like the slices of a pie. A *shaping row* removes or adds one stitch in each wedge, so the section needs
enough rows to reach its final width. Any section with wedges is called a *yoke* here, even if it's the
crown of a hat:

    sizes Child
    gauge 4
    tolerance 0.5

    section Crown
      width 18
      wedges 8
      shrink to 12
      rows 5

A yoke has two lines in the table, for its start and its end:

    Stitches     Child
    Crown        72 (18 in)
    Crown (end)  48 (12 in)

    Size Child
      Cast on 72 sts.
      Crown
        Row 1: (k7, k2tog) 8 times. (64 sts)
        Row 2: k64. (64 sts)
        Row 3: (k6, k2tog) 8 times. (56 sts)
        Row 4: k56. (56 sts)
        Row 5: (k5, k2tog) 8 times. (48 sts)
      Bind off 48 sts.

For a section that widens, such as a yoke that's knitted from the neck down, write `grow to` in place of
`shrink to`. Whatever the tolerance, no size may shrink to a larger width or grow to a smaller one, but
the two may be equal. The file examples/fern.knit has a sweater's body and yoke in five sizes.

### Paired shaping

A `paired` line takes an even number of wedges two at a time, so that the second of each pair mirrors
the first. So a sleeve with `wedges 2` is shaped on either side of the underarm. With `paired 1`, the
shaping is 1 plain stitch in from each edge of a pair. That's one number for all the sizes, and it may
be 0. The counts stay the same, and so do the rows that the shaping falls on.

| Without it | With `paired 1` |
|-|-|
| `(k21, kfb) 2 times` | `k1, kfb, k40, kfb, k1` |
| `(k28, k2tog) 2 times` | `k1, k2tog, k54, ssk, k1` |
| `(k13, k2tog) 4 times` | `(k1, k2tog, k24, ssk, k1) 2 times` |
| `(k2tog) 8 times` | `(k2tog, ssk) 4 times` |

A row that's too narrow for the plain stitches that were asked for, like that last one, has as many as
fit. An `ssk` is a decrease that leans the other way from a `k2tog`. The last line of the output
explains it just when some row has one.

### Sleeves

A heading such as `sleeve Cuff` starts a section of both sleeves, which is then called "Sleeve Cuff". It
goes wherever `section` could, and takes the same lines.

A sweater that's knitted from the hem up *joins* its sleeves to the body, and one that's knitted from the
neck down *splits* them off. Write `join 8` or `split 8` in the section where that happens. The number is
how many stitches each underarm has, with one value for all the sizes or one for each. A pattern with
sleeves has exactly one such line, in a `section` that isn't the first. Sleeve sections are knitted in
order, so start with the cuff for a join, and with the upper arm for a split.

That section starts with one more row than you asked for, called the *extra row*, which does the joining
or the splitting. Any adjustment starts from the stitches that it leaves. With 161 stitches in the body,
60 in a sleeve and 8 at each underarm, the extra row is one of these:

    k72, hold 8, k52 from a sleeve, k73, hold 8, k52 from a sleeve. (249 sts)
    k72, hold 52, cast on 8, k73, hold 52, cast on 8. (161 sts)

The sleeves' lines come last in the table. Each size gets a block called "Size S, sleeves (make 2)",
before the body's for a join and after it for a split. A sleeve's round starts at the middle of its
underarm, with any odd stitch before it, so the block ends or begins with one of these:

    Hold 8 sts for the underarm (4 before the round's start and 4 after), and set 52 sts aside.
    Take 52 sts off hold, and pick up 8 sts at the underarm (4 before the round's start and 4 after).

## When a size is impossible

If no counts meet a size's conditions, the program says why, and still solves the other sizes. If you
change the cowl's lace from 44.5 inches to 45.5, it says:

    Size Long is impossible.
      Lace has no count that comes out even within 0.5 in of 45.5 in.
      The nearest are 245 sts (44.54 in) and 256 sts (46.55 in).

If each section has counts of its own, but no adjustment or shaping leads from one to the next, it says
"These counts can't be joined", and lists what each of them needs.

A larger size may not be narrower than a smaller one. If it could only be knitted that way, the smaller
is kept, and the larger is *held back*. Each line of the table where it can't be wide enough is a *place
to blame*. If you change the smallest neck in examples/fern.knit from 19 inches to 29, it says:

    Size S is impossible.
      It could only be knitted narrower than size XS.
      Yoke (end) can have at most 112 sts (20.36 in), but size XS needs at least 160 sts (29.09 in).

If a size with sleeves can't be knitted by itself, three parts are taken alone: the sections before the
extra row, those after it, and the sleeve. The first that can't be knitted is explained. If all can, it
says one of these:

    There are too few stitches for the join.
    At the nearest, the join leaves 248 sts, but Yoke needs 264 sts.

A wider sleeve can make up for a narrower body, so a size that's held back may have no place to blame.
It then says:

    No one place is to blame: the join can't make them all wide enough at once.

## Running it

Give `-` in place of a file to read the pattern from standard input. The exit code is 0 if every size was
solved, 1 if any is impossible, 2 if the pattern or the command line can't be read, and 3 if the output
couldn't be written. Code 3 only covers a pattern's output: `--help` to a full disk exits with 101.

Twelve sizes of twelve sections, at 8 stitches per inch with 2 inches of tolerance, usually take well
under a second. The time grows with the square of the stitches in tolerance. It can also grow steeply,
to minutes or more, if several sections of both body and sleeve each stop growing at a different size,
and their `adjust` jumps at just that size.

## What's proved, and what's tested

*Proved* means that the compiler has checked a rule for every possible pattern, and *tested* means that
it has been tried on many. It's proved that the counts in the table hold whole motifs, stay within your
tolerances and are never smaller in a larger size. It's proved that each row uses just the stitches that
the row before it left, besides the sleeves' at a join. It's also proved that a size is only called
impossible when this program's way of knitting has no counts for it, along with the smaller sizes.

The proofs are about the widths, the counts and the rows that the program works out. Reading your file
correctly, and putting the answer into words, are only tested.

The rest of this section gives the details. In it, a "section" may be a sleeve's. These are proved:

**Patterns that are accepted**

- In no size does a yoke shrink to a larger width than it starts at, or grow to a smaller one.
- No size's name starts with `#`.

**Counts**

- Each section holds whole motifs and is within its tolerance, and so are both ends of a yoke. No
  adjustment is larger than allowed.
- A larger size never has fewer stitches than a smaller one, in a straight section or at either end
  of a yoke. If two sizes' yokes have the same number of rows, that holds after each of those rows
  too. If they don't, the larger size can be the narrower one partway through.
- No other counts for a size are closer to its measurements, unless they'd leave no room for a smaller
  size or be wider than a larger one. "Closer" goes by all the lines of the table together: each
  line's error in stitches is squared, and those are added up.

Those rules cover the table's counts, and not the extra row of a join or a split. Until the next row
adjusts it, what that row leaves can be outside the tolerance, or narrower in a larger size.

**Rows**

- Every row uses exactly the stitches that the previous row left, besides the sleeves' at a join. Each
  section's rows end on its count.
- No stitch is lost or invented at a join or a split, and each underarm has as many stitches on the
  sleeve as on the body. The back, the front and each sleeve keep at least one stitch besides the
  underarms, and the front gets any odd one. The first sleeve section is never adjusted.
- The underarm's stitches before and after the start of a sleeve's round add up to the underarm, and
  are equal but for any odd one, which goes before. That they're printed that way is only tested.
- A section has just the rows that were asked for. Before them come the extra row, if it joins or
  splits, and one adjusting row, if the count changes. A straight section's rows are all in its motif.
  Each of a yoke's rows is plain, or is made of the number of equal wedges that was asked for.
- A yoke's shaping rows are in pairs just when it's `paired`. A pair's shaping is as far from its edge
  as was asked, or as far as fits if the row is too narrow. That the printed halves mirror each other
  is only tested.
- Increases and decreases are spread evenly: any stretch of an adjusting row has its fair share of
  them, rounded up or down. Shaping rows are spread among a yoke's rows in the same way. Each of a
  yoke's rows is as near to a straight slope between its ends as whole wedges allow.

**Impossible sizes**

- A size is called impossible only if no counts, for its body and sleeves together, could solve it
  along with the smaller sizes that were solved. That's within this program's way of knitting: an
  adjustment is one row, which can at most halve or double the stitches, and a shaping row changes
  each wedge by one stitch.
- Sections that "can't be joined" really can't, and could be without the first one listed or the last.
  The counts that each "needs" are exactly those within its tolerance that hold whole motifs.
- If a section has no such count, "the nearest" are the closest on either side of its width that hold
  whole motifs.
- A join or a split is only blamed if the sections before it, those after it and the sleeve can each be
  knitted alone, but not together. "Too few stitches" means that no counts for them allow the extra
  row. Otherwise, "At the nearest" gives the smallest gap that any such counts leave.
- If a size is impossible only because of smaller ones, the places to blame are just those where its
  "at most" is below the "at least" of the last smaller size that was solved, in the table's order.
  Without sleeves, there's at least one.
- Both of those counts are exact. "At most" is the most that the size could have there by itself. "At
  least" is the fewest that the smaller size could have, along with the solved sizes below it.

It's also proved that reading a pattern's text, solving it and wording the result always finish, though
not how soon. Reading, solving, working out the rows and explaining an impossible size don't crash, if
there's enough memory. One limit is checked at run time: the sum of the squared errors has to fit in
128 bits, which it does for a table of up to 10^14 lines.

These are only tested:

- That the file is read as it was meant, so that all sizes have the same gauge and wedges, for
  instance. The generated patterns have fractions, and their own values for each size and section.
- That a pattern reads the same whichever line breaks it has, and however it's indented, apart from the
  lines that are refused for their indentation.
- That a refusal names the right line, section and size, and that a good pattern isn't refused.
- Putting the rows and the table into words, and that this doesn't crash. A simulated knitter follows
  the printed rows of those patterns, stitch by stitch. What it knits is checked for the rules above
  on motifs, tolerances, adjustments, rows and sizes, and against the table's counts and inches.
  That includes the lines that set a sleeve aside, pick it up and graft the underarms. The knitter's
  pairs are checked to read the same from either edge, with an `ssk` opposite each `k2tog`.
- That `paired` changes no count or explanation, and that the last line explains `ssk` just when a row
  has one.
- The wording of an explanation, with its inches, the limits that it quotes, and a line for each place
  that was found to blame or one that says there's none. So is which of the three parts is explained
  first. It's compared with one that's found by trying every count.
- That a long pattern is solved and explained quickly, which is tried with 200,000 sections, and with
  twelve sizes that have sleeves.
- Which counts a tie goes to, which is compared with trying every count on small patterns.
- The command line and the exit codes.

## Changing the program

A pattern goes through these files in src/, each of which starts by saying what it's for.

| Job | Files |
|-|-|
| Say what a pattern is, and what its rules are | pattern.stet |
| Read the file | parser.stet |
| Choose the counts | grading.stet for all the sizes, and ways.stet for one. They use narrowest.stet, widest.stet and closest.stet, on the chains of chains.stet. |
| Work out the rows | rows.stet and spread.stet |
| Find why a size is impossible | obstacle.stet and gap.stet |
| Put it all into words | report.stet, instructions.stet, explanation.stet and wording.stet |

A module's tests are beside it, and those in src/command/ run the whole command. The scripts in test/
try the largest inputs. Run `stet prove --thorough` and `stet test --thorough --scripts` to check it all.
A test that needs generated patterns takes them from src/generators/:

| Generator | Use it for |
|-|-|
| sketch | A few stages for a solver, small enough to try every count. |
| sweater | Anything with sleeves, small enough to try every count. |
| draft | A file such as a designer might write, without sleeves, and what it means. |
| whole_inches | A file in whole numbers, whose sections may be far apart, and which shrinks when a test fails. |
