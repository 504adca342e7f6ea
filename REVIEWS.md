# Reviews

## 2027-01-09, of a282342 (with sleeves and paired shaping)

**No bug found.**

### What was tried
- 20,000 small random patterns, with joins, splits, pairs, fractions and values for each size, against
  a separate model that tries every count. All agreed on the table, ties, exit code, gaps and places
  to blame. The printed rows of the 22,361 solved sizes were knitted stitch by stitch, and checked for
  counts, even spread and mirrored pairs. The 22 given cases match too.
- 3,000 patterns of twelve sizes and twelve sections with sleeves, at 8 stitches per inch and 2 inches
  of tolerance: about 0.01 s at worst. With 10 inches, 0.04 s. A million stitches or rows took under
  0.3 s. With sleeves, an unreal tolerance of 10,000 inches was stopped after 40 s, as README.md warns.
- Bad `paired` lines, odd numbers, comments, a byte-order mark, CRLF, wide characters, a pattern given
  twice, cut short or through a link, the program's own output as input, and a full disk.

### Gaps for the owner to decide
None of these breaks a written rule, but each could hurt a user. The worst is first.

1. **The directions don't say where a sleeve's round starts, and paired shaping depends on it.** After
   `split 8`, a sleeve with `wedges 2` and `paired 1` prints "Take 52 sts off hold, and pick up 8 sts at
   the underarm." and then `k1, k2tog, k54, ssk, k1`. A knitter who starts where the picking up ends
   has the shaping 4 stitches off the underarm's middle. Before a join, "Hold 8 sts for the underarm"
   likewise doesn't say to take 4 from each end of the round. The tickets give both wordings.
   Should they say where the round starts?
2. **A row that's too narrow for `paired` gets fewer edge stitches, with no warning.** With `gauge 4`,
   `tolerance 0`, `width 8`, `wedges 8`, `paired 2`, `shrink to 2` and `rows 3`, the rows are
   `(k2, k2tog, ssk, k2)`, `(k1, k2tog, ssk, k1)` and `(k2tog, ssk)`, each 4 times. A slip such as
   `paired 50` is accepted too, and moves all the shaping to the middle of each pair, which on a
   sleeve is the outside of the arm. It's the first open question in NOTES.md.
3. **The extra row can be outside the tolerance, and narrower in a larger size.** At `gauge 5`,
   `tolerance 0` and `adjust 30`, take a 54 in yoke, a 36 in body with `split 8`, and sleeves of 12 in
   for S and 14 in for M. The split leaves 182 stitches in S but 162 (32.4 in) in M, and the next row
   brings both to 180. The table doesn't show it. It lasts one row, and `adjust` limits it. The last
   ticket seems to accept this, so it needs nothing unless that has changed.
4. **A `#` can change a name or add sizes, with no warning.** `section Chart # 2` is called "Chart".
   `sizes S M #smallest first` has four sizes, and is accepted if every other line has one value.
   Both follow README.md's rule for comments, and both show in the table.

A larger size with a different number of rows can still be the narrower one partway through a yoke or
a sleeve. The owner has already settled that.

## 2027-01-09, of 2e3e6f4 (the same code, where the review above didn't look)

**No bug found.** What README.md calls proved wasn't checked again, as the issue asked.

### What was tried
- Against earlier builds: 6,000 twelve-size patterns with sleeves print just what they did before
  `paired` was added, and 6,000 without sleeves print just what they did before sleeves were.
- Every adjusting row to or from a count of 1 to 500, with its brackets written out. Each uses and
  leaves the right stitches, and is even across the join of the round too.
- 2,000 patterns with their sleeve sections moved among the body's and their lines shuffled: no change.
- 4,826 sizes that say "At the nearest", with `adjust` set to the gap and to one less. One less solved
  none, and the gap solved all but the four of gap 4 below.
- A search for slow patterns, which kept altering the slowest so far: 400,000 tries of twelve sizes
  with sleeves and one `adjust` for all sizes, and 0.03 s at worst. A nine-size sweater with
  `tolerance 999` took 5 s, and 2,000 sizes or 180,000 sections with sleeves about 1 s at most.
- Pasted text (other line breaks, no-break spaces, UTF-16, Latin-1), repeated names, numbers past 64
  bits, odd file names, a named pipe, a pipe that stalls, and closed input or output.

### More gaps for the owner to decide
None of these breaks a written rule. The worst is first, and the four above are still open.

1. **A `gauge` between two sections goes to the one above it, and the table still looks right.** Take
   `gauge 6`, `tolerance 0.5` and `adjust 50` at the top, a Rib and a Body of `width 40`, and
   `gauge 5` by itself, not indented, just before `section Body`. A designer who changes needles there
   means 240 and then 200 stitches. She gets "Rib 200 (40 in)" and "Body 240 (40 in)", with exit code
   0, and a body that knits up at 48 in. The output never shows a gauge. Should it?
2. **A comment can swallow the next line.** Only a line feed ends a line. If `# k2, p2` is followed by
   a lone carriage return or by U+2028, which some editors show as a line break, a `repeat 4` after it
   is dropped with no warning. At `gauge 5`, `tolerance 1` and `width 35`, that gives 175 plain
   stitches in place of 176 in fours. Should those end a line, or be refused?
3. **`shrink to` a larger width is accepted if the tolerances overlap, and nothing is shaped.** At
   `gauge 5` and `tolerance 1`, take `width 8`, `wedges 2`, `rows 60` and `shrink to 9.5`, a slip for
   `grow to`. It prints "Rows 1-60: k44." with exit code 0. NOTES.md lets a yoke end on the count that
   it started with, and the table shows it. Should widths that go the wrong way be refused?
4. **"At the nearest" doesn't say when no `adjust` could close the gap.** At `gauge 5`, `tolerance 0`
   and `adjust 200`, take a 36 in yoke, a 40 in body with `split 8`, and 12 in sleeves. It says "the
   split leaves 92 sts, but Body needs 200 sts", though 108 is well within 200. The reason is that a
   row can at most double, which the explanation for two ordinary sections does mention.
