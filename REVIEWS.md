# Reviews

## 2027-01-09, of a282342 (with sleeves and paired shaping)

**No bug found.**

### What was tried
- 20,000 small random patterns, with joins, splits, pairs, fractions and values for each size, against
  a separate model that tries every count. All agreed on the table, ties, exit code, gaps and places
  to blame. The printed rows of the 22,361 solved sizes were knitted stitch by stitch, and checked for
  counts, even spread and mirrored pairs. The 22 given cases match too.
- 3,000 patterns of twelve sizes and twelve sections with sleeves, at 8 stitches per inch and 2 inches
  of tolerance: about 0.01 s at worst. With 10 inches, 0.04 s. A million stitches or rows took under
  0.3 s. With sleeves, an unreal tolerance of 10,000 inches was stopped after 40 s, as README.md warns.
- Bad `paired` lines, odd numbers, comments, a byte-order mark, CRLF, wide characters, a pattern given
  twice, cut short or through a link, the program's own output as input, and a full disk.

### Gaps for the owner to decide
None of these breaks a written rule, but each could hurt a user. The worst is first.

1. **The directions don't say where a sleeve's round starts, and paired shaping depends on it.** After
   `split 8`, a sleeve with `wedges 2` and `paired 1` prints "Take 52 sts off hold, and pick up 8 sts at
   the underarm." and then `k1, k2tog, k54, ssk, k1`. A knitter who starts where the picking up ends
   has the shaping 4 stitches off the underarm's middle. Before a join, "Hold 8 sts for the underarm"
   likewise doesn't say to take 4 from each end of the round. The tickets give both wordings.
   Should they say where the round starts?
2. **A row that's too narrow for `paired` gets fewer edge stitches, with no warning.** With `gauge 4`,
   `tolerance 0`, `width 8`, `wedges 8`, `paired 2`, `shrink to 2` and `rows 3`, the rows are
   `(k2, k2tog, ssk, k2)`, `(k1, k2tog, ssk, k1)` and `(k2tog, ssk)`, each 4 times. A slip such as
   `paired 50` is accepted too, and moves all the shaping to the middle of each pair, which on a
   sleeve is the outside of the arm. It's the first open question in NOTES.md.
3. **The extra row can be outside the tolerance, and narrower in a larger size.** At `gauge 5`,
   `tolerance 0` and `adjust 30`, take a 54 in yoke, a 36 in body with `split 8`, and sleeves of 12 in
   for S and 14 in for M. The split leaves 182 stitches in S but 162 (32.4 in) in M, and the next row
   brings both to 180. The table doesn't show it. It lasts one row, and `adjust` limits it. The last
   ticket seems to accept this, so it needs nothing unless that has changed.
4. **A `#` can change a name or add sizes, with no warning.** `section Chart # 2` is called "Chart".
   `sizes S M #smallest first` has four sizes, and is accepted if every other line has one value.
   Both follow README.md's rule for comments, and both show in the table.

A larger size with a different number of rows can still be the narrower one partway through a yoke or
a sleeve. The owner has already settled that.
