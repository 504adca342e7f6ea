// Indentation, comments and line breaks that are accepted.
import server/scenarios { CommandResult, run_command }
import ../main { abbreviations, expect_run, with_tool }

test "a section that isn't indented keeps its gauge, and a name keeps its #" with scenarios {
  input = """
    sizes S
    gauge 5
    tolerance 0
    adjust 50

    section Rib
    width 40
    rows 4
    gauge 6

    section Chart #2
      width 40
      wedges 2
      shrink to 40
      rows 10
      gauge 5.5
    """

  expect_run(input, 0, """
    Stitches        S
    Rib             240 (40 in)
    Chart #2        220 (40 in)
    Chart #2 (end)  220 (40 in)

    Size S
      Cast on 240 sts.
      Rib
        Rows 1-4: k240. (240 sts)
      Chart #2
        Row 5: k5, k2tog, (k10, k2tog) 19 times, k5. (220 sts)
        Rows 6-15: k220. (220 sts)
      Bind off 220 sts.

    {abbreviations}

    """)
}

test "a pasted line break doesn't swallow the next line" with scenarios {
  top = "sizes S\u{b}gauge 5\u{c}tolerance 1\r\n"
  rib = "section Rib\u{2028}  width 35\u{85}  # k2, p2\r  repeat 4\u{2029}  rows 3\n"
  one_return = "sizes S\ngauge 5\ntolerance 1\nsection Rib\nwidth 35\n# k2, p2\rrepeat 4\nrows 3\n"
  expect_run(each(one_return, top + rib), 0, """
    Stitches  S
    Rib       176 (35.2 in)

    Size S
      Cast on 176 sts.
      Rib
        Rows 1-3: work the 4-st repeat 44 times. (176 sts)
      Bind off 176 sts.

    {abbreviations}

    """)
}

test "a file may have a byte-order mark, comments and zeros at the end of a number" with scenarios {
  file = """
    \u{feff}# A cowl, knitted in the round.
    title Fern Cowl  # First draft.
    sizes Short Long
    gauge 5.50
    tolerance 0.5
    adjust 4

    section Edge
      width 22 44
      repeat 4
      rows 1

    section Lace
      width 22.5 44.5
      repeat 11+3
      rows 30 24
    """

  stdout = """
    Fern Cowl

    Stitches  Short           Long
    Edge      120 (21.82 in)  244 (44.36 in)
    Lace      124 (22.55 in)  245 (44.55 in)

    Size Short
      Cast on 120 sts.
      Edge
        Row 1: work the 4-st repeat 30 times. (120 sts)
      Lace
        Row 2: k14, kfb, (k29, kfb) 3 times, k15. (124 sts)
        Rows 3-32: work the 11-st repeat 11 times, then 3 sts more. (124 sts)
      Bind off 124 sts.

    Size Long
      Cast on 244 sts.
      Edge
        Row 1: work the 4-st repeat 61 times. (244 sts)
      Lace
        Row 2: k121, kfb, k122. (245 sts)
        Rows 3-26: work the 11-st repeat 22 times, then 3 sts more. (245 sts)
      Bind off 245 sts.

    {abbreviations}

    """

  with_tool(() => {
    scenarios.write_file("cowl.knit", file)
    expect run_command("cowl.knit") == CommandResult { exit_code: 0, stdout }
  })
}
