// Why a size is impossible, in patterns without sleeves.
import server/scenarios { run_command }
import ../main { abbreviations, expect_run, fern, with_tool }

test "a size that's too narrow names its place, and the next size is still solved" with scenarios {
  input = """
    sizes S M L
    gauge 5
    tolerance 1
    section Body
      width 46 40 48
      repeat 4
      rows 10
    """

  expect_run(input, 1, """
    Stitches  S              M           L
    Body      228 (45.6 in)  impossible  240 (48 in)

    Size S
      Cast on 228 sts.
      Body
        Rows 1-10: work the 4-st repeat 57 times. (228 sts)
      Bind off 228 sts.

    Size M is impossible.
      It could only be knitted narrower than size S.
      Body can have at most 204 sts (40.8 in), but size S needs at least 228 sts (45.6 in).

    Size L
      Cast on 240 sts.
      Body
        Rows 1-10: work the 4-st repeat 60 times. (240 sts)
      Bind off 240 sts.

    {abbreviations}

    """)
}

test "a yoke's end is blamed by its name in the table" with scenarios {
  input = """
    sizes S M
    gauge 5.5
    tolerance 1
    section Yoke
      width 22 24
      wedges 8
      shrink to 21 18
      rows 6
    """

  expect_run(input, 1, """
    Stitches    S               M
    Yoke        120 (21.82 in)  impossible
    Yoke (end)  112 (20.36 in)  impossible

    Size S
      Cast on 120 sts.
      Yoke
        Rows 1-2: k120. (120 sts)
        Row 3: (k13, k2tog) 8 times. (112 sts)
        Rows 4-6: k112. (112 sts)
      Bind off 112 sts.

    Size M is impossible.
      It could only be knitted narrower than size S.
      Yoke (end) can have at most 104 sts (18.91 in), but size S needs at least 112 sts (20.36 in).

    {abbreviations}

    """)
}

test "a place with equal counts isn't blamed, and each other is at its own gauge" with scenarios {
  input = """
    sizes S M
    gauge 4
    tolerance 0.5
    adjust 20
    section Rib
      width 22 20
      rows 2
    section Band
      width 21 20
      rows 2
    section Lace
      gauge 3
      width 30 25
      repeat 3 + 1
      rows 2
    """

  expect_run(input, 1, """
    Stitches  S              M
    Rib       88 (22 in)     impossible
    Band      84 (21 in)     impossible
    Lace      91 (30.33 in)  impossible

    Size S
      Cast on 88 sts.
      Rib
        Rows 1-2: k88. (88 sts)
      Band
        Row 3: k10, k2tog, (k20, k2tog) 3 times, k10. (84 sts)
        Rows 4-5: k84. (84 sts)
      Lace
        Row 6: k5, kfb, (k11, kfb) 6 times, k6. (91 sts)
        Rows 7-8: work the 3-st repeat 30 times, then 1 st more. (91 sts)
      Bind off 91 sts.

    Size M is impossible.
      It could only be knitted narrower than size S.
      Rib can have at most 82 sts (20.5 in), but size S needs at least 86 sts (21.5 in).
      Lace can have at most 76 sts (25.33 in), but size S needs at least 91 sts (30.33 in).

    {abbreviations}

    """)
}

test "a size's other sections can hold a place below its tolerance" with scenarios {
  input = """
    sizes S M
    gauge 4
    tolerance 2
    section Rib
      width 23 21
      repeat 4
      rows 2
    section Body
      width 24 21
      repeat 6
      rows 2
    """

  expect_run(input, 1, """
    Stitches  S           M
    Rib       96 (24 in)  impossible
    Body      96 (24 in)  impossible

    Size S
      Cast on 96 sts.
      Rib
        Rows 1-2: work the 4-st repeat 24 times. (96 sts)
      Body
        Rows 3-4: work the 6-st repeat 16 times. (96 sts)
      Bind off 96 sts.

    Size M is impossible.
      It could only be knitted narrower than size S.
      Rib can have at most 84 sts (21 in), but size S needs at least 96 sts (24 in).
      Body can have at most 84 sts (21 in), but size S needs at least 96 sts (24 in).

    {abbreviations}

    """)
}

test "the last solved size is named, and the sizes below it hold up its fewest stitches"
    with scenarios {
  input = """
    sizes XS S M L
    gauge 5
    section Body
      tolerance 0.2 2 0 0.4
      width 31 30 32.1 29
      rows 2
    """

  expect_run(input, 1, """
    Stitches  XS             S              M           L
    Body      154 (30.8 in)  154 (30.8 in)  impossible  impossible

    Size XS
      Cast on 154 sts.
      Body
        Rows 1-2: k154. (154 sts)
      Bind off 154 sts.

    Size S
      Cast on 154 sts.
      Body
        Rows 1-2: k154. (154 sts)
      Bind off 154 sts.

    Size M is impossible.
      Body has no count that comes out even within 0 in of 32.1 in.
      The nearest are 160 sts (32 in) and 161 sts (32.2 in).

    Size L is impossible.
      It could only be knitted narrower than size S.
      Body can have at most 147 sts (29.4 in), but size S needs at least 154 sts (30.8 in).

    {abbreviations}

    """)
}

test "a slip in the example's smallest neck is pointed out in every other size" with scenarios {
  input = fern.utf8_lossy().replace("shrink to 19", "shrink to 29")
  with_tool(() => {
    needs = "but size XS needs at least 160 sts (29.09 in)."
    expect run_command("-", input: input).stdout.lines().filter(line => line.contains("at most"))
      == [
        "  Yoke (end) can have at most 112 sts (20.36 in), {needs}",
        "  Yoke (end) can have at most 112 sts (20.36 in), {needs}",
        "  Yoke (end) can have at most 120 sts (21.82 in), {needs}",
        "  Yoke (end) can have at most 120 sts (21.82 in), {needs}",
      ]
  })
}

test "each size that can't be knitted alone quotes its own limits" with scenarios {
  input = """
    sizes XS S M L
    gauge 5
    tolerance 1
    section Hem
      width 1 36 36 8
      repeat 4
      rows 2
    section Lace
      adjust 0 0 1 99
      width 1 36 38 20.2
      tolerance 1 1 0.2 0
      repeat 11 + 2
      rows 2
    """

  expect_run(input, 1, """
    Stitches  XS          S           M           L
    Hem       impossible  impossible  impossible  impossible
    Lace      impossible  impossible  impossible  impossible

    Size XS is impossible.
      Lace has no count that comes out even within 1 in of 1 in.
      The nearest is 13 sts (2.6 in).

    Size S is impossible.
      These counts can't be joined:
        Hem needs 176 to 184 sts, in steps of 4
          then no adjustment is allowed
        Lace needs 178 sts

    Size M is impossible.
      These counts can't be joined:
        Hem needs 176 to 184 sts, in steps of 4
          then one row may adjust by 1 st, and at most halve or double
        Lace needs 189 sts

    Size L is impossible.
      These counts can't be joined:
        Hem needs 36 to 44 sts, in steps of 4
          then one row may adjust by 99 sts, and at most halve or double
        Lace needs 101 sts

    """)
}
