// These tests run the real main on a simulated machine.
import server/scenarios { CommandResult, run_command }
import ./draft
import ./proofreader

const fern: [u8] = embed "../examples/fern.knit"

fn with_tool(scene: fn()) {
  scenarios.run(main, autostart: false, () => {
    scenarios.write_file("fern.knit", fern)
    scene()
  })
}

test "prints the counts of the example" with scenarios {
  with_tool(() => {
    result = run_command("fern.knit")
    expect result.exit_code == 0 and result.stderr == ""
    expect result.stdout.lines()[..7] == [
      "Fern Yoke Sweater",
      "",
      "Stitches    XS              S               M               L               XL",
      "Ribbing     172 (31.27 in)  192 (34.91 in)  216 (39.27 in)  236 (42.91 in)  260 (47.27 in)",
      "Lace        179 (32.55 in)  201 (36.55 in)  223 (40.55 in)  245 (44.55 in)  267 (48.55 in)",
      "Yoke        176 (32 in)     200 (36.36 in)  216 (39.27 in)  240 (43.64 in)  264 (48 in)",
      "Yoke (end)  104 (18.91 in)  112 (20.36 in)  112 (20.36 in)  112 (20.36 in)  120 (21.82 in)",
    ]
  })
}

test "an impossible size gives exit code 1, and the others are still solved" with scenarios {
  input = "sizes S M\ngauge 1\ntolerance 1\nsection Hem\nwidth 10 12\nrepeat 4\nrows 1"
  with_tool(() => {
    result = run_command("-", input: input)
    expect result.exit_code == 1
    expect result.stdout.lines()[1] == "Hem       impossible  12 (12 in)"
  })
}

test "the exit code is 1 just when some size is impossible, whichever it is" with scenarios {
  with_tool(() => {
    for seed in 0..40 {
      written = draft.generate(u64(seed))
      result = run_command("-", input: written.text)
      proofreader.check(written.design, result.stdout)
      expect result.exit_code == if result.stdout.contains(" is impossible.") { 1 } else { 0 }
      expect result.stderr == ""
    }
  })
}

fn refusal(message: Str) -> CommandResult {
  CommandResult { exit_code: 2, stderr: "stitches: {message}\n" }
}

test "a pattern that can't be read gives exit code 2, and no output" with scenarios {
  with_tool(() => {
    expect run_command("lost.knit") == refusal(`"lost.knit": no such file or folder`)
    expect run_command("-", input: "") == refusal("there's no 'sizes' line")
    expect run_command("-", input: "\nrows 4") == refusal("line 2: 'rows' belongs in a section")
    expect run_command("").exit_code == 2

    scenarios.write_file("binary", [u8(0xff)])
    expect run_command("binary") == refusal("the pattern isn't UTF-8 text")
  })
}

// Runs the command on a pattern, and expects exactly this exit code and output.
fn expect_run(input: Str, exit_code: u8, stdout: Str) {
  with_tool(() => {
    expect run_command("-", input: input) == CommandResult { exit_code, stdout }
  })
}

test "a size that's too narrow names its place, and the next size is still solved" with scenarios {
  input = """
    sizes S M L
    gauge 5
    tolerance 1
    section Body
      width 46 40 48
      repeat 4
      rows 10
    """

  expect_run(input, 1, """
    Stitches  S              M           L
    Body      228 (45.6 in)  impossible  240 (48 in)

    Size S
      Cast on 228 sts.
      Body
        Rows 1-10: work the 4-st repeat 57 times. (228 sts)
      Bind off 228 sts.

    Size M is impossible.
      It could only be knitted narrower than size S.
      Body can have at most 204 sts (40.8 in), but size S needs at least 228 sts (45.6 in).

    Size L
      Cast on 240 sts.
      Body
        Rows 1-10: work the 4-st repeat 60 times. (240 sts)
      Bind off 240 sts.

    k = knit, k2tog = knit two together, kfb = knit into the front and the back of one stitch

    """)
}

test "a yoke's end is blamed by its name in the table" with scenarios {
  input = """
    sizes S M
    gauge 5.5
    tolerance 1
    section Yoke
      width 22 24
      wedges 8
      shrink to 21 18
      rows 6
    """

  expect_run(input, 1, """
    Stitches    S               M
    Yoke        120 (21.82 in)  impossible
    Yoke (end)  112 (20.36 in)  impossible

    Size S
      Cast on 120 sts.
      Yoke
        Rows 1-2: k120. (120 sts)
        Row 3: (k13, k2tog) 8 times. (112 sts)
        Rows 4-6: k112. (112 sts)
      Bind off 112 sts.

    Size M is impossible.
      It could only be knitted narrower than size S.
      Yoke (end) can have at most 104 sts (18.91 in), but size S needs at least 112 sts (20.36 in).

    k = knit, k2tog = knit two together, kfb = knit into the front and the back of one stitch

    """)
}

test "a place with equal counts isn't blamed, and each other is at its own gauge" with scenarios {
  input = """
    sizes S M
    gauge 4
    tolerance 0.5
    adjust 20
    section Rib
      width 22 20
      rows 2
    section Band
      width 21 20
      rows 2
    section Lace
      gauge 3
      width 30 25
      repeat 3 + 1
      rows 2
    """

  expect_run(input, 1, """
    Stitches  S              M
    Rib       88 (22 in)     impossible
    Band      84 (21 in)     impossible
    Lace      91 (30.33 in)  impossible

    Size S
      Cast on 88 sts.
      Rib
        Rows 1-2: k88. (88 sts)
      Band
        Row 3: k10, k2tog, (k20, k2tog) 3 times, k10. (84 sts)
        Rows 4-5: k84. (84 sts)
      Lace
        Row 6: k5, kfb, (k11, kfb) 6 times, k6. (91 sts)
        Rows 7-8: work the 3-st repeat 30 times, then 1 st more. (91 sts)
      Bind off 91 sts.

    Size M is impossible.
      It could only be knitted narrower than size S.
      Rib can have at most 82 sts (20.5 in), but size S needs at least 86 sts (21.5 in).
      Lace can have at most 76 sts (25.33 in), but size S needs at least 91 sts (30.33 in).

    k = knit, k2tog = knit two together, kfb = knit into the front and the back of one stitch

    """)
}

test "a size's other sections can hold a place below its tolerance" with scenarios {
  input = """
    sizes S M
    gauge 4
    tolerance 2
    section Rib
      width 23 21
      repeat 4
      rows 2
    section Body
      width 24 21
      repeat 6
      rows 2
    """

  expect_run(input, 1, """
    Stitches  S           M
    Rib       96 (24 in)  impossible
    Body      96 (24 in)  impossible

    Size S
      Cast on 96 sts.
      Rib
        Rows 1-2: work the 4-st repeat 24 times. (96 sts)
      Body
        Rows 3-4: work the 6-st repeat 16 times. (96 sts)
      Bind off 96 sts.

    Size M is impossible.
      It could only be knitted narrower than size S.
      Rib can have at most 84 sts (21 in), but size S needs at least 96 sts (24 in).
      Body can have at most 84 sts (21 in), but size S needs at least 96 sts (24 in).

    k = knit, k2tog = knit two together, kfb = knit into the front and the back of one stitch

    """)
}

test "the last solved size is named, and the sizes below it hold up its fewest stitches"
    with scenarios {
  input = """
    sizes XS S M L
    gauge 5
    section Body
      tolerance 0.2 2 0 0.4
      width 31 30 32.1 29
      rows 2
    """

  expect_run(input, 1, """
    Stitches  XS             S              M           L
    Body      154 (30.8 in)  154 (30.8 in)  impossible  impossible

    Size XS
      Cast on 154 sts.
      Body
        Rows 1-2: k154. (154 sts)
      Bind off 154 sts.

    Size S
      Cast on 154 sts.
      Body
        Rows 1-2: k154. (154 sts)
      Bind off 154 sts.

    Size M is impossible.
      Body has no count that comes out even within 0 in of 32.1 in.
      The nearest are 160 sts (32 in) and 161 sts (32.2 in).

    Size L is impossible.
      It could only be knitted narrower than size S.
      Body can have at most 147 sts (29.4 in), but size S needs at least 154 sts (30.8 in).

    k = knit, k2tog = knit two together, kfb = knit into the front and the back of one stitch

    """)
}

test "a larger yoke with more rows may have fewer stitches on a row of the same number"
    with scenarios {
  input = """
    sizes S M
    gauge 4
    tolerance 0
    section Yoke
      width 8
      wedges 8
      grow to 14 16
      rows 3 8
    """

  expect_run(input, 0, """
    Stitches    S           M
    Yoke        32 (8 in)   32 (8 in)
    Yoke (end)  56 (14 in)  64 (16 in)

    Size S
      Cast on 32 sts.
      Yoke
        Row 1: (k3, kfb) 8 times. (40 sts)
        Row 2: (k4, kfb) 8 times. (48 sts)
        Row 3: (k5, kfb) 8 times. (56 sts)
      Bind off 56 sts.

    Size M
      Cast on 32 sts.
      Yoke
        Row 1: (k3, kfb) 8 times. (40 sts)
        Row 2: k40. (40 sts)
        Row 3: (k4, kfb) 8 times. (48 sts)
        Row 4: k48. (48 sts)
        Row 5: (k5, kfb) 8 times. (56 sts)
        Row 6: k56. (56 sts)
        Row 7: (k6, kfb) 8 times. (64 sts)
        Row 8: k64. (64 sts)
      Bind off 64 sts.

    k = knit, k2tog = knit two together, kfb = knit into the front and the back of one stitch

    """)
}

test "a slip in the example's smallest neck is pointed out in every other size" with scenarios {
  input = fern.utf8_lossy().replace("shrink to 19", "shrink to 29")
  with_tool(() => {
    needs = "but size XS needs at least 160 sts (29.09 in)."
    expect run_command("-", input: input).stdout.lines().filter(line => line.contains("at most"))
      == [
        "  Yoke (end) can have at most 112 sts (20.36 in), {needs}",
        "  Yoke (end) can have at most 112 sts (20.36 in), {needs}",
        "  Yoke (end) can have at most 120 sts (21.82 in), {needs}",
        "  Yoke (end) can have at most 120 sts (21.82 in), {needs}",
      ]
  })
}
