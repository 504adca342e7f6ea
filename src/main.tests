// These tests run the real main on a simulated machine.
import server/scenarios { CommandResult, run_command }
import ./draft
import ./proofreader

const fern: [u8] = embed "../examples/fern.knit"

// The output's last line.
const abbreviations =
  "k = knit, k2tog = knit two together, kfb = knit into the front and the back of one stitch"

const abbreviations_with_ssk =
  "{abbreviations}, ssk = slip two knitwise and knit them together through the back"

fn with_tool(scene: fn()) {
  scenarios.run(main, autostart: false, () => {
    scenarios.write_file("fern.knit", fern)
    scene()
  })
}

fn refusal(message: Str) -> CommandResult {
  CommandResult { exit_code: 2, stderr: "stitches: {message}\n" }
}

// Runs the command on a pattern, and expects exactly this exit code and output.
fn expect_run(input: Str, exit_code: u8, stdout: Str) {
  with_tool(() => {
    expect run_command("-", input: input) == CommandResult { exit_code, stdout }
  })
}

// Runs the command on a pattern, and expects exactly this complaint and no output.
fn expect_refusal(input: Str, message: Str) {
  with_tool(() => { expect run_command("-", input: input) == refusal(message) })
}

test "prints the counts of the example" with scenarios {
  with_tool(() => {
    result = run_command("fern.knit")
    expect result.exit_code == 0 and result.stderr == ""
    expect result.stdout.lines()[..7] == [
      "Fern Yoke Sweater",
      "",
      "Stitches    XS              S               M               L               XL",
      "Ribbing     172 (31.27 in)  192 (34.91 in)  216 (39.27 in)  236 (42.91 in)  260 (47.27 in)",
      "Lace        179 (32.55 in)  201 (36.55 in)  223 (40.55 in)  245 (44.55 in)  267 (48.55 in)",
      "Yoke        176 (32 in)     200 (36.36 in)  216 (39.27 in)  240 (43.64 in)  264 (48 in)",
      "Yoke (end)  104 (18.91 in)  112 (20.36 in)  112 (20.36 in)  112 (20.36 in)  120 (21.82 in)",
    ]
  })
}

test "an impossible size gives exit code 1, and the others are still solved" with scenarios {
  input = "sizes S M\ngauge 1\ntolerance 1\nsection Hem\nwidth 10 12\nrepeat 4\nrows 1"
  with_tool(() => {
    result = run_command("-", input: input)
    expect result.exit_code == 1
    expect result.stdout.lines()[1] == "Hem       impossible  12 (12 in)"
  })
}

test "the exit code is 1 just when some size is impossible, whichever it is" with scenarios {
  with_tool(() => {
    for seed in 0..40 {
      written = draft.generate(u64(seed))
      result = run_command("-", input: written.text)
      proofreader.check(written.design, result.stdout)
      expect result.exit_code == if result.stdout.contains(" is impossible.") { 1 } else { 0 }
      expect result.stderr == ""
    }
  })
}

test "a pattern that can't be read gives exit code 2, and no output" with scenarios {
  with_tool(() => {
    expect run_command("lost.knit") == refusal(`"lost.knit": no such file or folder`)
    expect run_command("-", input: "") == refusal("there's no 'sizes' line")
    expect run_command("-", input: "\nrows 4") == refusal("line 2: 'rows' belongs in a section")
    expect run_command("").exit_code == 2

    scenarios.write_file("binary", [u8(0xff)])
    expect run_command("binary") == refusal("the pattern isn't UTF-8 text")
  })
}

test "a size that's too narrow names its place, and the next size is still solved" with scenarios {
  input = """
    sizes S M L
    gauge 5
    tolerance 1
    section Body
      width 46 40 48
      repeat 4
      rows 10
    """

  expect_run(input, 1, """
    Stitches  S              M           L
    Body      228 (45.6 in)  impossible  240 (48 in)

    Size S
      Cast on 228 sts.
      Body
        Rows 1-10: work the 4-st repeat 57 times. (228 sts)
      Bind off 228 sts.

    Size M is impossible.
      It could only be knitted narrower than size S.
      Body can have at most 204 sts (40.8 in), but size S needs at least 228 sts (45.6 in).

    Size L
      Cast on 240 sts.
      Body
        Rows 1-10: work the 4-st repeat 60 times. (240 sts)
      Bind off 240 sts.

    {abbreviations}

    """)
}

test "a yoke's end is blamed by its name in the table" with scenarios {
  input = """
    sizes S M
    gauge 5.5
    tolerance 1
    section Yoke
      width 22 24
      wedges 8
      shrink to 21 18
      rows 6
    """

  expect_run(input, 1, """
    Stitches    S               M
    Yoke        120 (21.82 in)  impossible
    Yoke (end)  112 (20.36 in)  impossible

    Size S
      Cast on 120 sts.
      Yoke
        Rows 1-2: k120. (120 sts)
        Row 3: (k13, k2tog) 8 times. (112 sts)
        Rows 4-6: k112. (112 sts)
      Bind off 112 sts.

    Size M is impossible.
      It could only be knitted narrower than size S.
      Yoke (end) can have at most 104 sts (18.91 in), but size S needs at least 112 sts (20.36 in).

    {abbreviations}

    """)
}

test "a place with equal counts isn't blamed, and each other is at its own gauge" with scenarios {
  input = """
    sizes S M
    gauge 4
    tolerance 0.5
    adjust 20
    section Rib
      width 22 20
      rows 2
    section Band
      width 21 20
      rows 2
    section Lace
      gauge 3
      width 30 25
      repeat 3 + 1
      rows 2
    """

  expect_run(input, 1, """
    Stitches  S              M
    Rib       88 (22 in)     impossible
    Band      84 (21 in)     impossible
    Lace      91 (30.33 in)  impossible

    Size S
      Cast on 88 sts.
      Rib
        Rows 1-2: k88. (88 sts)
      Band
        Row 3: k10, k2tog, (k20, k2tog) 3 times, k10. (84 sts)
        Rows 4-5: k84. (84 sts)
      Lace
        Row 6: k5, kfb, (k11, kfb) 6 times, k6. (91 sts)
        Rows 7-8: work the 3-st repeat 30 times, then 1 st more. (91 sts)
      Bind off 91 sts.

    Size M is impossible.
      It could only be knitted narrower than size S.
      Rib can have at most 82 sts (20.5 in), but size S needs at least 86 sts (21.5 in).
      Lace can have at most 76 sts (25.33 in), but size S needs at least 91 sts (30.33 in).

    {abbreviations}

    """)
}

test "a size's other sections can hold a place below its tolerance" with scenarios {
  input = """
    sizes S M
    gauge 4
    tolerance 2
    section Rib
      width 23 21
      repeat 4
      rows 2
    section Body
      width 24 21
      repeat 6
      rows 2
    """

  expect_run(input, 1, """
    Stitches  S           M
    Rib       96 (24 in)  impossible
    Body      96 (24 in)  impossible

    Size S
      Cast on 96 sts.
      Rib
        Rows 1-2: work the 4-st repeat 24 times. (96 sts)
      Body
        Rows 3-4: work the 6-st repeat 16 times. (96 sts)
      Bind off 96 sts.

    Size M is impossible.
      It could only be knitted narrower than size S.
      Rib can have at most 84 sts (21 in), but size S needs at least 96 sts (24 in).
      Body can have at most 84 sts (21 in), but size S needs at least 96 sts (24 in).

    {abbreviations}

    """)
}

test "the last solved size is named, and the sizes below it hold up its fewest stitches"
    with scenarios {
  input = """
    sizes XS S M L
    gauge 5
    section Body
      tolerance 0.2 2 0 0.4
      width 31 30 32.1 29
      rows 2
    """

  expect_run(input, 1, """
    Stitches  XS             S              M           L
    Body      154 (30.8 in)  154 (30.8 in)  impossible  impossible

    Size XS
      Cast on 154 sts.
      Body
        Rows 1-2: k154. (154 sts)
      Bind off 154 sts.

    Size S
      Cast on 154 sts.
      Body
        Rows 1-2: k154. (154 sts)
      Bind off 154 sts.

    Size M is impossible.
      Body has no count that comes out even within 0 in of 32.1 in.
      The nearest are 160 sts (32 in) and 161 sts (32.2 in).

    Size L is impossible.
      It could only be knitted narrower than size S.
      Body can have at most 147 sts (29.4 in), but size S needs at least 154 sts (30.8 in).

    {abbreviations}

    """)
}

test "a larger yoke with more rows may have fewer stitches on a row of the same number"
    with scenarios {
  input = """
    sizes S M
    gauge 4
    tolerance 0
    section Yoke
      width 8
      wedges 8
      grow to 14 16
      rows 3 8
    """

  expect_run(input, 0, """
    Stitches    S           M
    Yoke        32 (8 in)   32 (8 in)
    Yoke (end)  56 (14 in)  64 (16 in)

    Size S
      Cast on 32 sts.
      Yoke
        Row 1: (k3, kfb) 8 times. (40 sts)
        Row 2: (k4, kfb) 8 times. (48 sts)
        Row 3: (k5, kfb) 8 times. (56 sts)
      Bind off 56 sts.

    Size M
      Cast on 32 sts.
      Yoke
        Row 1: (k3, kfb) 8 times. (40 sts)
        Row 2: k40. (40 sts)
        Row 3: (k4, kfb) 8 times. (48 sts)
        Row 4: k48. (48 sts)
        Row 5: (k5, kfb) 8 times. (56 sts)
        Row 6: k56. (56 sts)
        Row 7: (k6, kfb) 8 times. (64 sts)
        Row 8: k64. (64 sts)
      Bind off 64 sts.

    {abbreviations}

    """)
}

test "a slip in the example's smallest neck is pointed out in every other size" with scenarios {
  input = fern.utf8_lossy().replace("shrink to 19", "shrink to 29")
  with_tool(() => {
    needs = "but size XS needs at least 160 sts (29.09 in)."
    expect run_command("-", input: input).stdout.lines().filter(line => line.contains("at most"))
      == [
        "  Yoke (end) can have at most 112 sts (20.36 in), {needs}",
        "  Yoke (end) can have at most 112 sts (20.36 in), {needs}",
        "  Yoke (end) can have at most 120 sts (21.82 in), {needs}",
        "  Yoke (end) can have at most 120 sts (21.82 in), {needs}",
      ]
  })
}

test "a sweater is knitted from the hem up" with scenarios {
  input = """
    sizes S M
    gauge 5
    tolerance 0.5
    adjust 4
    section Hem
      width 32 36
      repeat 4
      rows 10
    section Body
      width 32 36.4
      repeat 11 + 7
      rows 80
    sleeve Cuff
      width 9.5 10.5
      repeat 4
      rows 12
    sleeve Taper
      width 10.4 11.2
      wedges 2
      grow to 12 12.4
      rows 40 42
    section Yoke
      join 8 10
      width 49.6 54.4
      wedges 8
      shrink to 45 48
      rows 6
    """

  expect_run(input, 0, """
    Stitches            S              M
    Hem                 160 (32 in)    180 (36 in)
    Body                161 (32.2 in)  183 (36.6 in)
    Yoke                248 (49.6 in)  272 (54.4 in)
    Yoke (end)          224 (44.8 in)  240 (48 in)
    Sleeve Cuff         48 (9.6 in)    52 (10.4 in)
    Sleeve Taper        52 (10.4 in)   56 (11.2 in)
    Sleeve Taper (end)  60 (12 in)     64 (12.8 in)

    Size S, sleeves (make 2)
      Cast on 48 sts.
      Sleeve Cuff
        Rows 1-12: work the 4-st repeat 12 times. (48 sts)
      Sleeve Taper
        Row 13: k5, kfb, (k11, kfb) 3 times, k6. (52 sts)
        Rows 14-17: k52. (52 sts)
        Row 18: (k25, kfb) 2 times. (54 sts)
        Rows 19-27: k54. (54 sts)
        Row 28: (k26, kfb) 2 times. (56 sts)
        Rows 29-37: k56. (56 sts)
        Row 38: (k27, kfb) 2 times. (58 sts)
        Rows 39-47: k58. (58 sts)
        Row 48: (k28, kfb) 2 times. (60 sts)
        Rows 49-53: k60. (60 sts)
      Hold 8 sts for the underarm (4 before the round's start and 4 after), and set 52 sts aside.

    Size S
      Cast on 160 sts.
      Hem
        Rows 1-10: work the 4-st repeat 40 times. (160 sts)
      Body
        Row 11: k79, kfb, k80. (161 sts)
        Rows 12-91: work the 11-st repeat 14 times, then 7 sts more. (161 sts)
      Yoke
        Row 92: k72, hold 8, k52 from a sleeve, k73, hold 8, k52 from a sleeve. (249 sts)
        Row 93: k123, k2tog, k124. (248 sts)
        Row 94: (k29, k2tog) 8 times. (240 sts)
        Row 95: k240. (240 sts)
        Row 96: (k28, k2tog) 8 times. (232 sts)
        Row 97: k232. (232 sts)
        Row 98: (k27, k2tog) 8 times. (224 sts)
        Row 99: k224. (224 sts)
      Bind off 224 sts.
      Graft 8 sts at each underarm.

    Size M, sleeves (make 2)
      Cast on 52 sts.
      Sleeve Cuff
        Rows 1-12: work the 4-st repeat 13 times. (52 sts)
      Sleeve Taper
        Row 13: k6, kfb, (k12, kfb) 3 times, k6. (56 sts)
        Rows 14-18: k56. (56 sts)
        Row 19: (k27, kfb) 2 times. (58 sts)
        Rows 20-28: k58. (58 sts)
        Row 29: (k28, kfb) 2 times. (60 sts)
        Rows 30-39: k60. (60 sts)
        Row 40: (k29, kfb) 2 times. (62 sts)
        Rows 41-49: k62. (62 sts)
        Row 50: (k30, kfb) 2 times. (64 sts)
        Rows 51-55: k64. (64 sts)
      Hold 10 sts for the underarm (5 before the round's start and 5 after), and set 54 sts aside.

    Size M
      Cast on 180 sts.
      Hem
        Rows 1-10: work the 4-st repeat 45 times. (180 sts)
      Body
        Row 11: k29, kfb, (k59, kfb) 2 times, k30. (183 sts)
        Rows 12-91: work the 11-st repeat 16 times, then 7 sts more. (183 sts)
      Yoke
        Row 92: k81, hold 10, k54 from a sleeve, k82, hold 10, k54 from a sleeve. (271 sts)
        Row 93: k135, kfb, k135. (272 sts)
        Row 94: (k32, k2tog) 8 times. (264 sts)
        Row 95: k264. (264 sts)
        Row 96: (k31, k2tog) 8 times. (256 sts)
        Row 97: (k30, k2tog) 8 times. (248 sts)
        Row 98: k248. (248 sts)
        Row 99: (k29, k2tog) 8 times. (240 sts)
      Bind off 240 sts.
      Graft 10 sts at each underarm.

    {abbreviations}

    """)
}

test "a sweater is knitted from the neck down" with scenarios {
  input = """
    sizes S M
    gauge 5
    tolerance 0.4
    adjust 3
    section Yoke
      width 45 48
      wedges 8
      grow to 49.6 56
      rows 6
    section Body
      split 8
      width 32 36.4
      repeat 11 + 7
      rows 80
    section Ribbing
      width 32 36.6
      repeat 4
      rows 10
    sleeve Arm
      width 12 13
      rows 70 74
    sleeve Ribbing
      width 11.5 12.5
      repeat 4
      rows 12
    """

  expect_run(input, 0, """
    Stitches        S              M
    Yoke            224 (44.8 in)  240 (48 in)
    Yoke (end)      248 (49.6 in)  280 (56 in)
    Body            161 (32.2 in)  183 (36.6 in)
    Ribbing         160 (32 in)    184 (36.8 in)
    Sleeve Arm      59 (11.8 in)   65 (13 in)
    Sleeve Ribbing  56 (11.2 in)   64 (12.8 in)

    Size S
      Cast on 224 sts.
      Yoke
        Row 1: (k27, kfb) 8 times. (232 sts)
        Row 2: k232. (232 sts)
        Row 3: (k28, kfb) 8 times. (240 sts)
        Row 4: k240. (240 sts)
        Row 5: (k29, kfb) 8 times. (248 sts)
        Row 6: k248. (248 sts)
      Body
        Row 7: k73, hold 51, cast on 8, k73, hold 51, cast on 8. (162 sts)
        Row 8: k80, k2tog, k80. (161 sts)
        Rows 9-88: work the 11-st repeat 14 times, then 7 sts more. (161 sts)
      Ribbing
        Row 89: k79, k2tog, k80. (160 sts)
        Rows 90-99: work the 4-st repeat 40 times. (160 sts)
      Bind off 160 sts.

    Size S, sleeves (make 2)
      Take 51 sts off hold, and pick up 8 sts at the underarm (4 before the round's start and 4 after).
      Sleeve Arm
        Rows 1-70: k59. (59 sts)
      Sleeve Ribbing
        Row 71: k9, k2tog, k17, k2tog, k18, k2tog, k9. (56 sts)
        Rows 72-83: work the 4-st repeat 14 times. (56 sts)
      Bind off 56 sts.

    Size M
      Cast on 240 sts.
      Yoke
        Row 1: (k29, kfb) 8 times. (248 sts)
        Row 2: (k30, kfb) 8 times. (256 sts)
        Row 3: (k31, kfb) 8 times. (264 sts)
        Row 4: k264. (264 sts)
        Row 5: (k32, kfb) 8 times. (272 sts)
        Row 6: (k33, kfb) 8 times. (280 sts)
      Body
        Row 7: k83, hold 57, cast on 8, k83, hold 57, cast on 8. (182 sts)
        Row 8: k90, kfb, k91. (183 sts)
        Rows 9-88: work the 11-st repeat 16 times, then 7 sts more. (183 sts)
      Ribbing
        Row 89: k91, kfb, k91. (184 sts)
        Rows 90-99: work the 4-st repeat 46 times. (184 sts)
      Bind off 184 sts.

    Size M, sleeves (make 2)
      Take 57 sts off hold, and pick up 8 sts at the underarm (4 before the round's start and 4 after).
      Sleeve Arm
        Rows 1-74: k65. (65 sts)
      Sleeve Ribbing
        Row 75: k31, k2tog, k32. (64 sts)
        Rows 76-87: work the 4-st repeat 16 times. (64 sts)
      Bind off 64 sts.

    {abbreviations}

    """)
}

test "a sleeve is widened so that the yoke's motif comes out even" with scenarios {
  input = """
    sizes One
    gauge 5
    tolerance 0.8
    sleeve Arm
      width 11.4
      rows 60
    section Body
      width 32.2
      repeat 11 + 7
      rows 80
    section Yoke
      join 8
      width 50
      repeat 12 + 9
      rows 20
    """

  expect_run(input, 0, """
    Stitches    One
    Body        161 (32.2 in)
    Yoke        249 (49.8 in)
    Sleeve Arm  60 (12 in)

    Size One, sleeves (make 2)
      Cast on 60 sts.
      Sleeve Arm
        Rows 1-60: k60. (60 sts)
      Hold 8 sts for the underarm (4 before the round's start and 4 after), and set 52 sts aside.

    Size One
      Cast on 161 sts.
      Body
        Rows 1-80: work the 11-st repeat 14 times, then 7 sts more. (161 sts)
      Yoke
        Row 81: k72, hold 8, k52 from a sleeve, k73, hold 8, k52 from a sleeve. (249 sts)
        Rows 82-101: work the 12-st repeat 20 times, then 9 sts more. (249 sts)
      Bind off 249 sts.
      Graft 8 sts at each underarm.

    {abbreviations}

    """)
}

test "a smaller size takes a wider body, to leave room for a larger one's sleeve" with scenarios {
  input = """
    sizes S M
    gauge 4
    tolerance 0
    section Body
      width 34.25 36
      tolerance 1 0
      repeat 4
      rows 50
    section Yoke
      join 4
      width 50 51.5
      rows 20
    sleeve Arm
      width 10 9.75
      tolerance 0.5 0
      rows 40
    """

  expect_run(input, 0, """
    Stitches    S            M
    Body        140 (35 in)  144 (36 in)
    Yoke        200 (50 in)  206 (51.5 in)
    Sleeve Arm  38 (9.5 in)  39 (9.75 in)

    Size S, sleeves (make 2)
      Cast on 38 sts.
      Sleeve Arm
        Rows 1-40: k38. (38 sts)
      Hold 4 sts for the underarm (2 before the round's start and 2 after), and set 34 sts aside.

    Size S
      Cast on 140 sts.
      Body
        Rows 1-50: work the 4-st repeat 35 times. (140 sts)
      Yoke
        Row 51: k66, hold 4, k34 from a sleeve, k66, hold 4, k34 from a sleeve. (200 sts)
        Rows 52-71: k200. (200 sts)
      Bind off 200 sts.
      Graft 4 sts at each underarm.

    Size M, sleeves (make 2)
      Cast on 39 sts.
      Sleeve Arm
        Rows 1-40: k39. (39 sts)
      Hold 4 sts for the underarm (2 before the round's start and 2 after), and set 35 sts aside.

    Size M
      Cast on 144 sts.
      Body
        Rows 1-50: work the 4-st repeat 36 times. (144 sts)
      Yoke
        Row 51: k68, hold 4, k35 from a sleeve, k68, hold 4, k35 from a sleeve. (206 sts)
        Rows 52-71: k206. (206 sts)
      Bind off 206 sts.
      Graft 4 sts at each underarm.

    {abbreviations}

    """)
}

test "a size with sleeves may have a place to blame, or none" with scenarios {
  input = """
    sizes S M L
    gauge 4
    tolerance 0.5
    section Body
      width 34.5 33.5 38
      repeat 4
      rows 50
    section Yoke
      join 4 3 4
      width 50 50 52
      tolerance 0
      rows 20
    sleeve Arm
      width 10 10 9
      rows 40
    """

  expect_run(input, 1, """
    Stitches    S            M           L
    Body        136 (34 in)  impossible  impossible
    Yoke        200 (50 in)  impossible  impossible
    Sleeve Arm  40 (10 in)   impossible  impossible

    Size S, sleeves (make 2)
      Cast on 40 sts.
      Sleeve Arm
        Rows 1-40: k40. (40 sts)
      Hold 4 sts for the underarm (2 before the round's start and 2 after), and set 36 sts aside.

    Size S
      Cast on 136 sts.
      Body
        Rows 1-50: work the 4-st repeat 34 times. (136 sts)
      Yoke
        Row 51: k64, hold 4, k36 from a sleeve, k64, hold 4, k36 from a sleeve. (200 sts)
        Rows 52-71: k200. (200 sts)
      Bind off 200 sts.
      Graft 4 sts at each underarm.

    Size M is impossible.
      It could only be knitted narrower than size S.
      No one place is to blame: the join can't make them all wide enough at once.

    Size L is impossible.
      It could only be knitted narrower than size S.
      Sleeve Arm can have at most 36 sts (9 in), but size S needs at least 38 sts (9.5 in).

    {abbreviations}

    """)
}

test "a size that can't be knitted alone is explained by its join or by one part" with scenarios {
  input = """
    sizes S M L XL
    gauge 5
    tolerance 0.25
    adjust 2
    section Body
      width 32 36 40 44
      repeat 4
      rows 50
    sleeve Arm
      width 12 13 14.4 15.6
      repeat 5
      rows 40
    section Yoke
      join 8 65 8 8
      width 52.8 56 60.8 66.4
      repeat 8
      rows 20
    """

  expect_run(input, 1, """
    Stitches    S           M           L           XL
    Body        impossible  impossible  impossible  impossible
    Yoke        impossible  impossible  impossible  impossible
    Sleeve Arm  impossible  impossible  impossible  impossible

    Size S is impossible.
      At the nearest, the join leaves 248 sts, but Yoke needs 264 sts.

    Size M is impossible.
      There are too few stitches for the join.

    Size L is impossible.
      Sleeve Arm has no count that comes out even within 0.25 in of 14.4 in.
      The nearest are 70 sts (14 in) and 75 sts (15 in).

    Size XL is impossible.
      Yoke has no count that comes out even within 0.25 in of 66.4 in.
      The nearest are 328 sts (65.6 in) and 336 sts (67.2 in).

    """)
}

test "an underarm can be one stitch, and a yoke can be too small to split" with scenarios {
  input = """
    sizes Baby Child
    gauge 4
    tolerance 0.25
    adjust 1
    section Yoke
      width 30 4
      rows 20
    section Body
      split 1
      width 18 4
      rows 30
    sleeve Arm
      width 6.5 6.5
      rows 24
    """

  expect_run(input, 1, """
    Stitches    Baby         Child
    Yoke        120 (30 in)  impossible
    Body        72 (18 in)   impossible
    Sleeve Arm  26 (6.5 in)  impossible

    Size Baby
      Cast on 120 sts.
      Yoke
        Rows 1-20: k120. (120 sts)
      Body
        Row 21: k35, hold 25, cast on 1, k35, hold 25, cast on 1. (72 sts)
        Rows 22-51: k72. (72 sts)
      Bind off 72 sts.

    Size Baby, sleeves (make 2)
      Take 25 sts off hold, and pick up 1 st at the underarm (1 before the round's start and 0 after).
      Sleeve Arm
        Rows 1-24: k26. (26 sts)
      Bind off 26 sts.

    Size Child is impossible.
      There are too few stitches for the split.

    {abbreviations}

    """)
}

test "sleeves with no join or split are refused" with scenarios {
  input = """
    sizes S
    gauge 5
    tolerance 1
    section Body
      width 32
      rows 50
    section Yoke
      width 32
      rows 20
    sleeve Arm
      width 12
      rows 40
    """

  expect_refusal(input, "sleeves need a 'section' with a 'join' or a 'split' line")
}

test "a sleeve's increases are paired at the underarm" with scenarios {
  input = """
    sizes S M
    gauge 5
    tolerance 0.5
    adjust 4
    section Body
      width 32 36
      repeat 4
      rows 60
    sleeve Cuff
      width 8 8.5
      repeat 4
      rows 10
    sleeve Taper
      width 8.8 9.2
      wedges 2
      paired 1
      grow to 10 10.8
      rows 24
    section Yoke
      join 8
      width 45.6 51.2
      rows 20
    """

  expect_run(input, 0, """
    Stitches            S              M
    Body                160 (32 in)    180 (36 in)
    Yoke                228 (45.6 in)  256 (51.2 in)
    Sleeve Cuff         40 (8 in)      44 (8.8 in)
    Sleeve Taper        44 (8.8 in)    46 (9.2 in)
    Sleeve Taper (end)  50 (10 in)     54 (10.8 in)

    Size S, sleeves (make 2)
      Cast on 40 sts.
      Sleeve Cuff
        Rows 1-10: work the 4-st repeat 10 times. (40 sts)
      Sleeve Taper
        Row 11: k4, kfb, (k9, kfb) 3 times, k5. (44 sts)
        Rows 12-14: k44. (44 sts)
        Row 15: k1, kfb, k40, kfb, k1. (46 sts)
        Rows 16-22: k46. (46 sts)
        Row 23: k1, kfb, k42, kfb, k1. (48 sts)
        Rows 24-30: k48. (48 sts)
        Row 31: k1, kfb, k44, kfb, k1. (50 sts)
        Rows 32-35: k50. (50 sts)
      Hold 8 sts for the underarm (4 before the round's start and 4 after), and set 42 sts aside.

    Size S
      Cast on 160 sts.
      Body
        Rows 1-60: work the 4-st repeat 40 times. (160 sts)
      Yoke
        Row 61: k72, hold 8, k42 from a sleeve, k72, hold 8, k42 from a sleeve. (228 sts)
        Rows 62-81: k228. (228 sts)
      Bind off 228 sts.
      Graft 8 sts at each underarm.

    Size M, sleeves (make 2)
      Cast on 44 sts.
      Sleeve Cuff
        Rows 1-10: work the 4-st repeat 11 times. (44 sts)
      Sleeve Taper
        Row 11: k10, kfb, k21, kfb, k11. (46 sts)
        Rows 12-13: k46. (46 sts)
        Row 14: k1, kfb, k42, kfb, k1. (48 sts)
        Rows 15-19: k48. (48 sts)
        Row 20: k1, kfb, k44, kfb, k1. (50 sts)
        Rows 21-25: k50. (50 sts)
        Row 26: k1, kfb, k46, kfb, k1. (52 sts)
        Rows 27-31: k52. (52 sts)
        Row 32: k1, kfb, k48, kfb, k1. (54 sts)
        Rows 33-35: k54. (54 sts)
      Hold 8 sts for the underarm (4 before the round's start and 4 after), and set 46 sts aside.

    Size M
      Cast on 180 sts.
      Body
        Rows 1-60: work the 4-st repeat 45 times. (180 sts)
      Yoke
        Row 61: k82, hold 8, k46 from a sleeve, k82, hold 8, k46 from a sleeve. (256 sts)
        Rows 62-81: k256. (256 sts)
      Bind off 256 sts.
      Graft 8 sts at each underarm.

    {abbreviations}

    """)
}

test "a sleeve's decreases are paired, and ssk is explained" with scenarios {
  input = """
    sizes M
    gauge 5
    tolerance 0.5
    adjust 2
    section Yoke
      width 52.8
      rows 10
    section Body
      split 8
      width 35.2
      rows 40
    sleeve Arm
      width 12
      wedges 2
      shrink to 10.8
      paired 2
      rows 18
    """

  expect_run(input, 0, """
    Stitches          M
    Yoke              264 (52.8 in)
    Body              176 (35.2 in)
    Sleeve Arm        60 (12 in)
    Sleeve Arm (end)  54 (10.8 in)

    Size M
      Cast on 264 sts.
      Yoke
        Rows 1-10: k264. (264 sts)
      Body
        Row 11: k80, hold 52, cast on 8, k80, hold 52, cast on 8. (176 sts)
        Rows 12-51: k176. (176 sts)
      Bind off 176 sts.

    Size M, sleeves (make 2)
      Take 52 sts off hold, and pick up 8 sts at the underarm (4 before the round's start and 4 after).
      Sleeve Arm
        Rows 1-2: k60. (60 sts)
        Row 3: k2, k2tog, k52, ssk, k2. (58 sts)
        Rows 4-8: k58. (58 sts)
        Row 9: k2, k2tog, k50, ssk, k2. (56 sts)
        Rows 10-14: k56. (56 sts)
        Row 15: k2, k2tog, k48, ssk, k2. (54 sts)
        Rows 16-18: k54. (54 sts)
      Bind off 54 sts.

    {abbreviations_with_ssk}

    """)
}

test "a toe's four wedges make two pairs" with scenarios {
  input = """
    sizes S L
    gauge 8
    tolerance 0.25
    adjust 2
    section Foot
      width 7.25 8
      rows 40
    section Toe
      width 7.5 8
      paired 1
      wedges 4
      shrink to 6 6
      rows 8
    """

  expect_run(input, 0, """
    Stitches   S             L
    Foot       58 (7.25 in)  64 (8 in)
    Toe        60 (7.5 in)   64 (8 in)
    Toe (end)  48 (6 in)     48 (6 in)

    Size S
      Cast on 58 sts.
      Foot
        Rows 1-40: k58. (58 sts)
      Toe
        Row 41: k14, kfb, k28, kfb, k14. (60 sts)
        Row 42: k60. (60 sts)
        Row 43: (k1, k2tog, k24, ssk, k1) 2 times. (56 sts)
        Row 44: k56. (56 sts)
        Row 45: (k1, k2tog, k22, ssk, k1) 2 times. (52 sts)
        Rows 46-47: k52. (52 sts)
        Row 48: (k1, k2tog, k20, ssk, k1) 2 times. (48 sts)
        Row 49: k48. (48 sts)
      Bind off 48 sts.

    Size L
      Cast on 64 sts.
      Foot
        Rows 1-40: k64. (64 sts)
      Toe
        Row 41: (k1, k2tog, k26, ssk, k1) 2 times. (60 sts)
        Row 42: k60. (60 sts)
        Row 43: (k1, k2tog, k24, ssk, k1) 2 times. (56 sts)
        Row 44: k56. (56 sts)
        Row 45: (k1, k2tog, k22, ssk, k1) 2 times. (52 sts)
        Row 46: k52. (52 sts)
        Row 47: (k1, k2tog, k20, ssk, k1) 2 times. (48 sts)
        Row 48: k48. (48 sts)
      Bind off 48 sts.

    {abbreviations_with_ssk}

    """)
}

test "a margin of 0 is left out, and only the sections that ask for pairs have them"
    with scenarios {
  input = """
    sizes One
    gauge 4
    tolerance 0
    section Flare
      width 12
      wedges 6
      paired 0
      grow to 15
      rows 4
    section Waist
      width 15
      wedges 4
      shrink to 13
      rows 4
    section Top
      width 13
      wedges 2
      paired 0
      shrink to 12
      rows 2
    """

  expect_run(input, 0, """
    Stitches     One
    Flare        48 (12 in)
    Flare (end)  60 (15 in)
    Waist        60 (15 in)
    Waist (end)  52 (13 in)
    Top          52 (13 in)
    Top (end)    48 (12 in)

    Size One
      Cast on 48 sts.
      Flare
        Row 1: (kfb, k14, kfb) 3 times. (54 sts)
        Row 2: k54. (54 sts)
        Row 3: (kfb, k16, kfb) 3 times. (60 sts)
        Row 4: k60. (60 sts)
      Waist
        Row 5: (k13, k2tog) 4 times. (56 sts)
        Row 6: k56. (56 sts)
        Row 7: (k12, k2tog) 4 times. (52 sts)
        Row 8: k52. (52 sts)
      Top
        Row 9: k2tog, k48, ssk. (50 sts)
        Row 10: k2tog, k46, ssk. (48 sts)
      Bind off 48 sts.

    {abbreviations_with_ssk}

    """)
}

test "ssk isn't explained if no row has one" with scenarios {
  input = """
    sizes S M
    gauge 4
    tolerance 0
    section Arm
      width 10 12
      wedges 2
      paired 1
      shrink to 10 10
      rows 3
    """

  expect_run(input, 1, """
    Stitches   S           M
    Arm        40 (10 in)  impossible
    Arm (end)  40 (10 in)  impossible

    Size S
      Cast on 40 sts.
      Arm
        Rows 1-3: k40. (40 sts)
      Bind off 40 sts.

    Size M is impossible.
      These counts can't be joined:
        Arm needs 48 sts
          then the wedges can shrink by up to 6 sts in 3 rows
        Arm (end) needs 40 sts

    {abbreviations}

    """)
}

test "an odd number of wedges can't be paired" with scenarios {
  input = """
    sizes S
    gauge 4
    tolerance 1
    section Crown
      width 21
      wedges 7
      paired 1
      shrink to 14
      rows 10
    """

  expect_refusal(input, "line 7: 'paired' needs an even number of wedges, and not 7")
}

test "a straight section can't be paired" with scenarios {
  input = """
    sizes S
    gauge 4
    tolerance 1
    section Body
      width 30
      paired 1
      rows 10
    """

  expect_refusal(input, "line 6: 'paired' needs a section with wedges")
}

test "sizes can't each have their own margin" with scenarios {
  input = """
    sizes S M
    gauge 4
    tolerance 1
    section Arm
      width 12 13
      wedges 2
      paired 1 2
      shrink to 10 11
      rows 10
    """

  expect_refusal(
    input,
    "line 7: 'paired' takes one whole number from 0 to 1,000,000 for all the sizes",
  )
}

test "a crown's last rows have as much of the margin as fits" with scenarios {
  input = """
    sizes Doll
    gauge 4
    tolerance 0
    section Crown
      width 10
      wedges 8
      paired 2
      shrink to 2
      rows 4
    """

  expect_run(input, 0, """
    Stitches     Doll
    Crown        40 (10 in)
    Crown (end)  8 (2 in)

    Size Doll
      Cast on 40 sts.
      Crown
        Row 1: (k2, k2tog, k2, ssk, k2) 4 times. (32 sts)
        Row 2: (k2, k2tog, ssk, k2) 4 times. (24 sts)
        Row 3: (k1, k2tog, ssk, k1) 4 times. (16 sts)
        Row 4: (k2tog, ssk) 4 times. (8 sts)
      Bind off 8 sts.

    {abbreviations_with_ssk}

    """)
}

test "a gauge between two sections is refused, and not given to the one above" with scenarios {
  input = """
    sizes S
    gauge 6
    tolerance 0.5
    adjust 50

    section Rib
      width 40
      rows 4

    gauge 5
    section Body
      width 40
      rows 10
    """

  expect_refusal(
    input,
    "line 10: 'gauge' would belong to Rib here, so indent it under the section it's meant for",
  )
}

test "a section that isn't indented keeps its gauge, and a name keeps its #" with scenarios {
  input = """
    sizes S
    gauge 5
    tolerance 0
    adjust 50

    section Rib
    width 40
    rows 4
    gauge 6

    section Chart #2
      width 40
      wedges 2
      shrink to 40
      rows 10
      gauge 5.5
    """

  expect_run(input, 0, """
    Stitches        S
    Rib             240 (40 in)
    Chart #2        220 (40 in)
    Chart #2 (end)  220 (40 in)

    Size S
      Cast on 240 sts.
      Rib
        Rows 1-4: k240. (240 sts)
      Chart #2
        Row 5: k5, k2tog, (k10, k2tog) 19 times, k5. (220 sts)
        Rows 6-15: k220. (220 sts)
      Bind off 220 sts.

    {abbreviations}

    """)
}

test "a sleeve that's picked up starts its round at the underarm's middle" with scenarios {
  input = """
    sizes S M
    gauge 5
    tolerance 0

    section Yoke
      width 52.8 57.6
      rows 2

    section Body
      split 8 7
      width 35.2 38
      rows 2

    sleeve Arm
      width 12 12.6
      rows 1

    sleeve Taper
      width 12 12.8
      adjust 1
      wedges 2
      paired 1
      shrink to 11.2 12
      rows 4
    """

  expect_run(input, 0, """
    Stitches            S              M
    Yoke                264 (52.8 in)  288 (57.6 in)
    Body                176 (35.2 in)  190 (38 in)
    Sleeve Arm          60 (12 in)     63 (12.6 in)
    Sleeve Taper        60 (12 in)     64 (12.8 in)
    Sleeve Taper (end)  56 (11.2 in)   60 (12 in)

    Size S
      Cast on 264 sts.
      Yoke
        Rows 1-2: k264. (264 sts)
      Body
        Row 3: k80, hold 52, cast on 8, k80, hold 52, cast on 8. (176 sts)
        Rows 4-5: k176. (176 sts)
      Bind off 176 sts.

    Size S, sleeves (make 2)
      Take 52 sts off hold, and pick up 8 sts at the underarm (4 before the round's start and 4 after).
      Sleeve Arm
        Row 1: k60. (60 sts)
      Sleeve Taper
        Row 2: k1, k2tog, k54, ssk, k1. (58 sts)
        Row 3: k58. (58 sts)
        Row 4: k1, k2tog, k52, ssk, k1. (56 sts)
        Row 5: k56. (56 sts)
      Bind off 56 sts.

    Size M
      Cast on 288 sts.
      Yoke
        Rows 1-2: k288. (288 sts)
      Body
        Row 3: k88, hold 56, cast on 7, k88, hold 56, cast on 7. (190 sts)
        Rows 4-5: k190. (190 sts)
      Bind off 190 sts.

    Size M, sleeves (make 2)
      Take 56 sts off hold, and pick up 7 sts at the underarm (4 before the round's start and 3 after).
      Sleeve Arm
        Row 1: k63. (63 sts)
      Sleeve Taper
        Row 2: k31, kfb, k31. (64 sts)
        Row 3: k1, k2tog, k58, ssk, k1. (62 sts)
        Row 4: k62. (62 sts)
        Row 5: k1, k2tog, k56, ssk, k1. (60 sts)
        Row 6: k60. (60 sts)
      Bind off 60 sts.

    {abbreviations_with_ssk}

    """)
}

test "a sleeve that's set aside holds stitches on both sides of its round's start" with scenarios {
  input = """
    sizes S M
    gauge 5
    tolerance 0

    section Body
      width 35.2 38
      rows 2

    sleeve Arm
      width 11.2 12
      wedges 2
      paired 1
      grow to 12 12.8
      rows 4

    section Yoke
      join 8 5
      width 52.8 59.6
      rows 2
    """

  expect_run(input, 0, """
    Stitches          S              M
    Body              176 (35.2 in)  190 (38 in)
    Yoke              264 (52.8 in)  298 (59.6 in)
    Sleeve Arm        56 (11.2 in)   60 (12 in)
    Sleeve Arm (end)  60 (12 in)     64 (12.8 in)

    Size S, sleeves (make 2)
      Cast on 56 sts.
      Sleeve Arm
        Row 1: k1, kfb, k52, kfb, k1. (58 sts)
        Row 2: k58. (58 sts)
        Row 3: k1, kfb, k54, kfb, k1. (60 sts)
        Row 4: k60. (60 sts)
      Hold 8 sts for the underarm (4 before the round's start and 4 after), and set 52 sts aside.

    Size S
      Cast on 176 sts.
      Body
        Rows 1-2: k176. (176 sts)
      Yoke
        Row 3: k80, hold 8, k52 from a sleeve, k80, hold 8, k52 from a sleeve. (264 sts)
        Rows 4-5: k264. (264 sts)
      Bind off 264 sts.
      Graft 8 sts at each underarm.

    Size M, sleeves (make 2)
      Cast on 60 sts.
      Sleeve Arm
        Row 1: k1, kfb, k56, kfb, k1. (62 sts)
        Row 2: k62. (62 sts)
        Row 3: k1, kfb, k58, kfb, k1. (64 sts)
        Row 4: k64. (64 sts)
      Hold 5 sts for the underarm (3 before the round's start and 2 after), and set 59 sts aside.

    Size M
      Cast on 190 sts.
      Body
        Rows 1-2: k190. (190 sts)
      Yoke
        Row 3: k90, hold 5, k59 from a sleeve, k90, hold 5, k59 from a sleeve. (298 sts)
        Rows 4-5: k298. (298 sts)
      Bind off 298 sts.
      Graft 5 sts at each underarm.

    {abbreviations}

    """)
}

test "a section can't shrink to a larger width, even within its tolerance" with scenarios {
  input = """
    sizes Baby Child
    gauge 5
    tolerance 1

    section Arm
      width 8
      wedges 2
      shrink to 8 9.5
      rows 60
    """

  expect_refusal(input, "line 8: size Child can't shrink from 8 in to 9.5 in")
}

test "a section can't grow to a smaller width" with scenarios {
  input = """
    sizes Baby Child
    gauge 5
    tolerance 0

    section Arm
      width 12 14
      wedges 2
      grow to 8 16
      rows 60
    """

  expect_refusal(input, "line 8: size Baby can't grow from 12 in to 8 in")
}

test "a pasted line break doesn't swallow the next line" with scenarios {
  top = "sizes S\u{b}gauge 5\u{c}tolerance 1\r\n"
  rib = "section Rib\u{2028}  width 35\u{85}  # k2, p2\r  repeat 4\u{2029}  rows 3\n"
  one_return = "sizes S\ngauge 5\ntolerance 1\nsection Rib\nwidth 35\n# k2, p2\rrepeat 4\nrows 3\n"
  expect_run(each(one_return, top + rib), 0, """
    Stitches  S
    Rib       176 (35.2 in)

    Size S
      Cast on 176 sts.
      Rib
        Rows 1-3: work the 4-st repeat 44 times. (176 sts)
      Bind off 176 sts.

    {abbreviations}

    """)
}

test "a comment with no space after its # doesn't add sizes" with scenarios {
  input = """
    sizes S M #smallest first
    gauge 5
    tolerance 0

    section Band
      width 8
      rows 3
    """

  expect_refusal(
    input,
    "line 1: a size can't be called #smallest, and a comment needs a space after the '#'",
  )
}
