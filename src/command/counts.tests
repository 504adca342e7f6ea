// The counts and rows of patterns without sleeves or pairs.
import server/scenarios { run_command }
import ../main { abbreviations, expect_run, with_tool }

const readme: [u8] = embed "../../README.md"
const cowl: [u8] = embed "../../examples/cowl.knit"

// Whether README.md has the whole text as an indented block.
fn is_in_readme(text: Str) -> Bool {
  block = text.lines().map(line => if line.is_empty() { "" } else { "    {line}" }).join("\n")
  readme.contains("\n\n{block}\n\n")
}

test "README.md's first example runs as shown" with scenarios {
  with_tool(() => {
    scenarios.write_file("cowl.knit", cowl)
    result = run_command("cowl.knit")
    expect result.exit_code == 0
    expect is_in_readme(cowl.utf8_lossy()) and is_in_readme(result.stdout)
  })
}

test "prints the counts of the example" with scenarios {
  with_tool(() => {
    result = run_command("fern.knit")
    expect result.exit_code == 0 and result.stderr == ""
    expect result.stdout.lines()[..7] == [
      "Fern Yoke Sweater",
      "",
      "Stitches    XS              S               M               L               XL",
      "Ribbing     172 (31.27 in)  192 (34.91 in)  216 (39.27 in)  236 (42.91 in)  260 (47.27 in)",
      "Lace        179 (32.55 in)  201 (36.55 in)  223 (40.55 in)  245 (44.55 in)  267 (48.55 in)",
      "Yoke        176 (32 in)     200 (36.36 in)  216 (39.27 in)  240 (43.64 in)  264 (48 in)",
      "Yoke (end)  104 (18.91 in)  112 (20.36 in)  112 (20.36 in)  112 (20.36 in)  120 (21.82 in)",
    ]
  })
}

test "a larger yoke with more rows may have fewer stitches on a row of the same number"
    with scenarios {
  input = """
    sizes S M
    gauge 4
    tolerance 0
    section Yoke
      width 8
      wedges 8
      grow to 14 16
      rows 3 8
    """

  expect_run(input, 0, """
    Stitches    S           M
    Yoke        32 (8 in)   32 (8 in)
    Yoke (end)  56 (14 in)  64 (16 in)

    Size S
      Cast on 32 sts.
      Yoke
        Row 1: (k3, kfb) 8 times. (40 sts)
        Row 2: (k4, kfb) 8 times. (48 sts)
        Row 3: (k5, kfb) 8 times. (56 sts)
      Bind off 56 sts.

    Size M
      Cast on 32 sts.
      Yoke
        Row 1: (k3, kfb) 8 times. (40 sts)
        Row 2: k40. (40 sts)
        Row 3: (k4, kfb) 8 times. (48 sts)
        Row 4: k48. (48 sts)
        Row 5: (k5, kfb) 8 times. (56 sts)
        Row 6: k56. (56 sts)
        Row 7: (k6, kfb) 8 times. (64 sts)
        Row 8: k64. (64 sts)
      Bind off 64 sts.

    {abbreviations}

    """)
}

test "an adjusting row can double the stitches, or need brackets within brackets" with scenarios {
  input = """
    sizes Doll
    gauge 4
    tolerance 0
    section Tab
      width 3.75
      repeat 11 + 4
      rows 2
    section Band
      adjust 15
      width 7.5
      rows 1
    section Frill
      adjust 9
      width 9.75
      rows 1
    """

  expect_run(input, 0, """
    Stitches  Doll
    Tab       15 (3.75 in)
    Band      30 (7.5 in)
    Frill     39 (9.75 in)

    Size Doll
      Cast on 15 sts.
      Tab
        Rows 1-2: work the 11-st repeat once, then 4 sts more. (15 sts)
      Band
        Row 3: (kfb) 15 times. (30 sts)
        Row 4: k30. (30 sts)
      Frill
        Row 5: k1, kfb, k2, kfb, [k3, kfb, (k2, kfb) 2 times] 2 times, k3, kfb, k1. (39 sts)
        Row 6: k39. (39 sts)
      Bind off 39 sts.

    {abbreviations}

    """)
}

test "a smaller size narrows to stay under a larger one" with scenarios {
  input = """
    sizes S M L
    gauge 5
    tolerance 1
    section Rib
      width 34 38 37
      tolerance 1 2 0.2
      repeat 4
      rows 2
    """

  expect_run(input, 0, """
    Stitches  S              M              L
    Rib       168 (33.6 in)  184 (36.8 in)  184 (36.8 in)

    Size S
      Cast on 168 sts.
      Rib
        Rows 1-2: work the 4-st repeat 42 times. (168 sts)
      Bind off 168 sts.

    Size M
      Cast on 184 sts.
      Rib
        Rows 1-2: work the 4-st repeat 46 times. (184 sts)
      Bind off 184 sts.

    Size L
      Cast on 184 sts.
      Rib
        Rows 1-2: work the 4-st repeat 46 times. (184 sts)
      Bind off 184 sts.

    {abbreviations}

    """)
}
