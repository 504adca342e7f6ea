// These tests run the real main on a simulated machine.
import server/scenarios { CommandResult, run_command }
import ./draft
import ./proofreader

const fern: [u8] = embed "../examples/fern.knit"

fn with_tool(scene: fn()) {
  scenarios.run(main, autostart: false, () => {
    scenarios.write_file("fern.knit", fern)
    scene()
  })
}

test "prints the counts of the example" with scenarios {
  with_tool(() => {
    result = run_command("fern.knit")
    expect result.exit_code == 0 and result.stderr == ""
    expect result.stdout.lines()[..7] == [
      "Fern Yoke Sweater",
      "",
      "Stitches    XS              S               M               L               XL",
      "Ribbing     172 (31.27 in)  192 (34.91 in)  216 (39.27 in)  236 (42.91 in)  260 (47.27 in)",
      "Lace        179 (32.55 in)  201 (36.55 in)  223 (40.55 in)  245 (44.55 in)  267 (48.55 in)",
      "Yoke        176 (32 in)     200 (36.36 in)  216 (39.27 in)  240 (43.64 in)  264 (48 in)",
      "Yoke (end)  104 (18.91 in)  112 (20.36 in)  112 (20.36 in)  112 (20.36 in)  120 (21.82 in)",
    ]
  })
}

test "an impossible size gives exit code 1, and the others are still solved" with scenarios {
  input = "sizes S M\ngauge 1\ntolerance 1\nsection Hem\nwidth 10 12\nrepeat 4\nrows 1"
  with_tool(() => {
    result = run_command("-", input: input)
    expect result.exit_code == 1
    expect result.stdout.lines()[1] == "Hem       impossible  12 (12 in)"
  })
}

test "the exit code is 1 just when some size is impossible, whichever it is" with scenarios {
  with_tool(() => {
    for seed in 0..40 {
      written = draft.generate(u64(seed))
      result = run_command("-", input: written.text)
      proofreader.check(written.design, result.stdout)
      expect result.exit_code == if result.stdout.contains(" is impossible.") { 1 } else { 0 }
      expect result.stderr == ""
    }
  })
}

fn refusal(message: Str) -> CommandResult {
  CommandResult { exit_code: 2, stderr: "stitches: {message}\n" }
}

test "a pattern that can't be read gives exit code 2, and no output" with scenarios {
  with_tool(() => {
    expect run_command("lost.knit") == refusal(`"lost.knit": no such file or folder`)
    expect run_command("-", input: "") == refusal("there's no 'sizes' line")
    expect run_command("-", input: "\nrows 4") == refusal("line 2: 'rows' belongs in a section")
    expect run_command("").exit_code == 2

    scenarios.write_file("binary", [u8(0xff)])
    expect run_command("binary") == refusal("the pattern isn't UTF-8 text")
  })
}
