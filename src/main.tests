// These tests run the real main on a simulated machine, and are about its command line and exit
// codes. Those in command/ use the same helpers, and have a file for each subject.
import server/scenarios { CommandResult, run_command }
import ./generators/draft
import ./proofreader

pub const fern: [u8] = embed "../examples/fern.knit"

// The output's last line.
pub const abbreviations =
  "k = knit, k2tog = knit two together, kfb = knit into the front and the back of one stitch"

pub const abbreviations_with_ssk =
  "{abbreviations}, ssk = slip two knitwise and knit them together through the back"

pub fn with_tool(scene: fn()) {
  scenarios.run(main, autostart: false, () => {
    scenarios.write_file("fern.knit", fern)
    scene()
  })
}

fn refusal(message: Str) -> CommandResult {
  CommandResult { exit_code: 2, stderr: "stitches: {message}\n" }
}

// Runs the command on a pattern, and expects exactly this exit code and output.
pub fn expect_run(input: Str, exit_code: u8, stdout: Str) {
  with_tool(() => {
    expect run_command("-", input: input) == CommandResult { exit_code, stdout }
  })
}

// Runs the command on a pattern, and expects exactly this complaint and no output.
pub fn expect_refusal(input: Str, message: Str) {
  with_tool(() => { expect run_command("-", input: input) == refusal(message) })
}

test "an impossible size gives exit code 1, and the others are still solved" with scenarios {
  input = "sizes S M\ngauge 1\ntolerance 1\nsection Hem\nwidth 10 12\nrepeat 4\nrows 1"
  with_tool(() => {
    result = run_command("-", input: input)
    expect result.exit_code == 1
    expect result.stdout.lines()[1] == "Hem       impossible  12 (12 in)"
  })
}

test "the exit code is 1 just when some size is impossible, whichever it is" with scenarios {
  with_tool(() => {
    for seed in 0..40 {
      written = draft.generate(u64(seed))
      result = run_command("-", input: written.text)
      proofreader.check(written.design, result.stdout)
      expect result.exit_code == if result.stdout.contains(" is impossible.") { 1 } else { 0 }
      expect result.stderr == ""
    }
  })
}

test "a pattern that can't be read gives exit code 2, and no output" with scenarios {
  with_tool(() => {
    expect run_command("lost.knit") == refusal(`"lost.knit": no such file or folder`)
    expect run_command("-", input: "") == refusal("there's no 'sizes' line")
    expect run_command("-", input: "\nrows 4") == refusal("line 2: 'rows' belongs in a section")
    expect run_command("").exit_code == 2

    scenarios.write_file("binary", [u8(0xff)])
    expect run_command("binary") == refusal("the pattern isn't UTF-8 text")
  })
}
