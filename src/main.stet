// stitches FILE
//
// Exits with 0 if every size was solved, 1 if any is impossible, 2 if the pattern or the command
// line can't be read, and 3 if the output couldn't be written.
import cli
import io
import system
import ./grading
import ./parser
import ./report

// Solves a knitting pattern's stitch counts for every size, and prints the rows to knit.
data Options {
  file: cli.FileOrDash,  // the pattern, or - for standard input
}

Options is cli.Cli { file as "FILE" }

fn complain(exit_code: u8, message: Str) -> u8 {
  io.report(exit_code, "stitches: {system.unquoted_line(message)}")
}

fn main() -> u8 {
  options = cli.read<Options>("stitches") catch e { return cli.report(e) }
  bytes = io.reader_or_stdin(options.file.path()).read_all() catch e { return complain(2, "{e}") }
  text = bytes.utf8() else return complain(2, "the pattern isn't UTF-8 text")
  design = parser.parse(text) catch mistake {
    place = if mistake.line is some(number) { "line {number}: " } else { "" }
    return complain(2, "{place}{mistake.message}")
  }

  graded = grading.grade(design)
  io.write_stdout(report.write(design, graded)) catch e {
    return complain(3, "the output is incomplete: {e}")
  }

  if graded.chosen.has(none) { 1 } else { 0 }
}
