// Writes out a graded pattern.
import unicode
import ./grading { Grading }
import ./instructions
import ./obstacle
import ./pattern { Count, Garment, Pattern }
import ./rows
import ./wording

// A line for each stage, and a column for each size.
fn count_table(design: Pattern, graded: Grading) -> Text {
  var header: List<Text> = ["Stitches"]
  header.append(design.garments.map(garment => garment.size))

  var lines: List<List<Text>> = [header]
  for at, stage in design.garments[0].stages {
    var cells: List<Text> = [stage.name]
    for size, garment in design.garments {
      cells.push(
        if graded[size] is some(counts) {
          "{counts[at]} ({wording.finished_width(garment.stages[at], counts[at])})"
        } else {
          "impossible"
        }
      )
    }

    lines.push(cells)
  }

  unicode.format_table(lines, [])
}

// Rows are numbered from the cast-on, and a run of the same row takes one line.
fn directions(garment: Garment, counts: [Count]) -> Text {
  proved require pattern.is_solution(garment.stages, counts)

  var text = "Size {garment.size}\n  Cast on {wording.stitches(counts[0])}.\n", worked = 0
  for at, stage_rows in rows.plan(garment, counts) {
    stage = garment.stages[at]

    // A yoke's end goes on under the heading of its start.
    if stage.join is :adjust(_) { text.add("  {stage.name}\n") }

    for run in stage_rows.chunks_by(row => row) {
      label = if run.size == 1 {
        "Row {worked + 1}"
      } else {
        "Rows {worked + 1}-{worked + run.size}"
      }

      left = wording.stitches(run[0].stitch_count())
      text.add("    {label}: {instructions.for_row(run[0])}. ({left})\n")
      worked += run.size
    }
  }

  text.add("  Bind off {wording.stitches(counts[counts.size - 1])}.\n")
  text
}

pub fn write(design: Pattern, graded: Grading) -> Text {
  proved require grading.is_sound(design, graded) and graded.size == design.garments.size
  proved require grading.gives_up_only_when_forced(design, graded)
  claim terminates

  var text = if design.title is some(title) { "{title}\n\n" } else { "" }
  text.add(count_table(design, graded))

  var last_solved: Str? = none
  for size, garment in design.garments {
    invariant if last_solved is none {
      every smaller in 0..size { graded[smaller] is none }
    }

    if graded[size] is some(counts) {
      text.add("\n{directions(garment, counts)}")
      last_solved = garment.size
    } else {
      text.add("\nSize {garment.size} is impossible.\n")
      proof if last_solved is none { grading.first_is_unsolvable(design, graded, size) }
      for line in obstacle.explain(garment.stages, last_solved) { text.add("  {line}\n") }
    }
  }

  if graded.any(counts => counts is not none) { text.add("\n{instructions.abbreviations}\n") }
  text
}
