// Writes out a graded pattern.
import unicode
import ./grading { Grading }
import ./pattern { Pattern }
import ./wording

// A line for each stage, and a column for each size.
fn count_table(design: Pattern, graded: Grading) -> Text {
  var header: List<Text> = ["Stitches"]
  header.append(design.garments.map(garment => garment.size))

  var lines: List<List<Text>> = [header]
  for at, stage in design.garments[0].stages {
    var cells: List<Text> = [stage.name]
    for size, garment in design.garments {
      cells.push(
        if graded[size] is some(counts) {
          "{counts[at]} ({wording.finished_width(garment.stages[at], counts[at])})"
        } else {
          "impossible"
        }
      )
    }

    lines.push(cells)
  }

  unicode.format_table(lines, [])
}

pub fn write(design: Pattern, graded: Grading) -> Text {
  var text = if design.title is some(title) { "{title}\n\n" } else { "" }
  text.add(count_table(design, graded))
  text
}
