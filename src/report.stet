// Writes out a graded pattern.
import unicode
import ./explanation { Smaller }
import ./grading { Graded, Grading }
import ./instructions
import ./pattern { Count, Garment, Pattern, Stage }
import ./rows { Armholes, Row }
import ./wording

// The body or a sleeve, with the count and the rows of each of its stages.
data Piece { stages: [Stage], counts: [Count], planned: [List<Row>] }
  where counts.size == stages.size, planned.size == stages.size

// A line for each stage, and a column for each size.
fn count_table(design: Pattern, graded: Grading) -> Text {
  var header: List<Text> = ["Stitches"]
  header.append(design.garments.map(garment => garment.size))

  var lines: List<List<Text>> = [header]
  for at, stage in design.garments[0].stages {
    var cells: List<Text> = [stage.name]
    for size, garment in design.garments {
      cells.push(
        if graded[size] is some(counts) {
          "{counts[at]} ({wording.finished_width(garment.stages[at], counts[at])})"
        } else {
          "impossible"
        }
      )
    }

    lines.push(cells)
  }

  unicode.format_table(lines, [])
}

// Rows are numbered from the start of the piece, and a run of the same row takes one line.
fn add_rows(edit text: Text, piece: Piece) {
  var worked = 0
  for at, stage_rows in piece.planned {
    stage = piece.stages[at]
    if stage.starts_section() { text.add("  {stage.name}\n") }

    for run in stage_rows.chunks_by(row => row) {
      label = if run.size == 1 {
        "Row {worked + 1}"
      } else {
        "Rows {worked + 1}-{worked + run.size}"
      }

      left = wording.stitches(run[0].stitch_count())
      text.add("    {label}: {instructions.for_row(run[0])}. ({left})\n")
      worked += run.size
    }
  }
}

fn Piece.cast_on(self) -> Text { instructions.cast_on(@counts[0]) }

fn Piece.bind_off(self) -> Text { instructions.bind_off(@counts[@counts.size - 1]) }

fn add_piece(edit text: Text, heading: Str, start: Str, piece: Piece, finish: Str) {
  text.add("{heading}\n  {start}\n")
  add_rows(edit text, piece)
  text.add("  {finish}\n")
}

fn add_body(edit text: Text, size: Str, body: Piece) {
  add_piece(edit text, "Size {size}", body.cast_on(), body, body.bind_off())
}

fn add_sleeves(edit text: Text, size: Str, sleeve: Piece, holes: Armholes) {
  (start, finish) = match holes.meeting {
    :join => (sleeve.cast_on(), instructions.set_aside(holes))
    :split => (instructions.pick_up(holes), sleeve.bind_off())
  }

  add_piece(edit text, "Size {size}, sleeves (make 2)", start, sleeve, finish)
}

fn Piece.between(self, start: Size, end: Size) -> Piece {
  Piece { stages: @stages[start..end], counts: @counts[start..end], planned: @planned[start..end] }
}

// The pieces come in the order that they're knitted.
fn directions(garment: Garment, counts: [Count], planned: [List<Row>]) -> Text {
  proved require if garment.sleeves is some(sleeves) { rows.has_extra_row(planned, sleeves) }

  var text = ""
  whole = Piece { stages: garment.stages, counts, planned }
  sleeves = garment.sleeves else {
    add_body(edit text, garment.size, whole)
    return text
  }

  body = whole.between(0, sleeves.sleeve_start)
  sleeve = whole.between(sleeves.sleeve_start, counts.size)
  holes = rows.armholes_in(planned, sleeves)
  match sleeves.meeting {
    :join => {
      add_sleeves(edit text, garment.size, sleeve, holes)
      text.add("\n")
      add_body(edit text, garment.size, body)
      text.add("  {instructions.graft(holes)}\n")
    }
    :split => {
      add_body(edit text, garment.size, body)
      text.add("\n")
      add_sleeves(edit text, garment.size, sleeve, holes)
    }
  }

  text
}

// Says why `size` is impossible. `last_solved` is the last size before it that has counts.
fn why_impossible(design: Pattern, graded: Graded, size: Size, last_solved: Size?) -> List<Text> {
  proved require size < graded.chosen.size == design.garments.size and graded.chosen[size] is none
  proved require last_solved == graded.chosen[..size].find_last_where(counts => counts is not none)
  proved require grading.gives_up_only_when_forced(design, graded.chosen)
  proved require grading.has_fewest(design, graded)
  claim never panics

  // The size is measured against the fewest counts of the size that's named, and not those printed.
  claim before explanation.explain(own, other) {
    own == design.garments[size]
      and if last_solved is some(solved) {
        other is some(kept)
          and kept.size == design.garments[solved].size
          and graded.fewest[solved] is some(counts)
          and kept.fewest == counts
      }
  }

  garment = design.garments[size]
  smaller = last_solved else {
    proof grading.first_is_unsolvable(design, graded.chosen, size)
    return explanation.explain(garment, none)
  }

  fewest = graded.fewest[smaller] else panic("a size that was solved has its fewest counts")
  proof grading.later_is_held_back(design, graded, smaller, size)
  explanation.explain(garment, Smaller { size: design.garments[smaller].size, fewest })
}

pub fn write(design: Pattern, graded: Graded) -> Text {
  proved require grading.is_sound(design, graded.chosen)
    and graded.chosen.size == design.garments.size
  proved require grading.gives_up_only_when_forced(design, graded.chosen)
  proved require grading.has_fewest(design, graded)
  claim terminates

  var text = if design.title is some(title) { "{title}\n\n" } else { "" }
  text.add(count_table(design, graded.chosen))

  var last_solved: Size? = none, has_ssk = false
  for size, garment in design.garments {
    // An impossible size is always measured against the last one before it that has counts.
    invariant last_solved == graded.chosen[..size].find_last_where(counts => counts is not none)

    if graded.chosen[size] is some(counts) {
      planned = rows.plan_garment(garment, counts)
      text.add("\n{directions(garment, counts, planned)}")
      has_ssk = has_ssk or instructions.has_ssk(planned)
      last_solved = size
    } else {
      text.add("\nSize {garment.size} is impossible.\n")
      for line in why_impossible(design, graded, size, last_solved) { text.add("  {line}\n") }
    }
  }

  if graded.chosen.any(counts => counts is not none) {
    text.add("\n{instructions.abbreviations(has_ssk)}\n")
  }

  text
}
