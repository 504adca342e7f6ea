// Writes out a graded pattern.
import unicode
import ./chains { Chain }
import ./grading { Graded, Grading }
import ./instructions
import ./obstacle { Smaller }
import ./pattern { Count, Garment, Pattern, Stage }
import ./rows { Row }
import ./wording

// How to knit one size, and whether any of its rows has an ssk.
data Directions { text: Text, has_ssk: Bool }

// A line for each stage, and a column for each size.
fn count_table(design: Pattern, graded: Grading) -> Text {
  var header: List<Text> = ["Stitches"]
  header.append(design.garments.map(garment => garment.size))

  var lines: List<List<Text>> = [header]
  for at, stage in design.garments[0].stages {
    var cells: List<Text> = [stage.name]
    for size, garment in design.garments {
      cells.push(
        if graded[size] is some(counts) {
          "{counts[at]} ({wording.finished_width(garment.stages[at], counts[at])})"
        } else {
          "impossible"
        }
      )
    }

    lines.push(cells)
  }

  unicode.format_table(lines, [])
}

// Rows are numbered from the start of the piece, and a run of the same row takes one line.
fn add_rows(edit text: Text, stages: [Stage], planned: [List<Row>]) {
  require planned.size == stages.size

  var worked = 0
  for at, stage_rows in planned {
    stage = stages[at]

    // A yoke's end goes on under the heading of its start.
    if stage.link is :adjust(_) { text.add("  {stage.name}\n") }

    for run in stage_rows.chunks_by(row => row) {
      label = if run.size == 1 {
        "Row {worked + 1}"
      } else {
        "Rows {worked + 1}-{worked + run.size}"
      }

      left = wording.stitches(run[0].stitch_count())
      text.add("    {label}: {instructions.for_row(run[0])}. ({left})\n")
      worked += run.size
    }
  }
}

fn cast_on(count: Count) -> Text { "  Cast on {wording.stitches(count)}.\n" }

fn bind_off(count: Count) -> Text { "  Bind off {wording.stitches(count)}.\n" }

fn body_directions(size: Str, stages: [Stage], counts: [Count], planned: [List<Row>]) -> Text {
  var text = "Size {size}\n{cast_on(counts[0])}"
  add_rows(edit text, stages, planned)
  text.add(bind_off(counts[counts.size - 1]))
  text
}

// The pieces come in the order that they're knitted.
fn directions(garment: Garment, counts: [Count]) -> Directions {
  proved require pattern.is_way(garment, counts)

  stages = garment.stages
  sleeves = garment.sleeves else {
    planned = rows.plan(Chain.of(stages), counts)
    text = body_directions(garment.size, stages, counts, planned)
    return Directions { text, has_ssk: instructions.has_ssk(planned) }
  }

  (planned, holes) = rows.plan_with_sleeves(garment, sleeves, counts)
  start = sleeves.sleeve_start
  body = body_directions(garment.size, stages[..start], counts[..start], planned[..start])
  (share, underarm) = (wording.stitches(holes.share), wording.stitches(holes.underarm))
  (before, after) = holes.round_start()
  place = "the underarm ({before} before the round's start and {after} after)"
  var sleeve = "Size {garment.size}, sleeves (make 2)\n"
  text = match sleeves.meeting {
    :join => {
      sleeve.add(cast_on(counts[start]))
      add_rows(edit sleeve, stages[start..], planned[start..])
      sleeve.add("  Hold {underarm} for {place}, and set {share} aside.\n")
      "{sleeve}\n{body}  Graft {underarm} at each underarm.\n"
    }
    :split => {
      sleeve.add("  Take {share} off hold, and pick up {underarm} at {place}.\n")
      add_rows(edit sleeve, stages[start..], planned[start..])
      sleeve.add(bind_off(counts[counts.size - 1]))
      "{body}\n{sleeve}"
    }
  }

  Directions { text, has_ssk: instructions.has_ssk(planned) }
}

// Says why `size` is impossible. `last_solved` is the last size before it that has counts.
fn explanation(design: Pattern, graded: Graded, size: Size, last_solved: Size?) -> List<Text> {
  proved require size < graded.chosen.size == design.garments.size and graded.chosen[size] is none
  proved require last_solved == graded.chosen[..size].find_last_where(counts => counts is not none)
  proved require grading.gives_up_only_when_forced(design, graded.chosen)
  proved require grading.has_fewest(design, graded)
  claim never panics

  // The size is measured against the fewest counts of the size that's named, and not those printed.
  claim before obstacle.explain(own, other) {
    own == design.garments[size]
      and if last_solved is some(solved) {
        other is some(kept)
          and kept.size == design.garments[solved].size
          and graded.fewest[solved] is some(counts)
          and kept.fewest == counts
      }
  }

  garment = design.garments[size]
  smaller = last_solved else {
    proof grading.first_is_unsolvable(design, graded.chosen, size)
    return obstacle.explain(garment, none)
  }

  fewest = graded.fewest[smaller] else panic("a size that was solved has its fewest counts")
  proof grading.later_is_held_back(design, graded, smaller, size)
  obstacle.explain(garment, Smaller { size: design.garments[smaller].size, fewest })
}

pub fn write(design: Pattern, graded: Graded) -> Text {
  proved require grading.is_sound(design, graded.chosen)
    and graded.chosen.size == design.garments.size
  proved require grading.gives_up_only_when_forced(design, graded.chosen)
  proved require grading.has_fewest(design, graded)
  claim terminates

  var text = if design.title is some(title) { "{title}\n\n" } else { "" }
  text.add(count_table(design, graded.chosen))

  var last_solved: Size? = none, has_ssk = false
  for size, garment in design.garments {
    invariant last_solved == graded.chosen[..size].find_last_where(counts => counts is not none)

    if graded.chosen[size] is some(counts) {
      written = directions(garment, counts)
      text.add("\n{written.text}")
      has_ssk = has_ssk or written.has_ssk
      last_solved = size
    } else {
      text.add("\nSize {garment.size} is impossible.\n")
      for line in explanation(design, graded, size, last_solved) { text.add("  {line}\n") }
    }
  }

  if graded.chosen.any(counts => counts is not none) {
    text.add("\n{instructions.abbreviations(has_ssk)}\n")
  }

  text
}
