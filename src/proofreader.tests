// Checks what was printed against what the designer asked for, as a technical editor would. It has
// the knitter work each size, and calls none of the program's code.
import ./knitter { Row }
import ./model
import ./pattern { Count, Garment, Link, Motif, Pattern, Sleeves, Stage, Wedges }

// Whether, all the way around, no gap between two marks is more than one longer than another.
fn has_even_gaps(marks: [Bool]) -> Bool {
  var positions = List<Int>()
  for at, is_marked in marks {
    if is_marked { positions.push(at) }
  }

  first = positions.first() else return true
  positions.push(first + marks.size)
  gaps = List.filled_by(positions.size - 1, at => positions[at + 1] - positions[at]).sorted()
  gaps[gaps.size - 1] - gaps[0] <= 1
}

fn is_plain(row: Row) -> Bool { row.done == "k".repeat(row.done.size) }

fn check_adjustment(row: Row, most: Int) {
  changes = row.done.count("d") + row.done.count("i")
  expect 1 <= changes <= most and not row.done.has('b')
  expect changes == (row.left() - row.used()).abs()  // It doesn't both add and remove stitches.
  expect has_even_gaps(row.done.bytes.map(letter => letter != 'k'))
}

fn check_straight_rows(rows: [Row], motif: Motif) {
  for row in rows {
    expect is_plain(row)
    if motif.length == 1 { continue }

    (repeats, extra) = row.instruction.cut_text(", then ")
    expect repeats.starts_with("work the {motif.length}-st repeat ")
    expect (extra else "0").cut(' ').0 == "{motif.extra}"
  }
}

// Each pair reads the same from either edge, except that its decreases lean opposite ways.
fn check_pairs(row: Row, change: Str, pair_count: Int, margin: Int) {
  pair = row.done[..row.done.size / pair_count]
  expect row.done == pair.repeat(pair_count)
  expect pair.replace("k", "") == if change == "d" { "db" } else { "ii" }

  stitches = pair.replace("b", "d").into_bytes()
  expect stitches == stitches.reversed()

  // The shaping is only nearer to the edge than was asked if it can't be any further in.
  (edge, some(rest)) = pair.cut_text(change) else panic("a pair has shaping")
  expect edge.size == margin or (edge.size < margin and not rest.starts_with("k"))
  expect not row.instruction.contains("k0")
}

fn check_yoke_rows(rows: [Row], wedges: Wedges) {
  change = if wedges.change is :decrease { "d" } else { "i" }
  for row in rows {
    if is_plain(row) { continue }
    if wedges.margin is some(margin) {
      check_pairs(row, change, wedges.count / 2, margin)
      continue
    }

    expect row.done == ("k".repeat(row.done.size / wedges.count - 1) + change).repeat(wedges.count)
  }

  expect has_even_gaps(rows.map(row => not is_plain(row)))
}

// Checks one piece as it was knitted, and returns the stitches that were on the needle at each
// stage.
fn check_piece(stages: [Stage], sections: [knitter.Section]) -> List<Count> {
  expect sections.map(section => section.heading)
    == stages.filter(stage => stage.link is :adjust(_)).map(stage => stage.name)

  var counts = List<Count>()
  for section in sections {
    stage = stages[counts.size]
    :adjust(most) = stage.link else panic("a section starts with the end of a yoke")
    yoke = model.wedges_after(stages, counts.size)

    // One adjusting row may come before the rows that were asked for, except after the cast-on.
    asked = yoke?.rows else stage.rows
    if not counts.is_empty() and section.rows.size == asked + 1 {
      check_adjustment(section.rows[0], most)
    } else {
      expect section.rows.size == asked
    }

    rows = section.rows.last_items(asked)
    counts.push(rows[0].used())
    if yoke is some(wedges) {
      check_yoke_rows(rows, wedges)
      counts.push(rows[asked - 1].left())
    } else {
      check_straight_rows(rows, stage.motif)
    }
  }

  for at, stage in stages { expect model.is_acceptable(stage, counts[at]) }
  counts
}

fn stitches(count: Int) -> Text { count.with_noun("st", "sts") }

// A count that misses, with its inches rounded away from the stage's width.
fn miss(stage: Stage, count: Int) -> Text {
  var hundredths = count * 100_000 / stage.gauge.units
  is_too_wide = count * 1_000_000 > stage.width.units * stage.gauge.units
  if is_too_wide and hundredths * stage.gauge.units < count * 100_000 { hundredths += 1 }
  "{stitches(count)} ({model.decimal(hundredths * 10)} in)"
}

// What should be said of a stage that has no acceptable count.
fn no_count_lines(stage: Stage) -> List<Text> {
  target = stage.width.units * stage.gauge.units
  var narrower: Int? = none, count = 0
  while not (model.is_whole(stage.motif, count) and count * 1_000_000 > target) {
    if model.is_whole(stage.motif, count) { narrower = count }
    count += 1
  }

  wider = miss(stage, count)
  limits = "{model.decimal(stage.tolerance.units)} in of {model.decimal(stage.width.units)} in"
  [
    "{stage.name} has no count that comes out even within {limits}.",
    if narrower is some(below) {
      "The nearest are {miss(stage, below)} and {wider}."
    } else {
      "The nearest is {wider}."
    },
  ]
}

fn needs_line(stage: Stage) -> Text {
  needed = match model.acceptable_counts(stage) {
    [] => panic("{stage.name} is in a longer conflict, though it has no count of its own")
    [only] => stitches(only)
    [first, second] => "{first} or {second} sts"
    [first, second, .., last] if second == first + 1 => "{first} to {last} sts"
    [first, second, .., last] => "{first} to {last} sts, in steps of {second - first}"
  }

  "  {stage.name} needs {needed}"
}

fn link_line(link: Link) -> Text {
  match link {
    :adjust(0) => "    then no adjustment is allowed"
    :adjust(most) => "    then one row may adjust by {stitches(most)}, and at most halve or double"
    :wedges(Wedges { count, change, rows, .. }) => {
      verb = if change is :decrease { "shrink" } else { "grow" }
      amount = "{stitches(count * rows)} in {rows.with_noun("row", "rows")}"
      "    then the wedges can {verb} by up to {amount}"
    }
  }
}

// The shortest of the runs of stages that end first and can't be knitted.
fn first_conflict(stages: [Stage]) -> [Stage]? {
  for end in 1..=stages.size {
    for start in reverse 0..end {
      if not model.can_be_knitted(stages[start..end]) { return stages[start..end] }
    }
  }

  none
}

fn blame_line(stage: Stage, most: Int, smaller: Str, least: Int) -> Text {
  has = "{stitches(most)} ({model.finished_width(stage, most)})"
  needs = "{stitches(least)} ({model.finished_width(stage, least)})"
  "{stage.name} can have at most {has}, but size {smaller} needs at least {needs}."
}

// What should be said of a size that can have `most` stitches, where size `smaller` needs `least`.
fn held_back_lines(garment: Garment, most: [Int], smaller: Str, least: [Int]) -> List<Text> {
  var lines: List<Text> = ["It could only be knitted narrower than size {smaller}."]
  for at, stage in garment.stages {
    if most[at] < least[at] { lines.push(blame_line(stage, most[at], smaller, least[at])) }
  }

  if lines.size == 1 {
    sleeves = garment.sleeves else panic("without sleeves, some place is always to blame")
    meeting = sleeves.meeting.name
    lines.push("No one place is to blame: the {meeting} can't make them all wide enough at once.")
  }

  lines
}

// What should be said of an impossible size, given the fewest stitches that the last solved size
// can have. Every number in it is found by trying each count.
pub fn explanation(stages: [Stage], last_solved: Str?, least: [Int]) -> List<Text> {
  conflict = first_conflict(stages) else {
    size = last_solved else panic("a size can be knitted, and no smaller one is in its way")
    most = model.usable_counts(stages, List.filled(stages.size, 0))
      .map(usable => usable[usable.size - 1])
    return held_back_lines(Garment { size: "", stages }, most, size, least)
  }

  if conflict is [stage] { return no_count_lines(stage) }

  var lines: List<Text> = ["These counts can't be joined:", needs_line(conflict[0])]
  for stage in conflict[1..] { lines.append([link_line(stage.link), needs_line(stage)]) }
  lines
}

fn cells(line: Str) -> List<Str> {
  line.split_text("  ").map(cell => cell.trim()).filter(cell => not cell.is_empty())
}

// `knitted` has what came out on the needles for each size, or none if it was called impossible.
fn check_table(design: Pattern, table: Str, knitted: [List<Count>?]) {
  var expected: List<List<Text>> = [["Stitches"]]
  for stage in design.garments[0].stages { expected.push([stage.name]) }
  for size, garment in design.garments {
    expected[0].push(garment.size)
    for at, stage in garment.stages {
      expected[at + 1].push(match knitted[size] {
        some(counts) => "{counts[at]} ({model.finished_width(stage, counts[at])})"
        none => "impossible"
      })
    }
  }

  expect table.lines().map(line => cells(line).join("|")) == expected.map(line => line.join("|"))
}

// All that's left is the key to the abbreviations, if any rows were printed.
fn check_ending(output: Str, paragraphs: [Str]) {
  rows = output.lines().filter(line => line.starts_with("    Row"))
  var key =
    "k = knit, k2tog = knit two together, kfb = knit into the front and the back of one stitch"
  if rows.any(row => row.contains("ssk")) {
    key.add(", ssk = slip two knitwise and knit them together through the back")
  }

  expect paragraphs.map(rest => rest == key) == List.filled(Int(not rows.is_empty()), true)
}

// Knits a size's two pieces, and returns the stitches that were on the needle at each stage.
fn check_sweater(garment: Garment, sleeves: Sleeves, first: Str, second: Str) -> List<Count> {
  is_join = sleeves.meeting is :join
  (body, sleeve) = if is_join { (second, first) } else { (first, second) }
  expect body.lines()[0] == "Size {garment.size}" and body.lines()[1].starts_with("  Cast on ")
  expect sleeve.lines()[0] == "Size {garment.size}, sleeves (make 2)"

  sleeve_counts = check_piece(garment.stages[sleeves.sleeve_start..], knitter.knit(sleeve))
  share = sleeve_counts[if is_join { sleeve_counts.size - 1 } else { 0 }] - sleeves.underarm
  underarm = stitches(sleeves.underarm)
  graft = "\n  Graft {underarm} at each underarm."
  expect body.ends_with(graft) == is_join

  // The round starts at the underarm's middle, or half a stitch past it.
  (before, after) = knitter.round_start(sleeve)
  expect before + after == sleeves.underarm and 0 <= before - after <= 1

  place = "the underarm ({before} before the round's start and {after} after)"
  expect sleeve.ends_with("Hold {underarm} for {place}, and set {stitches(share)} aside.")
    == is_join
  expect sleeve.contains("Take {stitches(share)} off hold, and pick up {underarm} at {place}.\n")
    != is_join

  // With the extra row taken out, the body is checked like any other piece.
  var sections = knitter.knit(body.trim_suffix(graft))
  extra = sections[
    garment.stages[..sleeves.row_at].count(stage => stage.link is :adjust(_))
  ].rows.remove(0)
  armhole = if is_join {
    "h".repeat(sleeves.underarm) + "s".repeat(share)
  } else {
    "h".repeat(share) + "c".repeat(sleeves.underarm)
  }

  plain = extra.done.count("k")
  expect share >= 1 and plain >= 2
  expect extra.done == "k".repeat(plain / 2) + armhole + "k".repeat((plain + 1) / 2) + armhole
  check_piece(garment.stages[..sleeves.sleeve_start], sections) + sleeve_counts
}

// What should be said of a size that can't be knitted even by itself.
fn unknittable_lines(garment: Garment) -> List<Text> {
  stages = garment.stages
  sleeves = garment.sleeves else return explanation(stages, none, [])
  for own in model.parts(stages, sleeves) {
    if not model.can_be_knitted(own) { return explanation(own, none, []) }
  }

  (left, needed) = model.smallest_gap(stages, sleeves)
    else return ["There are too few stitches for the {sleeves.meeting.name}."]
  section = "{stages[sleeves.row_at].name} needs {stitches(needed)}"
  ["At the nearest, the {sleeves.meeting.name} leaves {stitches(left)}, but {section}."]
}

// For each size, what should be said of it if it's impossible, or none if it can be solved.
pub type Verdicts = List<List<Text>?>

// Follows the counts that each stage can reach. That's quick enough for real measurements, but it
// supposes that one way to knit a size is narrowest everywhere, and so it can't take sleeves.
fn verdicts_by_reach(design: Pattern) -> Verdicts {
  var verdicts: Verdicts = []
  var last_solved: Str? = none, least = List.filled(design.stage_count(), 0)
  for garment in design.garments {
    usable = model.usable_counts(garment.stages, least)
    if usable.any(counts => counts.is_empty()) {
      verdicts.push(explanation(garment.stages, last_solved, least))
      continue
    }

    verdicts.push(none)
    last_solved = garment.size
    least = usable.map(counts => counts[0])
  }

  verdicts
}

// For each stage, in rising order, the count that it has in each of the ways.
fn counts_by_stage(ways: [List<Count>]) -> List<List<Int>> {
  List.filled_by(ways[0].size, at => ways.map(counts => Int(counts[at])).sorted())
}

// Lists every way to knit each size, with or without sleeves, which needs a small pattern.
pub fn verdicts_by_listing(design: Pattern) -> Verdicts {
  possible = model.ways_by_size(design)
  List.filled_by(possible.size, size => {
    if not possible[size].is_empty() { return none }

    garment = design.garments[size]
    alone = model.every_way(garment)
    if alone.is_empty() { return some(unknittable_lines(garment)) }

    smaller = possible[..size].find_last_where(ways => not ways.is_empty())
      else panic("a size can be knitted, and no smaller one is in its way")
    most = counts_by_stage(alone).map(counts => counts[counts.size - 1])
    least = counts_by_stage(possible[smaller]).map(counts => counts[0])
    some(held_back_lines(garment, most, design.garments[smaller].size, least))
  })
}

fn check_output(design: Pattern, output: Str, verdicts: Verdicts) {
  var paragraphs = output.trim_end().split_text("\n\n")
  if design.title is some(title) { expect paragraphs.remove(0) == title }
  table = paragraphs.remove(0)

  var knitted = List<List<Count>?>(), smaller = List.filled(design.stage_count(), Count(0))
  for size, garment in design.garments {
    paragraph = paragraphs.remove(0)
    if verdicts[size] is some(lines) {
      expect paragraph == "Size {garment.size} is impossible.\n  {lines.join("\n  ")}"
      knitted.push(none)
      continue
    }

    counts = if garment.sleeves is some(sleeves) {
      check_sweater(garment, sleeves, paragraph, paragraphs.remove(0))
    } else {
      expect paragraph.lines()[0] == "Size {garment.size}"
      check_piece(garment.stages, knitter.knit(paragraph))
    }

    expect model.is_nowhere_wider(smaller, counts)
    knitted.push(counts)
    smaller = counts
  }

  check_table(design, table, knitted)
  check_ending(output, paragraphs)
}

// Checks all that was printed for a pattern without sleeves.
pub fn check(design: Pattern, output: Str) {
  check_output(design, output, verdicts_by_reach(design))
}

// Checks all that was printed for a pattern that's small enough to list every way to knit it.
pub fn check_by_listing(design: Pattern, output: Str) {
  check_output(design, output, verdicts_by_listing(design))
}
