// Use this for anything with sleeves, as a Pattern or as its file. Sweaters are small enough for
// the model to list every way to knit them. The sizes overlap and the parts nearly meet, so that
// they often only just fit.
import random { Rng }
import ../model
import ../pattern {
  Change, Count, Garment, Meeting, Motif, Pattern, Sleeves, Stage, Thousandths, Wedges,
}

// What a section has in common in all the sizes. It has wedges if it has a `change`.
data Outline { name: Text, gauge: Int, motif: Motif, change: Change?, margin: Count? }

// The sections of one part, which come to at most three stages.
fn outlines(edit rng: Rng, name: Str) -> List<Outline> {
  shaped_at = rng.below(6)
  List.filled_by(rng.between(1, 2), at => {
    is_shaped = at == shaped_at
    change: Change = if rng.chance(0.5) { :decrease } else { :increase }
    length = max(rng.between(-2, 3), 1)
    Outline {
      name: "{name} {at + 1}",
      gauge: rng.between(1, 2),
      motif: Motif { length, extra: if is_shaped { 0 } else { rng.below(2) } },
      change: if is_shaped { change } else { none },
      margin: if is_shaped and length == 2 and rng.chance(0.7) { rng.below(3) } else { none },
    }
  })
}

// A stage that's about `stitches` wide. Its measurements are in half stitches, which makes ties.
fn Outline.stage(self, edit rng: Rng, stitches: Int) -> Stage {
  half_stitch = 500 / @gauge
  Stage {
    name: @name,
    width: Thousandths.units(max(2 * stitches + rng.between(-2, 2), 1) * half_stitch),
    tolerance: Thousandths.units(rng.between(1, 5) * half_stitch),
    gauge: Thousandths.units(@gauge * 1000),
    motif: @motif,
    link: :adjust(rng.below(4)),
  }
}

fn stages_of(edit rng: Rng, sections: [Outline], stitches: Int) -> List<Stage> {
  var stages = List<Stage>()
  for section in sections {
    start = section.stage(edit rng, stitches)
    rows = rng.between(1, 3)
    if section.change is some(change) {
      wedges = Wedges { count: section.motif.length, change, rows, margin: section.margin }
      link: pattern.Link = :wedges(wedges)
      other = section.stage(edit rng, stitches).width
      (narrow, wide) = (min(start.width, other), max(start.width, other))
      (first, last) = if change is :decrease { (wide, narrow) } else { (narrow, wide) }
      stages.push(Stage { ..start, width: first })
      stages.push(Stage { ..start, name: "{section.name} (end)", width: last, link })
    } else {
      stages.push(Stage { ..start, rows })
    }
  }

  stages
}

pub fn generate(seed: u64) -> Pattern {
  var rng = random.new(seed)
  meeting: Meeting = if rng.chance(0.5) { :join } else { :split }
  parts = ["Before", "After", "Sleeve Arm"].map(name => outlines(edit rng, name))

  var garments = List<Garment>(), body = rng.between(5, 11), arm = rng.between(3, 5)
  for size in ["XS", "S", "M", "L"][..rng.between(2, 4)] {
    underarm = if rng.chance(0.05) { 5 } else { rng.between(1, 2) }
    yoke = body + 2 * arm - 4 * underarm + rng.between(-4, 4)
    before = stages_of(edit rng, parts[0], if meeting is :join { body } else { yoke })
    var after = stages_of(edit rng, parts[1], if meeting is :join { yoke } else { body })
    if rng.chance(0.6) { after[0].link = :adjust(0) }

    sleeves = Sleeves {
      meeting,
      underarm,
      row_at: before.size,
      sleeve_start: before.size + after.size,
    }

    stages = before + after + stages_of(edit rng, parts[2], arm)
    garments.push(Garment { size, stages, sleeves })
    body += rng.below(2)
    arm += Int(rng.chance(0.2))
  }

  Pattern { title: none, garments }
}

// A line that has a value for each size.
fn line(design: Pattern, keyword: Str, value: fn(Garment) -> Text) -> Text {
  "  {keyword} {design.garments.map(value).join(" ")}\n"
}

// The lines of the section that starts with stage `at`.
fn section_text(design: Pattern, at: Size) -> Text {
  first = design.garments[0]
  Stage { name, gauge, motif, .. } = first.stages[at]
  var text = if name.strip_prefix("Sleeve ") is some(own) {
    "sleeve {own}\n"
  } else {
    "section {name}\n"
  }

  text.add("  gauge {model.decimal(gauge.units)}\n")
  text.add(line(design, "width", each => model.decimal(each.stages[at].width.units)))
  text.add(line(design, "tolerance", each => model.decimal(each.stages[at].tolerance.units)))
  text.add(
    line(
      design,
      "rows",
      each => "{model.wedges_after(each.stages, at)?.rows else each.stages[at].rows}",
    )
  )
  text.add(line(design, "adjust", each => {
    :adjust(most) = each.stages[at].link else panic("a section starts with an adjustment")
    "{most}"
  }))

  if first.sleeves is some(sleeves) and sleeves.row_at == at {
    text.add(line(design, sleeves.meeting.name, each => "{(each.sleeves else sleeves).underarm}"))
  }

  wedges = model.wedges_after(first.stages, at)
    else return text + "  repeat {motif.length} + {motif.extra}\n"
  keyword = if wedges.change is :decrease { "shrink to" } else { "grow to" }
  text.add("  wedges {wedges.count}\n")
  if wedges.margin is some(margin) { text.add("  paired {margin}\n") }
  text + line(design, keyword, each => model.decimal(each.stages[at + 1].width.units))
}

// Writes a generated pattern as a file, with the sleeves' sections anywhere among the body's.
pub fn file_of(design: Pattern, seed: u64) -> Text {
  var rng = random.new(seed), sections = List<Text>(), after_sleeves = 0
  for at, stage in design.garments[0].stages {
    if stage.link is :wedges(_) { continue }
    if stage.name.starts_with("Sleeve ") {
      after_sleeves = rng.between(after_sleeves, sections.size) + 1
      sections.insert(after_sleeves - 1, section_text(design, at))
    } else {
      sections.push(section_text(design, at))
    }
  }

  "sizes {design.garments.map(garment => garment.size).join(" ")}\n{sections.join("")}"
}
