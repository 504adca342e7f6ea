import ./generators/draft
import ./generators/sketch
import ./generators/sweater
import ./generators/whole_inches
import ./knitter
import ./model
import ./parser
import ./proofreader

fn printed(text: Str) -> Text {
  design = parser.parse(text)
  write(design, grading.grade(design))
}

test "a whole small pattern" {
  text = """
    sizes Doll
    gauge 4
    tolerance 0.5
    adjust 3
    section Brim
      width 4
      repeat 4
      rows 3
    section Crown
      width 4.5
      wedges 6
      shrink to 1.5
      rows 4
    """

  expect printed(text) == """
    Stitches     Doll
    Brim         16 (4 in)
    Crown        18 (4.5 in)
    Crown (end)  6 (1.5 in)

    Size Doll
      Cast on 16 sts.
      Brim
        Rows 1-3: work the 4-st repeat 4 times. (16 sts)
      Crown
        Row 4: k3, kfb, k7, kfb, k4. (18 sts)
        Row 5: (k1, k2tog) 6 times. (12 sts)
        Row 6: k12. (12 sts)
        Row 7: (k2tog) 6 times. (6 sts)
        Row 8: k6. (6 sts)
      Bind off 6 sts.

    k = knit, k2tog = knit two together, kfb = knit into the front and the back of one stitch

    """
}

test "each impossible size says why" {
  text = "sizes S M L\ngauge 1\ntolerance 1\nsection Hem\nwidth 12 14 8\nrepeat 4\nrows 1"
  expect printed(text).split_text("\n\n").list()[2..4] == [
    """
      Size M is impossible.
        Hem has no count that comes out even within 1 in of 14 in.
        The nearest are 12 sts (12 in) and 16 sts (16 in).
      """,
    """
      Size L is impossible.
        It could only be knitted narrower than size S.
        Hem can have at most 8 sts (8 in), but size S needs at least 12 sts (12 in).
      """,
  ]
}

// Whether the last line explains ssk, for two sizes that start with 8 stitches in 2 wedges.
fn explains_ssk(shaping: Str) -> Bool {
  top = "title ssk\nsizes S M\ngauge 1\ntolerance 0\n"
  output = printed("{top}section k2tog, ssk, k1\nwidth 8\nwedges 2\nrows 1\n{shaping}")
  output.ends_with("stitch, ssk = slip two knitwise and knit them together through the back\n")
}

test explains_ssk {
  "paired 1\nshrink to 6"   => true
  "paired 1\nshrink to 6 8" => true   // Only the first size has a shaping row.
  "paired 1\nshrink to 8 6" => false  // The only size that has one is too narrow.
  "paired 1\nshrink to 8"   => false
  "paired 1\ngrow to 10"    => false
  "shrink to 6"             => false  // The word is only in names.
}

// A pattern with one size and one section. The inches and the gauge are in thousandths.
fn swatch(gauge: Int, width: Int, tolerance: Int) -> Text {
  printed("""
    sizes S
    gauge {model.decimal(gauge)}
    tolerance {model.decimal(tolerance)}
    section Lace
      width {model.decimal(width)}
      repeat 11 + 3
      rows 1
    """)
}

// The widths in parentheses, in thousandths of an inch.
fn widths_shown(line: Str) -> List<Int> {
  line.split('(').list()[1..].map(rest => {
    (pattern.Thousandths.read(rest.cut(' ').0) else panic("'{rest}' isn't a width")).units
  })
}

type GaugeUnits = Int where 500 <= it <= 12_000
type WidthUnits = Int where 1 <= it <= 60_000

test "the nearest widths look out of tolerance, and allowing one of them solves the size" (
  gauge: GaugeUnits,
  width: WidthUnits,
) {
  last_line = swatch(gauge, width, 0).trim_end().cut_last('\n').1 else panic("there's one line")
  if not last_line.contains("The nearest") { return }

  distances = widths_shown(last_line).map(shown => (shown - width).abs())
  expect not distances.is_empty()
  for distance in distances {
    expect distance > 0
    expect swatch(gauge, width, distance).contains("Cast on")
  }
}

test "what's printed can be knitted, and comes out as the pattern file asked" (
  gauge: whole_inches.Small,
  tolerance: whole_inches.Inches,
  sections: whole_inches.Sections,
) {
  text = whole_inches.pattern_text(gauge, tolerance, sections)
  output = printed(text)
  proofreader.check(parser.parse(text), output)

  var smaller = List.filled(sections.size, 0)
  for paragraph in output.split_text("\n\n") {
    size = ["Size S", "Size M", "Size L"].find(paragraph.lines()[0]) else continue
    counts = knitter.knit(paragraph).map(section => section.rows[section.rows.size - 1].left())
    expect counts.size == sections.size
    for at, section in sections {
      (width, length, extra) = match section.body {
        :motif(length, extra) =>
          (whole_inches.widths(section.width, section.growth)[size], length, extra - 1)
        :wedges(count, final_width) =>
          (whole_inches.final_widths(section, final_width)[size], count, 0)
      }

      expect (counts[at] - width * gauge).abs() <= tolerance * gauge
      expect counts[at] > extra and (counts[at] - extra) % length == 0
      expect counts[at] >= smaller[at]
    }

    smaller = counts
  }
}

test "a pattern with fractions, and its own values for each size and section, is printed right" (
  seed: u64,
) {
  written = draft.generate(seed)
  proofreader.check(written.design, printed(written.text))
}

// What's printed, without the instructions for shaping rows and the key that explains them.
fn outline(output: Str) -> List<Text> {
  output.lines().filter(line => not line.starts_with("k = ")).map(line => {
    is_shaping = line.contains("k2tog") or line.contains("kfb")
    if is_shaping { "{line.cut(':').0} ({line.cut_last('(').1 else ""}" } else { "{line}" }
  })
}

test "pairing changes no count, no explanation and no shaping row's number" (seed: u64) {
  for text in [draft.generate(seed).text, sweater.file_of(sweater.generate(seed), seed)] {
    expect outline(printed(text)) == outline(printed(text.replace("paired ", "#paired ")))
  }
}

// If few generated sizes were possible, the test above would pass without checking any rows.
test "the generated patterns reach each kind of row and of explanation" {
  outputs = List.filled_by(400, seed => {
    written = draft.generate(u64(seed))
    output = printed(written.text)
    proofreader.check(written.design, output)
    output
  })

  for words in [
    "Size 2XL\n",
    "sts more",
    "k2tog) ",
    "kfb) ",
    "[",
    "ssk) ",
    "ssk, k4",
    "k2tog, ssk",
    "kfb, k1) ",
    "The nearest is",
    "The nearest are",
    "in steps of",
    "no adjustment is allowed",
    "one row may adjust",
    "the wedges can shrink",
    "the wedges can grow",
    "narrower than size",
    "(end) can have at most",
  ] {
    expect outputs.any(output => output.contains(words))
  }

  expect outputs.count(output => output.contains("Cast on")) > outputs.size / 2
}

type Sizes = List<(sketch.Sketch, sketch.Sketch)> where 2 <= it.size <= 4

// Unlike `proofreader.check`, this doesn't suppose that one way to knit a size is narrowest
// everywhere.
test "the places to blame agree with listing every way to knit the sizes" (sketches: Sizes) {
  var garments = List<Garment>()
  for size, (first, second) in sketches {
    var stages = sketch.stages_of([first, second])
    for at, edit stage in stages { stage.name = "P{at}" }
    garments.push(Garment { size: "{size}", stages })
  }

  design = Pattern { title: none, garments }
  paragraphs = write(design, grading.grade(design)).split_text("\n\n")
  for size, verdict in proofreader.verdicts_by_listing(design) {
    lines = verdict else continue
    expect paragraphs[size + 1].trim_end().split_text("\n  ")[1..].map(line => "{line}") == lines
  }
}

const body = Stage { name: "Body", width: 7, tolerance: 0, gauge: 1, rows: 2 }
const yoke = Stage { ..body, name: "Yoke", width: 9 }

fn with_sleeves(meeting: pattern.Meeting, before: Stage, after: Stage) -> Garment {
  sleeves = pattern.Sleeves { meeting, underarm: 1, row_at: 1, sleeve_start: 2 }
  Garment {
    size: "Doll",
    stages: [before, after, Stage { ..body, name: "Sleeve Arm", width: 3 }],
    sleeves,
  }
}

fn directions_for(garment: Garment, counts: [Count]) -> Text {
  directions(garment, counts, rows.plan_garment(garment, counts))
}

test "sleeves that are joined come before the body" {
  expect directions_for(with_sleeves(:join, body, yoke), [7, 9, 3]) == """
    Size Doll, sleeves (make 2)
      Cast on 3 sts.
      Sleeve Arm
        Rows 1-2: k3. (3 sts)
      Hold 1 st for the underarm (1 before the round's start and 0 after), and set 2 sts aside.

    Size Doll
      Cast on 7 sts.
      Body
        Rows 1-2: k7. (7 sts)
      Yoke
        Row 3: k2, hold 1, k2 from a sleeve, k3, hold 1, k2 from a sleeve. (9 sts)
        Rows 4-5: k9. (9 sts)
      Bind off 9 sts.
      Graft 1 st at each underarm.

    """
}

test "sleeves that are split come after the body" {
  expect directions_for(with_sleeves(:split, yoke, body), [9, 7, 3]) == """
    Size Doll
      Cast on 9 sts.
      Yoke
        Rows 1-2: k9. (9 sts)
      Body
        Row 3: k2, hold 2, cast on 1, k3, hold 2, cast on 1. (7 sts)
        Rows 4-5: k7. (7 sts)
      Bind off 7 sts.

    Size Doll, sleeves (make 2)
      Take 2 sts off hold, and pick up 1 st at the underarm (1 before the round's start and 0 after).
      Sleeve Arm
        Rows 1-2: k3. (3 sts)
      Bind off 3 sts.

    """
}

fn proofread_sweater(seed: u64) -> Text {
  design = sweater.generate(seed)
  output = printed(sweater.file_of(design, seed))
  proofreader.check_by_listing(design, output)
  output
}

test "a pattern with sleeves is printed right" (seed: u64) { _ = proofread_sweater(seed) }

test "the generated sweaters reach each kind of block and of explanation" {
  outputs = List.filled_by(1500, seed => proofread_sweater(u64(seed)))
  for words in [
    "Graft 1 st ",
    "pick up 2 sts",
    "ssk, k1",
    "Sleeve Arm 1 has no count",
    "  Before 2 needs",
    "  After 2 needs",
    "  Sleeve Arm 2 needs",
    "too few stitches for the join",
    "too few stitches for the split",
    "the join leaves",
    "the split leaves",
    "Sleeve Arm 1 can have at most",
    "the join can't make them all",
    "the split can't make them all",
  ] {
    expect outputs.any(output => output.contains(words))
  }

  expect outputs.count(output => output.contains("Cast on")) > outputs.size / 2
}
