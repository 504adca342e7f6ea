// Use this for a pattern file such as a designer might write, without sleeves, along with what it
// means by README.md. Drafts have fractions, and values that differ from size to size and section
// to section. They're too large for the model to list every way to knit them.
//
// They're drawn from a seed, because a section has to be close to the one before it for a size to
// be possible, and values that are generated one by one seldom are.
import random { Rng }
import ../model
import ../pattern { Change, Count, Garment, Motif, Pattern, Stage, Thousandths, Wedges }

pub data Draft { text: Text, design: Pattern }

// The values that a section may inherit. A list has a value for each size, and inches and gauges
// are in thousandths.
data Settings { gauge: Int, tolerances: List<Int>, adjustments: List<Int> }

type Writer { rng: Rng, size_count: Size, text: Text = "" }

// Often a whole number or a quarter, since those land exactly on the edge of a tolerance.
fn Writer.thousandths(edit self, low: Int, high: Int) -> Int {
  step = [1000, 250, 1][@rng.below(3)]
  @rng.between(low, high).round_up(step)
}

// Writes a line that has one value for all the sizes or one for each, and returns each size's.
fn Writer.line(
  edit self,
  keyword: Str,
  values: [Int],
  show: fn(Int) -> Text,
  can_share: Bool = true,
) -> List<Int> {
  is_shared = @rng.chance(0.25) and can_share
  @text.add("{keyword} {(if is_shared { values[..1] } else { values }).map(show).join(" ")}\n")
  if is_shared { List.filled(values.size, values[0]) } else { copy values }
}

fn Writer.whole_numbers(edit self, keyword: Str, low: Int, high: Int) -> List<Int> {
  values = List.filled_by(@size_count, _ => @rng.between(low, high))
  @line(keyword, values, value => "{value}")
}

// Draws inches that are from `low` to `high` thousandths more than each of `base`.
fn Writer.inches(edit self, base: [Int], low: Int, high: Int) -> List<Int> {
  base.map(each => @thousandths(max(each + low, 1), max(each + high, 1)))
}

// Writes a 'shrink to' or a 'grow to' line, on which no size goes the other way from its width.
fn Writer.final_widths(edit self, change: Change, widths: [Int]) -> List<Int> {
  (keyword, direction) = if change is :decrease { ("shrink to", -1) } else { ("grow to", 1) }
  shift = direction * @rng.between(0, 8000)
  var ends = @inches(widths, shift - 500, shift + 500)
  for size, edit end in ends {
    if direction * (end - widths[size]) < 0 { end = widths[size] }
  }

  can_share = widths.all(width => direction * (ends[0] - width) >= 0)
  @line(keyword, ends, model.decimal, can_share)
}

// Writes each of the settings' lines with the given chance, and otherwise keeps what's inherited.
fn Writer.settings(edit self, take settings: Settings, chance: F64) -> Settings {
  if @rng.chance(chance) {
    settings.gauge = @thousandths(max(settings.gauge - 400, 500), settings.gauge + 400)
    @text.add("gauge {model.decimal(settings.gauge)}\n")
  }

  if @rng.chance(chance) {
    values = List.filled_by(@size_count, _ => max(@thousandths(0, 3000) - 250, 0))
    settings.tolerances = @line("tolerance", values, model.decimal)
  }

  // This line may be left out altogether.
  if @rng.chance(chance * 0.9) { settings.adjustments = @whole_numbers("adjust", 0, 14) }

  settings
}

// Writes a section that's about as wide as `widths`, which it changes to where the section ends.
// Returns the section's stages in each size.
fn Writer.section(
  edit self,
  name: Str,
  top: Settings,
  edit widths: List<Int>,
) -> List<List<Stage>> {
  @text.add("\nsection {name}\n")
  settings = @settings(top, 0.25)
  widths = @line("width", @inches(widths, -1000, 750), model.decimal)
  rows = @whole_numbers("rows", 1, 24)
  starts = List.filled_by(@size_count, size => Stage {
    name,
    width: Thousandths.units(widths[size]),
    tolerance: Thousandths.units(settings.tolerances[size]),
    gauge: Thousandths.units(settings.gauge),
    link: :adjust(settings.adjustments[size]),
  })

  if @rng.chance(0.6) {
    var motif = Motif {}
    if @rng.chance(0.8) {
      motif = Motif { length: @rng.between(1, 12), extra: max(@rng.between(-4, 6), 0) }
      @text.add("repeat {motif.length}{if motif.extra > 0 { " + {motif.extra}" } else { "" }}\n")
    }

    return List.filled_by(@size_count, size => [Stage { ..starts[size], motif, rows: rows[size] }])
  }

  count = @rng.between(1, 10)
  @text.add("wedges {count}\n")
  margin: Count? = if count % 2 == 0 and @rng.chance(0.6) { @rng.below(5) } else { none }
  if margin is some(plain) { @text.add("paired {plain}\n") }

  change: Change = if @rng.chance(0.5) { :decrease } else { :increase }
  widths = @final_widths(change, widths)
  List.filled_by(@size_count, size => {
    start = Stage { ..starts[size], motif: Motif { length: count } }
    link: pattern.Link = :wedges(Wedges { count, change, rows: rows[size], margin })
    [start, Stage { ..start, name: "{name} (end)", width: Thousandths.units(widths[size]), link }]
  })
}

pub fn generate(seed: u64) -> Draft {
  var rng = random.new(seed)
  sizes = ["XS", "S", "M", "2XL"][..rng.between(1, 4)].map(size => "{size}")
  var writer = Writer { rng, size_count: sizes.size }

  title: Text? = if writer.rng.chance(0.5) { "Fern Yoke" } else { none }
  if title is some(words) { writer.text.add("title {words}\n") }
  writer.text.add("sizes {sizes.join(" ")}\n")

  zeros = List.filled(sizes.size, 0)
  gauge = writer.rng.between(500, 8000)
  top = writer.settings(Settings { gauge, tolerances: zeros, adjustments: zeros }, 1.0)

  // Now and then a larger size is given a smaller width.
  var widths: List<Int> = [writer.rng.between(1000, 24_000)]
  for size in 1..sizes.size {
    widths.push(widths[size - 1] + writer.rng.between(-1000, 3000))
  }

  var stages = List.filled(sizes.size, List<Stage>())
  for number in 1..=writer.rng.between(1, 4) {
    for size, added in writer.section("Part {number}", top, edit widths) {
      stages[size].append(added)
    }
  }

  garments = List.filled_by(sizes.size, size => Garment { size: sizes[size], stages: stages[size] })
  Draft { text: writer.text, design: Pattern { title, garments } }
}
