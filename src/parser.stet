// Reads a pattern file. README.md describes the format.
import printf
import ./pattern {
  Change, Count, Garment, Gauge, Inches, Motif, Pattern, Positive, Sleeves, Stage, Wedges,
}
import ./wording

// `line` is none if the mistake is something that the whole file lacks.
pub data Mistake { line: Int?, message: Text }

// Where a line belongs. A setting may be in a section, or else at the top as the default for all.
type Role = top | setting | heading | in_section

// The word that a line starts with.
table Keyword | role: Role {
  title       | :top
  sizes       | :top
  gauge       | :setting
  tolerance   | :setting
  adjust      | :setting
  section     | :heading
  sleeve      | :heading
  width       | :in_section
  rows        | :in_section
  repeat      | :in_section
  wedges      | :in_section
  shrink      | :in_section
  grow        | :in_section
  join        | :in_section
  split       | :in_section
  paired      | :in_section
}

const indentation = ascii_set(" \t")

// `indent` is how many spaces and tabs the line starts with.
data Line { number: Int, indent: Size, keyword: Keyword, words: List<Text> }
  where not words.is_empty()

// A section's lines, or those at the top of the file, which have no heading.
data Block { heading: Line?, lines: Map<Keyword, Line> = Map() }

// Where the sleeves meet the body, counting in sections. `line` is the 'join' or the 'split'.
data Layout { line: Line, row_section: Size, first_sleeve_section: Size }
  where 0 < row_section < first_sleeve_section

// The 'sizes' line. `first_repeat` is where it first has a name for the second time.
data Sizes { line: Line, first_repeat: Size? }

// The size that's being read, and so the value to take from a line that has one for each size.
data Column { names: [Text], at: Size } where at < names.size

fn Line.mistake(self, message: Str) -> Mistake { Mistake { line: @number, message } }

fn Line.text(self) -> Text { @words.join(" ") }

// What the section that starts with this heading is called.
fn Line.section_name(self) -> Text {
  if @keyword is :sleeve { "Sleeve {@text()}" } else { @text() }
}

// Returns none for a blank line or a comment.
fn read_line(number: Int, text: Str) -> Line? {
  var words = text.words().map(word => printf.replace_control_chars(word))
  if words.find_where(word => word == "#") is some(comment) { words.truncate(comment) }
  if (try words.first()).starts_with("#") { return none }

  first = words.remove(0)
  keyword = Keyword.from_name(first) else {
    known = Keyword.all.map(each => "{each.name}").join(", ")
    fail Mistake { line: number, message: "a line can't start with '{first}', only with {known}" }
  }

  if words.is_empty() {
    fail Mistake { line: number, message: "'{first}' needs something after it" }
  }

  Line { number, indent: text.bytes.skip(0, indentation), keyword, words }
}

fn Block.check_place(self, line: Line) {
  name = line.keyword.name
  match line.keyword.role {
    :in_section if @heading is none => fail line.mistake("'{name}' belongs in a section")
    :top if @heading is not none => fail line.mistake("'{name}' belongs before the first section")
    else => {}
  }
}

fn Line.check_under(self, heading: Line) {
  if @keyword.role is :setting and @indent <= heading.indent {
    place = "'{@keyword.name}' would belong to {heading.section_name()} here"
    fail @mistake("{place}, so indent it under the section it's meant for")
  }
}

// If a section's width is indented under its heading, a setting that isn't may well be meant for
// the next section. A setting may come before the width, so the earlier lines are checked too.
fn Block.check_indents(self, added: Line) {
  heading = @heading else return
  width = @lines.get(:width) else added
  if width.keyword is not :width or width.indent <= heading.indent { return }

  for _, earlier in @lines { earlier.check_under(heading) }
  added.check_under(heading)
}

fn Block.add(edit self, line: Line) {
  @check_place(line)

  // A setting that's meant for the next section often repeats one of this section's. Its
  // indentation is the real mistake, so that's checked first.
  @check_indents(line)
  if @lines.get(line.keyword) is some(earlier) {
    fail line.mistake("'{line.keyword.name}' was already given on line {earlier.number}")
  }

  @lines[line.keyword] = line
}

// Turns each kind of line break into a line feed. CR LF goes first, so that it stays one break.
fn with_line_feeds(text: Str) -> Text {
  var plain = text.replace("\r\n", "\n")
  for other in ["\r", "\u{b}", "\u{c}", "\u{85}", "\u{2028}", "\u{2029}"] {
    plain = plain.replace(other, "\n")
  }

  plain
}

// Returns the top of the file, and then each section.
fn read_blocks(text: Str) -> List<Block> {
  claim if succeeds {
    result.size >= 1 and every at in 1..result.size { result[at].heading is not none }
  }

  var blocks: List<Block> = [Block { heading: none }]
  for index, line_text in with_line_feeds(text).lines() {
    line = read_line(index + 1, line_text) else continue
    if line.keyword.role is :heading {
      blocks.push(Block { heading: line })
    } else {
      blocks[blocks.size - 1].add(line)
    }
  }

  blocks
}

fn Block.required(self, keyword: Keyword) -> read Line {
  @lines.get(keyword) else {
    heading = @heading else fail Mistake { line: none, message: "there's no '{keyword.name}' line" }
    fail heading.mistake("{heading.section_name()} needs a '{keyword.name}' line")
  }
}

// Checks the sizes' names. A repeated one is only refused when its column is reached, since a
// mistake in the sizes before it is named first.
fn read_sizes(take line: Line) -> Sizes {
  claim if succeeds {
    every name in result.line.words { not name.starts_with("#") }
  }

  if line.words.first_where(name => name.starts_with("#")) is some(name) {
    fail line.mistake("a size can't be called {name}, and a comment needs a space after the '#'")
  }

  var seen = Set<Text>()
  for at, name in line.words {
    if seen.has(name) { return Sizes { line, first_repeat: at } }
    seen.add(name)
  }

  Sizes { line, first_repeat: none }
}

fn Sizes.column(self, at: Size) -> Column {
  require at < @line.words.size

  if at == @first_repeat { fail @line.mistake("two sizes are called {@line.words[at]}") }
  Column { names: @line.words, at }
}

fn Column.name(self) -> Str { @names[@at] }

// A line has one value for all the sizes, or one for each.
fn Line.word_for(self, column: Column) -> Str {
  if @words.size == 1 { return @words[0] }
  if @words.size != column.names.size {
    sizes = column.names.size.with_noun("size", "sizes")
    fail @mistake("'{@keyword.name}' has {@words.size} values for {sizes}")
  }

  @words[column.at]
}

fn Line.whole_number(self, word: Str, least: Count) -> Count {
  if word.parse_digits(10) is some(number) and least <= number <= pattern.max_number {
    return number
  }

  fail @mistake("'{word}' isn't a whole number from {least} to 1,000,000")
}

fn Line.decimal(self, word: Str, least: Inches) -> Inches {
  // `read` would also take a sign or an exponent, and "+1" may not mean an inch either way.
  is_plain = word.bytes.all(byte => byte.is_digit() or byte == '.')
  if is_plain and pattern.Thousandths.read(word) is some(number) and least <= number <= 1_000_000 {
    return number
  }

  shown = least.text().without_trailing_zeros()
  fail @mistake("'{word}' isn't a number from {shown} to 1,000,000 with at most 3 decimal places")
}

// Reads "4", or "11 + 3".
fn Line.motif(self) -> Motif {
  text = @text()
  (length, extra) = text.cut('+')
  Motif {
    length: @whole_number(length.trim(), 1),
    extra: if extra is some(word) { @whole_number(word.trim(), 0) } else { 0 },
  }
}

fn Line.gauge(self) -> Gauge { @decimal(@text(), 0.001) }

fn Line.tolerance(self, column: Column) -> Inches { @decimal(@word_for(column), 0) }

fn Block.adjustment(self, column: Column) -> Count {
  line = @lines.get(:adjust) else return 0
  line.whole_number(line.word_for(column), 0)
}

// A bad default is refused even if every section gives its own value.
fn Block.check_defaults(self, column: Column) {
  if @lines.get(:gauge) is some(line) { _ = line.gauge() }
  if @lines.get(:tolerance) is some(line) { _ = line.tolerance(column) }
  _ = @adjustment(column)
}

// Fills in the defaults from the top of the file.
fn Block.inherit(edit self, top: Block) {
  for keyword, line in top.lines {
    if keyword.role is :setting and not @lines.has(keyword) { @lines[keyword] = line }
  }
}

// A section's stage at the width that `widths` gives, in plain knitting and with no rows yet. The
// settings are read one by one, because the order here decides which of several mistakes is named.
fn Block.plain_stage(self, name: Str, widths: Line, column: Column) -> Stage {
  gauges = @required(:gauge)
  tolerances = @required(:tolerance)
  width = widths.decimal(widths.word_for(column), 0.001)
  gauge = gauges.gauge()
  tolerance = tolerances.tolerance(column)
  if not pattern.is_countable(width, tolerance, gauge) {
    fail widths.mistake("with its tolerance, this width is over 1,000,000 stitches")
  }

  Stage { name, width, tolerance, gauge, link: :adjust(@adjustment(column)) }
}

// Returns which way a section is shaped, and the line with its final widths. None if it's straight.
fn Block.shaping(self) -> (Change, Line)? {
  if @lines.has(:shrink) and @lines.get(:grow) is some(line) {
    fail line.mistake("a section can't both shrink and grow")
  }

  line = @lines.get(:shrink) else @lines.get(:grow) else {
    wedges = try @lines.get(:wedges)
    fail wedges.mistake("wedges need a 'shrink to' or a 'grow to' line")
  }

  if line.words.size < 2 or line.words[0] != "to" {
    fail line.mistake("expected '{line.keyword.name} to' and then the widths")
  }

  if @lines.get(:repeat) is some(repeat) {
    fail repeat.mistake("a section with wedges can't have a repeat, since each wedge is one")
  }

  change: Change = if line.keyword is :shrink { :decrease } else { :increase }
  (change, Line { ..line, words: copy line.words[1..] })
}

fn Line.wedge_count(self) -> Positive { @whole_number(@text(), 1) }

// Returns the number on a section's 'paired' line, if it has one.
fn Block.margin(self) -> Count? {
  line = try @lines.get(:paired)
  wedges = @lines.get(:wedges) else fail line.mistake("'paired' needs a section with wedges")
  count = wedges.wedge_count()
  if count % 2 != 0 {
    fail line.mistake("'paired' needs an even number of wedges, and not {count}")
  }

  line.whole_number(line.text(), 0) catch _ {
    fail line.mistake("'paired' takes one whole number from 0 to 1,000,000 for all the sizes")
  }
}

// `final_widths` is the 'shrink to' or the 'grow to' line that `end` was read from.
fn check_direction(change: Change, start: Stage, end: Stage, final_widths: Line, column: Column) {
  is_wrong_way = if change is :decrease { end.width > start.width } else { end.width < start.width }
  if is_wrong_way {
    widths = "from {wording.inches(start.width)} to {wording.inches(end.width)}"
    fail final_widths.mistake("size {column.name()} can't {final_widths.keyword.name} {widths}")
  }
}

fn Block.straight_stage(self, take start: Stage, rows: Positive) -> Stage {
  motif = if @lines.get(:repeat) is some(line) { line.motif() } else { Motif {} }
  Stage { ..start, motif, rows }
}

// Returns where a yoke starts and where it ends.
fn Block.yoke_stages(
  self,
  take start: Stage,
  wedges: Wedges,
  final_widths: Line,
  column: Column,
) -> List<Stage> {
  end = @plain_stage("{start.name} (end)", final_widths, column)
  check_direction(wedges.change, start, end, final_widths, column)

  motif = Motif { length: wedges.count }
  [Stage { ..start, motif }, Stage { ..end, motif, link: :wedges(wedges) }]
}

spec fn Block.stage_count(self) -> Int {
  if @lines.has(:shrink) or @lines.has(:grow) { 2 } else { 1 }
}

fn Block.read_section(self, column: Column) -> List<Stage> {
  require @heading is not none
  claim never panics
  claim if succeeds {
    result.size == @stage_count()
      and result[0].starts_section()
      and (result.size == 1 or pattern.has_wedge_motif(result[0], result[1]))
      and pattern.is_shaped_toward_widths(result)
  }

  name = (@heading else panic("only the top of the file has no heading")).section_name()
  start = @plain_stage(name, @required(:width), column)
  row_counts = @required(:rows)
  rows: Positive = row_counts.whole_number(row_counts.word_for(column), 1)
  margin = @margin()

  (change, final_widths) = @shaping() else return [@straight_stage(start, rows)]
  wedges = Wedges { count: @required(:wedges).wedge_count(), change, rows, margin }
  @yoke_stages(start, wedges, final_widths, column)
}

fn Block.is_sleeve(self) -> Bool { @heading?.keyword == :sleeve }

// Returns the one 'join' or 'split' line, if there is one, and which of the sections has it.
fn find_extra_row(sections: [Block]) -> (Size, Line)? {
  claim if succeeds and result is some((at, _)) { at < sections.size }

  var found: (Size, Line)? = none
  for at, section in sections {
    for keyword, line in section.lines {
      if keyword is not :join | :split { continue }
      if found is some((_, other)) {
        fail line.mistake(
          "there can only be one 'join' or 'split', and line {other.number} has one"
        )
      }

      found = (at, line)
    }
  }

  found
}

// Moves the sleeves' sections after the body's. Returns none if there are no sleeves.
fn lay_out(edit sections: List<Block>) -> Layout? {
  claim is_permutation(sections, old sections)
  claim if succeeds and result is some(layout) { layout.first_sleeve_section < sections.size }

  if sections.any(section => section.is_sleeve()) {
    sections.sort_by(section => section.is_sleeve())
  }

  first_sleeve = sections.find_where(section => section.is_sleeve())
  (row_section, line) = find_extra_row(sections) else {
    if first_sleeve is none { return none }
    fail Mistake { line: none, message: "sleeves need a 'section' with a 'join' or a 'split' line" }
  }

  name = line.keyword.name
  first_sleeve_section =
    first_sleeve else fail line.mistake("'{name}' needs sleeves, but there's no 'sleeve' line")
  if row_section >= first_sleeve_section {
    fail line.mistake("'{name}' belongs in a 'section', and not in a 'sleeve'")
  }

  if row_section == 0 { fail line.mistake("'{name}' can't be in the first section") }
  Layout { line, row_section, first_sleeve_section }
}

fn stages_of(sections: [Block], column: Column) -> List<Stage> {
  proved require every section in sections { section.heading is not none }
  claim never panics
  claim if succeeds {
    result.size == sections.sum(each => each.stage_count())
      and result.size >= sections.size
      and (result.is_empty() or result[0].starts_section())
      and every at in 1..result.size { pattern.has_wedge_motif(result[at - 1], result[at]) }
      and pattern.is_shaped_toward_widths(result)
  }

  var stages = List<Stage>()
  for section in sections { stages.append(section.read_section(column)) }

  stages
}

fn read_garment(sections: [Block], layout: Layout?, column: Column) -> Garment {
  proved require every section in sections { section.heading is not none }
  require (layout?.first_sleeve_section else 0) < sections.size
  claim never panics
  claim if succeeds {
    result.stages.size == sections.sum(each => each.stage_count())
      and (result.sleeves is none) == (layout is none)
      and pattern.is_shaped_toward_widths(result.stages)
      and result.size == column.name()
  }

  Layout { line, row_section, first_sleeve_section } = layout
    else return Garment { size: column.name(), stages: stages_of(sections, column) }

  before = stages_of(sections[..row_section], column)
  after = stages_of(sections[row_section..first_sleeve_section], column)
  sleeve = stages_of(sections[first_sleeve_section..], column)
  sleeves = Sleeves {
    meeting: if line.keyword is :join { :join } else { :split },
    underarm: line.whole_number(line.word_for(column), 1),
    row_at: before.size,
    sleeve_start: before.size + after.size,
  }

  Garment { size: column.name(), stages: before + after + sleeve, sleeves }
}

pub fn parse(text: Str) -> Pattern {
  claim never panics
  claim terminates
  claim if succeeds {
    every garment in result.garments { pattern.is_shaped_toward_widths(garment.stages) }
  }

  claim if succeeds {
    every garment in result.garments { not garment.size.starts_with("#") }
  }

  var sections = read_blocks(text)
  top = sections.remove(0)
  sizes = read_sizes(top.required(:sizes))
  if sections.is_empty() {
    fail Mistake { line: none, message: "there's no 'section' line" }
  }

  layout = lay_out(edit sections)
  for edit section in sections { section.inherit(top) }

  var garments = List<Garment>()
  for at in 0..sizes.line.words.size {
    // Every size gets the same number of stages, as a Pattern requires.
    invariant every garment in garments {
      garment.stages.size == sections.sum(each => each.stage_count())
        and (garment.sleeves is none) == (layout is none)
    }

    column = sizes.column(at)
    top.check_defaults(column)
    garments.push(read_garment(sections, layout, column))
  }

  Pattern { title: top.lines.get(:title)?.text(), garments }
}
