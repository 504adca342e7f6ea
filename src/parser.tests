import random
import ./generators/draft { Draft }
import ./generators/sweater
import ./model

const top = "sizes S M\ngauge 5\ntolerance 1\n"
const hem = "section Hem\nwidth 30 34\nrows 2\n"  // Lines 4 to 6.

test "reads each kind of line, with a section's values in place of the defaults" {
  text = """
    #A comment.
    title Sweater #2  # Another.
    sizes S M
    gauge 5.5
    tolerance 1
    adjust 4

    section Fern lace
      width 30 34.125
      gauge 5
      tolerance 0.5 0.75
      adjust 0
      repeat 11+3
      rows 20
    section Yoke
      width 40
      wedges 8
      shrink to 18 19
      rows 40 44
    """

  design = parse(text)
  expect design.title == "Sweater #2"
  expect design.garments.map(garment => garment.size) == ["S", "M"]

  lace = Stage { name: "Fern lace", width: 34.125, tolerance: 0.75, gauge: 5, rows: 20 }
  yoke = Stage { name: "Yoke", width: 40, tolerance: 1, gauge: 5.5, motif: Motif { length: 8 } }
  wedges = Wedges { count: 8, change: :decrease, rows: 44 }
  expect design.garments[1].stages == [
    Stage { ..lace, motif: Motif { length: 11, extra: 3 } },
    Stage { ..yoke, link: :adjust(4) },
    Stage { ..yoke, name: "Yoke (end)", width: 19, link: :wedges(wedges) },
  ]
}

test "reads a generated pattern as it was meant" (seed: u64) {
  written = draft.generate(seed)
  expect parse(written.text) == written.design
}

test "reads a growing yoke, from a file with Windows line endings" {
  text = "\u{feff}{top}{hem}wedges 6\ngrow to 50".replace("\n", "\r\n")
  expect parse(text).garments[0].stages[1].link
    == :wedges(Wedges { count: 6, change: :increase, rows: 2 })
}

test "a name can't send control characters to the terminal" {
  expect parse("title a\u{1b}[2J\n{top}{hem}").title == "a\u{fffd}[2J"
}

fn complaint(text: Str) -> Text {
  _ = parse(text) catch mistake { return "{mistake.line else 0}: {mistake.message}" }
  "accepted"
}

test "a misplaced or missing line is named" {
  expect complaint("") == "0: there's no 'sizes' line"
  expect complaint(top) == "0: there's no 'section' line"
  expect complaint("guage 5").starts_with("1: a line can't start with 'guage', only with title, ")
  expect complaint("{top}section") == "4: 'section' needs something after it"
  expect complaint("{top}width 3") == "4: 'width' belongs in a section"
  expect complaint("{top}{hem}sizes L") == "7: 'sizes' belongs before the first section"
  expect complaint("{top}{hem}rows 3") == "7: 'rows' was already given on line 6"
  expect complaint("{top}section Hem\nwidth 3") == "4: Hem needs a 'rows' line"
  expect complaint("sizes S M\n{hem}") == "2: Hem needs a 'gauge' line"
  expect complaint("sizes S S\ngauge 5\ntolerance 1\n{hem}") == "1: two sizes are called S"
}

test "a bad value is named" {
  expect complaint("{top}{hem}adjust 1 2 3") == "7: 'adjust' has 3 values for 2 sizes"
  expect complaint("{top}{hem}adjust -1") == "7: '-1' isn't a whole number from 0 to 1,000,000"
  expect complaint("{top}{hem}repeat 0") == "7: '0' isn't a whole number from 1 to 1,000,000"
  expect complaint("{top}{hem}repeat 4 2") == "7: '4 2' isn't a whole number from 1 to 1,000,000"
  expect complaint("{top}{hem}repeat 1000001").starts_with("7: '1000001' isn't")
  expect complaint("{top}{hem}gauge 0")
    == "7: '0' isn't a number from 0.001 to 1,000,000 with at most 3 decimal places"
  expect complaint("{top}{hem}tolerance 0.0625").starts_with("7: '0.0625' isn't a number from 0 to")
  expect complaint("{top}{hem}gauge 1000000\ntolerance 1000000")
    == "5: with its tolerance, this width is over 1,000,000 stitches"
}

test "a sign or an exponent is refused, and not read as something else" {
  expect complaint("{top}{hem}tolerance +1").starts_with("7: '+1' isn't a number")
  expect complaint("{top}{hem}tolerance -0 +1").starts_with("7: '-0' isn't a number")
  expect complaint("{top}section Hem\nwidth 36 4e0\nrows 2").starts_with("5: '4e0' isn't a number")
}

// The thousandths that a word stands for, if it's digits with at most one point among them.
fn thousandths_in(word: Str) -> Int? {
  (whole, after_point) = word.cut('.')
  places = after_point else ""
  scaled = (try "{whole}{places}".parse_digits(10)) * 1000
  if scaled % 10.pow(places.size) == 0 { scaled / 10.pow(places.size) } else { none }
}

// The last stage of a pattern that has one size, or none if the pattern is refused.
fn last_stage(lines: Str) -> Stage? {
  design = parse("sizes S\ngauge 1\ntolerance 0\nsection Hem\nrows 1\n{lines}") catch _ {
    return none
  }

  design.garments[0].stages.last()
}

test "every short word is either read as the plain number that it is, or refused" {
  var words: List<Text> = [""]
  for _ in 0..4 {
    words = words.flat_map(word => "05.+-e,_".char_list().map(letter => "{word}{letter}"))
    for word in words {
      number = thousandths_in(word)
      positive = if number == 0 { none } else { number }
      expect last_stage("width 1\ntolerance {word}")?.tolerance.units == number
      expect last_stage("width 1\ngauge {word}")?.gauge.units == positive
      expect last_stage("width {word}")?.width.units == positive
      expect last_stage("width 0.001\nwedges 1\ngrow to {word}")?.width.units == positive
    }
  }
}

test "a bad default is named, even if no section uses it" {
  own = "{hem}gauge 5\ntolerance 1\nadjust 2"
  expect complaint("sizes S M\n{own}") == "accepted"
  expect complaint("sizes S M\ngauge 0\n{own}").starts_with("2: '0' isn't a number from 0.001")
  expect complaint("sizes S M\ntolerance 1 x\n{own}").starts_with("2: 'x' isn't a number from 0 ")
  expect complaint("sizes S M\nadjust 1 2 3\n{own}") == "2: 'adjust' has 3 values for 2 sizes"
}

test "wedges that don't make sense are refused" {
  expect complaint("{top}{hem}wedges 8") == "7: wedges need a 'shrink to' or a 'grow to' line"
  expect complaint("{top}{hem}shrink to 9") == "4: Hem needs a 'wedges' line"
  expect complaint("{top}{hem}shrink 9 10") == "7: expected 'shrink to' and then the widths"
  expect complaint("{top}{hem}shrink to 9\ngrow to 50") == "8: a section can't both shrink and grow"
  expect complaint("{top}{hem}wedges 8\nshrink to 9\nrepeat 4")
    == "9: a section with wedges can't have a repeat, since each wedge is one"
}

test "a final width is refused just when it goes the wrong way, and the first such size is named" {
  (verb, wrong_way) = each(("shrink", 1), ("grow", -1))
  names = ["S", "M", "L"]
  widths = [8000, 9500, 9000]
  steps = [each(-1, 0, 1), each(-1, 0, 1), each(-1, 0, 1)]
  ends = List.filled_by(3, size => model.decimal(widths[size] + steps[size]))
  text =
    "sizes S M L\ngauge 5\ntolerance {each(0, 2)}\nsection Arm\nwidth 8 9.5 9\nrows 9\nwedges 2"
  expected = if steps.find(wrong_way) is some(size) {
    "8: size {names[size]} can't {verb} from {model.decimal(widths[size])} in to {ends[size]} in"
  } else {
    "accepted"
  }

  expect complaint("{text}\n{verb} to {ends.join(" ")}") == expected
}

const crown = "{hem}wedges 8\nshrink to 9\n"  // Lines 4 to 8.

test "every size gets the margin of its own section's 'paired' line" {
  margin = each(0, 1, 1_000_000)
  wedges = Wedges { count: 8, change: :decrease, rows: 2 }
  for garment in parse("{top}{crown}paired {margin}\n{crown}").garments {
    expect garment.stages[1].link == :wedges(Wedges { ..wedges, margin })
    expect garment.stages[3].link == :wedges(wedges)
  }
}

test "a 'paired' line that doesn't belong is named" {
  expect complaint("{top}paired 1\n{crown}") == "4: 'paired' belongs in a section"
  expect complaint("{top}{crown}paired 1\npaired 1") == "10: 'paired' was already given on line 9"
  expect complaint("{top}{hem}paired 1\n{each("", "repeat 4", "shrink to 9", crown)}")
    == "7: 'paired' needs a section with wedges"

  odd = each(1, 7)
  expect complaint("{top}{hem}paired 0\nwedges {odd}\ngrow to 50")
    == "7: 'paired' needs an even number of wedges, and not {odd}"
}

test "a 'paired' line has one whole number" {
  expect complaint("{top}{crown}paired") == "9: 'paired' needs something after it"
  expect complaint("{top}{crown}paired {each("1 2", "1 1", "-1", "+1", "1.5", "x", "1000001")}")
    == "9: 'paired' takes one whole number from 0 to 1,000,000 for all the sizes"
}

const neck = "section Neck\nwidth 50\nrows 2\n"
const cuff = "sleeve Cuff\nwidth 9\nrows 2\n"

test "sleeves come last, wherever they're written" {
  garment = parse("{top}{cuff}{hem}sleeve Upper arm\nwidth 9\nrows 2\n{neck}split 8 10").garments[1]
  expect garment.stages.map(stage => stage.name)
    == ["Hem", "Neck", "Sleeve Cuff", "Sleeve Upper arm"]
  expect garment.sleeves == Sleeves { meeting: :split, underarm: 10, row_at: 1, sleeve_start: 2 }
}

test "reads a generated pattern with sleeves as it was meant" (seed: u64) {
  design = sweater.generate(seed)
  expect parse(sweater.file_of(design, seed)) == design
}

test "sleeves need exactly one join or split, in a section after the first" {
  neither = "0: sleeves need a 'section' with a 'join' or a 'split' line"
  expect complaint("{top}{hem}{neck}{cuff}") == neither
  expect complaint("{top}{cuff}") == neither

  word = each("join", "split")
  expect complaint("{top}{hem}{neck}{word} 8")
    == "10: '{word}' needs sleeves, but there's no 'sleeve' line"
  expect complaint("{top}{word} 8\n{hem}{neck}{cuff}") == "4: '{word}' belongs in a section"
  expect complaint("{top}{cuff}{hem}{word} 8\n{neck}")
    == "10: '{word}' can't be in the first section"
  expect complaint("{top}{hem}{neck}{cuff}{word} 8")
    == "13: '{word}' belongs in a 'section', and not in a 'sleeve'"

  second = "there can only be one 'join' or 'split', and line 10 has one"
  expect complaint("{top}{hem}{neck}join 8\n{neck}{word} 8\n{cuff}") == "14: {second}"
  expect complaint("{top}{hem}{neck}join 8\n{cuff}{word} 8") == "14: {second}"
  expect complaint("{top}{hem}{neck}join 8\nsplit 8\n{cuff}") == "11: {second}"
}

test "a bad underarm or sleeve is named" {
  expect complaint("{top}{hem}{neck}join 8\n{cuff}wedges 2\ngrow to 10 8")
    == "15: size M can't grow from 9 in to 8 in"
  expect complaint("{top}{hem}{neck}join 8 0\n{cuff}")
    == "10: '0' isn't a whole number from 1 to 1,000,000"
  expect complaint("{top}{hem}{neck}join 1 2 3\n{cuff}") == "10: 'join' has 3 values for 2 sizes"
  expect complaint("{top}{hem}{neck}join 8\nsleeve Cuff\nwidth 9")
    == "11: Sleeve Cuff needs a 'rows' line"
}

// A generated pattern without sleeves, and one with them.
fn drafts(seed: u64) -> List<Draft> {
  design = sweater.generate(seed)
  [draft.generate(seed), Draft { text: sweater.file_of(design, seed), design }]
}

fn is_heading(line: Str) -> Bool { line.cut(' ').0 is "section" | "sleeve" }

// What should be said of the setting at index `at`, if it isn't under the heading above it.
fn stray_complaint(lines: [Str], depths: [Int], at: Size) -> Text? {
  keyword = lines[at].cut(' ').0
  if keyword is not "gauge" | "tolerance" | "adjust" { return none }

  heading = try lines[..at].find_last_where(is_heading)
  width = heading + try lines[heading..].find_where(line => line.starts_with("width "))
  if depths[at] > depths[heading] or depths[width] <= depths[heading] { return none }

  name = lines[heading].trim_prefix("section ").replace("sleeve ", "Sleeve ")
  advice = "so indent it under the section it's meant for"
  "{at + 1}: '{keyword}' would belong to {name} here, {advice}"
}

test "however a pattern is indented, it's read as it was meant or a stray setting is named" (
  seed: u64,
) {
  var rng = random.new(seed)
  for written in drafts(seed) {
    lines = written.text.lines().map(line => line.trim())
    (heading_depth, usual_depth) = (rng.below(3), rng.below(4))
    depths = lines.map(line => {
      if rng.chance(0.15) { return rng.below(4) }
      if is_heading(line) { heading_depth } else { usual_depth }
    })

    var text = "", strays = List<Text>()
    for at, line in lines {
      for _ in 0..depths[at] { text.add([" ", "\t"][rng.below(2)]) }
      text.add("{line}\n")
      if stray_complaint(lines, depths, at) is some(stray) { strays.push(stray) }
    }

    expect complaint(text) == (strays.first() else "accepted")
    if strays.is_empty() { expect parse(text) == written.design }
  }
}

test "a stray setting is named even if its section has its own, or is the last" {
  setting = each("gauge 4", "tolerance 2", "adjust 3")
  own = each("", "  {setting}\n")
  (heading, name) = each(("section Rib", "Rib"), ("sleeve Cuff", "Sleeve Cuff"))
  text = "{top}{heading}\n  width 9\n  rows 2\n{own}{setting}\n{each("", hem)}"
  line = if own.is_empty() { 7 } else { 8 }
  expect complaint(text).starts_with("{line}: '{setting.cut(' ').0}' would belong to {name} here")
}

const breaks: List<Text> = ["\n", "\r", "\r\n", "\u{b}", "\u{c}", "\u{85}", "\u{2028}", "\u{2029}"]

test "a pattern reads the same whichever line breaks it has" (seed: u64) {
  var rng = random.new(seed)
  for written in drafts(seed) {
    lines = written.text.lines()
    var text = if rng.chance(0.5) { "\u{feff}" } else { "" }
    for line in lines {
      // An empty line would let a carriage return and a line feed run together.
      comment = if line.is_empty() or rng.chance(0.3) { " # k2, p2" } else { "" }
      text.add("{line}{comment}{breaks[rng.below(breaks.size)]}")
    }

    expect parse(text) == written.design
    expect complaint("{text}rows") == "{lines.size + 1}: 'rows' needs something after it"
  }
}

test "each break counts as one line, and so do a carriage return and a line feed together" {
  var runs: List<Text> = [""]
  for _ in 0..3 {
    runs = runs.flat_map(run => breaks.map(next => run + next))
    for run in runs {
      number = 1 + run.char_count() - run.count("\r\n")
      expect complaint("{run}rows 2") == "{number}: 'rows' belongs in a section"
    }
  }
}

// Most of these share bytes with a break.
test "no other character ends a line" {
  other = each("\t", "\u{1c}", "\u{84}", "\u{a0}", "Å", "…", "\u{2027}", "\u{202a}")
  expect complaint("{top}{hem}# a{other}rows 3\nrows") == "8: 'rows' needs something after it"
}

test "a comment with no space after its # is refused on every line that doesn't hold a name" (
  seed: u64,
) {
  var rng = random.new(seed)
  for written in drafts(seed) {
    lines = written.text.lines().map(line => "{line.trim()}")
    for at, line in lines {
      if line.is_empty() or line.starts_with("title ") or is_heading(line) { continue }

      var commented = copy lines
      commented[at].add([" #smallest first", " #2", " ## 4", "\t#a # b"][rng.below(4)])
      said = complaint(commented.join("\n"))
      expect said.starts_with("{at + 1}: ")
      if line.starts_with("sizes ") {
        expect said.ends_with("a comment needs a space after the '#'")
      }
    }
  }
}

test "a size's name may have a # in it, but not at its start" {
  rest = "gauge 5\ntolerance 1\n{hem}"
  expect parse("sizes No#1 C# # A comment.\n{rest}").garments.map(each => each.size)
    == ["No#1", "C#"]
  expect complaint("sizes #1 #2\n{rest}").starts_with("1: a size can't be called #1, ")
}

test "a repeated size is only named once the sizes before it have been read" {
  twice = "sizes S S\ngauge 5\ntolerance 1\n"
  expect complaint(twice) == "0: there's no 'section' line"
  expect complaint("{twice}{hem}adjust x 1").starts_with("7: 'x' isn't")
  expect complaint("{twice}{hem}adjust 1 x") == "1: two sizes are called S"
  expect complaint("sizes S S #M").starts_with("1: a size can't be called #M")
}

test "of several mistakes in one section, the same one is always named" {
  section = "sizes S\nsection Hem\n"
  expect complaint("{section}width x\ngauge y") == "2: Hem needs a 'tolerance' line"
  expect complaint("{section}adjust w\ntolerance x\ngauge y\nwidth z").starts_with("6: 'z'")
  expect complaint("{section}adjust w\ntolerance x\ngauge y\nwidth 1").starts_with("5: 'y'")
  expect complaint("{section}adjust w\ntolerance x\ngauge 1\nwidth 1").starts_with("4: 'x'")
  expect complaint("{section}adjust w\ntolerance 1\ngauge 1\nwidth 1000000")
    == "6: with its tolerance, this width is over 1,000,000 stitches"
  expect complaint("{section}adjust w\ntolerance 1\ngauge 1\nwidth 1").starts_with("3: 'w'")
}
