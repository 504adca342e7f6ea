// Follows printed instructions as a knitter would. It calls none of the program's code.

fn number(text: Str) -> Int { text.parse_digits(10) else panic("'{text}' isn't a number") }

// Writes out each "(a, b) 3 times" in full.
fn unfold(text: Str, open: Str, close: Str) -> Text {
  var unfolded = "", rest = text
  while rest.cut_text(open) is (before, some(opened)) {
    (inside, some(closed)) = opened.cut_text("{close} ") else panic("a bracket isn't closed")
    (times, some(after)) = closed.cut_text(" times") else panic("a bracket has no count")
    unfolded.add(before + List.filled(number(times), inside).join(", "))
    rest = after
  }

  unfolded + rest
}

// Returns a letter for each thing that the hands do: k for a stitch that's worked as it is, d for a
// decrease, b for one that leans the other way, i for an increase, h for a stitch that's held, s
// for one from a sleeve and c for one that's cast on.
pub fn follow(instruction: Str) -> Text {
  var done = ""
  for step in unfold(unfold(instruction, "[", "]"), "(", ")").split(',') {
    done.add(match step.words().list() {
      ["k2tog"] => "d"
      ["ssk"] => "b"
      ["kfb"] => "i"
      ["hold", count] => "h".repeat(number(count))
      ["cast", "on", count] => "c".repeat(number(count))
      [plain, "from", "a", "sleeve"] => "s".repeat(number(plain[1..]))
      [plain] if plain.starts_with("k") => "k".repeat(number(plain[1..]))
      ["work", "the", length, "repeat", "once"] => "k".repeat(number(length.trim_suffix("-st")))
      ["work", "the", length, "repeat", times, "times"] => {
        "k".repeat(number(length.trim_suffix("-st")) * number(times))
      }
      ["then", extra, "st" | "sts", "more"] => "k".repeat(number(extra))
      else => panic("a knitter can't follow '{step}'")
    })
  }

  done
}

// One row as it was knitted. `done` has the letters that `follow` gives.
pub data Row { instruction: Text, done: Text }

pub fn Row.used(self) -> Int {
  @done.size + @done.count("d") + @done.count("b") - @done.count("s") - @done.count("c")
}

pub fn Row.left(self) -> Int { @done.size + @done.count("i") - @done.count("h") }

// How many of the underarm's stitches a sleeve's directions put before its round's start, and how
// many after.
pub fn round_start(directions: Str) -> (Int, Int) {
  (left, some(right)) = directions.cut_text(" before the round's start and ")
    else panic("a knitter can't tell where the sleeve's round starts")
  (number(left.cut_last('(').1 else left), number(right.cut(' ').0))
}

// Adds up the counts, such as "52 sts", that a line gives outside its parentheses.
fn stitches_in(line: Str) -> Int {
  outside = line.split('(').map(part => part.cut(')').1 else part).join("")
  outside.words().filter_map(word => word.parse_digits(10)).sum()
}

// The rows under one heading.
pub data Section { heading: Text, rows: List<Row> = [] }

// Knits one piece's printed directions, and returns what was done in each section. Panics if a row
// doesn't use just what's on the needle, or misstates what it leaves.
pub fn knit(directions: Str) -> List<Section> {
  var needle = 0, worked = 0, sections = List<Section>()
  for at, line in directions.lines()[1..] {
    words = line.words().list()
    count = stitches_in(line)
    match words {
      ["Cast", "on", _, _] | ["Take", _, _, "off", "hold,", "and", "pick", "up", ..] => {
        if at > 0 { panic("'{line}' comes after the start") }
        needle = count
      }
      ["Bind", "off", _, _] | ["Hold", .., "aside."] => {
        if count != needle { panic("'{line}' finds {needle} stitches") }
        if line != directions.lines().last() { panic("there's more after '{line}'") }
        return sections
      }
      ["Row" | "Rows", ..] => {
        (label, some(rest)) = line.trim().cut_text(": ") else panic("'{line}' has no colon")
        (instruction, some(stated)) = rest.cut_text(". (") else panic("'{line}' has no count")
        (first, last) = label.words().list()[1].cut('-')
        row = Row { instruction, done: follow(instruction) }
        for row_number in number(first)..=number(last else first) {
          if row_number != worked + 1 { panic("'{line}' comes after row {worked}") }
          if row.used() != needle { panic("'{line}' finds {needle} stitches") }
          needle = row.left()
          worked = row_number
          sections[sections.size - 1].rows.push(row)
        }

        if number(stated.cut(' ').0) != needle { panic("'{line}' leaves {needle} stitches") }
      }
      else => sections.push(Section { heading: line.trim() })
    }
  }

  panic("the knitting is never bound off")
}
