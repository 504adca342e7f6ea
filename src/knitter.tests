// Follows printed instructions as a knitter would. It calls none of the program's code.

fn number(text: Str) -> Int { text.parse_digits(10) else panic("'{text}' isn't a number") }

// Writes out each "(a, b) 3 times" in full.
fn unfold(text: Str, open: Str, close: Str) -> Text {
  var unfolded = "", rest = text
  while rest.cut_text(open) is (before, some(opened)) {
    (inside, some(closed)) = opened.cut_text("{close} ") else panic("a bracket isn't closed")
    (times, some(after)) = closed.cut_text(" times") else panic("a bracket has no count")
    unfolded.add(before + List.filled(number(times), inside).join(", "))
    rest = after
  }

  unfolded + rest
}

// Returns a letter for each thing that the hands do: k for a stitch that's worked as it is, d for a
// decrease and i for an increase.
pub fn follow(instruction: Str) -> Text {
  var done = ""
  for step in unfold(unfold(instruction, "[", "]"), "(", ")").split(',') {
    done.add(match step.words().list() {
      ["k2tog"] => "d"
      ["kfb"] => "i"
      [plain] if plain.starts_with("k") => "k".repeat(number(plain[1..]))
      ["work", "the", length, "repeat", "once"] => "k".repeat(number(length.trim_suffix("-st")))
      ["work", "the", length, "repeat", times, "times"] => {
        "k".repeat(number(length.trim_suffix("-st")) * number(times))
      }
      ["then", extra, "st" | "sts", "more"] => "k".repeat(number(extra))
      else => panic("a knitter can't follow '{step}'")
    })
  }

  done
}

// Knits one size's printed directions, and returns the stitches on the needle at the end of each
// section. Panics if a row doesn't use just what's on the needle, or misstates what it leaves.
pub fn knit(directions: Str) -> List<Int> {
  var needle = 0, worked = 0, section_ends = List<Int>()
  for line in directions.lines()[1..] {
    match line.words().list() {
      ["Cast", "on", count, _] => needle = number(count)
      ["Bind", "off", count, _] => {
        if number(count) != needle { panic("'{line}' finds {needle} stitches") }
        return section_ends
      }
      ["Row" | "Rows", ..] => {
        (label, some(rest)) = line.trim().cut_text(": ") else panic("'{line}' has no colon")
        (instruction, some(stated)) = rest.cut_text(". (") else panic("'{line}' has no count")
        (first, last) = label.words().list()[1].cut('-')
        done = follow(instruction)
        for row in number(first)..=number(last else first) {
          if row != worked + 1 { panic("'{line}' comes after row {worked}") }
          if done.size + done.count("d") != needle { panic("'{line}' finds {needle} stitches") }
          needle = done.size + done.count("i")
          worked = row
        }

        if number(stated.cut(' ').0) != needle { panic("'{line}' leaves {needle} stitches") }
        section_ends[section_ends.size - 1] = needle
      }
      else => section_ends.push(needle)
    }
  }

  panic("the knitting is never bound off")
}
