// Use this for a pattern file whose numbers are all whole, without sleeves or pairs. Its sections
// are a test's parameters, so a failure is shrunk, and they may be far apart, unlike a draft's.

pub type Small = Int where 1 <= it <= 12
pub type Inches = Int where 1 <= it <= 40
pub type Body = motif(length: Small, extra: Small) | wedges(count: Small, final_width: Inches)
pub data Section { width: Inches, growth: Small, adjust: Inches, rows: Inches, body: Body }
pub type Sections = List<Section> where 1 <= it.size <= 4

// Sizes after the first are wider by `growth` inches, except for the last, which may be narrower.
pub fn widths(first: Int, growth: Int) -> List<Int> { [first, first + growth, first + 6] }

// A size that's already wider than the width that its section grows to stays as it is.
pub fn final_widths(section: Section, final_width: Int) -> List<Int> {
  if final_width < section.width { return [final_width, final_width, final_width] }
  widths(section.width, section.growth).map(width => max(width, final_width))
}

pub fn pattern_text(gauge: Int, tolerance: Int, sections: [Section]) -> Text {
  var text = "sizes S M L\ngauge {gauge}\ntolerance {tolerance}\n"
  for section in sections {
    text.add("section Part\nadjust {section.adjust}\nrows {section.rows}\n")
    text.add("width {widths(section.width, section.growth).map(each => "{each}").join(" ")}\n")
    text.add(match section.body {
      :motif(length, extra) => "repeat {length} + {extra - 1}\n"
      :wedges(count, final_width) => {
        direction = if final_width < section.width { "shrink" } else { "grow" }
        ends = final_widths(section, final_width).map(each => "{each}").join(" ")
        "wedges {count}\n{direction} to {ends}\n"
      }
    })
  }

  text
}
