// Numbers as a knitter reads them.
import ./pattern { Inches, Stage }

type Hundredths = Decimal(2)

pub fn stitches(count: Int) -> Text {
  if count == 1 { "1 st" } else { "{count} sts" }
}

pub fn inches(length: Inches) -> Text { "{length.text().without_trailing_zeros()} in" }

// How wide `count` stitches come out at the stage's gauge, in hundredths of an inch.
pub fn finished_width(stage: Stage, count: Int, rounding: Round = :half_up) -> Text {
  width = Hundredths.from_ratio(count * 1000, stage.gauge.units, rounding)
    else panic("a count is far too small to overflow")
  "{width.text().without_trailing_zeros()} in"
}

// Such as "112 sts (20.36 in)".
pub fn stitches_and_width(stage: Stage, count: Int, rounding: Round = :half_up) -> Text {
  "{stitches(count)} ({finished_width(stage, count, rounding)})"
}
