// Numbers as a knitter reads them.
import ./pattern { Count, Stage }

pub fn stitches(count: Int) -> Text {
  if count == 1 { "1 st" } else { "{count} sts" }
}

// How wide `count` stitches come out at the stage's gauge, to the nearest hundredth of an inch.
pub fn finished_width(stage: Stage, count: Int) -> Text {
  inches = Hundredths.from_ratio(count * 1000, stage.gauge.units, :half_up)
    else panic("a count is far too small to overflow")
  "{inches.text().without_trailing_zeros()} in"
}

type Hundredths = Decimal(2)
