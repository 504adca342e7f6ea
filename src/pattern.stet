// What a designer asks for, and what it means for stitch counts to meet it.
//
// A garment is a series of stages, each of which gets one stitch count. A straight section is one
// stage. A section that's shaped in wedges is two: where it starts, and where it ends. Sleeves
// are a second series, whose top meets the body at the extra row.

// The largest number in a pattern, and the most stitches in a stage. It keeps the arithmetic exact.
pub const max_number = 1_000_000

// Inches and gauges are in thousandths, so their product is in millionths of a stitch.
pub const millionths = 1_000_000

pub type Count = Int where 0 <= it <= max_number
pub type Positive = Int where 1 <= it <= max_number
pub type Thousandths = Decimal(3)
pub type Inches = Thousandths where 0 <= it <= 1_000_000
pub type Gauge = Thousandths where 0.001 <= it <= 1_000_000  // Stitches per inch.

// "Elevens plus three" has a length of 11, and 3 extra stitches. Plain knitting has the defaults.
pub data Motif { length: Positive = 1, extra: Count = 0 }

pub type Change = decrease | increase

// Each shaping row makes one change in each wedge, and there are at most `rows` such rows.
// Wedges that are paired have a `margin`: the plain stitches between a pair's edge and its shaping.
pub data Wedges { count: Positive, change: Change, rows: Positive, margin: Count? = none }
  where margin is none or count % 2 == 0

// Sleeves are joined to a body that's knitted from the hem up, or split from one that's knitted
// from the neck down.
pub type Meeting = join | split

// The row that does that. A sleeve has `sleeve` stitches at its top, including the underarm's.
pub data ExtraRow { meeting: Meeting, underarm: Positive, sleeve: Count }

// How a stage's count is reached from the one before it. An adjustment takes a single row.
pub type Link = adjust(most: Count) | wedges(Wedges)

pub data Stage {
  name: Text,
  width: Inches,
  tolerance: Inches,
  gauge: Gauge,
  motif: Motif = Motif {},
  link: Link = :adjust(0),  // The first stage is cast on, so its link is ignored.
  rows: Count = 0,          // The rows that are worked straight after the link.
} where is_countable(width, tolerance, gauge)

// Every stage does, except for the end of a section's wedges.
pub fn Stage.starts_section(self) -> Bool { @link is :adjust(_) }

// Whether the widest row that a measurement allows has at most `max_number` stitches.
pub fn is_countable(width: Inches, tolerance: Inches, gauge: Gauge) -> Bool {
  (width.units + tolerance.units) * gauge.units <= max_number * millionths
}

// The extra row comes before stage `row_at`, and the stages from `sleeve_start` on are the
// sleeves'.
pub data Sleeves { meeting: Meeting, underarm: Positive, row_at: Size, sleeve_start: Size }
  where 0 < row_at < sleeve_start

// One size of the pattern. Its stages are in the table's order.
pub data Garment { size: Text, stages: List<Stage>, sleeves: Sleeves? = none }
  where stages.first() is some(first) and first.starts_section(),
    every at in 1..stages.size { has_wedge_motif(stages[at - 1], stages[at]) },
    has_parts(stages, sleeves)

// The extra row and the sleeves each begin where a section does.
pub fn has_parts(stages: [Stage], sleeves: Sleeves?) -> Bool {
  Sleeves { row_at, sleeve_start, .. } = sleeves else return true
  sleeve_start < stages.size
    and stages[row_at].starts_section()
    and stages[sleeve_start].starts_section()
}

// The stage at which a sleeve meets the body.
pub fn Sleeves.top(self, stages: [Stage]) -> Size {
  require @sleeve_start < stages.size

  if @meeting is :join { stages.size - 1 } else { @sleeve_start }
}

// The stages before the extra row, those after it, and the sleeve's. Each part can be knitted by
// itself. `top` is where the sleeve meets the body, counting from the sleeve's first stage.
pub data Parts { before: [Stage], after: [Stage], sleeve: [Stage], top: Size }
  where not before.is_empty(), not after.is_empty(), top < sleeve.size

pub fn Sleeves.parts(self, stages: [Stage]) -> Parts {
  require @sleeve_start < stages.size

  // Other claims are about the parts, so these say that the stages are divided in the right places.
  claim result.before + result.after + result.sleeve == stages
  claim result.before.size == @row_at and result.sleeve.size == stages.size - @sleeve_start
  claim result.top == if @meeting is :join { result.sleeve.size - 1 } else { 0 }

  Parts {
    before: stages[..@row_at],
    after: stages[@row_at..@sleeve_start],
    sleeve: stages[@sleeve_start..],
    top: @top(stages) - @sleeve_start,
  }
}

pub fn Sleeves.extra_row(self, sleeve: Count) -> ExtraRow {
  ExtraRow { meeting: @meeting, underarm: @underarm, sleeve }
}

// Wedges are equal because the stages at both of their ends hold a whole number of stitches in
// each.
pub fn has_wedge_motif(before: Stage, after: Stage) -> Bool {
  :wedges(wedges) = after.link else return true
  before.motif == Motif { length: wedges.count } and after.motif == before.motif
}

// The garments go from the smallest size to the largest, and all have the same sections.
pub data Pattern { title: Text?, garments: List<Garment> }
  where not garments.is_empty(),
    every garment in garments { garment.stages.size == garments[0].stages.size },
    every garment in garments { (garment.sleeves is none) == (garments[0].sleeves is none) }

pub fn Pattern.stage_count(self) -> Size { @garments[0].stages.size }

pub spec fn Pattern.has_sleeves(self) -> Bool { @garments[0].sleeves is not none }

// The rules, as the claims state them. The code that follows them is further down.

// Wedges that shrink never end at a larger width, and those that grow never end at a smaller one.
pub spec fn is_shaped_toward_widths(stages: [Stage]) -> Bool {
  every at in 1..stages.size {
    match stages[at].link {
      :wedges(Wedges { change: :decrease, .. }) => stages[at].width <= stages[at - 1].width
      :wedges(Wedges { change: :increase, .. }) => stages[at].width >= stages[at - 1].width
      :adjust(_) => true
    }
  }
}

pub spec fn is_within_tolerance(stage: Stage, count: Int) -> Bool {
  error = count * millionths - stage.width.units * stage.gauge.units
  allowed = stage.tolerance.units * stage.gauge.units
  -allowed <= error <= allowed
}

pub spec fn holds_whole_motifs(motif: Motif, count: Int) -> Bool {
  count - motif.extra >= motif.length and (count - motif.extra) % motif.length == 0
}

pub spec fn suits(stage: Stage, count: Int) -> Bool {
  is_within_tolerance(stage, count) and holds_whole_motifs(stage.motif, count)
}

// One row can at most halve or double its stitches.
spec fn can_adjust(most: Int, before: Int, after: Int) -> Bool {
  -most <= after - before <= most and before <= 2 * after and after <= 2 * before
}

// The back, the front and each sleeve's share need at least one stitch.
pub spec fn has_room_for(row: ExtraRow, before: Int) -> Bool {
  share = row.sleeve - row.underarm
  share >= 1 and before - 2 * (if row.meeting is :join { row.underarm } else { share }) >= 2
}

// A yoke has the stitches of the body and two sleeves, less both sides of both underarms.
pub spec fn left_by(row: ExtraRow, before: Int) -> Int {
  match row.meeting {
    :join => before + 2 * row.sleeve - 4 * row.underarm
    :split => before - 2 * row.sleeve + 4 * row.underarm
  }
}

pub spec fn can_link(link: Link, before: Int, after: Int) -> Bool {
  match link {
    :adjust(most) => can_adjust(most, before, after)
    :wedges(wedges) => {
      changed = if wedges.change is :decrease { before - after } else { after - before }
      0 <= changed <= wedges.count * wedges.rows
    }
  }
}

// The extra row can be worked, and the adjustment starts from what it leaves.
pub spec fn can_cross(row: ExtraRow, most: Int, before: Int, after: Int) -> Bool {
  has_room_for(row, before) and can_adjust(most, left_by(row, before), after)
}

pub spec fn is_solution(stages: [Stage], counts: [Count]) -> Bool {
  counts.size == stages.size
    and every at in 0..stages.size { suits(stages[at], counts[at]) }
    and every at in 1..stages.size { can_link(stages[at].link, counts[at - 1], counts[at]) }
}

// A join takes a sleeve's last count, and a split gives it its first.
pub spec fn extra_row_of(sleeves: Sleeves, counts: [Count]) -> ExtraRow {
  require sleeves.sleeve_start < counts.size

  sleeve = counts[if sleeves.meeting is :join { counts.size - 1 } else { sleeves.sleeve_start }]
  ExtraRow { meeting: sleeves.meeting, underarm: sleeves.underarm, sleeve }
}

// Whether the counts are a way to knit the whole garment, with its sleeves if it has any.
pub spec fn is_way(garment: Garment, counts: [Count]) -> Bool {
  stages = garment.stages
  sleeves = garment.sleeves else return is_solution(stages, counts)
  counts.size == stages.size
    and every at in 0..stages.size { suits(stages[at], counts[at]) }
    and every at in 1..stages.size {
      at == sleeves.row_at
        or at == sleeves.sleeve_start
        or can_link(stages[at].link, counts[at - 1], counts[at])
    }
    and stages[sleeves.row_at].link is :adjust(most)
    and can_cross(
      extra_row_of(sleeves, counts),
      most,
      counts[sleeves.row_at - 1],
      counts[sleeves.row_at],
    )
}

// The fewest stitches that are within tolerance.
pub fn Stage.fewest(self) -> Count {
  max((@width.units - @tolerance.units) * @gauge.units, 0).ceil_div(millionths)
}

// The most stitches that are within tolerance.
pub fn Stage.most(self) -> Count {
  (@width.units + @tolerance.units) * @gauge.units / millionths
}

pub fn Motif.fills(self, count: Count) -> Bool {
  count >= @length + @extra and (count - @extra) % @length == 0
}

pub fn Stage.allows(self, count: Count) -> Bool {
  claim result == suits(self, count)

  @fewest() <= count <= @most() and @motif.fills(count)
}

// The stitches of one sleeve that are also the yoke's.
pub fn ExtraRow.share(self) -> Int { @sleeve - @underarm }

// The stitches that the row takes off the needle at each armhole.
pub fn ExtraRow.held(self) -> Int {
  if @meeting is :join { @underarm } else { @share() }
}

// The stitches that it puts in their place.
pub fn ExtraRow.added(self) -> Int { @sleeve - @held() }

pub fn ExtraRow.fits(self, before: Count) -> Bool {
  claim result == has_room_for(self, before)

  @share() >= 1 and before >= 2 * @held() + 2
}

pub fn ExtraRow.leaves(self, before: Count) -> Int {
  claim result == left_by(self, before)

  before + 2 * (@added() - @held())
}
