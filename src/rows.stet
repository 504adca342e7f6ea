// Turns a size's stitch counts into the rows that are knitted.
import ./chains { Chain, ChainLink, can_follow, solves }
import ./narrowest { is_no_wider }
import ./pattern {
  Change, Count, ExtraRow, Garment, Meeting, Motif, Positive, Sleeves, Stage, Wedges,
}
import ./spread { is_even, marks_in, share }

// How the extra row divides the stitches. `share` and `underarm` are those of each armhole.
pub data Armholes {
  meeting: Meeting,
  back: Positive,
  front: Positive,
  share: Positive,
  underarm: Positive,
}

// Wedges that are taken two at a time. From its edge to its middle, a pair has `margin` plain
// stitches, a change and `inner` plain stitches. Its second half is the first in reverse.
pub data Pairs { change: Change, count: Positive, margin: Count, inner: Count }

// A decrease (k2tog or ssk) uses two stitches and leaves one. An increase (kfb) uses one and leaves
// two.
pub type Row =
  | straight(motif: Motif, times: Count)
  | adjusting(change: Change, places: List<Bool>)  // A place is a change, or else a plain stitch.
  // Each wedge is `plain`, then a change.
  | shaping(change: Change, wedges: Positive, plain: Count)
  | paired(Pairs)
  | extra(Armholes)

// The stitches around the body, below the armholes.
spec fn in_body(holes: Armholes) -> Int { holes.back + holes.front + 2 * holes.underarm }

// The stitches around the yoke, above them.
spec fn in_yoke(holes: Armholes) -> Int { holes.back + holes.front + 2 * holes.share }

// The stitches in all the pairs, if each change counts as `per_change`.
spec fn in_pairs(pairs: Pairs, per_change: Int) -> Int {
  2 * pairs.count * (pairs.margin + per_change + pairs.inner)
}

// This counts what's taken from the previous row, so it leaves out the sleeves that a join adds.
pub spec fn stitches_used(row: Row) -> Int {
  match row {
    :straight(motif, times) => motif.length * times + motif.extra
    :adjusting(:decrease, places) => places.size + marks_in(places)
    :adjusting(:increase, places) => places.size
    :shaping(:decrease, wedges, plain) => wedges * (plain + 2)
    :shaping(:increase, wedges, plain) => wedges * (plain + 1)
    :paired(pairs) => in_pairs(pairs, if pairs.change is :decrease { 2 } else { 1 })
    :extra(holes) => if holes.meeting is :join { in_body(holes) } else { in_yoke(holes) }
  }
}

pub spec fn stitches_left(row: Row) -> Int {
  match row {
    :straight(motif, times) => motif.length * times + motif.extra
    :adjusting(:decrease, places) => places.size
    :adjusting(:increase, places) => places.size + marks_in(places)
    :shaping(:decrease, wedges, plain) => wedges * (plain + 1)
    :shaping(:increase, wedges, plain) => wedges * (plain + 2)
    :paired(pairs) => in_pairs(pairs, if pairs.change is :decrease { 1 } else { 2 })
    :extra(holes) => if holes.meeting is :join { in_yoke(holes) } else { in_body(holes) }
  }
}

// The rows go from `before` stitches to `after`, and each uses exactly what the previous one left.
pub spec fn leads(before: Int, rows: [Row], after: Int) -> Bool {
  if rows.is_empty() { return before == after }

  stitches_used(rows[0]) == before
    and stitches_left(rows[rows.size - 1]) == after
    and every at in 1..rows.size { stitches_used(rows[at]) == stitches_left(rows[at - 1]) }
}

// A sleeve's stitches are just its share and an underarm like the body's. The front gets any odd
// stitch.
pub spec fn is_divided(holes: Armholes, row: ExtraRow) -> Bool {
  holes.meeting == row.meeting
    and holes.underarm == row.underarm
    and holes.share + holes.underarm == row.sleeve
    and 0 <= holes.front - holes.back <= 1
}

// The stitches that a stage's rows start from. The first stage of a piece starts on its own count.
pub spec fn count_before(chain: Chain, counts: [Count], at: Int) -> Int {
  if at == 0 or chain.link(at) is :new_piece { counts[at] } else { counts[at - 1] }
}

// Before its straight rows, a stage has the rows of its link and no others. That's a yoke's rows,
// or else any extra row, and then one adjusting row if the count changes.
pub spec fn starts_with_link(
  stage: Stage,
  link: ChainLink,
  before: Int,
  rows: [Row],
  after: Int,
) -> Bool {
  match link {
    :own(:adjust(_)) if before == after => rows.size == stage.rows
    :own(:adjust(_)) => rows.size == 1 + stage.rows and rows[0] is :adjusting(_, _)
    :own(:wedges(wedges)) => rows.size == wedges.rows + stage.rows
    :extra_row(row, _) => rows.first() is some(:extra(holes))
      and is_divided(holes, row)
      and if pattern.left_by(row, before) == after {
        rows.size == 1 + stage.rows
      } else {
        rows.size == 2 + stage.rows and rows[1] is :adjusting(_, _)
      }
    :new_piece => rows.size == stage.rows
  }
}

// A stage ends with its straight rows, which hold whole motifs.
pub spec fn ends_with_motifs(stage: Stage, rows: [Row]) -> Bool {
  stage.rows <= rows.size and every at in rows.size - stage.rows..rows.size {
    rows[at] is :straight(motif, times) and motif == stage.motif and times >= 1
  }
}

spec fn is_shaping(row: Row) -> Bool { row is :shaping(_, _, _) | :paired(_) }

// An adjustment is spread evenly along its row, and a yoke's shaping evenly among its rows.
pub spec fn is_shaped_evenly(link: ChainLink, rows: [Row]) -> Bool {
  match link {
    :own(:adjust(_)) | :extra_row(_, _) | :new_piece => every row in rows {
      if row is :adjusting(_, places) { is_even(places) }
    }
    :own(:wedges(wedges)) => wedges.rows <= rows.size
      and is_even(rows[..wedges.rows].map(row => is_shaping(row)))
      and every row in rows[..wedges.rows] { is_in_wedges(row, wedges) }
  }
}

pub spec fn is_in_wedges(row: Row, wedges: Wedges) -> Bool {
  match row {
    :straight(motif, _) => motif == Motif {}
    :adjusting(_, _) | :extra(_) => false
    :shaping(change, count, _) => {
      change == wedges.change and count == wedges.count and wedges.margin is none
    }
    :paired(pairs) => {
      pairs.change == wedges.change
        and 2 * pairs.count == wedges.count
        and has_margin(pairs, wedges)
    }
  }
}

// The margin is the one that was asked for. It's only ever less if it has all the plain stitches.
spec fn has_margin(pairs: Pairs, wedges: Wedges) -> Bool {
  wedges.margin is some(asked)
    and (pairs.margin == asked or (pairs.margin < asked and pairs.inner == 0))
}

// A wedge's stitches after `worked` rows, on the straight line from `first` stitches to `last`.
spec fn wedge_width(wedges: Wedges, first: Int, last: Int, worked: Int) -> Int {
  if wedges.change is :decrease {
    first - share(first - last, wedges.rows, worked)
  } else {
    first + share(last - first, wedges.rows, worked)
  }
}

// Each of a yoke's rows is as near to that line as whole wedges allow.
spec fn keeps_to_slope(wedges: Wedges, first: Int, rows: [Row], last: Int) -> Bool {
  wedges.rows <= rows.size and every at in 0..wedges.rows {
    stitches_left(rows[at]) == wedge_width(wedges, first, last, at + 1) * wedges.count
  }
}

// The stitches on the needle once the row is done.
pub fn Row.stitch_count(self) -> Int {
  claim result == stitches_left(self)

  match self {
    :straight(motif, times) => motif.length * times + motif.extra
    :adjusting(:decrease, places) => places.size
    :adjusting(:increase, places) => places.size + places.count(is_change => is_change)
    :shaping(change, wedges, plain) => wedges * (plain + if change is :decrease { 1 } else { 2 })
    :paired(Pairs { change, count, margin, inner }) => {
      2 * count * (margin + inner + if change is :decrease { 1 } else { 2 })
    }
    :extra(holes) => {
      holes.back
        + holes.front
        + 2 * if holes.meeting is :join { holes.share } else { holes.underarm }
    }
  }
}

// How many of the underarm's stitches come before a sleeve's round starts, and how many after.
pub fn Armholes.round_start(self) -> (Count, Count) {
  claim result.0 + result.1 == @underarm and 0 <= result.0 - result.1 <= 1

  (@underarm.ceil_div(2), @underarm / 2)
}

fn armholes(row: ExtraRow, before: Count) -> Armholes {
  require row.fits(before)
  claim is_divided(result, row) and leads(before, [:extra(result)], pattern.left_by(row, before))

  knitted = before - 2 * row.held()
  back = knitted / 2
  Armholes {
    meeting: row.meeting,
    back,
    front: knitted - back,
    share: row.share(),
    underarm: row.underarm,
  }
}

fn adjusting_row(before: Int, after: Positive) -> Row {
  require before <= 2 * after, after <= 2 * before
  claim stitches_used(result) == before and stitches_left(result) == after
  claim result is :adjusting(_, places) and is_even(places)

  change: Change = if after < before { :decrease } else { :increase }
  :adjusting(change, spread.evenly((after - before).abs(), min(before, after)))
}

// Makes one change in each wedge, which has `plain` other stitches.
fn shaping_row(wedges: Wedges, plain: Count) -> Row {
  claim is_shaping(result) and is_in_wedges(result, wedges)

  // Paired or not, and whatever the margin, the row has the same stitches.
  claim (stitches_used(result), stitches_left(result)) == match wedges.change {
    :decrease => ((plain + 2) * wedges.count, (plain + 1) * wedges.count)
    :increase => ((plain + 1) * wedges.count, (plain + 2) * wedges.count)
  }

  Wedges { change, count, .. } = wedges
  asked = wedges.margin else return :shaping(change, count, plain)

  // Near the tip of a crown, the whole margin would take more stitches than the row has.
  margin = min(asked, plain)
  :paired(Pairs { change, count: count / 2, margin, inner: plain - margin })
}

// Works all of a yoke's rows, from `first` stitches in each wedge to `last`.
fn wedge_rows(wedges: Wedges, first: Positive, last: Positive) -> List<Row> {
  require 0 <= (if wedges.change is :decrease { first - last } else { last - first }) <= wedges.rows
  claim result.size == wedges.rows and leads(first * wedges.count, result, last * wedges.count)
  claim is_even(result.map(row => is_shaping(row)))
  claim every row in result { is_in_wedges(row, wedges) }
  claim keeps_to_slope(wedges, first, result, last)

  step = if wedges.change is :decrease { -1 } else { 1 }
  schedule = spread.evenly((last - first).abs(), wedges.rows)
  var rows = List<Row>(), width: Int = first
  for at, is_due in schedule {
    invariant width == first + step * marks_in(schedule[..at])
    invariant rows.map(row => is_shaping(row)) == schedule[..at]
    invariant leads(first * wedges.count, rows, width * wedges.count)
    invariant every done in 0..at {
      stitches_left(rows[done]) == wedge_width(wedges, first, last, done + 1) * wedges.count
    }

    if is_due {
      rows.push(shaping_row(wedges, min(width, width + step) - 1))
      width += step
    } else {
      rows.push(:straight(Motif {}, width * wedges.count))
    }
  }

  rows
}

// Works a stage's link, and then its straight rows.
fn stage_rows(stage: Stage, link: ChainLink, before: Positive, after: Positive) -> List<Row> {
  proved require pattern.holds_whole_motifs(stage.motif, after)
  proved require if link is :new_piece { before == after } else { can_follow(link, before, after) }

  proved require if link is :own(:wedges(wedges)) {
    before % wedges.count == 0 and after % wedges.count == 0
  }

  claim leads(before, result, after) and starts_with_link(stage, link, before, result, after)
  claim ends_with_motifs(stage, result) and is_shaped_evenly(link, result)
  claim if link is :own(:wedges(wedges)) {
    keeps_to_slope(wedges, before / wedges.count, result, after / wedges.count)
  }

  var rows: List<Row> = match link {
    :own(:adjust(_)) if before == after => []
    :own(:adjust(_)) => [adjusting_row(before, after)]
    :own(:wedges(wedges)) => wedge_rows(wedges, before / wedges.count, after / wedges.count)
    :extra_row(row, _) if row.leaves(before) == after => [:extra(armholes(row, before))]
    :extra_row(row, _) => [:extra(armholes(row, before)), adjusting_row(row.leaves(before), after)]
    :new_piece => []
  }

  rows.grow_by(stage.rows, :straight(stage.motif, (after - stage.motif.extra) / stage.motif.length))
  rows
}

// The chain starts with a section, and its wedges are equal, as a garment's are.
spec fn has_whole_sections(chain: Chain) -> Bool {
  not chain.stages.is_empty()
    and chain.link(0) is :own(:adjust(_))
    and every at in 1..chain.stages.size {
      pattern.has_wedge_motif(chain.stages[at - 1], chain.stages[at])
    }
}

// Returns the rows of each stage of a chain.
fn plan(chain: Chain, counts: [Count]) -> List<List<Row>> {
  proved require solves(chain, counts) and has_whole_sections(chain)
  claim never panics
  claim result.size == counts.size
  claim every at in 0..counts.size {
    leads(count_before(chain, counts, at), result[at], counts[at])
  }

  claim every at, stage in chain.stages {
    starts_with_link(stage, chain.link(at), count_before(chain, counts, at), result[at], counts[at])
      and ends_with_motifs(stage, result[at])
      and is_shaped_evenly(chain.link(at), result[at])
  }

  claim every at in 1..counts.size {
    if chain.link(at) is :own(:wedges(wedges)) {
      keeps_to_slope(wedges, counts[at - 1] / wedges.count, result[at], counts[at] / wedges.count)
    }
  }

  // Outside a yoke's wedges, no row adds or removes more stitches than the designer allowed.
  claim every at in 0..counts.size {
    if chain.link(at) is :own(:adjust(most)) {
      every row in result[at] { -most <= stitches_left(row) - stitches_used(row) <= most }
    }
  }

  // Nor does any that follows the extra row.
  claim every at in 0..counts.size {
    if chain.link(at) is :extra_row(_, most) {
      every row in result[at][1..] { -most <= stitches_left(row) - stitches_used(row) <= most }
    }
  }

  var planned = List<List<Row>>()
  for at, stage in chain.stages {
    link = chain.link(at)
    before = if at == 0 or link is :new_piece { counts[at] } else { counts[at - 1] }
    planned.push(stage_rows(stage, link, before, counts[at]))
  }

  planned
}

// The garment as the chain that these counts solve.
fn chain_for(garment: Garment, counts: [Count]) -> Chain {
  proved require pattern.is_way(garment, counts)
  claim result.stages == garment.stages and solves(result, counts) and has_whole_sections(result)

  // The rows are planned by the links and the limits that the designer wrote.
  claim every at, stage in garment.stages {
    if at == garment.sleeves?.row_at {
      result.link(at) is :extra_row(_, most) and stage.link == :adjust(most)
    } else if at == garment.sleeves?.sleeve_start {
      result.link(at) is :new_piece
    } else {
      result.link(at) == :own(stage.link)
    }
  }

  sleeves = garment.sleeves else return Chain.of(garment.stages)
  Chain.with_sleeve(garment, counts[sleeves.top(garment.stages)])
}

// Returns the rows of each stage of the body, and of any sleeves.
pub fn plan_garment(garment: Garment, counts: [Count]) -> List<List<Row>> {
  proved require pattern.is_way(garment, counts)
  claim never panics
  claim result == plan(chain_for(garment, counts), counts)

  // No stitch of the body or of a sleeve is lost or invented, and both have the same underarm.
  claim if garment.sleeves is some(sleeves) {
    leads(counts[sleeves.row_at - 1], result[sleeves.row_at], counts[sleeves.row_at])
      and result[sleeves.row_at].first() is some(:extra(holes))
      and is_divided(holes, pattern.extra_row_of(sleeves, counts))
  }

  // The first sleeve section is never adjusted, and every other stage goes on from the one before.
  claim if garment.sleeves?.sleeve_start is some(start) {
    leads(counts[start], result[start], counts[start])
      and every row in result[start] { row is :straight(_, _) }
  }

  claim every at in 1..counts.size {
    at == garment.sleeves?.sleeve_start or leads(counts[at - 1], result[at], counts[at])
  }

  chain = chain_for(garment, counts)
  prove every at in 1..counts.size {
    at == garment.sleeves?.sleeve_start or count_before(chain, counts, at) == counts[at - 1]
  }

  prove if garment.sleeves is some(sleeves) { chain.link(sleeves.sleeve_start) is :new_piece }
  plan(chain, counts)
}

pub spec fn has_extra_row(planned: [List<Row>], sleeves: Sleeves) -> Bool {
  planned.get(sleeves.row_at) is some(rows) and rows.first() is some(:extra(_))
}

// How the extra row that was planned divides the stitches.
pub fn armholes_in(planned: [List<Row>], sleeves: Sleeves) -> Armholes {
  proved require has_extra_row(planned, sleeves)
  claim never panics
  claim planned[sleeves.row_at].first() == :extra(result)

  :extra(holes) = planned[sleeves.row_at][0] else panic("the extra row is its stage's first")
  holes
}

proof fn wider_wedge_stays_wider(
  wedges: Wedges,
  small: (Int, Int),
  large: (Int, Int),
  worked: Int,
) {
  require small.0 <= large.0, small.1 <= large.1, 0 <= worked <= wedges.rows
  require if wedges.change is :decrease {
    small.1 <= small.0 and large.1 <= large.0
  } else {
    small.0 <= small.1 and large.0 <= large.1
  }

  claim wedge_width(wedges, small.0, small.1, worked) * wedges.count
    <= wedge_width(wedges, large.0, large.1, worked) * wedges.count
}

// If two sizes' yokes have the same rows, the one that's no narrower at either end is no narrower
// after any row.
pub proof fn yokes_never_cross(
  small: Chain,
  small_counts: [Count],
  large: Chain,
  large_counts: [Count],
  at: Int,
  wedges: Wedges,
  row: Int,
) {
  require has_whole_sections(small), has_whole_sections(large)
  require solves(small, small_counts), solves(large, large_counts)
  require is_no_wider(small_counts, large_counts), 1 <= at < small_counts.size
  require small.link(at) == :own(:wedges(wedges)), large.link(at) == :own(:wedges(wedges))
  require 0 <= row < wedges.rows
  claim stitches_left(plan(small, small_counts)[at][row])
    <= stitches_left(plan(large, large_counts)[at][row])

  wider_wedge_stays_wider(
    wedges,
    (small_counts[at - 1] / wedges.count, small_counts[at] / wedges.count),
    (large_counts[at - 1] / wedges.count, large_counts[at] / wedges.count),
    row + 1,
  )
}
