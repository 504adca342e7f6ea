// Explains why a size is impossible, so that the designer knows what to loosen.
import ./chains { Chain }
import ./gap
import ./narrowest { is_no_wider }
import ./pattern {
  Count, Garment, Link, Motif, Parts, Positive, Sleeves, Stage, holds_whole_motifs, is_solution,
  suits,
}
import ./ways { has_way, is_most }
import ./wording

// Either the stages from `start` up to `end` conflict, or what's in their way is the extra row or a
// smaller size.
type Obstacle = conflict(start: Size, end: Size) | elsewhere

// The counts on either side of a stage's width that hold whole motifs. There's no narrower one if
// a single motif is already too wide.
data Misses { narrower: Int?, wider: Int }

// The counts from `first` to `last`, both included, that are `step` apart.
data Steps { first: Int, last: Int, step: Positive }

// The last size that was solved before an impossible one, and the fewest stitches it can have.
pub data Smaller { size: Str, fewest: [Count] }

// A size can have at most `most` stitches in stage `at`, where a smaller one needs `least`.
data Shortfall { at: Size, most: Count, least: Count }

pub spec fn has_solution(stages: [Stage]) -> Bool {
  any counts: List<Count> { is_solution(stages, counts) }
}

pub spec fn has_solution_above(stages: [Stage], floor: [Count]) -> Bool {
  any counts: List<Count> { is_solution(stages, counts) and is_no_wider(floor, counts) }
}

spec fn has_count(stage: Stage) -> Bool {
  any count: Count { suits(stage, count) }
}

// How far `count` stitches are over the stage's width, in millionths of a stitch.
spec fn excess(stage: Stage, count: Int) -> Int {
  count * pattern.millionths - stage.width.units * stage.gauge.units
}

proof fn part_has_solution(stages: [Stage], start: Int, end: Int) {
  require 0 <= start <= end <= stages.size, has_solution(stages)
  claim has_solution(stages[start..end])

  prove every counts: List<Count> {
    if is_solution(stages, counts) { is_solution(stages[start..end], counts[start..end]) }
  }
}

// Each part can be knitted alone.
spec fn are_sound(parts: Parts) -> Bool {
  has_solution(parts.before) and has_solution(parts.after) and has_solution(parts.sleeve)
}

proof fn parts_have_solutions(garment: Garment) {
  claim if garment.sleeves is some(sleeves) and has_way(garment) {
    are_sound(sleeves.parts(garment.stages))
  }

  sleeves = garment.sleeves else return
  parts = sleeves.parts(garment.stages)
  prove every counts: List<Count> {
    if pattern.is_way(garment, counts) {
      is_solution(parts.before, counts[..sleeves.row_at])
        and is_solution(parts.after, counts[sleeves.row_at..sleeves.sleeve_start])
        and is_solution(parts.sleeve, counts[sleeves.sleeve_start..])
    }
  }
}

fn is_solvable(stages: [Stage]) -> Bool {
  claim result == has_solution(stages)

  narrowest.solve(Chain.of(stages), List.filled(stages.size, 0)) is not none
}

// Finds the first conflict, without the stages before it that play no part.
fn find(stages: [Stage]) -> Obstacle {
  claim match result {
    :conflict(start, end) => start < end <= stages.size and not has_solution(stages[start..end])
    :elsewhere => has_solution(stages)
  }

  claim (result is :elsewhere) == has_solution(stages)

  // There's no earlier conflict, and this one would be gone without its first stage or its last.
  claim if result is :conflict(start, end) {
    has_solution(stages[..end - 1])
      and has_solution(stages[start + 1..end])
      and has_solution(stages[start..end - 1])
  }

  if is_solvable(stages) { return :elsewhere }

  // Each end of the conflict is found by halving, since every try solves the stages afresh.
  var too_early = 0, end = stages.size
  while end - too_early > 1 {
    invariant has_solution(stages[..too_early]) and not has_solution(stages[..end])

    middle = (too_early + end) / 2
    if is_solvable(stages[..middle]) { too_early = middle } else { end = middle }
  }

  var start = 0, too_late = end
  while too_late - start > 1 {
    invariant 0 <= start < too_late <= end

    // The conflict's first stage is at `start` or later, and before `too_late`.
    invariant has_solution(stages[too_late..end]) and not has_solution(stages[start..end])

    middle = (start + too_late) / 2
    if is_solvable(stages[middle..end]) { too_late = middle } else { start = middle }
  }

  proof part_has_solution(stages[..end - 1], start, end - 1)
  :conflict(start, end)
}

// The stages in which a size can't be as wide as `floor`, however it's knitted.
fn shortfalls(garment: Garment, floor: [Count]) -> List<Shortfall> {
  proved require floor.size == garment.stages.size and has_way(garment)
  claim every found in result {
    is_most(garment, found.at, found.most) and found.most < found.least == floor[found.at]
  }

  // They come in order, and none is left out.
  claim every later in 1..result.size { result[later - 1].at < result[later].at }
  claim every at in 0..floor.size {
    every most in 0..floor[at] {
      if is_most(garment, at, most) {
        any found in result { found.at == at }
      }
    }
  }

  // Without sleeves, a size that's held back always has a stage to blame.
  claim if garment.sleeves is none {
    result.is_empty() == has_solution_above(garment.stages, floor)
  }

  counts = ways.most_counts(garment) else panic("a size that can be knitted has its most stitches")
  var short = List<Shortfall>()
  for at, most in counts {
    invariant short.is_empty() == is_no_wider(floor[..at], counts[..at])

    if most < floor[at] { short.push(Shortfall { at, most, least: floor[at] }) }
  }

  short
}

// The fewest stitches that hold whole motifs and aren't too narrow. They may be too wide.
fn first_wide_enough(stage: Stage) -> Int {
  claim holds_whole_motifs(stage.motif, result) and result >= stage.fewest()
  claim every count: Int {
    if holds_whole_motifs(stage.motif, count) and count >= stage.fewest() { count >= result }
  }

  Motif { length, extra } = stage.motif
  max((stage.fewest() - extra).ceil_div(length), 1) * length + extra
}

fn nearest_misses(stage: Stage) -> Misses {
  proved require not has_count(stage)
  claim holds_whole_motifs(stage.motif, result.wider) and excess(stage, result.wider) > 0
  claim if result.narrower is some(count) {
    holds_whole_motifs(stage.motif, count) and excess(stage, count) < 0
  }

  // No count that holds whole motifs is any nearer.
  claim every count: Int {
    if holds_whole_motifs(stage.motif, count) and count < result.wider {
      result.narrower is some(narrower) and count <= narrower
    }
  }

  wider = first_wide_enough(stage)
  below = wider - stage.motif.length
  Misses { narrower: if below == stage.motif.extra { none } else { below }, wider }
}

fn allowed_counts(stage: Stage) -> Steps {
  proved require has_count(stage)
  claim suits(stage, result.first) and suits(stage, result.last)
  claim every count: Int {
    suits(stage, count)
      == (result.first <= count <= result.last and (count - result.first) % result.step == 0)
  }

  step = stage.motif.length
  first = first_wide_enough(stage)
  Steps { first, last: first + (stage.most() - first) / step * step, step }
}

// Widths are rounded away from the measurement, so that a miss never looks within tolerance.
fn Misses.describe(self, stage: Stage) -> Text {
  wider = "{wording.stitches(@wider)} ({wording.finished_width(stage, @wider, :up)})"
  below = @narrower else return "The nearest is {wider}."
  narrower = "{wording.stitches(below)} ({wording.finished_width(stage, below, :down)})"
  "The nearest are {narrower} and {wider}."
}

fn Steps.describe(self) -> Text {
  if @last == @first { return wording.stitches(@first) }
  if @last == @first + @step { return "{@first} or {@last} sts" }

  range = "{@first} to {@last} sts"
  if @step == 1 { range } else { "{range}, in steps of {@step}" }
}

fn Shortfall.describe(self, stage: Stage, smaller: Str) -> Text {
  most = "{wording.stitches(@most)} ({wording.finished_width(stage, @most)})"
  least = "{wording.stitches(@least)} ({wording.finished_width(stage, @least)})"
  "{stage.name} can have at most {most}, but size {smaller} needs at least {least}."
}

fn link_limit(link: Link) -> Text {
  match link {
    :adjust(0) => "no adjustment is allowed"
    :adjust(most) => "one row may adjust by {wording.stitches(most)}, and at most halve or double"
    :wedges(wedges) => {
      verb = if wedges.change is :decrease { "shrink" } else { "grow" }
      most = wording.stitches(wedges.count * wedges.rows)
      "the wedges can {verb} by up to {most} in {wedges.rows.with_noun("row", "rows")}"
    }
  }
}

// Says why the stages can't be knitted one after another. Returns none if they can.
fn describe_conflict(stages: [Stage]) -> List<Text>? {
  claim (result is none) == has_solution(stages)
  claim never panics

  :conflict(start, end) = find(stages) else return none
  if stages[start..end] is [stage] {
    // Any count that suited the stage would be a solution by itself.
    prove every count: Count {
      if suits(stage, count) { is_solution(stages[start..end], [count]) }
    }

    target = "{wording.inches(stage.tolerance)} of {wording.inches(stage.width)}"
    return [
      "{stage.name} has no count that comes out even within {target}.",
      nearest_misses(stage).describe(stage),
    ]
  }

  var lines: List<Text> = ["These counts can't be joined:"]
  for at, stage in stages[start..end] {
    if at > 0 { lines.push("    then {link_limit(stage.link)}") }
    lines.push("  {stage.name} needs {allowed_counts(stage).describe()}")
  }

  lines
}

// With sleeves, each of the three parts is taken alone.
fn describe_first_conflict(garment: Garment) -> List<Text>? {
  claim if result is not none { not has_way(garment) }
  claim (result is none) == match garment.sleeves {
    some(sleeves) => are_sound(sleeves.parts(garment.stages))
    none => has_way(garment)
  }

  sleeves = garment.sleeves else return describe_conflict(garment.stages)
  proof parts_have_solutions(garment)
  Parts { before, after, sleeve, .. } = sleeves.parts(garment.stages)
  describe_conflict(before) else describe_conflict(after) else describe_conflict(sleeve)
}

// Says why parts that can each be knitted can't be put together.
fn describe_gap(parts: Parts, sleeves: Sleeves) -> Text {
  proved require are_sound(parts)

  meeting = sleeves.meeting.name
  nearest = gap.smallest(parts, sleeves) else return "There are too few stitches for the {meeting}."
  (leaves, needs) = (wording.stitches(nearest.leaves), wording.stitches(nearest.needs))
  "At the nearest, the {meeting} leaves {leaves}, but {parts.after[0].name} needs {needs}."
}

// Returns the lines to print for an impossible size.
pub fn explain(garment: Garment, smaller: Smaller?) -> List<Text> {
  proved require match smaller {
    some(kept) => kept.fewest.size == garment.stages.size
      and (garment.sleeves is not none or not has_solution_above(garment.stages, kept.fewest))
    none => not has_way(garment)
  }

  // A size that's held back always gets a reason, and no size is said to have a gap that it hasn't.
  claim if has_way(garment) { result.size > 1 and describe_gap never called }
  claim never panics

  if describe_first_conflict(garment) is some(lines) { return lines }
  if garment.sleeves is some(sleeves) and ways.most_counts(garment) is none {
    return [describe_gap(sleeves.parts(garment.stages), sleeves)]
  }

  kept = smaller else panic("a size that can be solved alone was held back by a smaller one")
  var reasons =
    shortfalls(garment, kept.fewest).map(each => each.describe(garment.stages[each.at], kept.size))
  if reasons.is_empty() and garment.sleeves is some(sleeves) {
    meeting = sleeves.meeting.name
    reasons.push("No one place is to blame: the {meeting} can't make them all wide enough at once.")
  }

  ["It could only be knitted narrower than size {kept.size}."] + reasons
}
