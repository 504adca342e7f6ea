// The proved search for why a size is impossible, and for the numbers that show it.
// explanation.stet puts what it finds into words.
import ./chains { Chain }
import ./narrowest { is_no_wider }
import ./pattern {
  Count, Garment, Motif, Parts, Positive, Stage, holds_whole_motifs, is_solution, suits,
}
import ./ways { has_way, is_most }

// The stages from `start` up to `end` can't be knitted one after another.
data Conflict { start: Size, end: Size }

// The counts on either side of a stage's width that hold whole motifs. There's no narrower one if
// a single motif is already too wide.
pub data Misses { narrower: Int?, wider: Int }

// The counts from `first` to `last`, both included, that are `step` apart.
pub data Steps { first: Int, last: Int, step: Positive }

// A size can have at most `most` stitches in stage `at`, where a smaller one needs `least`.
pub data Shortfall { at: Size, most: Count, least: Count }

pub spec fn has_solution(stages: [Stage]) -> Bool {
  any counts: List<Count> { is_solution(stages, counts) }
}

pub spec fn has_solution_above(stages: [Stage], floor: [Count]) -> Bool {
  any counts: List<Count> { is_solution(stages, counts) and is_no_wider(floor, counts) }
}

pub spec fn has_count(stage: Stage) -> Bool {
  any count: Count { suits(stage, count) }
}

// How far `count` stitches are over the stage's width, in millionths of a stitch.
spec fn excess(stage: Stage, count: Int) -> Int {
  count * pattern.millionths - stage.width.units * stage.gauge.units
}

proof fn part_has_solution(stages: [Stage], start: Int, end: Int) {
  require 0 <= start <= end <= stages.size, has_solution(stages)
  claim has_solution(stages[start..end])

  prove every counts: List<Count> {
    if is_solution(stages, counts) { is_solution(stages[start..end], counts[start..end]) }
  }
}

// Each part can be knitted alone.
pub spec fn are_sound(parts: Parts) -> Bool {
  has_solution(parts.before) and has_solution(parts.after) and has_solution(parts.sleeve)
}

proof fn parts_have_solutions(garment: Garment) {
  claim if garment.sleeves is some(sleeves) and has_way(garment) {
    are_sound(sleeves.parts(garment.stages))
  }

  sleeves = garment.sleeves else return
  parts = sleeves.parts(garment.stages)
  prove every counts: List<Count> {
    if pattern.is_way(garment, counts) {
      is_solution(parts.before, counts[..sleeves.row_at])
        and is_solution(parts.after, counts[sleeves.row_at..sleeves.sleeve_start])
        and is_solution(parts.sleeve, counts[sleeves.sleeve_start..])
    }
  }
}

fn is_solvable(stages: [Stage]) -> Bool {
  claim result == has_solution(stages)

  narrowest.solve(Chain.of(stages), List.filled(stages.size, 0)) is not none
}

// Finds the first conflict, without the stages before it that play no part.
fn first_conflict(stages: [Stage]) -> Conflict? {
  claim (result is none) == has_solution(stages)
  claim if result is some(Conflict { start, end }) {
    start < end <= stages.size and not has_solution(stages[start..end])
  }

  // There's no earlier conflict, and this one would be gone without its first stage or its last.
  claim if result is some(Conflict { start, end }) {
    has_solution(stages[..end - 1])
      and has_solution(stages[start + 1..end])
      and has_solution(stages[start..end - 1])
  }

  if is_solvable(stages) { return none }

  // No stages at all can always be knitted, which is where each search starts.
  prove is_solution(stages[..0], [])

  // Each end of the conflict is found by halving, since every try solves the stages afresh.
  var too_early = 0, end = stages.size
  while end - too_early > 1 {
    invariant has_solution(stages[..too_early]) and not has_solution(stages[..end])

    middle = (too_early + end) / 2
    if is_solvable(stages[..middle]) { too_early = middle } else { end = middle }
  }

  prove stages[end..end] == stages[..0]
  var start = 0, too_late = end
  while too_late - start > 1 {
    invariant 0 <= start < too_late <= end

    // The conflict's first stage is at `start` or later, and before `too_late`.
    invariant has_solution(stages[too_late..end]) and not has_solution(stages[start..end])

    middle = (start + too_late) / 2
    if is_solvable(stages[middle..end]) { too_late = middle } else { start = middle }
  }

  proof part_has_solution(stages[..end - 1], start, end - 1)
  Conflict { start, end }
}

// The stages can't be knitted one after another, but could be without the first or the last.
pub spec fn is_conflict(stages: [Stage]) -> Bool {
  not stages.is_empty()
    and not has_solution(stages)
    and has_solution(stages[1..])
    and has_solution(stages[..stages.size - 1])
}

fn conflicting_stages(stages: [Stage]) -> [Stage]? {
  claim (result is none) == has_solution(stages)
  claim if result is some(found) { is_conflict(found) }
  claim never panics

  Conflict { start, end } = try first_conflict(stages)
  stages[start..end]
}

// Returns the stages of the garment's first conflict. With sleeves, each part is taken alone.
pub fn conflict_in(garment: Garment) -> [Stage]? {
  claim if result is some(found) { is_conflict(found) and not has_way(garment) }
  claim (result is none) == match garment.sleeves {
    some(sleeves) => are_sound(sleeves.parts(garment.stages))
    none => has_way(garment)
  }

  sleeves = garment.sleeves else return conflicting_stages(garment.stages)
  proof parts_have_solutions(garment)
  Parts { before, after, sleeve, .. } = sleeves.parts(garment.stages)
  conflicting_stages(before) else conflicting_stages(after) else conflicting_stages(sleeve)
}

// The stages in which a size can't be as wide as `floor`, however it's knitted.
pub fn shortfalls(garment: Garment, floor: [Count]) -> List<Shortfall> {
  proved require floor.size == garment.stages.size and has_way(garment)
  claim every found in result {
    is_most(garment, found.at, found.most) and found.most < found.least == floor[found.at]
  }

  // They come in order, and none is left out.
  claim every later in 1..result.size { result[later - 1].at < result[later].at }
  claim every at in 0..floor.size {
    every most in 0..floor[at] {
      if is_most(garment, at, most) {
        any found in result { found.at == at }
      }
    }
  }

  // Without sleeves, a size that's held back always has a stage to blame.
  claim if garment.sleeves is none {
    result.is_empty() == has_solution_above(garment.stages, floor)
  }

  counts = ways.most_counts(garment) else panic("a size that can be knitted has its most stitches")
  var short = List<Shortfall>()
  for at, most in counts {
    invariant short.is_empty() == is_no_wider(floor[..at], counts[..at])

    if most < floor[at] { short.push(Shortfall { at, most, least: floor[at] }) }
  }

  short
}

// The fewest stitches that hold whole motifs and aren't too narrow. They may be too wide.
fn first_wide_enough(stage: Stage) -> Int {
  claim holds_whole_motifs(stage.motif, result) and result >= stage.fewest()
  claim every count: Int {
    if holds_whole_motifs(stage.motif, count) and count >= stage.fewest() { count >= result }
  }

  Motif { length, extra } = stage.motif
  max((stage.fewest() - extra).ceil_div(length), 1) * length + extra
}

pub fn nearest_misses(stage: Stage) -> Misses {
  proved require not has_count(stage)
  claim holds_whole_motifs(stage.motif, result.wider) and excess(stage, result.wider) > 0
  claim if result.narrower is some(count) {
    holds_whole_motifs(stage.motif, count) and excess(stage, count) < 0
  }

  // No count that holds whole motifs is any nearer.
  claim every count: Int {
    if holds_whole_motifs(stage.motif, count) and count < result.wider {
      result.narrower is some(narrower) and count <= narrower
    }
  }

  wider = first_wide_enough(stage)
  below = wider - stage.motif.length
  Misses { narrower: if below == stage.motif.extra { none } else { below }, wider }
}

pub fn allowed_counts(stage: Stage) -> Steps {
  proved require has_count(stage)
  claim suits(stage, result.first) and suits(stage, result.last)
  claim every count: Int {
    suits(stage, count)
      == (result.first <= count <= result.last and (count - result.first) % result.step == 0)
  }

  step = stage.motif.length
  first = first_wide_enough(stage)
  Steps { first, last: first + (stage.most() - first) / step * step, step }
}
