// Explains why a size is impossible, so that the designer knows what to loosen.
import ./narrowest
import ./pattern { Count, Join, Motif, Stage, is_solution }
import ./wording

// Either the stages from `start` up to `end` conflict, or the size only conflicts with smaller
// ones.
type Obstacle = conflict(start: Size, end: Size) | smaller_sizes

fn is_solvable(stages: [Stage]) -> Bool {
  claim result == any counts: List<Count> { is_solution(stages, counts) }

  narrowest.solve(stages, List.filled(stages.size, 0)) is not none
}

// Finds the first conflict, without the stages before it that play no part.
fn find(stages: [Stage]) -> Obstacle {
  claim match result {
    :conflict(start, end) => start < end <= stages.size
      and every counts: List<Count> { not is_solution(stages[start..end], counts) }
    :smaller_sizes => any counts: List<Count> { is_solution(stages, counts) }
  }

  if is_solvable(stages) { return :smaller_sizes }

  var start = 0, end = stages.size
  while not is_solvable(stages[start..end - 1]) { end -= 1 }
  while not is_solvable(stages[start + 1..end]) { start += 1 }
  :conflict(start, end)
}

// The fewest stitches that hold whole motifs and aren't too narrow. They may be too wide.
fn first_wide_enough(stage: Stage) -> Int {
  Motif { length, extra } = stage.motif
  max((stage.fewest() - extra).ceil_div(length), 1) * length + extra
}

fn nearest_misses(stage: Stage) -> Text {
  above = first_wide_enough(stage)
  below = above - stage.motif.length
  wider = "{wording.stitches(above)} ({wording.finished_width(stage, above)})"
  if below == stage.motif.extra { return "The nearest is {wider}." }

  "The nearest are {wording.stitches(below)} ({wording.finished_width(stage, below)}) and {wider}."
}

fn allowed_counts(stage: Stage) -> Text {
  step = stage.motif.length
  first = first_wide_enough(stage)
  last = first + (stage.most() - first) / step * step
  if last == first { return wording.stitches(first) }
  if last == first + step { return "{first} or {last} sts" }

  if step == 1 { "{first} to {last} sts" } else { "{first} to {last} sts, in steps of {step}" }
}

fn join_limit(join: Join) -> Text {
  match join {
    :adjust(0) => "no adjustment is allowed"
    :adjust(most) => "one row may adjust by {wording.stitches(most)}, and at most halve or double"
    :wedges(wedges) => {
      verb = if wedges.change is :decrease { "shrink" } else { "grow" }
      most = wording.stitches(wedges.count * wedges.rows)
      "the wedges can {verb} by up to {most} in {wedges.rows.with_noun("row", "rows")}"
    }
  }
}

// Returns the lines to print for an impossible size. `smaller` is the last size that was solved.
pub fn explain(stages: [Stage], smaller: Str?) -> List<Text> {
  :conflict(start, end) = find(stages) else {
    size = smaller else panic("a size that can be solved alone was held back by a smaller one")
    return ["It could only be knitted narrower than size {size}."]
  }

  if stages[start..end] is [stage] {
    target = "{wording.inches(stage.tolerance)} of {wording.inches(stage.width)}"
    return ["{stage.name} has no count that comes out even within {target}.", nearest_misses(stage)]
  }

  var lines: List<Text> = ["These counts can't be joined:"]
  for at, stage in stages[start..end] {
    if at > 0 { lines.push("    then {join_limit(stage.join)}") }
    lines.push("  {stage.name} needs {allowed_counts(stage)}")
  }

  lines
}
