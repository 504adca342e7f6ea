// Says why a size is impossible, so that the designer knows what to loosen.
//
// What's said is found, and proved, in obstacle.stet and gap.stet. The claims here are only about
// which kind of reason is given, and the wording is only tested.
import ./gap
import ./obstacle { Misses, Shortfall, Steps, are_sound, has_solution_above, is_conflict }
import ./pattern { Count, Garment, Link, Parts, Sleeves, Stage, is_solution, suits }
import ./ways { has_way }
import ./wording

// The last size that was solved before an impossible one, and the fewest stitches it can have.
pub data Smaller { size: Str, fewest: [Count] }

// Widths are rounded away from the measurement, so that a miss never looks within tolerance.
fn describe_misses(misses: Misses, stage: Stage) -> Text {
  wider = wording.stitches_and_width(stage, misses.wider, :up)
  below = misses.narrower else return "The nearest is {wider}."
  narrower = wording.stitches_and_width(stage, below, :down)
  "The nearest are {narrower} and {wider}."
}

fn describe_steps(steps: Steps) -> Text {
  Steps { first, last, step } = steps
  if last == first { return wording.stitches(first) }
  if last == first + step { return "{first} or {last} sts" }

  range = "{first} to {last} sts"
  if step == 1 { range } else { "{range}, in steps of {step}" }
}

fn describe_shortfall(shortfall: Shortfall, stage: Stage, smaller: Str) -> Text {
  most = wording.stitches_and_width(stage, shortfall.most)
  least = wording.stitches_and_width(stage, shortfall.least)
  "{stage.name} can have at most {most}, but size {smaller} needs at least {least}."
}

fn link_limit(link: Link) -> Text {
  match link {
    :adjust(0) => "no adjustment is allowed"
    :adjust(most) => "one row may adjust by {wording.stitches(most)}, and at most halve or double"
    :wedges(wedges) => {
      verb = if wedges.change is :decrease { "shrink" } else { "grow" }
      most = wording.stitches(wedges.count * wedges.rows)
      "the wedges can {verb} by up to {most} in {wedges.rows.with_noun("row", "rows")}"
    }
  }
}

fn describe_conflict(stages: [Stage]) -> List<Text> {
  proved require is_conflict(stages)
  claim never panics

  if stages is [stage] {
    // Any count that suited the stage would be a solution by itself.
    prove every count: Count {
      if suits(stage, count) { is_solution(stages, [count]) }
    }

    target = "{wording.inches(stage.tolerance)} of {wording.inches(stage.width)}"
    return [
      "{stage.name} has no count that comes out even within {target}.",
      describe_misses(obstacle.nearest_misses(stage), stage),
    ]
  }

  var lines: List<Text> = ["These counts can't be joined:"]
  for at, stage in stages {
    if at > 0 { lines.push("    then {link_limit(stage.link)}") }
    lines.push("  {stage.name} needs {describe_steps(obstacle.allowed_counts(stage))}")
  }

  lines
}

// Says why parts that can each be knitted can't be put together.
fn describe_gap(parts: Parts, sleeves: Sleeves) -> Text {
  proved require are_sound(parts)

  meeting = sleeves.meeting.name
  nearest = gap.smallest(parts, sleeves) else return "There are too few stitches for the {meeting}."
  (leaves, needs) = (wording.stitches(nearest.leaves), wording.stitches(nearest.needs))
  "At the nearest, the {meeting} leaves {leaves}, but {parts.after[0].name} needs {needs}."
}

// Returns the lines to print for an impossible size.
pub fn explain(garment: Garment, smaller: Smaller?) -> List<Text> {
  proved require match smaller {
    some(kept) => kept.fewest.size == garment.stages.size
      and (garment.sleeves is not none or not has_solution_above(garment.stages, kept.fewest))
    none => not has_way(garment)
  }

  // A size that's held back always gets a reason, and no size is said to have a gap that it hasn't.
  claim if has_way(garment) { result.size > 1 and describe_gap never called }
  claim never panics

  if obstacle.conflict_in(garment) is some(stages) { return describe_conflict(stages) }
  if garment.sleeves is some(sleeves) and ways.most_counts(garment) is none {
    return [describe_gap(sleeves.parts(garment.stages), sleeves)]
  }

  kept = smaller else panic("a size that can be solved alone was held back by a smaller one")
  shortfalls = obstacle.shortfalls(garment, kept.fewest)
  var reasons = shortfalls.map(each => describe_shortfall(each, garment.stages[each.at], kept.size))
  if reasons.is_empty() and garment.sleeves is some(sleeves) {
    meeting = sleeves.meeting.name
    reasons.push("No one place is to blame: the {meeting} can't make them all wide enough at once.")
  }

  ["It could only be knitted narrower than size {kept.size}."] + reasons
}
