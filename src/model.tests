// A slow model that solves patterns by trying every count. It's written from the spec's words, and
// calls none of the program's code.
import ./pattern { Count, Garment, Link, Motif, Pattern, Sleeves, Stage, Wedges }

// Ways are only listed up to this count. It's enough for the generators' sketches, which come to
// 12 + 6 inches at 1.75 stitches per inch, and for their sweaters.
const most_stitches = 32

// The wedges of the section that starts with stage `at`, if it has any.
pub fn wedges_after(stages: [Stage], at: Size) -> Wedges? {
  if stages.get(at + 1)?.link is some(:wedges(wedges)) { wedges } else { none }
}

pub fn is_whole(motif: Motif, count: Int) -> Bool {
  for motifs in 1..=count {
    if motifs * motif.length + motif.extra == count { return true }
  }

  false
}

pub fn is_acceptable(stage: Stage, count: Int) -> Bool {
  narrowest = (stage.width.units - stage.tolerance.units) * stage.gauge.units
  widest = (stage.width.units + stage.tolerance.units) * stage.gauge.units
  narrowest <= count * 1_000_000 <= widest and is_whole(stage.motif, count)
}

// In rising order.
pub fn acceptable_counts(stage: Stage) -> List<Int> {
  widest = (stage.width.units + stage.tolerance.units) * stage.gauge.units / 1_000_000
  List.filled_by(widest + 1, count => count).filter(count => is_acceptable(stage, count))
}

fn is_reachable(link: Link, before: Int, after: Int) -> Bool {
  match link {
    :adjust(most) => (after - before).abs() <= min(most, min(before, after))
    :wedges(wedges) => {
      step = if wedges.change is :decrease { -wedges.count } else { wedges.count }
      for rows in 0..=wedges.rows {
        if before + rows * step == after { return true }
      }

      false
    }
  }
}

// Follows every count that can be reached, from stage to stage. Unlike `every_solution`, it's quick
// enough for a real sweater.
pub fn can_be_knitted(stages: [Stage]) -> Bool {
  var reached = List<Int>()
  for at, stage in stages {
    reached = acceptable_counts(stage)
      .filter(count => at == 0 or reached.any(before => is_reachable(stage.link, before, count)))
    if reached.is_empty() { return false }
  }

  true
}

// For each stage, in rising order, the counts that it has in some way of knitting all the stages
// with none below `floor`. Those are the counts that can be reached from both ends.
pub fn usable_counts(stages: [Stage], floor: [Int]) -> List<List<Int>> {
  var usable = List<List<Int>>()
  for at, stage in stages {
    usable.push(acceptable_counts(stage).filter(count => {
      count >= floor[at]
        and (at == 0 or usable[at - 1].any(before => is_reachable(stage.link, before, count)))
    }))
  }

  for at in reverse 1..stages.size {
    usable[at - 1] = usable[at - 1].filter(
      count => usable[at].any(after => is_reachable(stages[at].link, count, after))
    )
  }

  usable
}

pub fn every_solution(stages: [Stage]) -> List<List<Count>> {
  var solutions: List<List<Count>> = [[]]
  for stage in stages {
    var longer = List<List<Count>>()
    for count in 1..=most_stitches {
      if not is_acceptable(stage, count) { continue }
      for counts in solutions {
        if counts.last() is some(before) and not is_reachable(stage.link, before, count) {
          continue
        }

        var extended = copy counts
        extended.push(count)
        longer.push(extended)
      }
    }

    solutions = longer
  }

  solutions
}

// The stages before the extra row, those after it, and the sleeve's.
pub fn parts(stages: [Stage], sleeves: Sleeves) -> List<List<Stage>> {
  [
    stages[..sleeves.row_at],
    stages[sleeves.row_at..sleeves.sleeve_start],
    stages[sleeves.sleeve_start..],
  ]
}

// What the extra row leaves after these counts, or none if there are too few stitches for it.
pub fn after_extra_row(sleeves: Sleeves, before: [Count], sleeve: [Count]) -> Int? {
  is_join = sleeves.meeting is :join
  share: Int = sleeve[if is_join { sleeve.size - 1 } else { 0 }] - sleeves.underarm
  (held, added) = if is_join {
    (Int(sleeves.underarm), share)
  } else {
    (share, Int(sleeves.underarm))
  }

  back_and_front = before[before.size - 1] - held - held
  if share < 1 or back_and_front < 2 { none } else { back_and_front + added + added }
}

// Every way to knit a size, with the narrower at the first line that differs coming first.
pub fn every_way(garment: Garment) -> List<List<Count>> {
  sleeves = garment.sleeves else return every_solution(garment.stages)
  alone = parts(garment.stages, sleeves).map(stages => every_solution(stages))
  var ways = List<List<Count>>()
  for before in alone[0] {
    for after in alone[1] {
      for sleeve in alone[2] {
        left = after_extra_row(sleeves, before, sleeve) else continue
        if is_reachable(garment.stages[sleeves.row_at].link, left, after[0]) {
          ways.push(before + after + sleeve)
        }
      }
    }
  }

  ways
}

// What the extra row leaves and what its section needs, where those are nearest.
pub fn smallest_gap(stages: [Stage], sleeves: Sleeves) -> (Int, Int)? {
  alone = parts(stages, sleeves).map(own => every_solution(own))
  starts = Set.of(alone[1].map(after => after[0]))
  var pairs = List<(Int, Int)>()
  for before in alone[0] {
    for sleeve in alone[2] {
      left = after_extra_row(sleeves, before, sleeve) else continue
      for start in starts { pairs.push((left, start)) }
    }
  }

  pairs.min_by(((left, needed)) => ((left - needed).abs(), left, needed))
}

// Those of `ways` that are nowhere narrower than one of `smaller`.
pub fn with_room_for(smaller: [List<Count>], ways: [List<Count>]) -> List<List<Count>> {
  ways.filter(counts => smaller.any(other => is_nowhere_wider(other, counts)))
}

// For each size, every way to knit it along with the possible sizes before it. An impossible size
// has none.
pub fn ways_by_size(design: Pattern) -> List<List<List<Count>>> {
  var possible = List<List<List<Count>>>()
  var last_kept: List<List<Count>> = [List.filled(design.garments[0].stages.size, 0)]
  for garment in design.garments {
    found = with_room_for(last_kept, every_way(garment))
    if not found.is_empty() { last_kept = found }
    possible.push(found)
  }

  possible
}

pub fn is_nowhere_wider(counts: [Count], other: [Count]) -> Bool {
  for at, count in counts {
    if count > other[at] { return false }
  }

  true
}

// The first of the solutions whose squared errors add up to the least.
pub fn closest_of(stages: [Stage], solutions: [List<Count>]) -> List<Count>? {
  var best: List<Count>? = none, least = 0
  for counts in solutions {
    var total = 0
    for at, stage in stages {
      total += (counts[at] * 1_000_000 - stage.width.units * stage.gauge.units).pow(2)
    }

    if best is none or total < least {
      best = counts
      least = total
    }
  }

  best
}

// Writes a number of thousandths as a person would, such as "5.25".
pub fn decimal(thousandths: Int) -> Text {
  var text = "{thousandths / 1000}.{(thousandths % 1000).zero_pad(3)}"
  while text.ends_with("0") { _ = text.pop() }
  text.trim_suffix(".")
}

// The inches that `count` stitches measure, to the nearest hundredth. A half is rounded up.
pub fn finished_width(stage: Stage, count: Int) -> Text {
  half_hundredths = count * 200_000 / stage.gauge.units
  "{decimal((half_hundredths + 1) / 2 * 10)} in"
}
