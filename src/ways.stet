// Searches the ways to knit one size, with its sleeves if it has any.
//
// A wider sleeve can make up for a narrower body, so no one way need be narrowest everywhere. But
// with the sleeves' top fixed, the garment is a single chain. So each count is tried there in turn.
import ./chains { Chain, solves }
import ./closest { cost_from }
import ./narrowest { is_no_wider }
import ./pattern { Count, Garment, Stage, is_way }
import ./widest

// The counts are nowhere below one of `floors`.
pub spec fn clears(floors: [List<Count>], counts: [Count]) -> Bool {
  any floor in floors { is_no_wider(floor, counts) }
}

pub spec fn is_way_between(
  garment: Garment,
  counts: [Count],
  floors: [List<Count>],
  ceiling: [Count],
) -> Bool {
  is_way(garment, counts) and clears(floors, counts) and is_no_wider(counts, ceiling)
}

pub spec fn has_way(garment: Garment) -> Bool {
  any counts: List<Count> { is_way(garment, counts) }
}

// Some way has `count` stitches in stage `at`.
spec fn reaches(garment: Garment, at: Int, count: Int) -> Bool {
  any counts: List<Count> { is_way(garment, counts) and counts.get(at) == count }
}

// Some way has `most` stitches in stage `at`, and none has more.
pub spec fn is_most(garment: Garment, at: Int, most: Int) -> Bool {
  0 <= at < garment.stages.size and reaches(garment, at, most) and every counts: List<Count> {
    if is_way(garment, counts) { counts[at] <= most }
  }
}

pub spec fn is_as_close(stages: [Stage], found: List<Count>?, other: [Count]) -> Bool {
  found is some(counts) and cost_from(stages, counts, 0) <= cost_from(stages, other, 0)
}

// A search has covered the counts once it has got to `sleeve` in stage `top`, and tried `floors`
// there.
spec fn was_tried(counts: [Count], top: Int, sleeve: Int, floors: [List<Count>]) -> Bool {
  counts.get(top) is some(own) and (own < sleeve or (own == sleeve and clears(floors, counts)))
}

fn lies_under(counts: [Count], other: [Count]) -> Bool {
  claim result == is_no_wider(counts, other)

  if counts.size != other.size { return false }
  for at, count in counts {
    if count > other[at] { return false }
  }

  true
}

// Adds a floor, and keeps only those that have no other under them.
fn add_floor(edit floors: List<List<Count>>, take added: List<Count>) {
  claim every floor in floors { floor == old added or (old floors).has(floor) }
  claim every counts: List<Count> {
    clears(floors, counts) == (clears(old floors, counts) or is_no_wider(old added, counts))
  }

  if floors.any(floor => lies_under(floor, added)) { return }
  floors.retain(floor => not lies_under(added, floor))
  floors.push(added)
}

fn with_count(counts: [Count], at: Size, count: Count) -> List<Count> {
  require at < counts.size

  var changed = copy counts
  changed[at] = count
  changed
}

fn wider_of(counts: [Count], other: [Count]) -> List<Count> {
  require counts.size == other.size
  claim result.size == counts.size
  claim every at in 0..result.size { result[at] == max(counts[at], other[at]) }

  List.filled_by(counts.size, at => max(counts[at], other[at]))
}

// Returns the floors that matter when the chain has `sleeve` stitches in stage `top`. Each is
// raised to what that count needs anyway, after which most of them are the same.
fn floors_at(chain: Chain, top: Size, sleeve: Count, floors: [List<Count>]) -> List<List<Count>> {
  proved require top < chain.stages.size
    and every floor in floors { floor.size == chain.stages.size }
  claim every floor in result {
    floor.size == chain.stages.size and floor[top] == sleeve and clears(floors, floor)
  }

  claim every other: List<Count> {
    if solves(chain, other) and other[top] == sleeve and clears(floors, other) {
      clears(result, other)
    }
  }

  least = narrowest.solve(chain, with_count(List.filled(chain.stages.size, 0), top, sleeve))
    else return []
  if least[top] > sleeve { return [] }

  var raised = List<List<Count>>()
  for floor in floors {
    if floor[top] <= sleeve { add_floor(edit raised, wider_of(floor, least)) }
  }

  raised
}

// Returns the narrowest of the ways that clear `floors`. Any other is at least as wide as one of
// them everywhere.
pub fn narrowest_over(garment: Garment, floors: [List<Count>]) -> List<List<Count>> {
  proved require every floor in floors { floor.size == garment.stages.size }
  claim every way in result { is_way(garment, way) and clears(floors, way) }
  claim every other: List<Count> {
    if is_way(garment, other) and clears(floors, other) { clears(result, other) }
  }

  claim if garment.sleeves is none { result.size <= floors.size }

  stages = garment.stages
  sleeves =
    garment.sleeves else return floors.filter_map(floor => narrowest.solve(Chain.of(stages), floor))

  top = sleeves.top(stages)
  var found = List<List<Count>>()
  for sleeve in stages[top].fewest()..stages[top].most() + 1 {
    invariant every other: List<Count> {
      if is_way(garment, other) and clears(floors, other) and other[top] < sleeve {
        clears(found, other)
      }
    }

    chain = Chain.with_sleeve(garment, sleeve)
    raised = floors_at(chain, top, sleeve, floors)
    for at, floor in raised {
      invariant every other: List<Count> {
        if is_way(garment, other)
            and clears(floors, other)
            and was_tried(other, top, sleeve, raised[..at]) {
          clears(found, other)
        }
      }

      way = narrowest.solve(chain, floor) else continue
      if way[top] == sleeve { add_floor(edit found, way) }
    }
  }

  found
}

// Returns the closest of the ways that clear `floors` and are nowhere above `ceiling`.
pub fn closest_between(garment: Garment, floors: [List<Count>], ceiling: [Count]) -> List<Count>? {
  proved require every floor in floors { floor.size == garment.stages.size }
  proved require ceiling.size == garment.stages.size
  proved require if garment.sleeves is none { floors.size == 1 }
  claim if result is some(counts) { is_way_between(garment, counts, floors, ceiling) }

  // If there's any such way then one is found, and no other is closer.
  claim every other: List<Count> {
    if is_way_between(garment, other, floors, ceiling) {
      is_as_close(garment.stages, result, other)
    }
  }

  stages = garment.stages
  sleeves = garment.sleeves else return closest.solve(Chain.of(stages), floors[0], ceiling)

  top = sleeves.top(stages)
  var best: List<Count>? = none
  for sleeve in stages[top].fewest()..min(stages[top].most(), ceiling[top]) + 1 {
    invariant if best is some(counts) { is_way_between(garment, counts, floors, ceiling) }
    invariant every other: List<Count> {
      if is_way_between(garment, other, floors, ceiling) and other[top] < sleeve {
        is_as_close(stages, best, other)
      }
    }

    chain = Chain.with_sleeve(garment, sleeve)
    limits = with_count(ceiling, top, sleeve)
    raised = floors_at(chain, top, sleeve, floors)
    for at, floor in raised {
      invariant if best is some(counts) { is_way_between(garment, counts, floors, ceiling) }
      invariant every other: List<Count> {
        if is_way_between(garment, other, floors, ceiling)
            and was_tried(other, top, sleeve, raised[..at]) {
          is_as_close(stages, best, other)
        }
      }

      way = closest.solve(chain, floor, limits) else continue
      if best is some(kept) and not closest.is_closer(stages, way, kept) { continue }
      best = way
    }
  }

  best
}

// Returns the most stitches that each stage can have, or none if there's no way to knit the size.
pub fn most_counts(garment: Garment) -> List<Count>? {
  claim (result is not none) == has_way(garment)
  claim if result is some(most) {
    most.size == garment.stages.size and every at in 0..most.size { is_most(garment, at, most[at]) }
  }

  // Without sleeves, a size can have them all at once.
  claim if garment.sleeves is none and result is some(most) { is_way(garment, most) }

  stages = garment.stages
  ceiling = List.filled(stages.size, Count(pattern.max_number))
  sleeves = garment.sleeves else return widest.solve(Chain.of(stages), ceiling)

  top = sleeves.top(stages)
  var most: List<Count>? = none
  for sleeve in stages[top].fewest()..stages[top].most() + 1 {
    invariant if most is some(counts) {
      has_way(garment)
        and counts.size == stages.size
        and every at in 0..counts.size { reaches(garment, at, counts[at]) }
    }

    invariant every other: List<Count> {
      if is_way(garment, other) and other[top] < sleeve {
        most is some(counts) and is_no_wider(other, counts)
      }
    }

    chain = Chain.with_sleeve(garment, sleeve)
    way = widest.solve(chain, with_count(ceiling, top, sleeve)) else continue
    if way[top] < sleeve { continue }
    most = if most is some(kept) { wider_of(kept, way) } else { way }
  }

  most
}
