// Solves all of a pattern's sizes together, so that none is narrower than a smaller one.
part grading_proof

import ./closest { cost_from }
import ./narrowest { is_no_wider }
import ./pattern { Count, Pattern, is_solution, is_way }
import ./ways { clears }

// For each size, the count of each stage, or none if the size is impossible.
pub type Grading = List<List<Count>?>

// For each size, its narrowest ways along with the sizes below it. An impossible size has none.
type Floors = List<List<List<Count>>>

// The counts to knit, and the fewest that each size could have along with the sizes below it. With
// sleeves, a size may not be able to have its fewest in every stage at once.
pub data Graded { chosen: Grading, fewest: Grading }

// Every size that has counts meets its own stages, and is no wider than any larger size.
pub spec fn is_sound(design: Pattern, grading: [List<Count>?]) -> Bool {
  grading.size <= design.garments.size
    and every size in 0..grading.size {
      if grading[size] is some(counts) { is_way(design.garments[size], counts) }
    }
    and every larger in 0..grading.size {
      every smaller in 0..larger {
        if grading[smaller] is some(small) and grading[larger] is some(large) {
          is_no_wider(small, large)
        }
      }
    }
}

// Whether `rival` solves each of the first `sizes` sizes that `grading` does.
pub spec fn keeps_up(rival: [List<Count>?], grading: [List<Count>?], sizes: Int) -> Bool {
  0 <= sizes <= min(rival.size, grading.size) and every size in 0..sizes {
    if grading[size] is not none { rival[size] is not none }
  }
}

// No other counts could solve an impossible size, except by giving up a smaller size.
pub spec fn gives_up_only_when_forced(design: Pattern, grading: [List<Count>?]) -> Bool {
  every rival: Grading {
    every size in 0..min(rival.size, grading.size) {
      if grading[size] is none and is_sound(design, rival) and keeps_up(rival, grading, size) {
        rival[size] is none
      }
    }
  }
}

// Whether `rival` has counts for `size` that leave room for the smaller sizes that `grading`
// solves.
pub spec fn leaves_room(
  design: Pattern,
  rival: [List<Count>?],
  grading: [List<Count>?],
  size: Int,
) -> Bool {
  0 <= size < min(rival.size, grading.size)
    and is_sound(design, rival)
    and keeps_up(rival, grading, size)
}

// No other counts for `size` are closer to its measurements, except by giving up a smaller size or
// being wider than a larger one.
pub spec fn is_closest(design: Pattern, grading: [List<Count>?], size: Int) -> Bool {
  every rival: Grading {
    if leaves_room(design, rival, grading, size)
        and grading[size] is some(counts)
        and rival[size] is some(other)
        and fits_under(other, grading[size + 1..]) {
      cost_from(design.garments[size].stages, counts, 0)
        <= cost_from(design.garments[size].stages, other, 0)
    }
  }
}

pub spec fn fits_under(counts: [Count], larger: [List<Count>?]) -> Bool {
  every solved in larger {
    if solved is some(large) { is_no_wider(counts, large) }
  }
}

spec fn is_narrowest(design: Pattern, grading: [List<Count>?], size: Int) -> Bool {
  every rival: Grading {
    if leaves_room(design, rival, grading, size)
        and grading[size] is some(counts)
        and rival[size] is some(other) {
      is_no_wider(counts, other)
    }
  }
}

// Each of the size's counts is that of some way to knit it that leaves room for the smaller sizes.
spec fn is_reached(design: Pattern, grading: [List<Count>?], size: Int) -> Bool {
  some(some(counts)) = grading.get(size) else return true
  counts.size == design.stage_count() and every at in 0..counts.size {
    any rival: Grading {
      leaves_room(design, rival, grading, size)
        and rival[size] is some(other)
        and other.get(at) == counts[at]
    }
  }
}

// `fewest` has the same sizes as `chosen`. Each of its counts can be reached, and none can be
// passed. Without sleeves, they can all be reached at once.
pub spec fn has_fewest(design: Pattern, graded: Graded) -> Bool {
  graded.fewest.size == graded.chosen.size
    and (design.has_sleeves() or is_sound(design, graded.fewest))
    and every size in 0..graded.chosen.size {
      (graded.fewest[size] is none) == (graded.chosen[size] is none)
        and is_narrowest(design, graded.fewest, size)
        and is_reached(design, graded.fewest, size)
    }
}

// Until some size has been solved, there's nothing to hold one back but its own stages.
pub proof fn first_is_unsolvable(design: Pattern, grading: [List<Count>?], size: Int) {
  require 0 <= size < grading.size == design.garments.size,
    gives_up_only_when_forced(design, grading)
  require every smaller in 0..=size { grading[smaller] is none }
  claim every counts: List<Count> { not is_way(design.garments[size], counts) } by {
    spec rival = grading[..size] + [some(counts)]
    prove if is_way(design.garments[size], counts) {
      is_sound(design, rival) and keeps_up(rival, grading, size) and rival[size] is not none
    }
  }
}

// After that, an impossible size without sleeves can't be as wide as the narrowest that the last
// solved one can be.
pub proof fn later_is_held_back(design: Pattern, graded: Graded, smaller: Int, size: Int) {
  require 0 <= smaller < size < graded.chosen.size == design.garments.size,
    gives_up_only_when_forced(design, graded.chosen),
    has_fewest(design, graded)
  require every between in smaller + 1..=size { graded.chosen[between] is none }
  claim every counts: List<Count> {
    if not design.has_sleeves()
        and graded.fewest[smaller] is some(floor)
        and is_solution(design.garments[size].stages, counts) {
      not is_no_wider(floor, counts)
    }
  } by {
    spec rival = graded.fewest[..size] + [some(counts)]
    prove if not design.has_sleeves()
        and graded.fewest[smaller] is some(floor)
        and is_solution(design.garments[size].stages, counts)
        and is_no_wider(floor, counts) {
      is_sound(design, rival) and keeps_up(rival, graded.chosen, size) and rival[size] is not none
    }
  }
}

// Makes each size as narrow as it can be, which leaves the most room for the larger ones.
fn narrowest_floors(design: Pattern) -> Floors {
  claim result.size == design.garments.size
  claim is_stacked(design, result) and is_complete(design, result)
  claim design.has_sleeves() or every found in result { found.size <= 1 }

  var floors: Floors = [], last: List<List<Count>> = [List.filled(design.stage_count(), 0)]
  for size, garment in design.garments {
    invariant floors.size == size and every floor in last { floor.size == design.stage_count() }
    invariant design.has_sleeves() or last.size <= 1
    invariant every smaller in floors {
      every floor in last { smaller.is_empty() or clears(smaller, floor) }
    }

    // Any other way to solve the sizes so far would force the larger ones up to one of `last` too.
    invariant every rival: Grading {
      every larger in size..rival.size {
        if is_sound(design, rival)
            and solves_those(rival, floors, size)
            and rival[larger] is some(counts) {
          clears(last, counts)
        }
      }
    }

    found = ways.narrowest_over(garment, last)
    if not found.is_empty() { last = found }
    floors.push(found)
  }

  floors
}

// The fewest stitches that any of a size's floors has, in each stage.
fn fewest_in(floors: [List<Count>]) -> List<Count>? {
  proved require every floor in floors { floor.size == floors[0].size }
  claim is_fewest_in(floors, result)

  var fewest = copy try floors.first()
  for floor in floors[1..] {
    for at, edit count in fewest { count = min(count, floor[at]) }
  }

  fewest
}

// From the largest size down, each widens toward its measurements, as far as the one above allows.
fn closest_grading(design: Pattern, floors: Floors) -> Grading {
  proved require floors.size == design.garments.size
  proved require is_stacked(design, floors) and is_complete(design, floors)
  proved require design.has_sleeves() or every found in floors { found.size <= 1 }
  claim result.size == floors.size and is_sound(design, result)
  claim every size in 0..result.size { (result[size] is none) == floors[size].is_empty() }
  claim every size in 0..result.size { is_closest(design, result, size) }

  var grading: Grading = List.filled(floors.size, none)
  var ceiling = List.filled(design.stage_count(), Count(pattern.max_number))
  for size, garment in reverse design.garments {
    // Widening a size never changes which sizes are possible.
    invariant every other in 0..floors.size {
      (grading[other] is none) == (other < size or floors[other].is_empty())
    }

    // The larger sizes alone set the ceiling.
    invariant every larger in size..grading.size {
      if grading[larger] is some(counts) { is_no_wider(ceiling, counts) }
    }

    invariant every counts: List<Count> {
      if counts.size == ceiling.size and fits_under(counts, grading[size..]) {
        is_no_wider(counts, ceiling)
      }
    }

    // Each smaller size still has a way to be knitted under the ceiling.
    invariant every smaller in 0..size {
      floors[smaller].is_empty() or clears(floors[smaller], ceiling)
    }

    invariant every larger in size..grading.size {
      is_closest_over(
        design.garments[larger],
        floors[larger],
        grading[larger],
        grading[larger + 1..],
      )
    }

    if floors[size].is_empty() { continue }
    ceiling = ways.closest_between(garment, floors[size], ceiling)
      else panic("one of the narrowest ways lies under the ceiling")
    grading[size] = ceiling
  }

  grading
}

pub fn grade(design: Pattern) -> Graded {
  claim result.chosen.size == design.garments.size and is_sound(design, result.chosen)
  claim gives_up_only_when_forced(design, result.chosen)
  claim every size in 0..result.chosen.size { is_closest(design, result.chosen, size) }
  claim has_fewest(design, result)
  claim never panics except [closest.too_many_stages]
  claim terminates

  floors = narrowest_floors(design)
  fewest = floors.map(found => fewest_in(found))
  prove every size in 0..floors.size {
    is_narrowest(design, fewest, size) and is_reached(design, fewest, size)
  } by {
    fewest_is_exact(design, floors, fewest, size)
  }

  proof single_floors_are_sound(design, floors, fewest)
  Graded { chosen: closest_grading(design, floors), fewest }
}
