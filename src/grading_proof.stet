// The terms and the lemmas that the proofs in grading.stet use. None of it runs.
part of grading

// Each floor is a way to knit its size, and is as wide as some floor of each smaller size.
spec fn is_stacked(design: Pattern, floors: [List<List<Count>>]) -> Bool {
  floors.size <= design.garments.size
    and every size in 0..floors.size {
      every way in floors[size] { is_way(design.garments[size], way) }
    }
    and every larger in 0..floors.size {
      every smaller in 0..larger {
        every way in floors[larger] { floors[smaller].is_empty() or clears(floors[smaller], way) }
      }
    }
}

// Whether `rival` solves each of the first `sizes` sizes that has a floor.
spec fn solves_those(rival: [List<Count>?], floors: [List<List<Count>>], sizes: Int) -> Bool {
  0 <= sizes <= min(rival.size, floors.size)
    and every size in 0..sizes { floors[size].is_empty() or rival[size] is not none }
}

// Any way to knit a size along with the smaller ones is as wide as one of its floors.
spec fn is_complete(design: Pattern, floors: [List<List<Count>>]) -> Bool {
  every rival: Grading {
    every size in 0..min(rival.size, floors.size) {
      if is_sound(design, rival)
          and solves_those(rival, floors, size)
          and rival[size] is some(counts) {
        clears(floors[size], counts)
      }
    }
  }
}

// No way that clears `floors` and fits under the larger sizes is closer than the one that was
// chosen.
spec fn is_closest_over(
  garment: pattern.Garment,
  floors: [List<Count>],
  chosen: List<Count>?,
  larger: [List<Count>?],
) -> Bool {
  every other: List<Count> {
    if chosen is some(counts)
        and is_way(garment, other)
        and clears(floors, other)
        and fits_under(other, larger) {
      cost_from(garment.stages, counts, 0) <= cost_from(garment.stages, other, 0)
    }
  }
}

spec fn is_fewest_in(floors: [List<Count>], fewest: List<Count>?) -> Bool {
  counts = fewest else return floors.is_empty()
  not floors.is_empty()
    and every floor in floors { is_no_wider(counts, floor) }
    and every at in 0..counts.size {
      any floor in floors { floor[at] == counts[at] }
    }
}

spec fn are_fewest(design: Pattern, floors: [List<List<Count>>], fewest: [List<Count>?]) -> Bool {
  floors.size == fewest.size == design.garments.size
    and is_stacked(design, floors)
    and every size in 0..floors.size { is_fewest_in(floors[size], fewest[size]) }
}

// Picks a floor for each of the first `sizes` sizes, from the largest down, each under the last.
spec fn traced(floors: [List<List<Count>>], sizes: Int, ceiling: [Count]) -> [List<Count>?] {
  require 0 <= sizes <= floors.size
  claim result.size == sizes
  decreases sizes

  if sizes == 0 { return [] }
  found = floors[sizes - 1].find_where(floor => is_no_wider(floor, ceiling))
    else return traced(floors, sizes - 1, ceiling) + [none]
  traced(floors, sizes - 1, floors[sizes - 1][found]) + [some(floors[sizes - 1][found])]
}

proof fn traced_is_sound(
  design: Pattern,
  floors: [List<List<Count>>],
  sizes: Int,
  ceiling: [Count],
) {
  require is_stacked(design, floors), 0 <= sizes <= floors.size
  require every size in 0..sizes { floors[size].is_empty() or clears(floors[size], ceiling) }
  claim every solved in traced(floors, sizes, ceiling) {
    if solved is some(counts) { is_no_wider(counts, ceiling) }
  }

  claim solves_those(traced(floors, sizes, ceiling), floors, sizes)
  claim is_sound(design, traced(floors, sizes, ceiling))
  decreases sizes

  if sizes == 0 { return }
  if floors[sizes - 1].find_where(floor => is_no_wider(floor, ceiling)) is some(found) {
    traced_is_sound(design, floors, sizes - 1, floors[sizes - 1][found])
  } else {
    traced_is_sound(design, floors, sizes - 1, ceiling)
  }
}

// A floor can be knitted along with all the smaller sizes, by tracing it back through their floors.
proof fn floor_leaves_room(
  design: Pattern,
  floors: [List<List<Count>>],
  fewest: [List<Count>?],
  size: Int,
  way: List<Count>,
) {
  require are_fewest(design, floors, fewest), 0 <= size < floors.size, floors[size].has(way)
  claim any rival: Grading {
    leaves_room(design, rival, fewest, size) and rival[size] == some(way)
  }

  traced_is_sound(design, floors, size, way)
  spec rival = traced(floors, size, way) + [some(way)]
  prove is_sound(design, rival)
}

proof fn fewest_is_exact(
  design: Pattern,
  floors: [List<List<Count>>],
  fewest: [List<Count>?],
  size: Int,
) {
  require are_fewest(design, floors, fewest), is_complete(design, floors), 0 <= size < floors.size
  claim is_narrowest(design, fewest, size)
  claim is_reached(design, fewest, size)

  prove every way in floors[size] {
    any rival: Grading {
      leaves_room(design, rival, fewest, size) and rival[size] == some(way)
    }
  } by {
    floor_leaves_room(design, floors, fewest, size, way)
  }
}

proof fn single_floors_are_sound(
  design: Pattern,
  floors: [List<List<Count>>],
  fewest: [List<Count>?],
) {
  require are_fewest(design, floors, fewest)
  claim if every found in floors { found.size <= 1 } { is_sound(design, fewest) }

  prove every size in 0..floors.size {
    if floors[size].size <= 1 and fewest[size] is some(counts) {
      floors[size].size == 1 and counts == floors[size][0]
    }
  }
}
