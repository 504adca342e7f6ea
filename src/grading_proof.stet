// The terms and the lemmas that the proofs in grading.stet use. None of it runs.
part of grading

// Each floor is a way to knit its size, and is as wide as some floor of each smaller size.
spec fn is_stacked(design: Pattern, floors: [List<List<Count>>]) -> Bool {
  floors.size <= design.garments.size
    and every size in 0..floors.size {
      every way in floors[size] { is_way(design.garments[size], way) }
    }
    and every larger in 0..floors.size {
      every smaller in 0..larger {
        every way in floors[larger] { floors[smaller].is_empty() or clears(floors[smaller], way) }
      }
    }
}

// Whether `rival` solves each of the first `sizes` sizes that has a floor.
spec fn solves_those(rival: [List<Count>?], floors: [List<List<Count>>], sizes: Int) -> Bool {
  0 <= sizes <= min(rival.size, floors.size)
    and every size in 0..sizes { floors[size].is_empty() or rival[size] is not none }
}

// Any way to knit a size along with the smaller ones is as wide as one of its floors.
spec fn is_complete(design: Pattern, floors: [List<List<Count>>]) -> Bool {
  every rival: Grading {
    every size in 0..min(rival.size, floors.size) {
      if is_sound(design, rival)
          and solves_those(rival, floors, size)
          and rival[size] is some(counts) {
        clears(floors[size], counts)
      }
    }
  }
}

spec fn is_closest_over(
  garment: pattern.Garment,
  floors: [List<Count>],
  chosen: List<Count>?,
  larger: [List<Count>?],
) -> Bool {
  every other: List<Count> {
    if chosen is some(counts)
        and is_way(garment, other)
        and clears(floors, other)
        and fits_under(other, larger) {
      cost_from(garment.stages, counts, 0) <= cost_from(garment.stages, other, 0)
    }
  }
}

spec fn is_fewest_in(floors: [List<Count>], fewest: List<Count>?) -> Bool {
  counts = fewest else return floors.is_empty()
  not floors.is_empty()
    and every floor in floors { is_no_wider(counts, floor) }
    and every at in 0..counts.size {
      any floor in floors { floor[at] == counts[at] }
    }
}
