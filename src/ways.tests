import ./generators/sweater
import ./model
import ./pattern { Meeting, Sleeves, Stage }

const body = Stage { name: "", width: 100, tolerance: 2, gauge: 1 }
const yoke = Stage { ..body, width: 164, tolerance: 0 }
const arm = Stage { ..body, width: 40 }

fn garment_of(meeting: Meeting, stages: [Stage]) -> Garment {
  Garment {
    size: "",
    stages,
    sleeves: Sleeves { meeting, underarm: 4, row_at: 1, sleeve_start: 2 },
  }
}

fn no_floor(garment: Garment) -> List<List<Count>> { [List.filled(garment.stages.size, 0)] }

test "a wider sleeve makes up for a narrower body" {
  joined = garment_of(:join, [body, yoke, arm])
  expect narrowest_over(joined, [[0, 0, 0]]) == [[102, 164, 39], [100, 164, 40], [98, 164, 41]]
  expect narrowest_over(joined, [[101, 0, 0], [0, 0, 41]]) == [[102, 164, 39], [98, 164, 41]]
  expect narrowest_over(joined, [[101, 0, 40]]).is_empty()
  expect narrowest_over(garment_of(:split, [yoke, body, arm]), [[0, 99, 40]]) == [[164, 100, 40]]
}

test "the narrowest ways agree with listing every way" (seed: u64) {
  garments = sweater.generate(seed).garments
  var floors = no_floor(garments[0])
  for garment in garments {
    ways = model.with_room_for(floors, model.every_way(garment))
    found = narrowest_over(garment, floors)
    expect found.sorted() == ways.filter(
      way => ways.all(other => other == way or not model.is_nowhere_wider(other, way))
    )
    if not found.is_empty() { floors = found }
  }
}

fn closest_to(body_width: pattern.Inches, arm_width: pattern.Inches) -> List<Count>? {
  stages = [Stage { ..body, width: body_width }, yoke, Stage { ..arm, width: arm_width }]
  closest_between(garment_of(:join, stages), [[0, 0, 0]], [999, 999, 999])
}

test "a sleeve's line counts once" {
  expect closest_to(100, 38) == [100, 164, 40]  // If both sleeves counted, it would be 102 and 39.
}

test "a tie goes to the narrower at the first line that differs" {
  expect closest_to(101, 39.5) == [100, 164, 40]
  expect closest_to(101, 39.499) == [102, 164, 39]
}

test "the closest way agrees with listing every way" (seed: u64) {
  [small, large, ..] = sweater.generate(seed).garments else panic("there are at least two sizes")
  ways = model.every_way(small)
  for ceiling in model.every_way(large).last_items(3) {
    under = ways.filter(way => model.is_nowhere_wider(way, ceiling))
    expect closest_between(small, no_floor(small), ceiling) == model.closest_of(small.stages, under)
  }

  floors = narrowest_over(small, no_floor(small))
  expect closest_between(large, floors, List.filled(large.stages.size, 99))
    == model.closest_of(large.stages, model.with_room_for(floors, model.every_way(large)))
}

test "the most stitches agree with listing every way" (seed: u64) {
  for garment in sweater.generate(seed).garments {
    ways = model.every_way(garment)
    found = most_counts(garment)
    for at in 0..garment.stages.size {
      expect found.map(most => most[at]) == ways.map(way => way[at]).max()
    }
  }
}
