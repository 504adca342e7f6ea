import ./generators/sketch
import ./model
import ./pattern { Motif }

fn unbounded(stages: [Stage]) -> List<Count>? {
  solve(Chain.of(stages), List.filled(stages.size, 0), List.filled(stages.size, pattern.max_number))
}

test "a tie goes to the narrower count" {
  ribbing = Stage { name: "", width: 34, tolerance: 1, gauge: 5, motif: Motif { length: 4 } }
  expect unbounded([ribbing]) == [168]
  expect unbounded([Stage { ..ribbing, width: 34.001 }]) == [172]
}

test "two stages that pull apart share the error" {
  hem = Stage { name: "", width: 100, tolerance: 20, gauge: 1 }
  expect unbounded([hem, Stage { ..hem, width: 112, link: :adjust(2) }]) == [105, 107]
}

test "agrees with trying every count" (sketches: sketch.Sketches, low: u8, spare: u8) {
  stages = sketch.stages_of(sketches)
  solutions = model.every_solution(stages)
  expect unbounded(stages) == model.closest_of(stages, solutions)

  floor = List.filled(stages.size, Count(Int(low % 8)))
  ceiling = List.filled(stages.size, Count(Int(low % 8 + spare % 16)))
  between = solutions.filter(counts => {
    model.is_nowhere_wider(floor, counts) and model.is_nowhere_wider(counts, ceiling)
  })

  expect solve(Chain.of(stages), floor, ceiling) == model.closest_of(stages, between)
}
