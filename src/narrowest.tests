import ./generators/sketch
import ./model
import ./pattern { Motif, Stage }

fn ribbing_then_lace(adjustment: Count, tolerance: pattern.Inches) -> List<Stage> {
  ribbing = Stage { name: "", width: 36, tolerance, gauge: 5, motif: Motif { length: 4 } }
  [ribbing, Stage { ..ribbing, motif: Motif { length: 11, extra: 3 }, link: :adjust(adjustment) }]
}

test "with no adjustment, both remainders hold of one count" {
  expect solve(Chain.of(ribbing_then_lace(0, 3)), [0, 0]) == [168, 168]
  expect solve(Chain.of(ribbing_then_lace(0, 7)), [0, 169]) == [212, 212]
  expect solve(Chain.of(ribbing_then_lace(0, 1)), [0, 0]) is none
}

test "a small adjustment rescues counts that don't line up" {
  expect solve(Chain.of(ribbing_then_lace(1, 1)), [0, 0]) == [180, 179]
  expect solve(Chain.of(ribbing_then_lace(3, 1)), [0, 0]) == [176, 179]
}

test "agrees with trying every count" (sketches: sketch.Sketches) {
  stages = sketch.stages_of(sketches)
  solutions = model.every_solution(stages)
  found = solve(Chain.of(stages), List.filled(stages.size, 0))
  expect (found is none) == solutions.is_empty()
  if found is some(counts) {
    expect solutions.has(counts)
    expect solutions.all(other => model.is_nowhere_wider(counts, other))
  }
}
