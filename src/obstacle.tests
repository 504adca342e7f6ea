import ./generators/sketch
import ./model

test "leaving out either end of a conflict resolves it" (sketches: sketch.Sketches) {
  stages = sketch.stages_of(sketches)
  Conflict { start, end } = first_conflict(stages) else return
  expect model.every_solution(stages[start..end]).is_empty()
  expect not model.every_solution(stages[start + 1..end]).is_empty()
  expect not model.every_solution(stages[start..end - 1]).is_empty()
}
