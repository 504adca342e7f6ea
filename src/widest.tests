import ./generators/sketch
import ./model
import ./pattern { Motif, Wedges }

const ribbing = Stage { name: "", width: 36, tolerance: 7, gauge: 5, motif: Motif { length: 4 } }
const lace = Stage { ..ribbing, motif: Motif { length: 11, extra: 3 } }

fn unbounded(stages: [Stage]) -> List<Count>? {
  solve(Chain.of(stages), List.filled(stages.size, pattern.max_number))
}

test "a ceiling on one stage holds down the others" {
  expect solve(Chain.of([ribbing, lace]), [999, 211]) == [168, 168]
  expect solve(Chain.of([ribbing, lace]), [167, 999]) is none
}

test "a stage is held below its tolerance by the one after it, or the one before" {
  expect unbounded([lace]) == [212]
  expect unbounded([Stage { ..ribbing, tolerance: 6 }]) == [208]
  expect unbounded([Stage { ..ribbing, tolerance: 6 }, lace]) == [168, 168]
  expect unbounded([lace, Stage { ..ribbing, tolerance: 6, link: :adjust(1) }]) == [201, 200]
  expect unbounded([Stage { ..ribbing, tolerance: 1 }, lace]) is none
}

test "a yoke starts no wider than its rows can shrink from" {
  link: pattern.Link = :wedges(Wedges { count: 4, change: :decrease, rows: 20 })
  expect unbounded([ribbing, Stage { ..ribbing, width: 20, tolerance: 0, link }]) == [180, 100]
}

test "agrees with trying every count" (sketches: sketch.Sketches) {
  stages = sketch.stages_of(sketches)
  solutions = model.every_solution(stages)
  found = unbounded(stages)
  expect (found is none) == solutions.is_empty()
  if found is some(counts) {
    expect solutions.has(counts)
    expect solutions.all(other => model.is_nowhere_wider(other, counts))
  }
}
