import ./generators/sketch
import ./generators/sweater
import ./model
import ./pattern { Garment, Inches, Motif, Positive, Stage, Wedges }

fn design_of(sizes: [List<Stage>]) -> Pattern {
  Pattern { title: none, garments: sizes.map(stages => Garment { size: "", stages }) }
}

fn graded(sizes: [List<Stage>]) -> Grading { grade(design_of(sizes)).chosen }

fn ribbing(width: Inches) -> List<Stage> {
  [Stage { name: "", width, tolerance: 2, gauge: 1, motif: Motif { length: 4 } }]
}

// A yoke in four wedges, whose start may be far from its measurement.
fn yoke(rows: Positive) -> List<Stage> {
  start = Stage { name: "", width: 40, tolerance: 20, gauge: 1, motif: Motif { length: 4 } }
  link: pattern.Link = :wedges(Wedges { count: 4, change: :decrease, rows })
  [start, Stage { ..start, width: 20, tolerance: 0, link }]
}

test "each size gets its closest counts, and two sizes may be the same" {
  expect graded([ribbing(31), ribbing(33), ribbing(39)]) == [[32], [32], [40]]
}

test "a smaller size gives way when a larger one can't be as wide" {
  expect graded([yoke(5)]) == [[40, 20]]
  expect graded([yoke(5), yoke(3)]) == [[32, 20], [32, 20]]
}

test "a size that would have to be narrower is impossible, and the sizes after it are still solved" {
  expect graded([ribbing(40), ribbing(32), ribbing(36), ribbing(44)]) == [[40], none, none, [44]]
}

test "an impossible size puts no limit on the others" {
  expect graded([[Stage { ..ribbing(42)[0], tolerance: 1 }], ribbing(32)]) == [none, [32]]
}

test "a size's fewest counts can be below those that are chosen, but not below a smaller size's" {
  expect grade(design_of([yoke(5)])) == Graded { chosen: [[40, 20]], fewest: [[20, 20]] }
  expect grade(design_of([ribbing(44), ribbing(32), ribbing(42)])).fewest == [[44], none, [44]]
}

type SizeSketches = List<(sketch.Sketch, sketch.Sketch)> where 1 <= it.size <= 4

test "agrees with trying every count" (sketches: SizeSketches) {
  sizes = sketches.map(((first, second)) => sketch.stages_of([first, second]))
  design = design_of(sizes)
  Graded { chosen: grading, fewest } = grade(design)

  var previous: List<Count> = [0, 0]
  for size, ways in model.ways_by_size(design) {
    expect (grading[size] is none) == ways.is_empty()
    expect (fewest[size] is none) == ways.is_empty()
    if fewest[size] is some(counts) {
      expect ways.has(counts) and ways.all(other => model.is_nowhere_wider(counts, other))
    }

    if grading[size] is some(counts) {
      expect ways.has(counts) and model.is_nowhere_wider(previous, counts)
      previous = counts
    }
  }
}

test "sizes that don't get in each other's way are as close as they'd be alone" (
  sketches: SizeSketches,
) {
  sizes = sketches.map(((first, second)) => sketch.stages_of([first, second]))
  var alone = sizes.filter_map(stages => {
    model.closest_of(stages, model.every_solution(stages)).map(counts => (counts, stages))
  })

  alone.sort_by(((counts, _)) => (counts[0], counts[1]))
  if not alone.is_empty() and alone.map(((counts, _)) => counts[1]).is_sorted() {
    expect graded(alone.map(((_, stages)) => stages)) == alone.map(((counts, _)) => some(counts))
  }
}

test "from the largest size down, each is the closest that the others leave room for" (
  sketches: SizeSketches,
) {
  sizes = sketches.map(((first, second)) => sketch.stages_of([first, second]))
  ways = model.ways_by_size(design_of(sizes))
  grading = graded(sizes)
  var larger: List<Count> = [pattern.max_number, pattern.max_number]
  for size, stages in reverse sizes {
    fitting = ways[size].filter(counts => model.is_nowhere_wider(counts, larger))
    expect grading[size] == model.closest_of(stages, fitting)
    if grading[size] is some(counts) { larger = counts }
  }
}

// Returns whether some size can't have its fewest stitches everywhere at once.
fn check_against_every_way(design: Pattern) -> Bool {
  possible = model.ways_by_size(design)
  Graded { chosen, fewest } = grade(design)
  var larger = List.filled(design.stage_count(), Count(pattern.max_number)), has_trade = false
  for size, garment in reverse design.garments {
    fitting = possible[size].filter(counts => model.is_nowhere_wider(counts, larger))
    expect chosen[size] == model.closest_of(garment.stages, fitting)
    expect (chosen[size] is none) == possible[size].is_empty()
    expect (fewest[size] is none) == possible[size].is_empty()
    if chosen[size] is some(counts) { larger = counts }
    if fewest[size] is some(counts) {
      for at, count in counts { expect possible[size].map(way => way[at]).min() == count }
      if not possible[size].has(counts) { has_trade = true }
    }
  }

  has_trade
}

test "with sleeves, it agrees with listing every way to knit the sizes" (seed: u64) {
  _ = check_against_every_way(sweater.generate(seed))
}

test "many of the generated sweaters have no single narrowest way" {
  designs = List.filled_by(300, seed => sweater.generate(u64(seed)))
  expect designs.count(design => check_against_every_way(design)) > 50
}
