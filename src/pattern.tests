fn allowed_counts(stage: Stage) -> List<Int> {
  var counts = List<Int>()
  for count in 0..=300 {
    if stage.allows(count) { counts.push(count) }
  }

  counts
}

test "a tolerance includes both of its ends, exactly" {
  // In floating point, (0.4 - 0.1) * 10 is a little over 3.
  expect allowed_counts(Stage { name: "", width: 0.4, tolerance: 0.1, gauge: 10 }) == [3, 4, 5]
  expect allowed_counts(Stage { name: "", width: 0.4, tolerance: 0.099, gauge: 10 }) == [4]
  expect allowed_counts(Stage { name: "", width: 31, tolerance: 0, gauge: 5.5 }).is_empty()
}

test "lace in elevens plus three" {
  lace = Stage {
    name: "",
    width: 36,
    tolerance: 2,
    gauge: 5,
    motif: Motif { length: 11, extra: 3 },
  }

  expect allowed_counts(lace) == [179, 190]
}

test "a stage holds at least one whole motif, however wide its tolerance" {
  stage = Stage { name: "", width: 1, tolerance: 15, gauge: 1 }
  expect allowed_counts(stage).first() == 1
  expect allowed_counts(Stage { ..stage, motif: Motif { length: 4, extra: 6 } }) == [10, 14]
}
