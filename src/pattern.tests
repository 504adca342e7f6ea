fn allowed_counts(stage: Stage) -> List<Int> {
  var counts = List<Int>()
  for count in 0..=300 {
    if stage.allows(count) { counts.push(count) }
  }

  counts
}

test "a tolerance includes both of its ends, exactly" {
  // In floating point, (0.4 - 0.1) * 10 is a little over 3.
  expect allowed_counts(Stage { name: "", width: 0.4, tolerance: 0.1, gauge: 10 }) == [3, 4, 5]
  expect allowed_counts(Stage { name: "", width: 0.4, tolerance: 0.099, gauge: 10 }) == [4]
  expect allowed_counts(Stage { name: "", width: 31, tolerance: 0, gauge: 5.5 }).is_empty()
}

test "lace in elevens plus three" {
  lace = Stage {
    name: "",
    width: 36,
    tolerance: 2,
    gauge: 5,
    motif: Motif { length: 11, extra: 3 },
  }

  expect allowed_counts(lace) == [179, 190]
}

test "a stage holds at least one whole motif, however wide its tolerance" {
  stage = Stage { name: "", width: 1, tolerance: 15, gauge: 1 }
  expect allowed_counts(stage).first() == 1
  expect allowed_counts(Stage { ..stage, motif: Motif { length: 4, extra: 6 } }) == [10, 14]
}

test Link.allows {
  :adjust(0), 20, 20  => true
  :adjust(0), 20, 21  => false
  :adjust(3), 20, 17  => true
  :adjust(3), 20, 16  => false
  :adjust(99), 21, 11 => true
  :adjust(99), 21, 10 => false
  :adjust(99), 21, 42 => true
  :adjust(99), 21, 43 => false
  :wedges(Wedges { count: 8, change: :decrease, rows: 3 }), 80, 56 => true
  :wedges(Wedges { count: 8, change: :decrease, rows: 3 }), 80, 48 => false
  :wedges(Wedges { count: 8, change: :decrease, rows: 3 }), 80, 88 => false
  :wedges(Wedges { count: 8, change: :increase, rows: 3 }), 8, 32 => true
  :wedges(Wedges { count: 8, change: :increase, rows: 3 }), 8, 40 => false
  :new_piece, 300, 1  => true
}

fn extra_row(meeting: Meeting, sleeve: Count, most: Count = 0) -> Link {
  :extra_row(ExtraRow { meeting, underarm: 8, sleeve }, most)
}

test "a section is adjusted from what the extra row leaves" {
  expect extra_row(:join, 60).allows(161, 249) and extra_row(:split, 60).allows(249, 161)
  expect extra_row(:join, 60, 2).allows(161, each(247, 251))
  expect not extra_row(:join, 60, 2).allows(161, each(161, 246, 252))
  expect extra_row(:split, 60, 999).allows(249, each(81, 322))
  expect not extra_row(:split, 60, 999).allows(249, each(80, 323))
}

test "the back, the front and each sleeve's share need a stitch" {
  expect extra_row(:join, 9).allows(18, 4) and extra_row(:split, 9).allows(4, 18)
  expect not extra_row(:join, 9).allows(17, 3) and not extra_row(:split, 9).allows(3, 17)
  expect not extra_row(:join, 8).allows(18, 2) and not extra_row(:split, 8).allows(2, 18)
}
