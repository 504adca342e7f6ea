fn stage(motif: Motif, join: pattern.Join, rows: Count) -> Stage {
  Stage { name: "", width: 10, tolerance: 10, gauge: 1, motif, join, rows }
}

test "an adjustment takes one extra row, and only when the count changes" {
  ribbing = stage(Motif { length: 4 }, :adjust(0), 2)
  lace = stage(Motif { length: 5, extra: 1 }, :adjust(2), 1)
  expect plan(Garment { size: "", stages: [ribbing, lace, lace] }, [8, 6, 6]) == [
    [:straight(ribbing.motif, 2), :straight(ribbing.motif, 2)],
    [:adjusting(:decrease, [false, true, false, false, true, false]), :straight(lace.motif, 1)],
    [:straight(lace.motif, 1)],
  ]
}

test "a row can halve or double its stitches" {
  expect adjusting_row(4, 2) == :adjusting(:decrease, [true, true])
  expect adjusting_row(2, 4) == :adjusting(:increase, [true, true])
}

test "a yoke's shaping rows are spread among its plain ones" {
  expect wedge_rows(Wedges { count: 4, change: :decrease, rows: 5 }, 3, 1) == [
    :straight(Motif {}, 12),
    :shaping(:decrease, 4, 1),
    :straight(Motif {}, 8),
    :shaping(:decrease, 4, 0),
    :straight(Motif {}, 4),
  ]
}

test "a yoke can grow on every row" {
  expect wedge_rows(Wedges { count: 8, change: :increase, rows: 2 }, 1, 3)
    == [:shaping(:increase, 8, 0), :shaping(:increase, 8, 1)]
}

// NOTES.md puts this to the owner.
test "a larger yoke with more rows can be the narrower one partway" {
  wedges = Wedges { count: 8, change: :increase, rows: 40 }
  expect wedge_rows(wedges, 14, 25)[39].stitch_count() == 200
  expect wedge_rows(Wedges { ..wedges, rows: 48 }, 14, 26)[39].stitch_count() == 192
}
