fn stage(motif: Motif, link: pattern.Link, rows: Count) -> Stage {
  Stage { name: "", width: 10, tolerance: 10, gauge: 1, motif, link, rows }
}

test "an adjustment takes one extra row, and only when the count changes" {
  ribbing = stage(Motif { length: 4 }, :adjust(0), 2)
  lace = stage(Motif { length: 5, extra: 1 }, :adjust(2), 1)
  expect plan(Chain.of([ribbing, lace, lace]), [8, 6, 6]) == [
    [:straight(ribbing.motif, 2), :straight(ribbing.motif, 2)],
    [:adjusting(:decrease, [false, true, false, false, true, false]), :straight(lace.motif, 1)],
    [:straight(lace.motif, 1)],
  ]
}

test "the extra row comes before the adjustment, and a new piece has neither" {
  stages = [0, 1, 0].map(most => stage(Motif {}, :adjust(most), 1))
  sleeves = Sleeves { meeting: :join, underarm: 1, row_at: 1, sleeve_start: 2 }
  garment = Garment { size: "", stages, sleeves }
  chain = Chain.with_sleeve(garment, 3)
  extra: Row = :extra(Armholes { meeting: :join, back: 1, front: 2, share: 2, underarm: 1 })
  expect plan(chain, [5, 7, 3])[1..] == [[extra, :straight(Motif {}, 7)], [:straight(Motif {}, 3)]]
  expect plan(chain, [5, 8, 3])[1] == [extra, adjusting_row(7, 8), :straight(Motif {}, 8)]
}

test "a split holds the sleeves' shares, and leaves the underarms in their place" {
  holes = armholes(ExtraRow { meeting: :split, underarm: 8, sleeve: 60 }, 249)
  expect holes == Armholes { meeting: :split, back: 72, front: 73, share: 52, underarm: 8 }
  expect Row.extra(holes).stitch_count() == 161
}

test "a row can halve or double its stitches" {
  expect adjusting_row(4, 2) == :adjusting(:decrease, [true, true])
  expect adjusting_row(2, 4) == :adjusting(:increase, [true, true])
}

test "a yoke's shaping rows are spread among its plain ones" {
  expect wedge_rows(Wedges { count: 4, change: :decrease, rows: 5 }, 3, 1) == [
    :straight(Motif {}, 12),
    :shaping(:decrease, 4, 1),
    :straight(Motif {}, 8),
    :shaping(:decrease, 4, 0),
    :straight(Motif {}, 4),
  ]
}

test "a yoke can grow on every row" {
  expect wedge_rows(Wedges { count: 8, change: :increase, rows: 2 }, 1, 3)
    == [:shaping(:increase, 8, 0), :shaping(:increase, 8, 1)]
}

test "paired wedges are shaped on the same rows, two at a time" {
  pairs = Pairs { change: :decrease, count: 2, margin: 1, inner: 12 }
  expect wedge_rows(Wedges { count: 4, change: :decrease, rows: 5, margin: 1 }, 15, 13) == [
    :straight(Motif {}, 60),
    :paired(pairs),
    :straight(Motif {}, 56),
    :paired(Pairs { ..pairs, inner: 11 }),
    :straight(Motif {}, 52),
  ]
}

test "only a row that's too narrow for the margin has less of it" {
  wedges = Wedges { count: 2, change: :increase, rows: 4, margin: 2 }
  rows = wedge_rows(wedges, 1, 5)
  expect rows.map(row => row.stitch_count()) == [4, 6, 8, 10]
  expect rows == [(0, 0), (1, 0), (2, 0), (2, 1)].map(((margin, inner)) => {
    Row.paired(Pairs { change: :increase, count: 1, margin, inner })
  })
}

// Sizes are only compared row by row where their yokes have the same number of rows.
test "a larger yoke with more rows can be the narrower one partway" {
  wedges = Wedges { count: 8, change: :increase, rows: 40 }
  expect wedge_rows(wedges, 14, 25)[39].stitch_count() == 200
  expect wedge_rows(Wedges { ..wedges, rows: 48 }, 14, 26)[39].stitch_count() == 192
}
