import ./pattern { Meeting }

fn own_link_allows(link: Link, before: Count, after: Count) -> Bool {
  ChainLink.own(link).allows(before, after)
}

test own_link_allows {
  :adjust(0), 20, 20  => true
  :adjust(0), 20, 21  => false
  :adjust(3), 20, 17  => true
  :adjust(3), 20, 16  => false
  :adjust(99), 21, 11 => true
  :adjust(99), 21, 10 => false
  :adjust(99), 21, 42 => true
  :adjust(99), 21, 43 => false
  :wedges(Wedges { count: 8, change: :decrease, rows: 3 }), 80, 56 => true
  :wedges(Wedges { count: 8, change: :decrease, rows: 3 }), 80, 48 => false
  :wedges(Wedges { count: 8, change: :decrease, rows: 3 }), 80, 88 => false
  :wedges(Wedges { count: 8, change: :increase, rows: 3 }), 8, 32 => true
  :wedges(Wedges { count: 8, change: :increase, rows: 3 }), 8, 40 => false
}

test "a new piece can start on any count" { expect ChainLink.new_piece.allows(300, 1) }

fn extra_row(meeting: Meeting, sleeve: Count, most: Count = 0) -> ChainLink {
  :extra_row(ExtraRow { meeting, underarm: 8, sleeve }, most)
}

test "a section is adjusted from what the extra row leaves" {
  expect extra_row(:join, 60).allows(161, 249) and extra_row(:split, 60).allows(249, 161)
  expect extra_row(:join, 60, 2).allows(161, each(247, 251))
  expect not extra_row(:join, 60, 2).allows(161, each(161, 246, 252))
  expect extra_row(:split, 60, 999).allows(249, each(81, 322))
  expect not extra_row(:split, 60, 999).allows(249, each(80, 323))
}

test "the back, the front and each sleeve's share need a stitch" {
  expect extra_row(:join, 9).allows(18, 4) and extra_row(:split, 9).allows(4, 18)
  expect not extra_row(:join, 9).allows(17, 3) and not extra_row(:split, 9).allows(3, 17)
  expect not extra_row(:join, 8).allows(18, 2) and not extra_row(:split, 8).allows(2, 18)
}
