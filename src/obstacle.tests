import ./model
import ./pattern { Wedges }

const hem = Stage { name: "Hem", width: 36, tolerance: 1, gauge: 5, motif: Motif { length: 4 } }
const lace = Stage { ..hem, name: "Lace", motif: Motif { length: 11, extra: 3 } }

test "a stage with no count shows the nearest ones" {
  expect explain([hem, Stage { ..lace, width: 37, tolerance: 0.5 }], none) == [
    "Lace has no count that comes out even within 0.5 in of 37 in.",
    "The nearest are 179 sts (35.8 in) and 190 sts (38 in).",
  ]

  expect explain([Stage { ..lace, width: 1 }], none)[1] == "The nearest is 14 sts (2.8 in)."
}

test "a conflict names only the stages that take part" {
  band = Stage { ..hem, name: "Band", motif: Motif {}, join: :adjust(9) }
  expect explain([band, Stage { ..hem, join: :adjust(9) }, lace, band], none) == [
    "These counts can't be joined:",
    "  Hem needs 176 to 184 sts, in steps of 4",
    "    then no adjustment is allowed",
    "  Lace needs 179 sts",
  ]
}

test "a conflict can run through several stages" {
  band = Stage { ..hem, name: "Band", motif: Motif {}, tolerance: 9 }
  expect explain([hem, band, Stage { ..lace, width: 38, join: :adjust(5) }], none)[3..] == [
    "  Band needs 135 to 225 sts",
    "    then one row may adjust by 5 sts, and at most halve or double",
    "  Lace needs 190 sts",
  ]
}

test "a yoke can have too few rows" {
  join: Join = :wedges(Wedges { count: 4, change: :decrease, rows: 10 })
  expect explain([hem, Stage { ..hem, name: "Neck", width: 20.5, join }], none)[2..]
    == ["    then the wedges can shrink by up to 40 sts in 10 rows", "  Neck needs 100 or 104 sts"]
}

test "a size that could be knitted alone names the smaller one" {
  expect explain([hem], "S") == ["It could only be knitted narrower than size S."]
}

test "leaving out either end of a conflict resolves it" (sketches: model.Sketches) {
  stages = model.stages_of(sketches)
  :conflict(start, end) = find(stages) else return
  expect model.every_solution(stages[start..end]).is_empty()
  expect not model.every_solution(stages[start + 1..end]).is_empty()
  expect not model.every_solution(stages[start..end - 1]).is_empty()
}
