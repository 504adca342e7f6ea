import ./generators/sketch
import ./pattern { Motif, Wedges }
import ./proofreader

const hem = Stage { name: "Hem", width: 36, tolerance: 1, gauge: 5, motif: Motif { length: 4 } }
const lace = Stage { ..hem, name: "Lace", motif: Motif { length: 11, extra: 3 } }

fn explained(stages: [Stage], smaller: Smaller?) -> List<Text> {
  explain(Garment { size: "", stages }, smaller)
}

test "a stage with no count shows the nearest ones" {
  expect explained([hem, Stage { ..lace, width: 37, tolerance: 0.5 }], none) == [
    "Lace has no count that comes out even within 0.5 in of 37 in.",
    "The nearest are 179 sts (35.8 in) and 190 sts (38 in).",
  ]

  expect explained([Stage { ..lace, width: 1 }], none)[1] == "The nearest is 14 sts (2.8 in)."
}

test "a count that just misses the tolerance isn't shown as meeting it" {
  // 245 stitches are 44.5454 in, and 44.55 in would be within the tolerance.
  expect explained([Stage { ..lace, width: 45.5, tolerance: 0.95, gauge: 5.5 }], none) == [
    "Lace has no count that comes out even within 0.95 in of 45.5 in.",
    "The nearest are 245 sts (44.54 in) and 256 sts (46.55 in).",
  ]
}

test "a conflict names only the stages that take part" {
  band = Stage { ..hem, name: "Band", motif: Motif {}, link: :adjust(9) }
  expect explained([band, Stage { ..hem, link: :adjust(9) }, lace, band], none) == [
    "These counts can't be joined:",
    "  Hem needs 176 to 184 sts, in steps of 4",
    "    then no adjustment is allowed",
    "  Lace needs 179 sts",
  ]
}

test "a conflict can run through several stages" {
  band = Stage { ..hem, name: "Band", motif: Motif {}, tolerance: 9 }
  expect explained([hem, band, Stage { ..lace, width: 38, link: :adjust(5) }], none)[3..] == [
    "  Band needs 135 to 225 sts",
    "    then one row may adjust by 5 sts, and at most halve or double",
    "  Lace needs 190 sts",
  ]
}

test "a yoke can have too few rows" {
  link: Link = :wedges(Wedges { count: 4, change: :decrease, rows: 10 })
  expect explained([hem, Stage { ..hem, name: "Neck", width: 20.5, link }], none)[2..]
    == ["    then the wedges can shrink by up to 40 sts in 10 rows", "  Neck needs 100 or 104 sts"]
}

test "a size that could be knitted alone names the smaller one, and each place to blame" {
  band = Stage { ..hem, name: "Band", motif: Motif {}, link: :adjust(9) }
  fewest: List<Count> = [188, 185, 190]
  expect explained([hem, band, Stage { ..lace, link: :adjust(9) }], Smaller { size: "S", fewest })
    == [
      "It could only be knitted narrower than size S.",
      "Hem can have at most 184 sts (36.8 in), but size S needs at least 188 sts (37.6 in).",
      "Lace can have at most 179 sts (35.8 in), but size S needs at least 190 sts (38 in).",
    ]
}

test "a place with one stitch is worded so, and its inches are rounded to the nearest" {
  cord = Stage { name: "Cord", width: 0.4, tolerance: 0.1, gauge: 3 }
  fewest: List<Count> = [2]
  expect explained([cord], Smaller { size: "S", fewest })[1]
    == "Cord can have at most 1 st (0.33 in), but size S needs at least 2 sts (0.67 in)."
}

test "an explanation's numbers agree with trying every count" (sketches: sketch.Sketches) {
  stages = sketch.stages_of(sketches)
  if stages.is_empty() { return }  // A pattern with no sections is refused when it's read.

  fewest = List.filled(stages.size, Count(40))  // This is more than any sketch can have.
  expect explained(stages, Smaller { size: "S", fewest })
    == proofreader.explanation(stages, "S", fewest.map(count => Int(count)))
}

test "every small stage is explained right, alone and next to one that it can't link to" {
  out_of_reach = Stage { name: "Far", width: 90, tolerance: 0, gauge: 1 }
  for length in 1..=4 {
    for extra in 0..=5 {
      for quarter_inches in 1..=32 {
        for tolerance in [pattern.Inches(0), 0.25, 1, 4.5] {
          width = pattern.Thousandths.units(quarter_inches * 250)
          stage = Stage {
            name: "Hem",
            width,
            tolerance,
            gauge: 1.6,
            motif: Motif { length, extra },
          }

          expect explained([stage, out_of_reach], none)
            == proofreader.explanation([stage, out_of_reach], none, [])
        }
      }
    }
  }
}

const body = Stage { name: "Body", width: 100, tolerance: 0, gauge: 1 }
const yoke = Stage { ..body, name: "Yoke", width: 164 }
const arm = Stage { ..body, name: "Sleeve Arm", width: 40 }

fn neck_down(stages: [Stage]) -> Garment {
  Garment {
    size: "",
    stages,
    sleeves: Sleeves { meeting: :split, underarm: 4, row_at: 1, sleeve_start: 2 },
  }
}

test "the first part that can't be knitted alone is explained" {
  var stages: List<Stage> = [yoke, body, arm]
  for at in reverse 0..3 {
    stages[at].width = 50.5
    expect explain(neck_down(stages), none)[0]
      == "{stages[at].name} has no count that comes out even within 0 in of 50.5 in."
  }
}

test "parts that can't be put together say how near they come" {
  expect explain(neck_down([yoke, body, Stage { ..arm, width: 85 }]), none)
    == ["At the nearest, the split leaves 10 sts, but Body needs 100 sts."]
  expect explain(neck_down([yoke, body, Stage { ..arm, width: 86 }]), none)
    == ["There are too few stitches for the split."]
}

test "a body and sleeves that can't both be wide enough leave no one place to blame" {
  garment = neck_down([yoke, Stage { ..body, tolerance: 2 }, Stage { ..arm, tolerance: 5 }])
  var fewest: List<Count> = [164, 102, 41]
  expect explain(garment, Smaller { size: "S", fewest })[1..]
    == ["No one place is to blame: the split can't make them all wide enough at once."]

  fewest[2] = 42
  expect explain(garment, Smaller { size: "S", fewest })[1..]
    == ["Sleeve Arm can have at most 41 sts (41 in), but size S needs at least 42 sts (42 in)."]
}
