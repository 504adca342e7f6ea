import ./generators/sweater
import ./model
import ./pattern { Motif }

const body = Stage { name: "", width: 100, tolerance: 0, gauge: 1 }
const arm = Stage { ..body, width: 40 }
const joined = Sleeves { meeting: :join, underarm: 4, row_at: 1, sleeve_start: 2 }

fn smallest_for(stages: [Stage]) -> Gap? { smallest(joined.parts(stages), joined) }

test "a tie goes to the smaller first number, and then the smaller second" {
  yoke = Stage { ..body, width: 164, tolerance: 4, motif: Motif { length: 8 } }
  expect smallest_for([body, yoke, arm]) == Gap { leaves: 164, needs: 160 }
  expect smallest_for([body, Stage { ..body, width: 165 }, Stage { ..arm, tolerance: 1 }])
    == Gap { leaves: 164, needs: 165 }
}

test "a sleeve that's too narrow for the extra row doesn't count, however near it would come" {
  yoke = Stage { ..body, width: 90 }
  expect smallest_for([body, yoke, Stage { ..arm, width: 4, tolerance: 1 }])
    == Gap { leaves: 94, needs: 90 }
  expect smallest_for([body, yoke, Stage { ..arm, width: 4 }]) is none
}

test "agrees with listing every way to knit each part" (seed: u64) {
  for garment in sweater.generate(seed).garments {
    sleeves = garment.sleeves else panic("a sweater has sleeves")
    expect smallest(sleeves.parts(garment.stages), sleeves).map(gap => (gap.leaves, Int(gap.needs)))
      == model.smallest_gap(garment.stages, sleeves)
  }
}
