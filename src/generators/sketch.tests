// Use this to test a solver on a few stages, without sleeves. There's no pattern file. A test takes
// sketches as its parameters, so a failure is shrunk, and the model can list every solution.
import ../pattern { Change, Motif, Stage, Thousandths, Wedges }

// Numbers this small often only just fit, or only just don't.
type UpTo3 = Int where 0 <= it <= 3
type UpTo12 = Int where 0 <= it <= 12

pub data Sketch {
  inches: UpTo12,
  half_inches_of_tolerance: UpTo12,
  quarter_stitches_of_extra_gauge: UpTo3,
  motif_length: UpTo3,
  motif_extra: UpTo3,
  leeway: UpTo12,
  wedge_change: Change?,
}

pub type Sketches = List<Sketch> where it.size <= 3

pub fn stages_of(sketches: [Sketch]) -> List<Stage> {
  var stages = List<Stage>()
  for sketch in sketches {
    var stage = Stage {
      name: "",
      width: Thousandths.units(sketch.inches * 1000),
      tolerance: Thousandths.units(sketch.half_inches_of_tolerance * 500),
      gauge: Thousandths.units(1000 + sketch.quarter_stitches_of_extra_gauge * 250),
      motif: Motif { length: sketch.motif_length + 1, extra: sketch.motif_extra },
      link: :adjust(sketch.leeway),
      rows: 2,
    }

    if sketch.wedge_change is some(change) and not stages.is_empty() {
      stages[stages.size - 1].motif.extra = 0
      stage.motif = stages[stages.size - 1].motif
      stage.link = :wedges(Wedges { count: stage.motif.length, change, rows: sketch.leeway + 1 })
    }

    stages.push(stage)
  }

  stages
}
