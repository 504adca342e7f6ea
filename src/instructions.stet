// Words a row as a knitting instruction, such as "k3, k2tog, (k5, k2tog) 4 times, k2", and
// the lines that start and finish a piece.
import ./pattern { Change, Count, Motif }
import ./rows { Armholes, Pairs, Row }
import ./wording

pub fn abbreviations(with_ssk: Bool) -> Text {
  usual =
    "k = knit, k2tog = knit two together, kfb = knit into the front and the back of one stitch"
  if not with_ssk { return usual }
  "{usual}, ssk = slip two knitwise and knit them together through the back"
}

// A bracket that holds more steps than this is too hard to follow while knitting.
const longest_bracket = 8

fn step(plain: Int, change: Change) -> Text {
  name = if change is :decrease { "k2tog" } else { "kfb" }
  if plain == 0 { name } else { "k{plain}, {name}" }
}

fn repeated(steps: Str, times: Int) -> Text {
  if times == 1 { return steps }
  if steps.has('(') { "[{steps}] {times} times" } else { "({steps}) {times} times" }
}

// How many times in a row `steps` begins with its first `length` steps.
fn leading_repeats(steps: [Text], length: Int) -> Int {
  var times = 1
  while (times + 1) * length <= steps.size
      and steps[times * length..(times + 1) * length] == steps[..length] {
    times += 1
  }

  times
}

// Brackets each run of up to `longest` steps that repeats, taking the one that reaches furthest.
fn bracket_repeats(steps: [Text], longest: Int) -> List<Text> {
  var folded = List<Text>(), at = 0
  while at < steps.size {
    var length = 1, times = 1
    for tried in 1..=longest {
      found = leading_repeats(steps[at..], tried)
      if found > 1 and tried * found > length * times {
        length = tried
        times = found
      }
    }

    folded.push(repeated(steps[at..at + length].join(", "), times))
    at += length * times
  }

  folded
}

fn adjustment(change: Change, places: [Bool]) -> Text {
  var steps = List<Text>(), plain = 0
  for is_change in places {
    if is_change {
      steps.push(step(plain, change))
      plain = 0
    } else {
      plain += 1
    }
  }

  if plain > 0 { steps.push("k{plain}") }

  // Two passes give two levels of brackets, which is as deep as patterns go.
  bracket_repeats(bracket_repeats(steps, 1), longest_bracket).join(", ")
}

fn motifs(motif: Motif, times: Int) -> Text {
  if motif.length == 1 { return "k{times + motif.extra}" }

  how_often = if times == 1 { "once" } else { "{times} times" }
  extra = if motif.extra == 0 { "" } else { ", then {wording.stitches(motif.extra)} more" }
  "work the {motif.length}-st repeat {how_often}{extra}"
}

// An ssk leans the other way from a k2tog, and so mirrors it.
fn pair(pairs: Pairs) -> Text {
  mirrored = if pairs.change is :decrease { "ssk" } else { "kfb" }
  middle = if pairs.inner == 0 { "" } else { "k{2 * pairs.inner}, " }
  edge = if pairs.margin == 0 { "" } else { ", k{pairs.margin}" }
  "{step(pairs.margin, pairs.change)}, {middle}{mirrored}{edge}"
}

pub fn has_ssk(planned: [List<Row>]) -> Bool {
  planned.any(rows => rows.any(row => row is :paired(Pairs { change: :decrease, .. })))
}

fn extra_row(holes: Armholes) -> Text {
  armhole = match holes.meeting {
    :join => "hold {holes.underarm}, k{holes.share} from a sleeve"
    :split => "hold {holes.share}, cast on {holes.underarm}"
  }

  "k{holes.back}, {armhole}, k{holes.front}, {armhole}"
}

pub fn for_row(row: Row) -> Text {
  match row {
    :straight(motif, times) => motifs(motif, times)
    :adjusting(change, places) => adjustment(change, places)
    :shaping(change, wedges, plain) => repeated(step(plain, change), wedges)
    :paired(pairs) => repeated(pair(pairs), pairs.count)
    :extra(holes) => extra_row(holes)
  }
}

pub fn cast_on(count: Count) -> Text { "Cast on {wording.stitches(count)}." }

pub fn bind_off(count: Count) -> Text { "Bind off {wording.stitches(count)}." }

fn underarm_place(holes: Armholes) -> Text {
  (before, after) = holes.round_start()
  "the underarm ({before} before the round's start and {after} after)"
}

// Finishes a sleeve that's going to be joined.
pub fn set_aside(holes: Armholes) -> Text {
  (share, underarm) = (wording.stitches(holes.share), wording.stitches(holes.underarm))
  "Hold {underarm} for {underarm_place(holes)}, and set {share} aside."
}

// Starts a sleeve that was split off.
pub fn pick_up(holes: Armholes) -> Text {
  (share, underarm) = (wording.stitches(holes.share), wording.stitches(holes.underarm))
  "Take {share} off hold, and pick up {underarm} at {underarm_place(holes)}."
}

// Closes the underarms that a join left on hold.
pub fn graft(holes: Armholes) -> Text {
  "Graft {wording.stitches(holes.underarm)} at each underarm."
}
