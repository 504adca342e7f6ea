import ./knitter
import ./spread

test for_row {
  :straight(Motif {}, 40)                       => "k40"
  :straight(Motif { length: 4 }, 43)            => "work the 4-st repeat 43 times"
  :straight(Motif { length: 11, extra: 3 }, 16) => "work the 11-st repeat 16 times, then 3 sts more"
  :straight(Motif { length: 11, extra: 1 }, 1)  => "work the 11-st repeat once, then 1 st more"
  :shaping(:decrease, 8, 20)                    => "(k20, k2tog) 8 times"
  :shaping(:increase, 8, 0)                     => "(kfb) 8 times"
  :shaping(:decrease, 1, 5)                     => "k5, k2tog"
}

fn paired(change: Change, count: Int, margin: Int, inner: Int) -> Text {
  for_row(:paired(Pairs { change, count, margin, inner }))
}

test paired {
  :increase, 1, 1, 20 => "k1, kfb, k40, kfb, k1"
  :decrease, 1, 1, 27 => "k1, k2tog, k54, ssk, k1"
  :decrease, 2, 1, 12 => "(k1, k2tog, k24, ssk, k1) 2 times"
  :increase, 3, 0, 7  => "(kfb, k14, kfb) 3 times"
  :decrease, 1, 2, 0  => "k2, k2tog, ssk, k2"
  :decrease, 4, 0, 0  => "(k2tog, ssk) 4 times"
}

test "the extra row starts with the back" {
  holes = Armholes { meeting: :join, back: 72, front: 73, share: 52, underarm: 8 }
  expect for_row(:extra(holes)) == "k72, hold 8, k52 from a sleeve, k73, hold 8, k52 from a sleeve"
  expect for_row(:extra(Armholes { ..holes, meeting: :split }))
    == "k72, hold 52, cast on 8, k73, hold 52, cast on 8"
}

test "an adjustment's repeats are bracketed" {
  expect adjustment(:decrease, spread.evenly(4, 20)) == "k2, k2tog, (k4, k2tog) 3 times, k2"
  expect adjustment(:increase, spread.evenly(9, 30))
    == "k1, kfb, k2, kfb, [k3, kfb, (k2, kfb) 2 times] 2 times, k3, kfb, k1"
}

test "an adjustment reads back stitch for stitch" {
  for size in 1..=60 {
    for changes in 1..=size {
      places = spread.evenly(changes, size)
      expect knitter.follow(adjustment(:decrease, places))
        == places.map(is_change => if is_change { "d" } else { "k" }).join("")
    }
  }
}
