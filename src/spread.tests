fn drawn(marks: Count, size: Positive) -> Text {
  evenly(marks, size).map(is_marked => if is_marked { "x" } else { "." }).join("")
}

test drawn {
  0, 3  => "..."
  3, 3  => "xxx"
  1, 5  => "..x.."
  3, 9  => ".x..x..x."
  4, 10 => ".x.x..x.x."
}

test "around a whole round, no gap is more than one longer than another" {
  for size in 1..=40 {
    for marks in 1..=size {
      var positions = List<Int>()
      for at, is_marked in evenly(marks, size) {
        if is_marked { positions.push(at) }
      }

      expect positions.size == marks

      positions.push(positions[0] + size)
      gaps = List.filled_by(marks, at => positions[at + 1] - positions[at]).sorted()
      expect gaps[marks - 1] - gaps[0] <= 1
    }
  }
}
