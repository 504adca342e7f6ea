// Spreads changes evenly: along the stitches of a row, or among the rows of a yoke.
import ./pattern { Count, Positive }

pub spec fn marks_in(places: [Bool]) -> Int { places.count(is_marked => is_marked) }

// Every stretch has its exact share of the marks, rounded up or down. No spread can do better.
pub spec fn is_even(places: [Bool]) -> Bool {
  every end in 1..=places.size {
    every start in 0..end {
      -places.size
        < marks_in(places[start..end]) * places.size - marks_in(places) * (end - start)
        < places.size
    }
  }
}

// How many of the marks the first `end` of `size` places should have, to the nearest whole one.
pub spec fn share(marks: Int, size: Positive, end: Int) -> Int { (size / 2 + end * marks) / size }

// Marks some of `size` places. Both ends are left about half a gap, so that the spread is even
// across the start of a round, and centered in a flat row.
pub fn evenly(marks: Count, size: Positive) -> List<Bool> {
  require marks <= size
  claim result.size == size and marks_in(result) == marks
  claim is_even(result)
  claim every end in 0..=size { marks_in(result[..end]) == share(marks, size, end) }

  // `owed` is the part of a mark that's due but not yet made, in units of 1 / size.
  var places = List<Bool>(), owed = size / 2
  for at in 0..size {
    invariant places.size == at and 0 <= owed < size
    invariant marks_in(places) * size + owed == size / 2 + at * marks
    invariant every end in 0..=at {
      0 <= size / 2 + end * marks - marks_in(places[..end]) * size < size
    }

    owed += marks
    places.push(owed >= size)
    if owed >= size { owed -= size }
  }

  places
}
