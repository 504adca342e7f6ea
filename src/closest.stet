// Chooses, among a size's solutions, the one that's closest to its measurements.
//
// That's the one with the least sum of squared errors, in stitches. A tie goes to the solution
// that's narrower where they first differ.
import ./narrowest { is_no_wider }
import ./pattern { Count, Join, Stage, is_solution, suits }

// A count for one stage, and the least cost of that stage and all those after it.
data Candidate { count: Count, cost: i128 }

fn squared_error(stage: Stage, count: Count) -> i128 {
  error: i128 = count * pattern.millionths - stage.width.units * stage.gauge.units
  error * error
}

// The counts that one stage allows by itself, in rising order.
fn candidates(stage: Stage, floor: Count, ceiling: Count) -> List<Candidate> {
  claim every found in result {
    suits(stage, found.count) and floor <= found.count <= ceiling
  }

  var found = List<Candidate>()
  for count in max(floor, stage.fewest())..=min(ceiling, stage.most()) {
    if stage.allows(count) {
      found.push(Candidate { count, cost: squared_error(stage, count) })
    }
  }

  found
}

// Adds to each candidate the cheapest of `next` that it can join, and drops it if there's none.
fn with_cheapest_next(own: [Candidate], join: Join, next: [Candidate]) -> List<Candidate> {
  claim every kept in result {
    any given in own { given.count == kept.count }
  }

  // The counts in reach only move up, so they're kept in a sliding window, with the cheapest first.
  var kept = List<Candidate>(), window = Deque<Candidate>(), unseen = 0
  for candidate in own {
    while next.get(unseen) is some(entering)
        and entering.count <= join.most_after(candidate.count) {
      while window.last() is some(last) and last.cost >= entering.cost { _ = window.pop_back() }
      window.push_back(entering)
      unseen += 1
    }

    while window.first() is some(first) and first.count < join.fewest_after(candidate.count) {
      _ = window.pop_front()
    }

    if window.first() is some(cheapest) {
      kept.push(Candidate { ..candidate, cost: candidate.cost + cheapest.cost })
    }
  }

  kept
}

// Returns the closest solution that lies between `floor` and `ceiling`, if there is one.
pub fn solve(stages: [Stage], floor: [Count], ceiling: [Count]) -> List<Count>? {
  require floor.size == stages.size, ceiling.size == stages.size
  claim if result is some(counts) {
    is_solution(stages, counts) and is_no_wider(floor, counts) and is_no_wider(counts, ceiling)
  }

  var choices = List.filled(stages.size, List<Candidate>())
  for at in reverse 0..stages.size {
    invariant every done in 0..stages.size {
      every choice in choices[done] {
        suits(stages[done], choice.count) and floor[done] <= choice.count <= ceiling[done]
      }
    }

    own = candidates(stages[at], floor[at], ceiling[at])
    choices[at] = if at + 1 == stages.size {
      own
    } else {
      with_cheapest_next(own, stages[at + 1].join, choices[at + 1])
    }
  }

  var counts = List<Count>()
  for at, stage in stages {
    in_reach =
      choices[at].filter(choice => at == 0 or stage.join.allows(counts[at - 1], choice.count))
    cheapest = try in_reach.min_by(choice => choice.cost)
    counts.push(cheapest.count)
  }

  counts
}
