// Decides whether a size can be knitted, by finding its narrowest solution.
//
// Every rule that links two counts says "if that one is this large, this one has to be too". So a
// count that's too small now is too small in every solution, and raising such counts one by one
// either reaches the solution that's narrowest everywhere, or shows that there's none.
import ./chains { Chain, solves, solves_up_to }
import ./pattern { Count }

pub spec fn is_no_wider(counts: [Count], other: [Count]) -> Bool {
  counts.size == other.size and every at in 0..counts.size { counts[at] <= other[at] }
}

// Returns the narrowest counts that solve the chain and are nowhere below `floor`.
pub fn solve(chain: Chain, floor: [Count]) -> List<Count>? {
  require floor.size == chain.stages.size
  claim if result is some(counts) { solves(chain, counts) and is_no_wider(floor, counts) }

  // If there's any solution then one is found, and it's no wider than any other.
  claim every other: List<Count> {
    if solves(chain, other) and is_no_wider(floor, other) {
      result is some(counts) and is_no_wider(counts, other)
    }
  }

  stages = chain.stages
  var counts = copy floor, at = 0
  while at < stages.size {
    // The stages before `at` are settled, and no count has been raised past a solution.
    invariant solves_up_to(chain, counts, at)
    invariant every other: List<Count> {
      if solves(chain, other) and is_no_wider(floor, other) { is_no_wider(counts, other) }
    }

    // Each step raises a count, or else moves on to the next stage.
    decreases (counts.sum(count => pattern.max_number - count), stages.size - at)

    stage = stages[at]
    link = chain.link(at)
    if not stage.allows(counts[at]) or (at > 0 and counts[at] < link.fewest_after(counts[at - 1])) {
      if counts[at] >= stage.most() { return none }
      counts[at] = max(counts[at] + 1, stage.fewest())
    } else if at > 0 and counts[at] > link.most_after(counts[at - 1]) {
      at -= 1  // The stage before is too narrow to reach this one.
      if counts[at] >= stages[at].most() { return none }
      counts[at] += 1
    } else {
      at += 1
    }
  }

  counts
}
