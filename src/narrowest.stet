// Decides whether a size can be knitted, by finding its narrowest solution.
//
// Every rule that links two counts says "if that one is this large, this one has to be too". So a
// count that's too small now is too small in every solution, and raising such counts in turn
// either reaches the solution that's narrowest everywhere, or shows that there's none.
import ./chains { Chain, solves, solves_up_to }
import ./pattern { Count, Stage, suits }

pub spec fn is_no_wider(counts: [Count], other: [Count]) -> Bool {
  counts.size == other.size and every at in 0..counts.size { counts[at] <= other[at] }
}

// The fewest stitches that suit the stage, from `limit` up.
fn fewest_from(stage: Stage, limit: Int) -> Count? {
  claim if result is some(count) { suits(stage, count) and count >= limit }
  claim every other: Count {
    if suits(stage, other) and other >= limit { result is some(count) and other >= count }
  }

  var count = max(limit, stage.fewest())
  while count <= stage.most() {
    if stage.motif.fills(count) { return count }
    count += 1
  }

  none
}

// Returns the narrowest counts that solve the chain and are nowhere below `floor`.
pub fn solve(chain: Chain, floor: [Count]) -> List<Count>? {
  require floor.size == chain.stages.size
  claim if result is some(counts) { solves(chain, counts) and is_no_wider(floor, counts) }

  // If there's any solution then one is found, and it's no wider than any other.
  claim every other: List<Count> {
    if solves(chain, other) and is_no_wider(floor, other) {
      result is some(counts) and is_no_wider(counts, other)
    }
  }

  stages = chain.stages
  var counts = copy floor, at = 0
  while at < stages.size {
    // The stages before `at` are settled, and no count has been raised past a solution.
    invariant solves_up_to(chain, counts, at)
    invariant every other: List<Count> {
      if solves(chain, other) and is_no_wider(floor, other) { is_no_wider(counts, other) }
    }

    // Each step raises a count, or else moves on to the next stage.
    decreases (counts.sum(count => pattern.max_number - count), stages.size - at)

    link = chain.link(at)
    least = if at > 0 { max(counts[at], link.fewest_after(counts[at - 1])) } else { counts[at] }
    counts[at] = try fewest_from(stages[at], least)
    if at > 0 and counts[at] > link.most_after(counts[at - 1]) {
      at -= 1  // The stage before is too narrow to reach this one.
      needed = max(counts[at] + 1, link.fewest_before(counts[at + 1]))
      counts[at] = try fewest_from(stages[at], needed)
    } else {
      at += 1
    }
  }

  counts
}
