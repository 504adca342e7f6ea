// Finds the most stitches that a size can have at each stage, with the other sizes left aside.
//
// It's the mirror image of narrowest.stet. A count that's too large now is too large in every
// solution, so lowering such counts reaches the one solution that's widest everywhere.
import ./chains { Chain, solves, solves_up_to }
import ./narrowest { is_no_wider }
import ./pattern { Count, Stage, suits }

// The most stitches that suit the stage, up to `limit`.
fn most_up_to(stage: Stage, limit: Count) -> Count? {
  claim if result is some(count) { suits(stage, count) and count <= limit }
  claim every other: Count {
    if suits(stage, other) and other <= limit { result is some(count) and other <= count }
  }

  top = min(limit, stage.most())
  count = top - (top - stage.motif.extra).floor_mod(stage.motif.length)
  if count >= 0 and stage.allows(count) { count } else { none }
}

// Returns the widest counts that solve the chain and are nowhere above `ceiling`.
pub fn solve(chain: Chain, ceiling: [Count]) -> List<Count>? {
  require ceiling.size == chain.stages.size
  claim if result is some(counts) { solves(chain, counts) and is_no_wider(counts, ceiling) }

  // If there's any solution then one is found, and no other is wider anywhere.
  claim every other: List<Count> {
    if solves(chain, other) and is_no_wider(other, ceiling) {
      result is some(counts) and is_no_wider(other, counts)
    }
  }

  stages = chain.stages

  // Each stage's limit is first carried back in one pass. Otherwise, if the limits fell from stage
  // to stage, the loop below would go back to the start for every one of them.
  var counts = copy ceiling
  for at, stage in reverse stages {
    counts[at] = try most_up_to(stage, counts[at])
    if at > 0 {
      counts[at - 1] = min(counts[at - 1], chain.link(at).most_before(counts[at]))
    }
  }

  var at = 0
  while at < stages.size {
    // The stages before `at` are settled, and no count has been lowered past a solution.
    invariant solves_up_to(chain, counts, at)
    invariant every other: List<Count> {
      if solves(chain, other) and is_no_wider(other, ceiling) { is_no_wider(other, counts) }
    }

    // Each step lowers a count, or else moves on to the next stage.
    decreases (counts.sum(), stages.size - at)

    stage = stages[at]
    link = chain.link(at)
    if at > 0 {
      counts[at] = min(counts[at], link.most_after(counts[at - 1]))
    }

    counts[at] = try most_up_to(stage, counts[at])
    if at > 0 and counts[at - 1] > link.most_before(counts[at]) {
      counts[at - 1] = link.most_before(counts[at])
      at -= 1
    } else {
      at += 1
    }
  }

  counts
}
