// The terms and the lemma that the proofs in closest.stet use. None of it runs.
part of closest

spec fn is_rising(choices: [Candidate]) -> Bool {
  every later in 0..choices.size {
    every earlier in 0..later { choices[earlier].count < choices[later].count }
  }
}

// `kept` is one of `own`, with the cost added of one of `next` that it can link to.
spec fn is_extended(kept: Candidate, own: [Candidate], link: ChainLink, next: [Candidate]) -> Bool {
  any given in own {
    given.count == kept.count and any after in next {
      can_follow(link, given.count, after.count) and kept.cost == given.cost + after.cost
    }
  }
}

// If `given` can link to any of `next`, it's among `kept`, and no way on from it is cheaper.
spec fn is_covered(
  given: Candidate,
  link: ChainLink,
  next: [Candidate],
  kept: [Candidate],
) -> Bool {
  every after in next {
    if can_follow(link, given.count, after.count) {
      any each in kept {
        each.count == given.count and each.cost <= given.cost + after.cost
      }
    }
  }
}

// The window has some of `seen`, in rising order of both count and cost. Any that has at least
// `low` stitches is there, unless a later one is as cheap.
spec fn is_window(window: [Candidate], seen: [Candidate], low: Int) -> Bool {
  every later in 0..window.size {
    every earlier in 0..later {
      window[earlier].count < window[later].count and window[earlier].cost < window[later].cost
    }
  }
    and every held in window { seen.has(held) }
    and every each in seen {
      if each.count >= low {
        any held in window { held.count >= each.count and held.cost <= each.cost }
      }
    }
}

// The cost of `choice`, at stage `at`, is that of some way on to the end.
spec fn leads_on(chain: Chain, choices: [List<Candidate>], at: Int, choice: Candidate) -> Bool {
  stages = chain.stages
  if at < 0 or at >= stages.size or choices.size != stages.size { return false }
  own = stage_cost(stages[at], choice.count)
  if at + 1 == stages.size { return choice.cost == own }

  any after in choices[at + 1] {
    can_follow(chain.link(at + 1), choice.count, after.count) and choice.cost == own + after.cost
  }
}

proof fn cost_of_one_more(stages: [Stage], counts: [Count], count: Count, start: Int) {
  require 0 <= start <= counts.size < stages.size
  claim cost_from(stages, counts + [count], start)
    == cost_from(stages, counts, start) + stage_cost(stages[counts.size], count)
  decreases counts.size - start

  if start < counts.size { cost_of_one_more(stages, counts, count, start + 1) }
}
