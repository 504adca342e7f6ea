// Chooses, among a size's solutions, the one that's closest to its measurements.
//
// That's the one with the least sum of squared errors, in stitches. A tie goes to the solution
// that's narrower where they first differ.
part closest_proof

import ./chains { Chain, ChainLink, can_follow, solves, solves_up_to }
import ./narrowest { is_no_wider }
import ./pattern { Count, Stage, suits }

// A count for one stage, and the least cost of that stage and all those after it.
data Candidate { count: Count, cost: i128 }

spec fn stage_cost(stage: Stage, count: Int) -> Int {
  error = count * pattern.millionths - stage.width.units * stage.gauge.units
  error * error
}

// The sum of the squared errors of the stages from `start` on, as far as there are counts.
pub spec fn cost_from(stages: [Stage], counts: [Count], start: Int) -> Int {
  decreases stages.size - start

  if start < 0 or start >= min(stages.size, counts.size) { return 0 }
  stage_cost(stages[start], counts[start]) + cost_from(stages, counts, start + 1)
}

pub spec fn is_solution_between(
  chain: Chain,
  counts: [Count],
  floor: [Count],
  ceiling: [Count],
) -> Bool {
  solves(chain, counts) and is_no_wider(floor, counts) and is_no_wider(counts, ceiling)
}

fn squared_error(stage: Stage, count: Count) -> i128 {
  claim result == stage_cost(stage, count)

  error: i128 = count * pattern.millionths - stage.width.units * stage.gauge.units
  error * error
}

// A stage costs at most 10^24, so it would take over 10^14 of them to overflow the total.
pub fn too_many_stages() -> never { panic("the sum of the squared errors is too large") }

fn total_cost(stages: [Stage], counts: [Count]) -> i128 {
  require counts.size == stages.size
  claim result == cost_from(stages, counts, 0)

  var total: i128 = 0
  for at, stage in reverse stages {
    total = total.checked_add(squared_error(stage, counts[at])) else too_many_stages()
  }

  total
}

// Whether `counts` should be chosen over `other`.
pub fn is_closer(stages: [Stage], counts: [Count], other: [Count]) -> Bool {
  require counts.size == stages.size, other.size == stages.size
  claim if result {
    cost_from(stages, counts, 0) <= cost_from(stages, other, 0)
  } else {
    cost_from(stages, counts, 0) >= cost_from(stages, other, 0)
  }

  (own_cost, other_cost) = (total_cost(stages, counts), total_cost(stages, other))
  if own_cost == other_cost { counts < other } else { own_cost < other_cost }
}

// The counts that one stage allows by itself, in rising order.
fn candidates(stage: Stage, floor: Count, ceiling: Count) -> List<Candidate> {
  claim every found in result {
    suits(stage, found.count)
      and floor <= found.count <= ceiling
      and found.cost == stage_cost(stage, found.count)
  }

  claim is_rising(result)
  claim every count in floor..=ceiling {
    if suits(stage, count) {
      any found in result { found.count == count }
    }
  }

  var found = List<Candidate>()
  for count in max(floor, stage.fewest())..=min(ceiling, stage.most()) {
    if stage.allows(count) {
      found.push(Candidate { count, cost: squared_error(stage, count) })
    }
  }

  found
}

// Adds to each candidate the cheapest of `next` that it can link to, and drops it if there's none.
fn with_cheapest_next(own: [Candidate], link: ChainLink, next: [Candidate]) -> List<Candidate> {
  proved require is_rising(own) and is_rising(next)
  claim is_rising(result)
  claim every kept in result { is_extended(kept, own, link, next) }
  claim every given in own { is_covered(given, link, next, result) }

  // The counts in reach only move up, so they're kept in a sliding window, with the cheapest first.
  var kept = List<Candidate>(), window = Deque<Candidate>(), unseen = 0
  spec var low = 0, high = 0  // The last candidate's reach, for the proof.
  for at, candidate in own {
    invariant every later in at..own.size {
      low <= max(link.fewest_after(own[later].count), 0)
        and high <= link.most_after(own[later].count)
    }

    invariant is_window(window.items(), next[..unseen], low)
    invariant every seen in next[..unseen] { seen.count <= high }
    invariant every each in kept {
      every later in at..own.size { each.count < own[later].count }
    }

    invariant every each in kept { is_extended(each, own, link, next) }
    invariant every given in own[..at] { is_covered(given, link, next, kept) }

    spec high = link.most_after(candidate.count)
    while next.get(unseen) is some(entering)
        and entering.count <= link.most_after(candidate.count) {
      invariant is_window(window.items(), next[..unseen], low)

      spec before = window.items()
      while window.last() is some(last) and last.cost >= entering.cost {
        invariant window.size <= before.size and window.items() == before[..window.size]
        invariant every gone in window.size..before.size { before[gone].cost >= entering.cost }

        _ = window.pop_back()
      }

      window.push_back(entering)
      unseen += 1
    }

    spec low = max(link.fewest_after(candidate.count), 0)
    while window.first() is some(first) and first.count < link.fewest_after(candidate.count) {
      invariant is_window(window.items(), next[..unseen], low)

      _ = window.pop_front()
    }

    if window.first() is some(cheapest) {
      cost = candidate.cost.checked_add(cheapest.cost) else too_many_stages()
      kept.push(Candidate { ..candidate, cost })
    }
  }

  kept
}

// Returns the closest solution that lies between `floor` and `ceiling`, if there is one.
pub fn solve(chain: Chain, floor: [Count], ceiling: [Count]) -> List<Count>? {
  require floor.size == chain.stages.size, ceiling.size == chain.stages.size
  claim if result is some(counts) { is_solution_between(chain, counts, floor, ceiling) }

  // If there's any solution then one is found, and no other is closer.
  claim every other: List<Count> {
    if is_solution_between(chain, other, floor, ceiling) {
      result is some(counts)
        and cost_from(chain.stages, counts, 0) <= cost_from(chain.stages, other, 0)
    }
  }

  stages = chain.stages
  var choices = List.filled(stages.size, List<Candidate>())
  for at in reverse 0..stages.size {
    invariant every done in 0..stages.size {
      every choice in choices[done] {
        suits(stages[done], choice.count) and floor[done] <= choice.count <= ceiling[done]
      }
    }

    invariant every done in at..stages.size {
      every choice in choices[done] { leads_on(chain, choices, done, choice) }
    }

    // Any solution passes through one of the choices, whose cost is no more than the rest of its
    // own.
    invariant every other: List<Count> {
      if at < stages.size and is_solution_between(chain, other, floor, ceiling) {
        any choice in choices[at] {
          choice.count == other[at] and choice.cost <= cost_from(stages, other, at)
        }
      }
    }

    own = candidates(stages[at], floor[at], ceiling[at])
    choices[at] = if at + 1 == stages.size {
      own
    } else {
      with_cheapest_next(own, chain.link(at + 1), choices[at + 1])
    }
  }

  var counts = List<Count>()
  for at in 0..stages.size {
    invariant counts.size == at and solves_up_to(chain, counts, at)
    invariant is_no_wider(floor[..at], counts) and is_no_wider(counts, ceiling[..at])

    // The counts so far can still be finished as cheaply as any solution.
    invariant every other: List<Count> {
      if is_solution_between(chain, other, floor, ceiling) {
        if at == stages.size {
          cost_from(stages, counts, 0) <= cost_from(stages, other, 0)
        } else {
          any choice in choices[at] {
            (at == 0 or can_follow(chain.link(at), counts[at - 1], choice.count))
              and cost_from(stages, counts, 0) + choice.cost <= cost_from(stages, other, 0)
          }
        }
      }
    }

    link = chain.link(at)
    in_reach = choices[at].filter(choice => at == 0 or link.allows(counts[at - 1], choice.count))
    cheapest = try in_reach.min_by(choice => choice.cost)
    prove leads_on(chain, choices, at, cheapest)
    proof cost_of_one_more(stages, counts, cheapest.count, 0)
    counts.push(cheapest.count)
  }

  counts
}
