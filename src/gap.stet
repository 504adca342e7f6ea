// Finds how near the extra row comes to its section, when each part is knitted by itself.
import ./chains { Chain }
import ./narrowest
import ./pattern { Count, Parts, Sleeves, Stage, has_room_for, is_solution, left_by }

// The stitches that the extra row leaves, and those that its section starts with.
pub data Gap { leaves: Int, needs: Count } where 0 <= leaves <= 3 * pattern.max_number

// Some solution of the stages has `count` stitches in stage `at`.
spec fn is_usable(stages: [Stage], at: Int, count: Int) -> Bool {
  any counts: List<Count> { is_solution(stages, counts) and counts.get(at) == count }
}

// Some ways of knitting the sleeve and the sections before the extra row allow that row, and it
// then leaves `left` stitches.
pub spec fn can_leave(parts: Parts, sleeves: Sleeves, left: Int) -> Bool {
  any before: Count {
    any sleeve: Count {
      is_usable(parts.before, parts.before.size - 1, before)
        and is_usable(parts.sleeve, parts.top, sleeve)
        and has_room_for(sleeves.extra_row(sleeve), before)
        and left_by(sleeves.extra_row(sleeve), before) == left
    }
  }
}

// Some way of knitting the sections after the extra row starts with `count` stitches.
pub spec fn can_need(parts: Parts, count: Int) -> Bool { is_usable(parts.after, 0, count) }

// A tie goes to the smaller first number, and then the smaller second.
pub spec fn is_as_near(gap: Gap, leaves: Int, needs: Int) -> Bool {
  (own, other) = ((gap.leaves - gap.needs).abs(), (leaves - needs).abs())
  own < other
    or (own == other and (gap.leaves < leaves or (gap.leaves == leaves and gap.needs <= needs)))
}

fn usable_counts(stages: [Stage], at: Size) -> List<Count> {
  require at < stages.size
  claim every count: Count { result.has(count) == is_usable(stages, at, count) }

  var usable = List<Count>()
  for count in stages[at].fewest()..stages[at].most() + 1 {
    var floor = List.filled(stages.size, Count(0))
    floor[at] = count
    if narrowest.solve(Chain.of(stages), floor) is some(counts) and counts[at] == count {
      usable.push(count)
    }
  }

  usable
}

spec fn has_all_left(left: Set<Int>, row: pattern.ExtraRow, befores: [Count]) -> Bool {
  every before in befores {
    if has_room_for(row, before) { left.has(left_by(row, before)) }
  }
}

fn counts_left(parts: Parts, sleeves: Sleeves) -> Set<Int> {
  claim every left: Int { result.has(left) == can_leave(parts, sleeves, left) }

  befores = usable_counts(parts.before, parts.before.size - 1)
  tops = usable_counts(parts.sleeve, parts.top)
  var left = Set<Int>()
  for tried, sleeve in tops {
    invariant every count: Int {
      if left.has(count) { can_leave(parts, sleeves, count) }
    }

    row = sleeves.extra_row(sleeve)
    for at, before in befores {
      invariant every count: Int {
        if left.has(count) { can_leave(parts, sleeves, count) }
      }

      invariant every done in tops[..tried] { has_all_left(left, sleeves.extra_row(done), befores) }
      invariant has_all_left(left, row, befores[..at])

      if row.fits(before) { left.add(row.leaves(before)) }
    }
  }

  left
}

spec fn is_nearest(best: Gap?, leaves: Int, needed: [Count]) -> Bool {
  every needs in needed { best is some(gap) and is_as_near(gap, leaves, needs) }
}

fn Gap.rank(self) -> (Int, Int, Int) { ((@leaves - @needs).abs(), @leaves, @needs) }

// Returns none if no ways of knitting the three parts allow the extra row.
pub fn smallest(parts: Parts, sleeves: Sleeves) -> Gap? {
  claim if result is some(gap) {
    can_leave(parts, sleeves, gap.leaves) and can_need(parts, gap.needs)
  }

  claim every leaves: Int {
    every needs: Count {
      if can_leave(parts, sleeves, leaves) and can_need(parts, needs) {
        result is some(gap) and is_as_near(gap, leaves, needs)
      }
    }
  }

  left = counts_left(parts, sleeves).keys()
  needed = usable_counts(parts.after, 0)
  var best: Gap? = none
  for tried, leaves in left {
    invariant every done in left[..tried] { is_nearest(best, done, needed) }

    for at, needs in needed {
      invariant is_nearest(best, leaves, needed[..at])

      gap = Gap { leaves, needs }
      if best is some(kept) and kept.rank() < gap.rank() { continue }
      best = gap
    }
  }

  best
}
