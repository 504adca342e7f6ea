// A garment as the solvers see it: one chain, in which each count only depends on the one before.
//
// Stages without sleeves are such a chain already. A garment with sleeves becomes one once it's
// settled how many stitches the sleeves have at their top.
import ./pattern {
  Count, ExtraRow, Garment, Link, Stage, Wedges, can_cross, can_link, is_solution, is_way, suits,
}

// How a stage's count is reached from the one before it in a chain.
pub type ChainLink =
  | own(Link)                              // By the stage's own link.
  | extra_row(row: ExtraRow, most: Count)  // The adjustment starts from what the row leaves.
  | new_piece                              // The count before plays no part.

// The two stages whose own links don't apply: `row_at` starts with `row` and may then adjust by
// `most`, and `sleeve_start` starts a new piece.
pub data SleeveLinks { row: ExtraRow, most: Count, row_at: Size, sleeve_start: Size }

pub data Chain { stages: [Stage], sleeves: SleeveLinks? }

pub fn Chain.link(self, at: Size) -> ChainLink {
  require at < @stages.size

  match @sleeves {
    some(sleeves) if at == sleeves.row_at => :extra_row(sleeves.row, sleeves.most)
    some(sleeves) if at == sleeves.sleeve_start => :new_piece
    else => :own(@stages[at].link)
  }
}

pub spec fn can_follow(link: ChainLink, before: Int, after: Int) -> Bool {
  match link {
    :own(own) => can_link(own, before, after)
    :extra_row(row, most) => can_cross(row, most, before, after)
    :new_piece => true
  }
}

// The first `end` counts suit their stages, and each can follow the one before it.
pub spec fn solves_up_to(chain: Chain, counts: [Count], end: Int) -> Bool {
  0 <= end <= min(chain.stages.size, counts.size)
    and every at in 0..end { suits(chain.stages[at], counts[at]) }
    and every at in 1..end { can_follow(chain.link(at), counts[at - 1], counts[at]) }
}

pub spec fn solves(chain: Chain, counts: [Count]) -> Bool {
  counts.size == chain.stages.size and solves_up_to(chain, counts, counts.size)
}

// The stages by themselves, each with its own link.
pub fn Chain.of(stages: [Stage]) -> Chain {
  claim result.stages == stages
  claim every at, stage in stages { result.link(at) == :own(stage.link) }
  claim every counts: List<Count> { solves(result, counts) == is_solution(stages, counts) }

  Chain { stages, sleeves: none }
}

// The whole garment, if its sleeves have `sleeve` stitches at their top.
pub fn Chain.with_sleeve(garment: Garment, sleeve: Count) -> Chain {
  proved require garment.sleeves is not none
  claim result.stages == garment.stages
  claim if garment.sleeves is some(sleeves) {
    result.link(sleeves.row_at) is :extra_row(row, most)
      and row == sleeves.extra_row(sleeve)
      and garment.stages[sleeves.row_at].link == :adjust(most)
      and result.link(sleeves.sleeve_start) is :new_piece
      and every at, stage in garment.stages {
        at == sleeves.row_at or at == sleeves.sleeve_start or result.link(at) == :own(stage.link)
      }
  }

  claim every counts: List<Count> {
    if garment.sleeves is some(sleeves) and counts.get(sleeves.top(garment.stages)) == sleeve {
      solves(result, counts) == is_way(garment, counts)
    }
  }

  sleeves = garment.sleeves else panic("the garment has sleeves")
  :adjust(most) = garment.stages[sleeves.row_at].link else panic("the extra row starts a section")
  links = SleeveLinks {
    row: sleeves.extra_row(sleeve),
    most,
    row_at: sleeves.row_at,
    sleeve_start: sleeves.sleeve_start,
  }

  Chain { stages: garment.stages, sleeves: links }
}

// The fewest stitches that the link can leave. It never falls as `before` rises.
pub fn ChainLink.fewest_after(self, before: Count) -> Int {
  match self {
    :own(:adjust(most)) => max(before - most, before.ceil_div(2))
    :own(:wedges(Wedges { change: :decrease, count, rows, .. })) => before - count * rows
    :own(:wedges(Wedges { change: :increase, .. })) => before
    :extra_row(row, _) if not row.fits(before) => 1  // This is over `most_after`, so none will do.
    :extra_row(row, most) => max(row.leaves(before) - most, row.leaves(before).ceil_div(2))
    :new_piece => 0
  }
}

// The most stitches that the link can leave. It never falls as `before` rises.
pub fn ChainLink.most_after(self, before: Count) -> Int {
  match self {
    :own(:adjust(most)) => min(before + most, before * 2)
    :own(:wedges(Wedges { change: :decrease, .. })) => before
    :own(:wedges(Wedges { change: :increase, count, rows, .. })) => before + count * rows
    :extra_row(row, _) if not row.fits(before) => 0
    :extra_row(row, most) => min(row.leaves(before) + most, row.leaves(before) * 2)
    :new_piece => pattern.max_number
  }
}

// No fewer stitches than these can lead to as many as `after`.
pub fn ChainLink.fewest_before(self, after: Count) -> Int {
  match self {
    :own(:adjust(most)) => max(after - most, after.ceil_div(2))
    :own(:wedges(Wedges { change: :decrease, .. })) => after
    :own(:wedges(Wedges { change: :increase, count, rows, .. })) => after - count * rows
    :extra_row(row, most) => max(after - most, after.ceil_div(2)) + 2 * (row.held() - row.added())
    :new_piece => 0
  }
}

// The most stitches from which the link can come down to `after`. It never falls as `after` rises.
pub fn ChainLink.most_before(self, after: Count) -> Int {
  match self {
    :own(:adjust(most)) => min(after + most, after * 2)
    :own(:wedges(Wedges { change: :decrease, count, rows, .. })) => after + count * rows
    :own(:wedges(Wedges { change: :increase, .. })) => after
    :extra_row(row, most) => max(min(after + most, after * 2) + 2 * (row.held() - row.added()), 0)
    :new_piece => pattern.max_number
  }
}

pub fn ChainLink.allows(self, before: Count, after: Count) -> Bool {
  claim result == can_follow(self, before, after)

  @fewest_after(before) <= after <= @most_after(before)
}
