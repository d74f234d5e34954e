// Why a profile that sums up each half of a subtree gives one that sums up the whole, and why three
// profiles give the cost of a graft.

part of profiles

pub spec fn are_bit_sites(sites: [Site], state_count: Int, cost: Int, extras: [Extra]) -> Bool {
  sites.size == bit_count and every position, site in sites {
    site.is_valid()
      and site.count == state_count
      and site.prices == :even(cost + extra_at(extras, position))
  }
}

pub spec fn are_lane_sites(sites: [Site], state_count: Int, costs: [Lanes]) -> Bool {
  sites.size == lane_count and is_bounded(costs) and every k, site in sites {
    site.is_valid() and site.count == state_count and every from in 0..state_count {
      every to in 0..state_count {
        cell(rows_from(costs, from * state_count, state_count), to, k) == site.cost(from, to)
      }
    }
  }
}

pub spec fn bit_sites(blocks: [BitBlock]) -> [Site] {
  claim clades.are_valid(result)

  last = blocks.last() else return []
  bit_sites(blocks[..blocks.size - 1]) + last.sites
}

pub spec fn lane_sites(blocks: [LaneBlock]) -> [Site] {
  claim clades.are_valid(result)

  last = blocks.last() else return []
  lane_sites(blocks[..blocks.size - 1]) + last.sites
}

pub spec fn BitBlock.describes(self, rows: [Bits], clade: Clade) -> Bool {
  rows.size == @state_count and every position, site in @sites {
    every state in 0..@state_count { fits(rows, state, position) == site.fits(clade, state) }
  }
}

pub spec fn LaneBlock.describes(self, rows: [Lanes], clade: Clade) -> Bool {
  rows.size == @state_count and is_bounded(rows) and every k, site in @sites {
    every state in 0..@state_count { cell(rows, state, k) == site.excess(clade, state) }
  }
}

pub proof fn joins_clades(
  layout: Layout,
  a: Profile,
  b: Profile,
  out: Profile,
  left: Clade,
  right: Clade,
) {
  require layout.joins(a, b, out), layout.describes(a, left), layout.describes(b, right)

  claim layout.describes(out, :fork(left, right))

  prove every at, block in layout.bit_blocks {
    block.describes(layout.bit_rows(out.bits, at), :fork(left, right))
  } by {
    joins_bit_block(
      block,
      layout.bit_rows(a.bits, at),
      layout.bit_rows(b.bits, at),
      layout.bit_rows(out.bits, at),
      left,
      right,
    )
  }

  prove every at, block in layout.lane_blocks {
    block.describes(layout.lane_rows(out.lanes, at), :fork(left, right))
  } by {
    joins_lane_block(
      block,
      layout.lane_rows(a.lanes, at),
      layout.lane_rows(b.lanes, at),
      layout.lane_rows(out.lanes, at),
      left,
      right,
    )
  }
}

// What one site pays for grafting `piece` between two clades.
spec fn graft_price(site: Site, left: Clade, right: Clade, piece: Clade) -> Int {
  site.least(:fork(:fork(left, right), piece)) - site.least(:fork(left, right)) - site.least(piece)
}

pub spec fn graft_score(sites: [Site], left: Clade, right: Clade, piece: Clade) -> Int {
  score(sites, :fork(:fork(left, right), piece))
    - score(sites, :fork(left, right))
    - score(sites, piece)
}

pub proof fn grafts_clade(
  layout: Layout,
  a: Profile,
  b: Profile,
  c: Profile,
  left: Clade,
  right: Clade,
  piece: Clade,
) {
  require layout.describes(a, left), layout.describes(b, right), layout.describes(c, piece)

  claim layout.increase(a, b, c) == graft_score(layout.sites(), left, right, piece)

  prove every count in 0..=layout.bit_blocks.size {
    layout.bit_increase(a, b, c, count)
      == graft_score(bit_sites(layout.bit_blocks[..count]), left, right, piece)
  } by {
    if count > 0 {
      at = count - 1
      grafts_bit_block(
        layout.bit_blocks[at],
        layout.bit_rows(a.bits, at),
        layout.bit_rows(b.bits, at),
        layout.bit_rows(c.bits, at),
        left,
        right,
        piece,
        bit_count,
      )
    }
  }

  prove every count in 0..=layout.lane_blocks.size {
    layout.lane_increase(a, b, c, count)
      == graft_score(lane_sites(layout.lane_blocks[..count]), left, right, piece)
  } by {
    if count > 0 {
      at = count - 1
      grafts_lane_block(
        layout.lane_blocks[at],
        layout.lane_rows(a.lanes, at),
        layout.lane_rows(b.lanes, at),
        layout.lane_rows(c.lanes, at),
        left,
        right,
        piece,
        lane_count,
      )
    }
  }
}

proof fn joins_one_bit(
  block: BitBlock,
  a: [Bits],
  b: [Bits],
  left: Clade,
  right: Clade,
  position: Int,
) {
  require block.describes(a, left), block.describes(b, right), 0 <= position < bit_count

  spec site = block.sites[position]

  claim every state in 0..a.size {
    fits_join(a, b, state, position) == site.fits(:fork(left, right), state)
  }

  cost = block.cost + extra_at(block.extras, position)
  clades.is_one_change_away(site, cost, left)
  clades.is_one_change_away(site, cost, right)
  clades.follows_fitch(site, cost, left, right)
}

proof fn joins_bit_block(
  block: BitBlock,
  a: [Bits],
  b: [Bits],
  out: [Bits],
  left: Clade,
  right: Clade,
) {
  require joins_bits(a, b, out), block.describes(a, left), block.describes(b, right)

  claim block.describes(out, :fork(left, right))

  prove every position, site in block.sites {
    every state in 0..a.size {
      fits(out, state, position) == site.fits(:fork(left, right), state)
    }
  } by {
    joins_one_bit(block, a, b, left, right, position)
  }
}

proof fn grafts_bit_block(
  block: BitBlock,
  a: [Bits],
  b: [Bits],
  c: [Bits],
  left: Clade,
  right: Clade,
  piece: Clade,
  end: Int,
) {
  require block.describes(a, left), block.describes(b, right), block.describes(c, piece)
  require 0 <= end <= bit_count
  decreases end

  claim block.increase(a, b, c, end) == graft_score(block.sites[..end], left, right, piece)

  if end > 0 {
    position = end - 1
    site = block.sites[position]
    grafts_bit_block(block, a, b, c, left, right, piece, position)
    joins_one_bit(block, a, b, left, right, position)
    finds_a_misfit(a, b, c, position)
    cost = block.cost + extra_at(block.extras, position)
    clades.is_one_change_away(site, cost, :fork(left, right))
    clades.is_one_change_away(site, cost, piece)
    clades.follows_fitch(site, cost, :fork(left, right), piece)
    prove is_set(misfit_bits(a, b, c), position) == is_misfit(a, b, c, position)
    prove is_misfit(a, b, c, position) == not site.agrees(:fork(left, right), piece)
  }
}

proof fn sums_one_lane(
  block: LaneBlock,
  a: [Lanes],
  b: [Lanes],
  left: Clade,
  right: Clade,
  k: Int,
) {
  require block.describes(a, left), block.describes(b, right), 0 <= k < lane_count

  spec site = block.sites[k]

  claim least_sum(a, b, [], k, a.size)
    == site.least(:fork(left, right)) - site.least(left) - site.least(right)

  clades.two_meet(site, left, right)
  best = site.meeting(left, right)
  prove least_sum(a, b, [], k, a.size) <= cell(a, best, k) + cell(b, best, k) <= 2 * max_cost
}

proof fn joins_lane_block(
  block: LaneBlock,
  a: [Lanes],
  b: [Lanes],
  out: [Lanes],
  left: Clade,
  right: Clade,
) {
  require joins_lanes(block.costs, a, b, out), is_bounded(out)
  require block.describes(a, left), block.describes(b, right)

  claim block.describes(out, :fork(left, right))

  prove every k, site in block.sites {
    every from in 0..a.size { cell(out, from, k) == site.excess(:fork(left, right), from) }
  } by {
    sums_one_lane(block, a, b, left, right, k)
    clades.reaches_a_fork(site, left, right, from)
    costs = rows_from(block.costs, from * a.size, a.size)
    best = site.turn(left, right, from)
    prove every to in 0..a.size {
      cell(a, to, k) + cell(b, to, k) + cell(costs, to, k)
        == site.way(left, right, from, to) - site.least(left) - site.least(right)
    }

    prove least_sum(a, b, costs, k, a.size)
      <= cell(a, best, k) + cell(b, best, k) + cell(costs, best, k)
      <= 3 * max_cost
  }
}

proof fn grafts_lane_block(
  block: LaneBlock,
  a: [Lanes],
  b: [Lanes],
  c: [Lanes],
  left: Clade,
  right: Clade,
  piece: Clade,
  end: Int,
) {
  require block.describes(a, left), block.describes(b, right), block.describes(c, piece)
  require 0 <= end <= lane_count
  decreases end

  claim range_list(0, end).sum(k => lane_increase(a, b, c, k))
    == graft_score(block.sites[..end], left, right, piece)

  if end > 0 {
    k = end - 1
    site = block.sites[k]
    grafts_lane_block(block, a, b, c, left, right, piece, k)
    sums_one_lane(block, a, b, left, right, k)
    clades.three_meet(site, left, right, piece)
    prove every state in 0..a.size {
      cell(a, state, k) + cell(b, state, k) + cell(c, state, k)
        == site.reach_three(left, right, piece, state)
          - site.least(left)
          - site.least(right)
          - site.least(piece)
    }

    prove lane_increase(a, b, c, k) == graft_price(site, left, right, piece)
  }
}
