// Where each block's rows lie in a profile, and what `join` and `graft_cost` do with them all.

part of profiles

pub spec fn Layout.bits_before(self, at: Int) -> Int {
  rows_before(@bit_blocks.map(block => Int(block.state_count)), at)
}

pub spec fn Layout.lanes_before(self, at: Int) -> Int {
  rows_before(@lane_blocks.map(block => Int(block.state_count)), at)
}

pub spec fn rows_before(sizes: [Int], at: Int) -> Int {
  decreases at

  claim result >= 0

  if not 0 < at <= sizes.size { 0 } else { rows_before(sizes, at - 1) + max(sizes[at - 1], 0) }
}

pub proof fn blocks_are_in_order(sizes: [Int], earlier: Int, later: Int) {
  require 0 <= earlier < later <= sizes.size

  about rows_before(sizes, earlier), rows_before(sizes, later)

  decreases later

  claim rows_before(sizes, earlier) + sizes[earlier] <= rows_before(sizes, later)

  if earlier < later - 1 { blocks_are_in_order(sizes, earlier, later - 1) }
}

pub spec fn Layout.bit_rows(self, bits: [Bits], at: Int) -> [Bits] {
  if not 0 <= at < @bit_blocks.size { return [] }
  rows_from(bits, @bits_before(at), @bit_blocks[at].state_count)
}

pub spec fn Layout.lane_rows(self, lanes: [Lanes], at: Int) -> [Lanes] {
  if not 0 <= at < @lane_blocks.size { return [] }
  rows_from(lanes, @lanes_before(at), @lane_blocks[at].state_count)
}

pub spec fn Layout.joins(self, a: Profile, b: Profile, out: Profile) -> Bool {
  (every at in 0..@bit_blocks.size {
    joins_bits(@bit_rows(a.bits, at), @bit_rows(b.bits, at), @bit_rows(out.bits, at))
  })
    and every at, block in @lane_blocks {
      joins_lanes(
        block.costs,
        @lane_rows(a.lanes, at),
        @lane_rows(b.lanes, at),
        @lane_rows(out.lanes, at),
      )
    }
}

pub spec fn Layout.increase(self, a: Profile, b: Profile, piece: Profile) -> Int {
  @bit_increase(a, b, piece, @bit_blocks.size) + @lane_increase(a, b, piece, @lane_blocks.size)
}

// What the first `count` blocks add.
pub spec fn Layout.bit_increase(self, a: Profile, b: Profile, piece: Profile, count: Int) -> Int {
  decreases count

  claim result >= 0

  if not 0 < count <= @bit_blocks.size { return 0 }

  at = count - 1
  @bit_increase(a, b, piece, at) + @bit_blocks[at].increase(
    @bit_rows(a.bits, at),
    @bit_rows(b.bits, at),
    @bit_rows(piece.bits, at),
    bit_count,
  )
}

// What a block's first `end` traits add.
spec fn BitBlock.increase(self, a: [Bits], b: [Bits], piece: [Bits], end: Int) -> Int {
  misfits(a, b, piece, end) * @cost + extras_of(misfit_bits(a, b, piece), @extras, end)
}

pub spec fn Layout.lane_increase(self, a: Profile, b: Profile, piece: Profile, count: Int) -> Int {
  decreases count

  claim result >= 0

  if not 0 < count <= @lane_blocks.size { return 0 }

  at = count - 1
  @lane_increase(a, b, piece, at)
    + lanes_increase(@lane_rows(a.lanes, at), @lane_rows(b.lanes, at), @lane_rows(piece.lanes, at))
}

// Whether the profile has just the rows that the blocks take up.
pub spec fn Layout.fits(self, profile: Profile) -> Bool {
  profile.bits.size == @bits_before(@bit_blocks.size)
    and profile.lanes.size == @lanes_before(@lane_blocks.size)
}

// A profile that gets the rows for a new block still describes its clade.
pub proof fn takes_bit_block(
  before: Layout,
  after: Layout,
  was: Profile,
  now: Profile,
  clade: Clade,
) {
  spec count = before.bit_blocks.size

  require before.fits(was), before.describes(was, clade)
  require after.bit_blocks.size == count + 1,
    identical(after.bit_blocks[..count], before.bit_blocks)
  require identical(after.lane_blocks, before.lane_blocks), now.lanes == was.lanes
  require was.bits.is_prefix_of(now.bits),
    after.bit_blocks[count].describes(now.bits[was.bits.size..], clade)

  claim after.fits(now) and after.describes(now, clade)

  prove every at in 0..=count { after.bits_before(at) == before.bits_before(at) }
}

pub proof fn takes_lane_block(
  before: Layout,
  after: Layout,
  was: Profile,
  now: Profile,
  clade: Clade,
) {
  spec count = before.lane_blocks.size

  require before.fits(was), before.describes(was, clade)
  require after.lane_blocks.size == count + 1,
    identical(after.lane_blocks[..count], before.lane_blocks)
  require identical(after.bit_blocks, before.bit_blocks), now.bits == was.bits
  require was.lanes.is_prefix_of(now.lanes),
    after.lane_blocks[count].describes(now.lanes[was.lanes.size..], clade)

  claim after.fits(now) and after.describes(now, clade)

  prove every at in 0..=count { after.lanes_before(at) == before.lanes_before(at) }
}
