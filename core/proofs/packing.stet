// Why adding a block adds just its traits to every tree's score.

part of packing

// Whether it describes the study's items, and scores just these parts of the study.
spec fn Packed.has_packed(
  self,
  study: Study,
  fixed_cost: Int,
  evens: [EvenTrait],
  uneven: [Column],
) -> Bool {
  @items.size == study.names.size and @describes_items() and every clade: Clade {
    @score(clade) == fixed_cost + evens_score(evens, clade) + columns_score(uneven, clade)
  }
}

spec fn Packed.describes_first(self, count: Int) -> Bool {
  every item, profile in @items {
    item >= count or (@layout.fits(profile) and @layout.describes(profile, :item(item)))
  }
}

proof fn adds_bit_sites(before: Layout, after: Layout, clade: Clade) {
  spec count = before.bit_blocks.size

  require after.bit_blocks.size == count + 1,
    identical(after.bit_blocks[..count], before.bit_blocks)
  require identical(after.lane_blocks, before.lane_blocks)

  spec added = after.bit_blocks[count].sites

  claim score(after.sites(), clade) == score(before.sites(), clade) + score(added, clade)

  prove profiles.bit_sites(after.bit_blocks) == profiles.bit_sites(before.bit_blocks) + added
}

proof fn adds_lane_sites(before: Layout, after: Layout, clade: Clade) {
  spec count = before.lane_blocks.size

  require after.lane_blocks.size == count + 1,
    identical(after.lane_blocks[..count], before.lane_blocks)
  require identical(after.bit_blocks, before.bit_blocks)

  spec added = after.lane_blocks[count].sites

  claim score(after.sites(), clade) == score(before.sites(), clade) + score(added, clade)

  prove profiles.lane_sites(after.lane_blocks) == profiles.lane_sites(before.lane_blocks) + added
}
