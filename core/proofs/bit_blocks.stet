// Why a block of bits scores as its traits do, and why each item's rows describe that item.

part of bit_blocks

// A bit that no trait uses has the block's own cost.
spec fn bit_sites(traits: [EvenTrait], count: Int, cost: Int) -> [Site] {
  range_list(0, bit_count).map(position => if position < traits.size {
    Site { ..traits[position].site(), count }
  } else {
    Site { count, prices: :even(cost), observed: [] }
  })
}

spec fn are_item_bits(rows: [Bits], traits: [EvenTrait], state_count: Int, item: Int) -> Bool {
  rows.size == state_count and every state in 0..state_count {
    every position in 0..bit_count {
      fits(rows, state, position)
        == not (position < traits.size
          and traits[position].observed.get(item) is some(some(known))
          and known != state)
    }
  }
}

proof fn bits_describe_item(block: BitBlock, traits: [EvenTrait], rows: [Bits], item: Int) {
  require block.sites == bit_sites(traits, block.state_count, block.cost), block.cost > 0
  require are_item_bits(rows, traits, block.state_count, item)

  claim block.describes(rows, :item(item))

  prove every position, site in block.sites {
    every state in 0..block.state_count {
      fits(rows, state, position) == site.fits(:item(item), state)
    }
  } by {
    clades.a_leaf_is_free(site, :item(item))
  }
}

proof fn bit_sites_add_up(traits: [EvenTrait], count: Int, cost: Int, clade: Clade, end: Int) {
  require 0 <= end <= bit_count, count > 0, cost >= 0
  require every even in traits { even.state_count <= count }
  decreases end

  spec sites = bit_sites(traits, count, cost)

  claim score(sites[..end], clade) == evens_score(traits[..min(end, traits.size)], clade)

  if end > 0 {
    at = end - 1
    bit_sites_add_up(traits, count, cost, clade, at)
    if at < traits.size {
      shortcuts.may_pad(traits[at].site(), count, clade)
    } else {
      shortcuts.is_free(sites[at], clade)
    }
  }
}
