// Builds a block of bits from traits whose changes all cost the same, and each item's rows for it.

part proofs/bit_blocks

import ./clades { Clade, Site, score }
import ./extras { extras_for }
import ./profiles { BitBlock, Bits, bit_count, fits }
import ./shortcuts
import ./simplifying { EvenTrait, evens_score }
import ./traits { Cost }

pub spec fn is_block_for(block: BitBlock, traits: [EvenTrait]) -> Bool {
  block.cost > 0 and block.sites == bit_sites(traits, block.state_count, block.cost)
}

pub fn block_for(traits: [EvenTrait]) -> BitBlock {
  proved require 0 < traits.size <= bit_count and every even in traits { even.cost > 0 }

  claim is_block_for(result, traits)
  claim every clade: Clade { score(result.sites, clade) == evens_score(traits, clade) } by {
    bit_sites_add_up(traits, result.state_count, result.cost, clade, bit_count)
  }

  state_count = traits.map(even => even.state_count).max() else panic("a block has a trait")
  cost = traits.map(even => even.cost).min() else panic("a block has a trait")
  extras = extras_for(traits.map(even => Cost(even.cost - cost)))
  BitBlock(state_count, cost, extras, proof_only(bit_sites(traits, state_count, cost)))
}

pub fn item_rows(block: BitBlock, traits: [EvenTrait], item: Size) -> List<Bits> {
  proved require is_block_for(block, traits)

  claim block.describes(result, :item(item)) by { bits_describe_item(block, traits, result, item) }

  item_bits(traits, block.state_count, item)
}

// An unknown value fits every state, and so does a bit that no trait uses.
fn item_bits(traits: [EvenTrait], state_count: Size, item: Size) -> List<Bits> {
  claim are_item_bits(result, traits, state_count, item)

  var rows = List.filled<Bits>(state_count, [u64.max_value(); 4])
  for position, even in traits {
    known = even.observed[item] else continue
    for state in 0..state_count {
      if state != known { rows[state][position / 64] &= ~(u64(1) << (position % 64)) }
    }
  }

  rows
}
