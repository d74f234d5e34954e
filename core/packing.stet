// Packs a study's traits into blocks, and its items into profiles that have rows for each block.

part proofs/packing

import ./bit_blocks
import ./clades { Clade, score }
import ./columns { columns_score }
import ./lane_blocks
import ./profiles { Layout, Profile, bit_count, lane_count }
import ./simplifying { EvenTrait, Simplified, evens_score, simplify }
import ./study { Column, Study }

pub data Packed {
  layout: Layout,
  // Each item's profile.
  items: List<Profile>,
  // The profile of nothing at all, which fits every state.
  blank: Profile,
  // What every tree pays for the values that were left out.
  fixed_cost: Int,
}

pub spec fn Packed.describes_items(self) -> Bool {
  every item, profile in @items {
    @layout.fits(profile) and @layout.describes(profile, :item(item))
  }
}

pub spec fn Packed.is_ready(self) -> Bool {
  @describes_items() and @layout.describes(@blank, :nothing)
}

// The score that the search gives a tree.
pub spec fn Packed.score(self, clade: Clade) -> Int { @fixed_cost + score(@layout.sites(), clade) }

// Whether it gives every tree of the study's items the score that the study does.
pub spec fn Packed.is_of(self, study: Study) -> Bool {
  @items.size == study.names.size and @is_ready() and every clade: Clade {
    if clade.has_all(@items.size) { @score(clade) == columns_score(study.columns, clade) }
  }
}

pub fn pack(study: Study) -> Packed {
  claim result.is_of(study)

  Simplified { evens, uneven, fixed_cost } = simplify(study)
  items = List.filled(study.item_count(), Profile())
  var packed = Packed { layout: Layout {}, items, blank: Profile(), fixed_cost }

  // A block is quickest if its traits cost the same, and it has as many rows as its widest trait.
  // So traits of like cost go together, and then those of like width.
  by_cost = evens.sorted_by(even => (even.cost, even.state_count))
  by_width = uneven.sorted_by(column => column.values.size)
  for at in 0..by_cost.size.ceil_div(bit_count) {
    invariant packed.has_packed(study, fixed_cost, by_cost.first_items(at * bit_count), [])

    packed.add_bit_block(by_cost.chunk_up_to(at, bit_count))
  }

  for at in 0..by_width.size.ceil_div(lane_count) {
    invariant packed.has_packed(study, fixed_cost, by_cost, by_width.first_items(at * lane_count))

    packed.add_lane_block(by_width.chunk_up_to(at, lane_count))
  }

  packed.blank = packed.layout.blank()
  packed
}

fn Packed.add_bit_block(edit self, traits: [EvenTrait]) {
  proved require 0 < traits.size <= bit_count and @describes_items()
  proved require every even in traits { even.cost > 0 }

  claim @describes_items() and @items.size == old @items.size
  claim every clade: Clade {
    @score(clade) == (old self).score(clade) + evens_score(traits, clade)
  }

  @layout.bit_blocks.push(bit_blocks.block_for(traits))
  block = @layout.bit_blocks[@layout.bit_blocks.size - 1]
  for item in 0..@items.size {
    invariant @describes_first(item)

    @items[item].add_bits(bit_blocks.item_rows(block, traits, item))
    proof profiles.takes_bit_block(
      old @layout,
      @layout,
      (old @items)[item],
      @items[item],
      :item(item),
    )
  }
}

fn Packed.add_lane_block(edit self, columns: [Column]) {
  proved require 0 < columns.size <= lane_count and @describes_items()

  claim @describes_items() and @items.size == old @items.size
  claim every clade: Clade {
    @score(clade) == (old self).score(clade) + columns_score(columns, clade)
  }

  @layout.lane_blocks.push(lane_blocks.block_for(columns))
  block = @layout.lane_blocks[@layout.lane_blocks.size - 1]
  for item in 0..@items.size {
    @items[item].add_lanes(lane_blocks.item_rows(block, columns, item))
    proof profiles.takes_lane_block(
      old @layout,
      @layout,
      (old @items)[item],
      @items[item],
      :item(item),
    )
  }
}
