// Packs a study's traits into profiles, leaving out whatever costs the same in every tree.

part proofs/packing

import ./clades { Clade, Site, score }
import ./columns { columns_score, is_a_valid_site, site_of }
import ./profiles {
  BitBlock, Bits, Extra, LaneBlock, Lanes, Layout, Profile, bit_count, cell, extra_at, fits,
  is_bounded, is_set, lane_count,
}
import ./shortcuts
import ./simplifying { EvenTrait, Simplified, evens_score, simplify }
import ./study { Column, Study }
import ./traits { Cost, max_cost }

pub data Packed {
  layout: Layout,
  // Each item's profile.
  items: List<Profile>,
  // The profile of nothing at all, which fits every state.
  blank: Profile,
  // What every tree pays for the values that were left out.
  fixed_cost: Int,
}

pub spec fn Packed.describes_items(self) -> Bool {
  every item, profile in @items {
    @layout.fits(profile) and @layout.describes(profile, :item(item))
  }
}

pub spec fn Packed.is_ready(self) -> Bool {
  @describes_items() and @layout.describes(@blank, :nothing)
}

// The score that the search gives a tree.
pub spec fn Packed.score(self, clade: Clade) -> Int { @fixed_cost + score(@layout.sites(), clade) }

// Whether it gives every tree of the study's items the score that the study does.
pub spec fn Packed.is_of(self, study: Study) -> Bool {
  @items.size == study.names.size and @is_ready() and every clade: Clade {
    if clade.has_all(@items.size) { @score(clade) == columns_score(study.columns, clade) }
  }
}

pub fn pack(study: Study) -> Packed {
  claim result.is_of(study)

  Simplified { evens, uneven, fixed_cost } = simplify(study)
  items = List.filled(study.item_count(), Profile())
  var packed = Packed { layout: Layout {}, items, blank: Profile(), fixed_cost }
  packed.add_bit_blocks(evens)
  packed.add_lane_blocks(uneven)
  packed.blank = packed.layout.blank()
  packed
}

// A block is quickest if its traits cost the same, and it has as many rows as its widest trait. So
// traits of like cost go together, and then those of like width.
fn Packed.add_bit_blocks(edit self, traits: [EvenTrait]) {
  proved require @describes_items() and every even in traits { even.cost > 0 }

  claim @describes_items() and @items.size == old @items.size
  claim every clade: Clade {
    @score(clade) == (old self).score(clade) + evens_score(traits, clade)
  }

  sorted = traits.sorted_by(even => (even.cost, even.state_count))
  var start = 0
  while start < sorted.size {
    invariant 0 <= start <= sorted.size and every clade: Clade {
      @score(clade) == (old self).score(clade) + evens_score(sorted[..start], clade)
    }

    end = min(start + bit_count, sorted.size)
    @add_bit_block(sorted[start..end])
    start = end
  }
}

fn Packed.add_lane_blocks(edit self, columns: [Column]) {
  proved require @describes_items()

  claim @describes_items() and @items.size == old @items.size
  claim every clade: Clade {
    @score(clade) == (old self).score(clade) + columns_score(columns, clade)
  }

  by_width = columns.sorted_by(column => column.values.size)
  var start = 0
  while start < by_width.size {
    invariant 0 <= start <= by_width.size and every clade: Clade {
      @score(clade) == (old self).score(clade) + columns_score(by_width[..start], clade)
    }

    end = min(start + lane_count, by_width.size)
    @add_lane_block(by_width[start..end])
    start = end
  }
}

// The first trait has to be the cheapest.
fn Packed.add_bit_block(edit self, traits: [EvenTrait]) {
  proved require 0 < traits.size <= bit_count and @describes_items()
  proved require every even in traits { even.cost >= traits[0].cost > 0 }

  claim @describes_items() and @items.size == old @items.size
  claim every clade: Clade {
    @score(clade) == (old self).score(clade) + evens_score(traits, clade)
  }

  state_count = traits.map(even => even.state_count).max() else panic("a block has a trait")
  cost = traits[0].cost
  extras = extras_for(traits.map(even => Cost(even.cost - cost)))
  @layout.bit_blocks.push(
    BitBlock(state_count, cost, extras, proof_only(bit_sites(traits, state_count, cost)))
  )
  spec block = @layout.bit_blocks[@layout.bit_blocks.size - 1]
  prove profiles.bit_sites(@layout.bit_blocks)
    == profiles.bit_sites(old @layout.bit_blocks) + block.sites
  prove every clade: Clade {
    @score(clade) == (old self).score(clade) + evens_score(traits, clade)
  } by {
    bit_sites_add_up(traits, state_count, cost, clade, bit_count)
  }

  for item in 0..@items.size {
    invariant every at in 0..item {
      @layout.fits(@items[at]) and @layout.describes(@items[at], :item(at))
    }

    rows = item_bits(traits, state_count, item)
    proof bits_describe_item(block, traits, rows, item)
    @items[item].add_bits(rows)
    proof profiles.takes_bit_block(
      old @layout,
      @layout,
      (old @items)[item],
      @items[item],
      :item(item),
    )
  }
}

// Extras that add up to these amounts. Each one at least halves the largest that's left, and uses
// up one of the different amounts, so there are only a few.
fn extras_for(amounts: [Cost]) -> List<Extra> {
  proved require amounts.size <= bit_count

  claim every position in 0..bit_count {
    extra_at(result, position) == (amounts.get(position) else 0)
  }

  var extras = List<Extra>(), left = copy amounts

  // allow(may-not-terminate): the largest amount that's left falls each time
  while left.max() is some(largest) and largest > 0 {
    invariant left.size == amounts.size and every position in 0..bit_count {
      extra_at(extras, position) + (left.get(position) else 0) == (amounts.get(position) else 0)
    }

    cost = left.filter(amount => amount > largest / 2).min() else panic("the largest is one")
    extras.push(Extra { traits: at_least(left, cost), cost })
    left = left.map(amount => if amount >= cost { Cost(amount - cost) } else { amount })
  }

  extras
}

// A bit for each amount that's at least this much.
fn at_least(amounts: [Cost], least: Cost) -> Bits {
  proved require amounts.size <= bit_count

  claim every position in 0..bit_count {
    is_set(result, position) == (position < amounts.size and amounts[position] >= least)
  }

  var row: Bits = [0; 4]
  for position, amount in amounts {
    if amount >= least { row[position / 64] |= u64(1) << (position % 64) }
  }

  row
}

// An unknown value fits every state, and so does a bit that no trait uses.
fn item_bits(traits: [EvenTrait], state_count: Size, item: Size) -> List<Bits> {
  claim are_item_bits(result, traits, state_count, item)

  var rows = List.filled<Bits>(state_count, [u64.max_value(); 4])
  for position, even in traits {
    known = even.observed[item] else continue
    for state in 0..state_count {
      if state != known { rows[state][position / 64] &= ~(u64(1) << (position % 64)) }
    }
  }

  rows
}

// The columns have to be sorted by their number of states.
fn Packed.add_lane_block(edit self, columns: [Column]) {
  spec widest = columns[columns.size - 1].values.size

  proved require 0 < columns.size <= lane_count and @describes_items()
  proved require every column in columns { column.values.size <= widest }

  claim @describes_items() and @items.size == old @items.size
  claim every clade: Clade {
    @score(clade) == (old self).score(clade) + columns_score(columns, clade)
  }

  state_count = columns[columns.size - 1].table.state_count
  var costs = List<Lanes>()
  for pair in 0..state_count * state_count {
    costs.push(lane_costs(columns, pair / state_count, pair % state_count))
  }

  proof costs_are_of_sites(columns, state_count, costs)
  @layout.lane_blocks.push(
    LaneBlock(state_count, costs, proof_only(lane_sites(columns, state_count)))
  )
  spec block = @layout.lane_blocks[@layout.lane_blocks.size - 1]
  prove profiles.lane_sites(@layout.lane_blocks)
    == profiles.lane_sites(old @layout.lane_blocks) + block.sites
  prove every clade: Clade {
    @score(clade) == (old self).score(clade) + columns_score(columns, clade)
  } by {
    lane_sites_add_up(columns, state_count, clade, lane_count)
  }

  for item in 0..@items.size {
    invariant @items.size == old @items.size

    rows = List.filled_by(state_count, from => item_lanes(columns, from, item))
    proof lanes_describe_item(block, columns, rows, item)
    @items[item].add_lanes(rows)
    proof profiles.takes_lane_block(
      old @layout,
      @layout,
      (old @items)[item],
      @items[item],
      :item(item),
    )
  }
}

// A lane that no trait uses costs nothing.
fn lane_costs(columns: [Column], from: Size, to: Size) -> Lanes {
  claim are_costs(result, columns, from, to)

  var row: Lanes = [0; lane_count]
  for lane, column in columns { row[lane] = padded_cost(column, from, to) }

  row
}

// An unknown value costs nothing from any state.
fn item_lanes(columns: [Column], from: Size, item: Size) -> Lanes {
  claim are_item_lanes(result, columns, from, item)

  var row: Lanes = [0; lane_count]
  for lane, column in columns {
    if column.observed[item] is some(known) { row[lane] = padded_cost(column, from, known) }
  }

  row
}

// A trait with too few states is filled up with copies of its last, which changes no score.
fn padded_cost(column: Column, from: Size, to: Size) -> u32 {
  claim result == site_of(column).cost(from, to) <= max_cost

  last = column.table.state_count - 1
  u32(column.table.cost(min(from, last), min(to, last)))
}

// What it adds to the scores of two subtrees to join them by a branch.
pub fn Packed.join_cost(self, a: Profile, b: Profile) -> Int {
  proved require @is_ready()

  spec sites = @layout.sites()

  claim every left: Clade {
    every right: Clade {
      if @layout.describes(a, left) and @layout.describes(b, right) {
        result == score(sites, :fork(left, right)) - score(sites, left) - score(sites, right)
      }
    }
  } by {
    profiles.grafts_clade(@layout, @blank, a, b, :nothing, left, right)
    clades.nothing_changes_no_score(sites, left, right)
  }

  @layout.graft_cost(@blank, a, b, Int.max_value()).amount
}

// The score of the tree that has just these two items.
pub fn Packed.pair_score(self, a: Size, b: Size) -> Int {
  proved require @is_ready()

  claim result == @score(:fork(:item(a), :item(b)))

  proof clades.a_leaf_scores_nothing(@layout.sites(), :item(a))
  proof clades.a_leaf_scores_nothing(@layout.sites(), :item(b))
  @fixed_cost + @join_cost(@items[a], @items[b])
}
