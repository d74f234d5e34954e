// Packs a study's traits into profiles, leaving out whatever costs the same in every tree.

import ./profiles {
  BitBlock, Bits, LaneBlock, Lanes, Layout, Profile, bit_count, is_bounded, lane_count,
}
import ./study { Column, Study }

pub data Packed {
  layout: Layout,
  // Each item's profile.
  items: List<Profile>,
  // What every tree pays for the values that were left out.
  fixed_cost: Int,
}

// A trait whose changes all cost the same, with its states renumbered.
type EvenTrait { state_count: Size, observed: List<Size?> }

pub fn pack(study: Study) -> Packed {
  items = List.filled(study.item_count(), Profile())
  var packed = Packed { layout: Layout {}, items, fixed_cost: 0 }
  var even_by_cost = Map<Int, List<EvenTrait>>(), uneven = List<Column>()
  for column in study.columns {
    counts = state_counts(column)
    cost = even_cost(column, counts) else {
      uneven.push(column)
      continue
    }

    // A state that only one item has takes one change wherever that item goes, unless it's the
    // state that the whole tree starts from.
    even = without_lone_states(column, counts)
    lone_count = counts.count(count => count == 1)
    packed.fixed_cost += cost
      * if even.state_count == 0 { max(lone_count - 1, 0) } else { lone_count }
    if even.state_count > 1 and cost > 0 { even_by_cost.get_or_insert(cost, []).push(even) }
  }

  // A block has as many rows as its widest trait, so traits of like width go together.
  for cost, traits in even_by_cost {
    by_width = traits.sorted_by(even => even.state_count)
    for block in by_width.chunks(bit_count) { packed.add_bit_block(block, cost) }
  }

  uneven.sort_by(column => column.table.state_count())
  for block in uneven.chunks(lane_count) { packed.add_lane_block(block) }

  packed
}

// How many items have each state.
fn state_counts(column: Column) -> List<Int> {
  var counts = List.filled(column.table.state_count(), 0)
  for known in column.observed {
    if known is some(state) { counts[state] += 1 }
  }

  counts
}

// The cost of each change that a cheapest history needs, if they're all the same. If the items have
// just two states, no third one helps. If they have more, one that no item has might lie between
// them.
fn even_cost(column: Column, counts: [Int]) -> Int? {
  costs = column.table.costs
  seen = List.filled_by(counts.size, state => state).filter(state => counts[state] > 0)
  [a, b, ..] = seen else return 0
  cost = costs[a][b]
  if seen.size == 2 { return cost }

  for from in 0..costs.size {
    if costs[from][..from].any(other => other != cost) { return none }
  }

  cost
}

// Treats a state that only one item has as unknown.
fn without_lone_states(column: Column, counts: [Int]) -> EvenTrait {
  var numbers = List.filled<Size?>(counts.size, none), state_count: Size = 0
  for state, count in counts {
    if count < 2 { continue }
    numbers[state] = state_count
    state_count += 1
  }

  EvenTrait { state_count, observed: column.observed.map(known => numbers[try known]) }
}

// An unknown value fits every state, and so does a bit that no trait uses.
fn Packed.add_bit_block(edit self, traits: [EvenTrait], cost: Int) {
  state_count = traits[traits.size - 1].state_count
  @layout.bit_blocks.push(BitBlock { state_count, cost })
  for item in 0..@items.size {
    var rows = List.filled<Bits>(state_count, [u64.max_value(); 4])
    for position, even in traits {
      known = even.observed[item] else continue
      for state in 0..state_count {
        if state != known { rows[state][position / 64] &= ~(u64(1) << (position % 64)) }
      }
    }

    @items[item].add_bits(rows)
  }
}

// An unknown value costs nothing from any state, and nor does a lane that no trait uses. A trait
// with too few states is filled up with copies of its last, which changes no score.
fn Packed.add_lane_block(edit self, columns: [Column]) {
  state_count = columns[columns.size - 1].table.state_count()
  var costs = List.filled<Lanes>(state_count * state_count, [0; lane_count])
  for lane, column in columns {
    invariant is_bounded(costs)

    last = column.table.state_count() - 1
    for from in 0..state_count {
      invariant is_bounded(costs)

      for to in 0..state_count {
        invariant is_bounded(costs)

        costs[from * state_count + to][lane] =
          u32(column.table.costs[min(from, last)][min(to, last)])
      }
    }
  }

  for item in 0..@items.size {
    var rows = List.filled<Lanes>(state_count, [0; lane_count])
    for lane, column in columns {
      invariant is_bounded(rows)

      known = column.observed[item] else continue
      for from in 0..state_count {
        invariant is_bounded(rows)

        rows[from][lane] = costs[from * state_count + known][lane]
      }
    }

    @items[item].add_lanes(rows)
  }

  @layout.lane_blocks.push(LaneBlock(state_count, costs))
}

// The score of the tree that has just these two items.
pub fn Packed.pair_score(self, a: Size, b: Size) -> Int {
  @fixed_cost + @layout.graft_cost(@items[a], @items[a], @items[b], Int.max_value())
}
