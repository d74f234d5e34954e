// Builds a block of lanes from traits whose changes have different costs, and each item's rows for
// it.

part proofs/lane_blocks

import ./clades { Clade, Site, score }
import ./columns { columns_score, is_a_valid_site, site_of }
import ./profiles { LaneBlock, Lanes, cell, is_bounded, lane_count }
import ./shortcuts
import ./study { Column }
import ./traits { max_cost }

pub spec fn is_block_for(block: LaneBlock, columns: [Column]) -> Bool {
  block.sites == lane_sites(columns, block.state_count)
}

pub fn block_for(columns: [Column]) -> LaneBlock {
  proved require 0 < columns.size <= lane_count

  claim is_block_for(result, columns)
  claim every clade: Clade { score(result.sites, clade) == columns_score(columns, clade) } by {
    lane_sites_add_up(columns, result.state_count, clade, lane_count)
  }

  state_count =
    columns.map(column => column.table.state_count).max() else panic("a block has a trait")
  var costs = List<Lanes>()
  for pair in 0..state_count * state_count {
    costs.push(lane_costs(columns, pair / state_count, pair % state_count))
  }

  proof costs_are_of_sites(columns, state_count, costs)
  LaneBlock(state_count, costs, proof_only(lane_sites(columns, state_count)))
}

pub fn item_rows(block: LaneBlock, columns: [Column], item: Size) -> List<Lanes> {
  proved require is_block_for(block, columns)

  claim is_bounded(result)
  claim block.describes(result, :item(item)) by {
    lanes_describe_item(block, columns, result, item)
  }

  List.filled_by(block.state_count, from => item_lanes(columns, from, item))
}

// A lane that no trait uses costs nothing.
fn lane_costs(columns: [Column], from: Size, to: Size) -> Lanes {
  claim are_costs(result, columns, from, to)

  var row: Lanes = [0; lane_count]
  for lane, column in columns { row[lane] = padded_cost(column, from, to) }

  row
}

// An unknown value costs nothing from any state.
fn item_lanes(columns: [Column], from: Size, item: Size) -> Lanes {
  claim are_item_lanes(result, columns, from, item)

  var row: Lanes = [0; lane_count]
  for lane, column in columns {
    if column.observed[item] is some(known) { row[lane] = padded_cost(column, from, known) }
  }

  row
}

// A trait with too few states is filled up with copies of its last, which changes no score.
fn padded_cost(column: Column, from: Size, to: Size) -> u32 {
  claim result == site_of(column).cost(from, to) <= max_cost

  last = column.table.state_count - 1
  u32(column.table.cost(min(from, last), min(to, last)))
}
