// Why a block of lanes scores as its columns do, and why each item's rows describe that item.

part of lane_blocks

spec fn lane_site(columns: [Column], count: Int, lane: Int) -> Site {
  if 0 <= lane < columns.size {
    Site { ..site_of(columns[lane]), count }
  } else {
    Site { count, prices: :even(0), observed: [] }
  }
}

spec fn lane_sites(columns: [Column], count: Int) -> [Site] {
  range_list(0, lane_count).map(lane => lane_site(columns, count, lane))
}

spec fn are_costs(row: Lanes, columns: [Column], from: Int, to: Int) -> Bool {
  every lane in 0..lane_count {
    max_cost >= row[lane] == lane_site(columns, 0, lane).cost(from, to)
  }
}

spec fn are_item_lanes(row: Lanes, columns: [Column], from: Int, item: Int) -> Bool {
  every lane in 0..lane_count {
    max_cost >= row[lane] == lane_site(columns, 0, lane).reach(:item(item), from)
  }
}

proof fn costs_are_of_sites(columns: [Column], count: Int, costs: [Lanes]) {
  require count > 0, every column in columns { column.values.size <= count }
  require costs.size == count * count
  require every at, row in costs { are_costs(row, columns, at / count, at % count) }

  claim profiles.are_lane_sites(lane_sites(columns, count), count, costs)

  prove every lane in 0..lane_count { lane_site(columns, count, lane).is_valid() } by {
    if lane < columns.size { is_a_valid_site(columns[lane], count) }
  }
}

proof fn lanes_describe_item(block: LaneBlock, columns: [Column], rows: [Lanes], item: Int) {
  require block.sites == lane_sites(columns, block.state_count), rows.size == block.state_count
  require every from, row in rows { are_item_lanes(row, columns, from, item) }

  claim block.describes(rows, :item(item))

  prove every lane, site in block.sites {
    every state in 0..block.state_count {
      cell(rows, state, lane) == site.excess(:item(item), state)
    }
  } by {
    clades.a_leaf_is_free(site, :item(item))
  }
}

proof fn lane_sites_add_up(columns: [Column], count: Int, clade: Clade, end: Int) {
  require 0 <= end <= lane_count, count > 0, every column in columns { column.values.size <= count }
  decreases end

  spec sites = lane_sites(columns, count)

  claim score(sites[..end], clade) == columns_score(columns[..min(end, columns.size)], clade)

  if end > 0 {
    at = end - 1
    lane_sites_add_up(columns, count, clade, at)
    if at < columns.size {
      is_a_valid_site(columns[at], columns[at].values.size)
      shortcuts.may_pad(site_of(columns[at]), count, clade)
    } else {
      shortcuts.is_free(sites[at], clade)
    }
  }
}
