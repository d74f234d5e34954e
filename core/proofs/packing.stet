// Why each item's profile describes that item.

part of packing

pub spec fn site_of(column: Column) -> Site {
  Site { count: column.values.size, prices: :listed(column.table.costs), observed: column.observed }
}

spec fn bit_sites(traits: [EvenTrait], count: Int, cost: Int) -> [Site] {
  range_list(0, bit_count).map(position => {
    observed = if position < traits.size { traits[position].observed } else { [] }
    Site { count, prices: :even(cost), observed }
  })
}

spec fn lane_site(columns: [Column], count: Int, lane: Int) -> Site {
  if 0 <= lane < columns.size {
    Site { ..site_of(columns[lane]), count }
  } else {
    Site { count, prices: :even(0), observed: [] }
  }
}

spec fn lane_sites(columns: [Column], count: Int) -> [Site] {
  range_list(0, lane_count).map(lane => lane_site(columns, count, lane))
}

spec fn are_item_bits(rows: [Bits], traits: [EvenTrait], state_count: Int, item: Int) -> Bool {
  rows.size == state_count and every state in 0..state_count {
    every position in 0..bit_count {
      fits(rows, state, position)
        == not (position < traits.size
          and traits[position].observed.get(item) is some(some(known))
          and known != state)
    }
  }
}

proof fn bits_describe_item(block: BitBlock, traits: [EvenTrait], rows: [Bits], item: Int) {
  require block.sites == bit_sites(traits, block.state_count, block.cost), block.cost > 0
  require are_item_bits(rows, traits, block.state_count, item)

  claim block.describes(rows, :item(item))

  prove every position, site in block.sites {
    every state in 0..block.state_count {
      fits(rows, state, position) == site.fits(:item(item), state)
    }
  } by {
    clades.a_leaf_is_free(site, :item(item))
  }
}

spec fn are_costs(row: Lanes, columns: [Column], from: Int, to: Int) -> Bool {
  every lane in 0..lane_count {
    max_cost >= row[lane] == lane_site(columns, 0, lane).cost(from, to)
  }
}

spec fn are_item_lanes(row: Lanes, columns: [Column], from: Int, item: Int) -> Bool {
  every lane in 0..lane_count {
    max_cost >= row[lane] == lane_site(columns, 0, lane).reach(:item(item), from)
  }
}

pub proof fn is_a_valid_site(column: Column, count: Int) {
  require count >= column.values.size

  spec site = Site { ..site_of(column), count }

  claim site.is_valid()

  costs = column.table.costs
  last = costs.size - 1
  prove every from in 0..count {
    every to in 0..count { site.cost(from, to) == costs[min(from, last)][min(to, last)] }
  }
}

proof fn costs_are_of_sites(columns: [Column], count: Int, costs: [Lanes]) {
  require count > 0, every column in columns { column.values.size <= count }
  require costs.size == count * count
  require every at, row in costs { are_costs(row, columns, at / count, at % count) }

  claim profiles.are_lane_sites(lane_sites(columns, count), count, costs)

  prove every lane in 0..lane_count { lane_site(columns, count, lane).is_valid() } by {
    if lane < columns.size { is_a_valid_site(columns[lane], count) }
  }

  prove every lane in 0..lane_count {
    every from in 0..count {
      every to in 0..count {
        cell(profiles.rows_from(costs, from * count, count), to, lane)
          == lane_site(columns, count, lane).cost(from, to)
      }
    }
  } by {
    prove from * count + count <= count * count
    prove (from * count + to) / count == from and (from * count + to) % count == to
    prove are_costs(costs[from * count + to], columns, from, to)
  }
}

proof fn lanes_describe_item(block: LaneBlock, columns: [Column], rows: [Lanes], item: Int) {
  require block.sites == lane_sites(columns, block.state_count), rows.size == block.state_count
  require every from, row in rows { are_item_lanes(row, columns, from, item) }

  claim block.describes(rows, :item(item))

  prove every lane, site in block.sites {
    every state in 0..block.state_count {
      cell(rows, state, lane) == site.excess(:item(item), state)
    }
  } by {
    clades.a_leaf_is_free(site, :item(item))
  }
}
