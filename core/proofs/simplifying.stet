// Why each way of simplifying a trait keeps every tree's score.

part of simplifying

spec fn are_counts(counts: [Int], observed: [Size?], state_count: Int) -> Bool {
  counts.size == state_count and every state, count in counts { count == holders(observed, state) }
}

spec fn is_as_if_even(column: Column, cost: Int) -> Bool {
  every clade: Clade {
    evened(site_of(column), cost).least(clade) == site_of(column).least(clade)
  }
}

proof fn two_states_are_even(column: Column, a: Int, b: Int) {
  require shortcuts.has_only(site_of(column), a, b)

  spec cost = column.table.costs[a][b]

  claim is_as_if_even(column, cost)

  prove every clade: Clade {
    evened(site_of(column), cost).least(clade) == site_of(column).least(clade)
  } by {
    shortcuts.needs_no_third(site_of(column), a, b, clade)
  }
}

// Whether each change between two of the first `count` states has this cost.
spec fn costs_just(table: CostTable, cost: Int, count: Int) -> Bool {
  every from, row in table.costs {
    from >= count or every to in 0..from { row[to] == cost }
  }
}

proof fn one_cost_is_even(column: Column, cost: Int) {
  require costs_just(column.table, cost, column.table.state_count)

  claim is_as_if_even(column, cost)

  prove every clade: Clade {
    evened(site_of(column), cost).least(clade) == site_of(column).least(clade)
  } by {
    shortcuts.is_even_already(site_of(column), cost, clade)
  }
}

// Whether these are just the states before `end` that several items have, and the commonest.
spec fn are_kept_states(kept: [Size], counts: [Int], commonest: Int, end: Int) -> Bool {
  end <= counts.size
    and kept.all_distinct(state => state)
    and (every state in kept { state < end })
    and every state in 0..end {
      keeps(kept, state) == (counts[state] > 1 or state == commonest)
    }
}

// Whether every tree pays for just `lone_count` more changes in the column than in the even trait.
spec fn drops_to(column: Column, even: EvenTrait, lone_count: Int) -> Bool {
  every clade: Clade {
    if clade.has_all(column.observed.size) {
      evened(site_of(column), even.cost).least(clade)
        == even.site().least(clade) + even.cost * lone_count
    }
  }
}

proof fn drops_lone_states(
  column: Column,
  counts: [Int],
  commonest: Int,
  kept: [Size],
  even: EvenTrait,
  lone_count: Int,
) {
  spec site = evened(site_of(column), even.cost)

  require are_counts(counts, column.observed, column.values.size)
  require 0 <= commonest < counts.size, every count in counts { count <= counts[commonest] }
  require are_kept_states(kept, counts, commonest, counts.size)
  require lone_states.keeps_only(site, even.site(), kept, even.cost)
  require lone_count == column.observed.count(known => is_lone(known, kept))

  claim drops_to(column, even, lone_count)

  prove every clade: Clade {
    if clade.has_all(column.observed.size) {
      site.least(clade) == even.site().least(clade) + even.cost * lone_count
    }
  } by {
    lone_states.may_drop(site, even.site(), kept, even.cost, clade)
  }
}
