// Why Sankoff's algorithm finds the cheapest states.
//
// The branches are handled in order, and each one's cost moves into its parent's subtotals. At
// every point, an assignment pays at least the subtotals that it picks from the nodes that are
// left, and pays exactly those if each node so far makes the best of its parent's state. At the
// end, only the top is left.

part of ancestors

spec fn has_shape(tree: Tree, column: Column, below: [List<Int>]) -> Bool {
  below.size == tree.parents.size + 1 and every row in below { row.size == column.table.costs.size }
}

spec fn are_zeros(row: [Int]) -> Bool {
  every each in row { each == 0 }
}

spec fn is_allowed(table: CostTable, known: Size?, state: Int) -> Bool {
  0 <= state < table.costs.size and if known is some(only) { state == only } else { true }
}

// What a branch and everything below it cost.
spec fn way_cost(table: CostTable, from: Int, below: [Int], to: Int) -> Int {
  count = table.costs.size
  if 0 <= from < count and 0 <= to < count and to < below.size {
    table.costs[from][to] + below[to]
  } else {
    0
  }
}

spec fn is_best(table: CostTable, from: Int, below: [Int], known: Size?, to: Int) -> Bool {
  is_allowed(table, known, to) and every other in 0..table.costs.size {
    if is_allowed(table, known, other) {
      way_cost(table, from, below, to) <= way_cost(table, from, below, other)
    }
  }
}

// Whether `cost` is that of the best state.
spec fn is_least(table: CostTable, from: Int, below: [Int], known: Size?, cost: Int) -> Bool {
  any to in 0..table.costs.size {
    is_best(table, from, below, known, to) and cost == way_cost(table, from, below, to)
  }
}

pub spec fn known_at(column: Column, node: Int) -> Size? {
  if 0 <= node < column.observed.size { column.observed[node] } else { none }
}

spec fn follows_parent(
  tree: Tree,
  column: Column,
  below: [List<Int>],
  states: [Size],
  node: Int,
) -> Bool {
  0 <= node < tree.parents.size
    and states.size == tree.parents.size + 1
    and node < below.size
    and is_best(
      column.table,
      states[tree.parents[node]],
      below[node],
      known_at(column, node),
      states[node],
    )
}

spec fn picked(below: [List<Int>], states: [Size], node: Int) -> Int {
  if 0 <= node < min(below.size, states.size) and states[node] < below[node].size {
    below[node][states[node]]
  } else {
    0
  }
}

// The sum of the subtotals that an assignment picks, from `node` on.
spec fn pending(below: [List<Int>], states: [Size], node: Int) -> Int {
  decreases below.size - node

  if node >= below.size {
    0
  } else {
    picked(below, states, node) + pending(below, states, node + 1)
  }
}

spec fn is_bounded(
  tree: Tree,
  column: Column,
  below: [List<Int>],
  states: [Size],
  count: Int,
) -> Bool {
  paid = cost_up_to(tree, column, states, count)
  is_tight = every node in 0..count { follows_parent(tree, column, below, states, node) }
  not is_assignment(tree, column, states)
    or (paid >= pending(below, states, count)
      and (not is_tight or paid == pending(below, states, count)))
}

// Changing one node's subtotals changes the sum by just what it picks from those.
proof fn one_row_changes(
  before: [List<Int>],
  after: [List<Int>],
  states: [Size],
  changed: Int,
  node: Int,
) {
  require after.size == before.size, 0 <= changed < before.size
  require every other in 0..before.size { other == changed or after[other] == before[other] }
  decreases before.size - node

  claim pending(after, states, node) - pending(before, states, node)
    == if node <= changed {
      picked(after, states, changed) - picked(before, states, changed)
    } else {
      0
    }

  if node < before.size { one_row_changes(before, after, states, changed, node + 1) }
}

proof fn stays_bounded(
  tree: Tree,
  column: Column,
  before: [List<Int>],
  after: [List<Int>],
  states: [Size],
  node: Int,
) {
  require 0 <= node < tree.parents.size,
    has_shape(tree, column, before),
    has_shape(tree, column, after)
  require every other in 0..before.size {
    other == tree.parents[node] or after[other] == before[other]
  }

  require every from in 0..column.table.costs.size {
    is_least(
      column.table,
      from,
      before[node],
      known_at(column, node),
      after[tree.parents[node]][from] - before[tree.parents[node]][from],
    )
  }

  require is_bounded(tree, column, before, states, node)

  claim is_bounded(tree, column, after, states, node + 1)

  if is_assignment(tree, column, states) {
    parent = tree.parents[node]
    one_row_changes(before, after, states, parent, node + 1)
  }
}

// A node's subtotals, from the branches above the first `count` nodes.
pub spec fn subtotals_of(tree: Tree, column: Column, node: Int, count: Int) -> [Int] {
  decreases count

  claim result.size == column.table.costs.size

  states = range_list(0, column.table.costs.size)
  if not 0 < count <= tree.parents.size { return states.map(_ => 0) }

  child = count - 1
  before = subtotals_of(tree, column, node, child)
  if tree.parents[child] != node { return before }

  below = subtotals_of(tree, column, child, child)
  states.map(from => before[from] + least_way(column.table, from, below, known_at(column, child)))
}

pub spec fn least_way(table: CostTable, from: Int, below: [Int], known: Size?) -> Int {
  way_cost(table, from, below, best_way(table, from, below, known))
}

pub spec fn best_way(table: CostTable, from: Int, below: [Int], known: Size?) -> Int {
  claim if (known else 0) < table.costs.size { is_best(table, from, below, known, result) }

  if known is some(state) { return state }
  position_of_least(range_list(0, table.costs.size).map(to => way_cost(table, from, below, to)))
}

spec fn all_subtotals(tree: Tree, column: Column, count: Int) -> [List<Int>] {
  range_list(0, tree.parents.size + 1).map(node => subtotals_of(tree, column, node, count))
}

proof fn is_always_bounded(tree: Tree, column: Column, states: [Size], count: Int) {
  require 0 <= count <= tree.parents.size
  decreases count

  spec after = all_subtotals(tree, column, count)

  claim is_bounded(tree, column, after, states, count)

  if count > 0 {
    is_always_bounded(tree, column, states, count - 1)
    stays_bounded(tree, column, all_subtotals(tree, column, count - 1), after, states, count - 1)
  } else {
    prove every node in 0..after.size { picked(after, states, node) == 0 }
  }
}
