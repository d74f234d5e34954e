// Chooses one trait's states for a tree's ancestors, by Sankoff's algorithm.

part proofs/ancestors

import ./costs { CostTable }
import ./least { least_of, position_of_least }
import ./study { Column }
import ./tree { Tree }

// Whether `states` gives each node a state, and each item the one that it's known to have.
pub spec fn is_assignment(tree: Tree, column: Column, states: [Size]) -> Bool {
  states.size == tree.parents.size + 1
    and (every state in states { state < column.table.costs.size })
    and every item, known in column.observed {
      if known is some(state) { states.get(item) == state }
    }
}

// What the changes cost on the branches above the first `count` nodes.
pub spec fn cost_up_to(tree: Tree, column: Column, states: [Size], count: Int) -> Int {
  if not is_assignment(tree, column, states) or not 0 < count <= tree.parents.size { return 0 }

  node = count - 1
  cost_up_to(tree, column, states, node)
    + column.table.costs[states[tree.parents[node]]][states[node]]
}

pub spec fn total_cost(tree: Tree, column: Column, states: [Size]) -> Int {
  cost_up_to(tree, column, states, tree.parents.size)
}

pub spec fn is_cheapest(tree: Tree, column: Column, states: [Size]) -> Bool {
  is_assignment(tree, column, states) and every other: [Size] {
    if is_assignment(tree, column, other) {
      total_cost(tree, column, states) <= total_cost(tree, column, other)
    }
  }
}

// The least that a trait's changes can cost on a tree. `cheapest_states` finds states that cost
// just this, and `none_is_cheaper` shows that no others cost less.
pub spec fn least_cost(tree: Tree, column: Column) -> Int {
  least_of(subtotals_of(tree, column, tree.parents.size, tree.parents.size))
}

pub proof fn none_is_cheaper(tree: Tree, column: Column, states: [Size]) {
  require is_assignment(tree, column, states)

  claim total_cost(tree, column, states) >= least_cost(tree, column)

  is_always_bounded(tree, column, states, tree.parents.size)
}

// A state for each node. Among equally cheap choices, the top agrees with the first item and each
// other node with its parent.
pub fn cheapest_states(tree: Tree, column: Column) -> List<Size> {
  require column.observed.size == tree.items().size

  claim is_cheapest(tree, column, result)
  claim total_cost(tree, column, result) == least_cost(tree, column)
  claim every item, known in column.observed {
    if known is none { result[item] == result[tree.parents[item]] }
  }

  below = subtotals(tree, column)
  top = top_state(below[tree.top()], column.observed[0] else 0)
  var states = List.filled(tree.top() + 1, top)
  for node, parent in reverse tree.parents {
    invariant states.size == tree.top() + 1 and states[tree.top()] == top
    invariant every done in node..tree.top() { follows_parent(tree, column, below, states, done) }
    invariant every item in node..column.observed.size {
      if column.observed[item] is none { states[item] == states[tree.parents[item]] }
    }

    states[node] = child_state(column.table, states[parent], below[node], known_state(column, node))
  }

  // These states cost just the top's lowest subtotal, and any others cost at least one of its
  // subtotals.
  prove is_assignment(tree, column, states)
  prove is_bounded(tree, column, below, states, tree.top())
  prove total_cost(tree, column, states) == below[tree.top()][top]

  // Any other states pay at least the subtotal that they pick for the top.
  prove every other: [Size] {
    if is_assignment(tree, column, other) {
      is_bounded(tree, column, below, other, tree.top())
        and total_cost(tree, column, other) >= below[tree.top()][other[tree.top()]]
    }
  }

  states
}

// For each node and each state, whether any of the cheapest assignments gives the node that state.
pub fn possible_states(tree: Tree, column: Column) -> List<List<Bool>> {
  table = column.table
  below = subtotals(tree, column)
  at_top = below[tree.top()]
  lowest = at_top[top_state(at_top, 0)]
  var possible = List.filled(tree.top(), List.filled(table.state_count(), false))
  possible.push(at_top.map(cost => cost == lowest))

  for node, parent in reverse tree.parents {
    if known_state(column, node) is some(state) {
      possible[node][state] = true
      continue
    }

    for from, costs in table.costs {
      if not possible[parent][from] { continue }
      best = child_state(table, from, below[node], none)
      for to, cost in costs {
        if cost + below[node][to] == costs[best] + below[node][best] { possible[node][to] = true }
      }
    }
  }

  possible
}

// For each node and each state that it might have, the least that the branches below it can cost.
fn subtotals(tree: Tree, column: Column) -> List<List<Int>> {
  claim has_shape(tree, column, result)
  claim result[tree.top()] == subtotals_of(tree, column, tree.top(), tree.top())
  claim every item in 0..tree.items().size {
    every cost in result[item] { cost == 0 }
  }

  claim every states: [Size] { is_bounded(tree, column, result, states, tree.top()) }

  var below = List.filled(tree.top() + 1, List.filled(column.table.state_count(), 0))

  for node, parent in tree.parents {
    invariant every at, row in below { row == subtotals_of(tree, column, at, node) }

    invariant every states: [Size] { is_bounded(tree, column, below, states, node) }

    spec before = below
    below[parent] = with_branch(below[parent], column.table, below[node], known_state(column, node))
    prove every states: [Size] { is_bounded(tree, column, below, states, node + 1) } by {
      stays_bounded(tree, column, before, below, states, node)
    }
  }

  below
}

// Adds to each of a parent's subtotals the least that a child, and the branch to it, can cost.
fn with_branch(parent: [Int], table: CostTable, child: [Int], known: Size?) -> List<Int> {
  require parent.size == table.costs.size, child.size == table.costs.size

  claim result.size == parent.size
  claim every from in 0..parent.size {
    is_least(table, from, child, known, result[from] - parent[from])
  }

  var sums = List<Int>()
  for from, subtotal in parent {
    to = child_state(table, from, child, known)
    sums.push(subtotal + table.costs[from][to] + child[to])
  }

  sums
}

// An ancestor is as free to take any state as an item whose value is unknown.
fn known_state(column: Column, node: Size) -> Size? {
  if node < column.observed.size { column.observed[node] } else { none }
}

// The cheapest state for a node whose parent has the state `from`.
fn child_state(table: CostTable, from: Size, below: [Int], known: Size?) -> Size {
  require from < table.costs.size, below.size == table.costs.size
  require (known else 0) < table.costs.size

  claim is_best(table, from, below, known, result)
  claim if known is none and (every cost in below { cost == 0 }) { result == from }

  if known is some(state) { return state }

  costs = table.costs[from]
  var best = from
  for to in 0..below.size {
    if costs[to] + below[to] < costs[best] + below[best] { best = to }
  }

  best
}

fn top_state(below: [Int], preferred: Size) -> Size {
  require preferred < below.size

  claim result < below.size and every cost in below { below[result] <= cost }

  var best = preferred
  for state, cost in below {
    if cost < below[best] { best = state }
  }

  best
}
