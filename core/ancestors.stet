// Chooses one trait's states for a tree's ancestors, by Sankoff's algorithm.

part proofs/ancestors

import ./costs { CostTable }
import ./least { least_of, position_of_least }
import ./study { Column }
import ./traits { Cost }
import ./tree { Tree }

// Whether `states` gives each node a state, and each item the one that it's known to have.
pub spec fn is_assignment(tree: Tree, column: Column, states: [Size]) -> Bool {
  states.size == tree.parents.size + 1
    and (every state in states { state < column.table.costs.size })
    and every item, known in column.observed {
      if known is some(state) { states.get(item) == state }
    }
}

// What the changes cost on the branches above the first `count` nodes.
pub spec fn cost_up_to(tree: Tree, column: Column, states: [Size], count: Int) -> Int {
  if not is_assignment(tree, column, states) or not 0 < count <= tree.parents.size { return 0 }

  node = count - 1
  cost_up_to(tree, column, states, node)
    + column.table.costs[states[tree.parents[node]]][states[node]]
}

pub spec fn total_cost(tree: Tree, column: Column, states: [Size]) -> Int {
  cost_up_to(tree, column, states, tree.parents.size)
}

pub spec fn is_cheapest(tree: Tree, column: Column, states: [Size]) -> Bool {
  is_assignment(tree, column, states) and every other: [Size] {
    if is_assignment(tree, column, other) {
      total_cost(tree, column, states) <= total_cost(tree, column, other)
    }
  }
}

// Whether the top has the trait's original, if any of the cheapest assignments gives it that.
pub spec fn starts_from_original(tree: Tree, column: Column, states: [Size]) -> Bool {
  original = column.original else return true
  states.get(tree.top()) == original or every other: [Size] {
    if is_cheapest(tree, column, other) { other[tree.top()] != original }
  }
}

// The least that a trait's changes can cost on a tree. `cheapest_states` finds states that cost
// just this, and `none_is_cheaper` shows that no others cost less.
pub spec fn least_cost(tree: Tree, column: Column) -> Int {
  least_of(subtotals_of(tree, column, tree.parents.size, tree.parents.size))
}

pub proof fn none_is_cheaper(tree: Tree, column: Column, states: [Size]) {
  require is_assignment(tree, column, states)

  claim total_cost(tree, column, states) >= least_cost(tree, column)

  is_always_bounded(tree, column, states, tree.parents.size)
}

// A state for each node. Of the cheapest choices it keeps those whose top has the original, if any
// do. Then it takes one with the fewest changes, or else an unknown value could add some. Among
// those, the top agrees with the first item and each other node with its parent.
pub fn cheapest_states(tree: Tree, column: Column) -> List<Size> {
  require column.observed.size == tree.items().size

  claim is_cheapest(tree, column, result)
  claim starts_from_original(tree, column, result)
  claim total_cost(tree, column, result) == least_cost(tree, column)
  claim every item, known in column.observed {
    if known is none { result[item] == result[tree.parents[item]] }
  }

  (below, changes) = subtotals(tree, column)
  top = starting_state(column, below[tree.top()], changes[tree.top()])
  var states = List.filled(tree.top() + 1, top)
  for node, parent in reverse tree.parents {
    invariant states.size == tree.top() + 1 and states[tree.top()] == top
    invariant every done in node..tree.top() { follows_parent(tree, column, below, states, done) }
    invariant every item in node..column.observed.size {
      if column.observed[item] is none { states[item] == states[tree.parents[item]] }
    }

    known = known_state(column, node)
    states[node] = child_state(column.table, states[parent], below[node], changes[node], known)
  }

  // These states cost just the top's lowest subtotal, and any others cost at least one of its
  // subtotals.
  prove is_assignment(tree, column, states)
  prove is_bounded(tree, column, below, states, tree.top())
  prove total_cost(tree, column, states) == below[tree.top()][top]

  // Any other states pay at least the subtotal that they pick for the top.
  prove every other: [Size] {
    if is_assignment(tree, column, other) {
      is_bounded(tree, column, below, other, tree.top())
        and total_cost(tree, column, other) >= below[tree.top()][other[tree.top()]]
    }
  }

  states
}

// The top's state, given its subtotals. An original that isn't among the cheapest is passed over,
// since the changes from it would add up to more than the tree's score.
fn starting_state(column: Column, below: [Int], changes: [Int]) -> Size {
  usual = top_state(below, changes, column.observed[0] else 0)
  original = column.original else return usual
  if below[original] == below[usual] { original } else { usual }
}

// For each node and each state, whether any of the cheapest assignments gives the node that state.
pub fn possible_states(tree: Tree, column: Column) -> List<List<Bool>> {
  table = column.table
  (below, changes) = subtotals(tree, column)
  at_top = below[tree.top()]
  lowest = at_top[top_state(at_top, changes[tree.top()], 0)]
  var possible = List.filled(tree.top(), List.filled(table.state_count, false))
  possible.push(at_top.map(cost => cost == lowest))

  for node, parent in reverse tree.parents {
    if known_state(column, node) is some(state) {
      possible[node][state] = true
      continue
    }

    if table.even_cost is some(cost) {
      possible[node] = possible_after_even(cost, possible[parent], below[node])
      continue
    }

    for from in 0..table.state_count {
      if not possible[parent][from] { continue }
      best = child_state(table, from, below[node], changes[node], none)
      least = table.cost(from, best) + below[node][best]
      for to, subtotal in below[node] {
        if table.cost(from, to) + subtotal == least { possible[node][to] = true }
      }
    }
  }

  possible
}

// Where all changes cost the same, a node either keeps its parent's state or changes to one that
// has the lowest subtotal.
fn possible_after_even(cost: Cost, above: [Bool], below: [Int]) -> List<Bool> {
  lowest = below.min() else panic("a trait has a state")
  var may_change = false
  for state, subtotal in below {
    if above[state] and subtotal >= cost + lowest { may_change = true }
  }

  List.filled_by(below.size, state => {
    (above[state] and below[state] <= cost + lowest) or (may_change and below[state] == lowest)
  })
}

// For each node and each state that it might have, the least that the branches below it can cost,
// and the fewest changes that they can have at that cost.
fn subtotals(tree: Tree, column: Column) -> (List<List<Int>>, List<List<Int>>) {
  claim has_shape(tree, column, result.0) and has_shape(tree, column, result.1)
  claim result.0[tree.top()] == subtotals_of(tree, column, tree.top(), tree.top())
  claim every item in 0..tree.items().size {
    are_zeros(result.0[item]) and are_zeros(result.1[item])
  }

  claim every states: [Size] { is_bounded(tree, column, result.0, states, tree.top()) }

  zeros = List.filled(column.table.state_count, 0)
  var below = List.filled(tree.top() + 1, zeros), changes = List.filled(tree.top() + 1, zeros)

  for node, parent in tree.parents {
    invariant every at, row in below { row == subtotals_of(tree, column, at, node) }

    invariant every states: [Size] { is_bounded(tree, column, below, states, node) }

    spec before = below
    known = known_state(column, node)
    (costs, counts) = with_branch(column.table, below[node], changes[node], known)
    add_to(edit below[parent], costs)
    add_to(edit changes[parent], counts)
    prove every states: [Size] { is_bounded(tree, column, below, states, node + 1) } by {
      stays_bounded(tree, column, before, below, states, node)
    }
  }

  (below, changes)
}

// A node's subtotals with the branch to it, for each state that its parent might have.
fn with_branch(
  table: CostTable,
  below: [Int],
  changes: [Int],
  known: Size?,
) -> (List<Int>, List<Int>) {
  require below.size == table.state_count

  claim result.0.size == result.1.size == table.costs.size
  claim every from, cost in result.0 { is_least(table, from, below, known, cost) }

  // Where all changes cost the same, there's only one state that it can pay to change to.
  rival = top_state(below, changes, 0)
  var costs = List<Int>(), counts = List<Int>()
  for from in 0..table.state_count {
    to = if known is none and table.even_cost is some(cost) {
      if (cost + below[rival], 1 + changes[rival]) < (below[from], changes[from]) {
        rival
      } else {
        from
      }
    } else {
      child_state(table, from, below, changes, known)
    }

    costs.push(table.cost(from, to) + below[to])
    counts.push(Int(to != from) + changes[to])
  }

  (costs, counts)
}

fn add_to(edit sums: List<Int>, added: [Int]) {
  require added.size == sums.size

  claim sums.size == old sums.size and every at, sum in sums { sum == (old sums)[at] + added[at] }

  for at, each in added { sums[at] += each }
}

// An ancestor is as free to take any state as an item whose value is unknown.
fn known_state(column: Column, node: Size) -> Size? {
  if node < column.observed.size { column.observed[node] } else { none }
}

// The cheapest state for a node whose parent has the state `from`, and of those, one that leads to
// the fewest changes.
fn child_state(table: CostTable, from: Size, below: [Int], changes: [Int], known: Size?) -> Size {
  require from < table.state_count, below.size == table.state_count
  require (known else 0) < table.state_count

  claim is_best(table, from, below, known, result)
  claim if known is none and are_zeros(below) and are_zeros(changes) { result == from }

  if known is some(state) { return state }

  spec costs = table.costs[from]
  var best = from, lowest = below[from], fewest = changes[from]
  for to in 0..below.size {
    invariant lowest == costs[best] + below[best]
    invariant every other in 0..to { lowest <= costs[other] + below[other] }
    invariant if are_zeros(below) and are_zeros(changes) { best == from and fewest == 0 }

    (cost, count) = (table.cost(from, to) + below[to], 1 + changes[to])
    if cost < lowest or (cost == lowest and count < fewest) {
      (best, lowest, fewest) = (to, cost, count)
    }
  }

  best
}

fn top_state(below: [Int], changes: [Int], preferred: Size) -> Size {
  require preferred < below.size

  claim result < below.size and every cost in below { below[result] <= cost }

  var best = preferred
  for state, cost in below {
    if (cost, changes[state]) < (below[best], changes[best]) { best = state }
  }

  best
}
