// Chooses one trait's states for a tree's ancestors, by Sankoff's algorithm.

import ./costs { CostTable }
import ./tree { Tree }

// For each node and each state that it might have, the least that the branches below it can cost.
type Subtotals = List<List<Int>>

// A state for each node that makes the changes as cheap as they can be. Among equal choices, the
// top agrees with the first item and each other node with its parent.
pub fn cheapest_states(tree: Tree, table: CostTable, observed: [Size?]) -> List<Size> {
  below = subtotals(tree, table, observed)
  var states = List.filled(tree.top() + 1, top_state(below[tree.top()], observed[0] else 0))
  for node, parent in reverse tree.parents {
    states[node] = child_state(table, states[parent], below[node], known_state(observed, node))
  }

  states
}

// For each node and each state, whether any of the cheapest histories gives the node that state.
pub fn possible_states(tree: Tree, table: CostTable, observed: [Size?]) -> List<List<Bool>> {
  below = subtotals(tree, table, observed)
  at_top = below[tree.top()]
  lowest = at_top[top_state(at_top, 0)]
  var possible = List.filled(tree.top(), List.filled(table.state_count(), false))
  possible.push(at_top.map(cost => cost == lowest))

  for node, parent in reverse tree.parents {
    if known_state(observed, node) is some(state) {
      possible[node][state] = true
      continue
    }

    for from in 0..table.state_count() {
      if not possible[parent][from] { continue }
      least = branch_cost(table, from, below[node], none)
      for to, cost in table.costs[from] {
        if cost + below[node][to] == least { possible[node][to] = true }
      }
    }
  }

  possible
}

fn subtotals(tree: Tree, table: CostTable, observed: [Size?]) -> Subtotals {
  var below: Subtotals = List.filled(tree.top() + 1, List.filled(table.state_count(), 0))
  for node, parent in tree.parents {
    for state in 0..table.state_count() {
      below[parent][state] += branch_cost(table, state, below[node], known_state(observed, node))
    }
  }

  below
}

// An ancestor is as free to take any state as an item whose value is unknown.
fn known_state(observed: [Size?], node: Size) -> Size? {
  if node < observed.size { observed[node] } else { none }
}

// The least that a node's branch and all below it can cost, if its parent has the state `from`.
fn branch_cost(table: CostTable, from: Size, below: [Int], known: Size?) -> Int {
  to = child_state(table, from, below, known)
  table.costs[from][to] + below[to]
}

fn child_state(table: CostTable, from: Size, below: [Int], known: Size?) -> Size {
  if known is some(state) { return state }

  costs = table.costs[from]
  var best = from
  for to in 0..below.size {
    if costs[to] + below[to] < costs[best] + below[best] { best = to }
  }

  best
}

fn top_state(below: [Int], preferred: Size) -> Size {
  var best = preferred
  for state, cost in below {
    if cost < below[best] { best = state }
  }

  best
}
