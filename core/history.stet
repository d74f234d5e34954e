// What happened along a tree's branches: the ancestors' likely values, and the changes between
// them.

import ./ancestors { cost_up_to, is_assignment, is_cheapest, least_cost, total_cost }
import ./study { Column, Study }
import ./traits { Cost, Trait, TraitValue }
import ./tree { Tree, add_remark }
import ./ways { change_cost, change_stops }

// One of the cheapest ways in which a tree could have produced its items.
pub type History {
  pub readonly tree: Tree,
  pub readonly changes: List<Change>,
  pub readonly score: Int,
  // Each trait's original that the top ancestor doesn't have, in the traits' order.
  pub readonly passed_over: List<TraitValue>,
  traits: List<TraitHistory>,
}
  claim @score == @changes.sum(change => change.cost)

// A change on the branch that leads down to `node` from its parent.
pub data Change {
  node: Size,
  trait_name: Text,
  from: Text,
  to: Text,
  // The values that it passed through, if that was cheaper than changing directly.
  via: List<Text>,
  cost: Cost,
}

pub Change is Shown {
  fn text(self) -> Text {
    way = ([@from] + @via + [@to]).join(" → ")
    "{@trait_name}: {way} ({@cost})"
  }
}

// A node's value for one trait.
pub data Estimate {
  trait_name: Text,
  // The value that this history gives it.
  value: Text,
  // The values that other histories of the same tree give it, at the same cost.
  alternatives: List<Text>,
}

type TraitHistory { name: Text, values: List<Text>, states: List<Size>, possible: List<List<Bool>> }

// Whether this is one of the cheapest histories of the study's items, with just the right changes.
pub spec fn explains(history: History, study: Study) -> Bool {
  history.traits.size == study.columns.size
    and (every position, column in study.columns {
      history.traits[position].explains(history.tree, column)
        and marks_each_once(history.changes, history.tree, column, history.traits[position].states)
        and history.passed_over.any(each => each.trait_name == column.name)
          == history.traits[position].passes_over(history.tree, column)
    })
    and history.score == cost_of_traits(history.tree, study.columns, history.traits)
    and every change in history.changes {
      any position, column in study.columns {
        is_real(change, history.tree, column, history.traits[position].states)
          and not is_to_unknown(change, column)
      }
    }
}

// No other values for the ancestors, or for what's unknown, would cost less. The top has the
// original, unless that would cost more.
spec fn TraitHistory.explains(self, tree: Tree, column: Column) -> Bool {
  @name == column.name
    and @values == column.values
    and is_cheapest(tree, column, @states)
    and ancestors.starts_from_original(tree, column, @states)
}

spec fn TraitHistory.passes_over(self, tree: Tree, column: Column) -> Bool {
  column.original is some(state) and @states.get(tree.top()) != state
}

// A tree's score: the least that the changes in all of the traits can cost on it.
pub spec fn score_of(study: Study, tree: Tree) -> Int {
  study.columns.sum(column => least_cost(tree, column))
}

pub fn reconstruct(study: Study, tree: Tree) -> History {
  claim result.score == score_of(study, tree)
  claim identical(result.tree, tree) and explains(result, study)

  var changes = List<Change>(), traits = List<TraitHistory>()
  for done, column in study.columns {
    invariant traits.size == done
    invariant every position in 0..done {
      traits[position].explains(tree, study.columns[position])
        and marks_each_once(changes, tree, study.columns[position], traits[position].states)
    }

    invariant changes.sum(change => change.cost) == cost_of_traits(tree, study.columns, traits)
    invariant every change in changes {
      any position in 0..done {
        is_real(change, tree, study.columns[position], traits[position].states)
          and not is_to_unknown(change, study.columns[position])
      }
    }

    states = ancestors.cheapest_states(tree, column)
    possible = ancestors.possible_states(tree, column)
    changes.append(marked_changes(tree, column, states))
    traits.push(TraitHistory { name: column.name, values: column.values, states, possible })
  }

  score = changes.sum(change => change.cost)
  passed_over = originals_passed_over(study, tree, traits)
  History { tree, changes, score, passed_over, traits }
}

fn originals_passed_over(study: Study, tree: Tree, traits: [TraitHistory]) -> List<TraitValue> {
  require traits.size == study.columns.size

  claim every position, column in study.columns {
    result.any(each => each.trait_name == column.name) == traits[position].passes_over(tree, column)
  }

  var passed_over = List<TraitValue>()
  for done, column in study.columns {
    invariant every position, other in study.columns {
      passed_over.any(each => each.trait_name == other.name)
        == (position < done and traits[position].passes_over(tree, other))
    }

    if column.original is some(state) and traits[done].states[tree.top()] != state {
      passed_over.push(TraitValue { trait_name: column.name, value: column.values[state] })
    }
  }

  passed_over
}

spec fn cost_of_traits(tree: Tree, columns: [Column], traits: [TraitHistory]) -> Int {
  if not 0 < traits.size <= columns.size { return 0 }

  last = traits.size - 1
  cost_of_traits(tree, columns, traits[..last])
    + total_cost(tree, columns[last], traits[last].states)
}

// Whether the change is what happens to this trait on its branch, at the right cost.
spec fn is_real(change: Change, tree: Tree, column: Column, states: [Size]) -> Bool {
  if not is_assignment(tree, column, states) or change.node >= tree.parents.size { return false }

  (from, to) = (states[tree.parents[change.node]], states[change.node])
  from != to
    and change.trait_name == column.name
    and change.from == column.values[from]
    and change.to == column.values[to]
    and change.cost == column.table.costs[from][to]
    and is_priced_by(change, column.table.source)
}

// Whether the change takes the cheapest way that the trait's prices allow, and costs what that
// does.
pub spec fn is_priced_by(change: Change, source: Trait) -> Bool {
  change.trait_name == source.name and any from, before in source.values {
    any to, after in source.values {
      change.from == before
        and change.to == after
        and change.cost == change_cost(source, from, to)
        and change.via == change_stops(source, from, to).map(stop => name_of(source, stop))
    }
  }
}

spec fn name_of(source: Trait, state: Int) -> [u8] {
  if 0 <= state < source.values.size { source.values[state] } else { "" }
}

// Whether the trait has one change on each branch whose ends differ, and none on the others.
spec fn marks_each_once(changes: [Change], tree: Tree, column: Column, states: [Size]) -> Bool {
  every node, parent in tree.parents {
    marks_on(changes, column.name, node) == Int(states.get(node) != states.get(parent))
  }
}

pub spec fn marks_on(changes: [Change], trait_name: Str, node: Int) -> Int {
  changes.count(change => change.trait_name == trait_name and change.node == node)
}

spec fn is_to_unknown(change: Change, column: Column) -> Bool {
  change.node < column.observed.size and column.observed[change.node] is none
}

fn marked_changes(tree: Tree, column: Column, states: [Size]) -> List<Change> {
  proved require is_assignment(tree, column, states) and column.has_its_own_table()

  claim every change in result { is_real(change, tree, column, states) }
  claim marks_each_once(result, tree, column, states)
  claim result.sum(change => change.cost) == total_cost(tree, column, states)

  var changes = List<Change>()
  for node, parent in tree.parents {
    invariant every other, above in tree.parents {
      marks_on(changes, column.name, other) == Int(other < node and states[other] != states[above])
    }

    (from, to) = (states[parent], states[node])
    if from == to { continue }
    changes.push(Change {
      node,
      trait_name: column.name,
      from: column.values[from],
      to: column.values[to],
      via: column.table.stops(from, to).map(state => column.values[state]),
      cost: column.table.cost(from, to),
    })
  }

  changes
}

// The likely values of an ancestor or an item, in the traits' order. An item keeps the values that
// it was given, and takes its parent's where they're unknown.
pub fn History.values_at(self, node: Size) -> List<Estimate> {
  require node <= @tree.top()

  // These are the values that the changes were marked from.
  claim result.size == @traits.size
  claim every position, each in @traits {
    result[position].trait_name == each.name
      and each.states.get(node) is some(state)
      and each.values.get(state) == result[position].value
  }

  @traits.map(each => each.estimate(node))
}

fn TraitHistory.estimate(self, node: Size) -> Estimate {
  chosen = @states[node]
  var alternatives = List<Text>()
  for state, is_possible in @possible[node] {
    if is_possible and state != chosen { alternatives.push(@values[state]) }
  }

  Estimate { trait_name: @name, value: @values[chosen], alternatives }
}

// The tree as lines of text, with each branch's changes and their costs beside the node below it.
// The top line names each original that was passed over.
pub fn History.drawing(self) -> Text {
  var notes = List.filled<Text>(@tree.top() + 1, "")
  for change in @changes {
    add_remark(edit notes[change.node], change.text(), separator: ", ")
  }

  for original in @passed_over {
    remark = "[{original.trait_name} doesn't start from its original, {original.value}]"
    add_remark(edit notes[@tree.top()], remark)
  }

  @tree.drawing_with(notes)
}
