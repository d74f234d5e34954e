// What happened along a tree's branches: the ancestors' likely values, and the changes between
// them.

import ./ancestors
import ./study { Column, Study }
import ./traits { Cost }
import ./tree { Tree }

// One of the cheapest ways in which a tree could have produced its items.
pub type History {
  pub readonly tree: Tree,
  pub readonly changes: List<Change>,
  // The sum of the changes' costs.
  pub readonly score: Int,
  traits: List<TraitHistory>,
}

// A change on the branch that leads down to `node` from its parent.
pub data Change {
  node: Size,
  trait_name: Text,
  from: Text,
  to: Text,
  // The values that it passed through, if that was cheaper than changing directly.
  via: List<Text>,
  cost: Cost,
}

pub Change is Shown {
  fn text(self) -> Text {
    way = ([@from] + @via + [@to]).join(" → ")
    "{@trait_name}: {way} ({@cost})"
  }
}

// A node's value for one trait.
pub data Estimate {
  trait_name: Text,
  // The value that this history gives it.
  value: Text,
  // The values that other histories of the same tree give it, at the same cost.
  alternatives: List<Text>,
}

type TraitHistory { name: Text, values: List<Text>, states: List<Size>, possible: List<List<Bool>> }

pub fn reconstruct(study: Study, take tree: Tree) -> History {
  var changes = List<Change>(), traits = List<TraitHistory>()
  for column in study.columns {
    states = ancestors.cheapest_states(tree, column)
    possible = ancestors.possible_states(tree, column)
    changes.append(marked_changes(tree, column, states))
    traits.push(TraitHistory { name: column.name, values: column.values, states, possible })
  }

  score = changes.sum(change => change.cost)
  History { tree, changes, score, traits }
}

fn marked_changes(tree: Tree, column: Column, states: [Size]) -> List<Change> {
  var changes = List<Change>()
  for node, parent in tree.parents {
    (from, to) = (states[parent], states[node])
    if from == to { continue }
    changes.push(Change {
      node,
      trait_name: column.name,
      from: column.values[from],
      to: column.values[to],
      via: column.table.stops(from, to).map(state => column.values[state]),
      cost: column.table.costs[from][to],
    })
  }

  changes
}

// The likely values of an ancestor or an item, in the traits' order. An item keeps the values that
// it was given, and takes its parent's where they're unknown.
pub fn History.values_at(self, node: Size) -> List<Estimate> {
  require node <= @tree.top()

  @traits.map(each => each.estimate(node))
}

fn TraitHistory.estimate(self, node: Size) -> Estimate {
  chosen = @states[node]
  var alternatives = List<Text>()
  for state, is_possible in @possible[node] {
    if is_possible and state != chosen { alternatives.push(@values[state]) }
  }

  Estimate { trait_name: @name, value: @values[chosen], alternatives }
}

// The tree as lines of text, with each branch's changes and their costs beside the node below it.
pub fn History.drawing(self) -> Text {
  var notes = List.filled<Text>(@tree.top() + 1, "")
  for change in @changes {
    edit note = notes[change.node]
    note.add(if note.is_empty() { "   " } else { ", " })
    note.add(change.text())
  }

  @tree.drawing_with(notes)
}
