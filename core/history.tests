import random
import ./model { Branches }
import ./traits { Item, Price, Trait }

// The history of one trait on the tree (a,b,(c,d)), whose ancestors are nodes 4 and 5, the top.
fn history_of(source: Trait, letters: Str) -> History {
  names = model.letter_names(4)
  items = List.filled_by(4, item => Item.of_letters(names[item], letters[item..item + 1]))
  branches: Branches = [(0, 5), (1, 5), (5, 4), (2, 4), (3, 4)]
  reconstruct(Study([source], items), Tree.of_branches(names, branches))
}

fn site() -> Trait { Trait { name: "site", values: ["x", "y", "z"], cost: 3 } }

test "a change that two items share is marked once, above their ancestor" {
  history = history_of(site(), "xxyy")
  expect history.score == 3
  expect history.changes
    == [Change { node: 4, trait_name: "site", from: "x", to: "y", via: [], cost: 3 }]

  expect history.values_at(4) == [Estimate { trait_name: "site", value: "y", alternatives: [] }]
}

test "an ancestor in doubt agrees with the first item, and lists the other choices" {
  history = history_of(site(), "yxyx")
  expect history.score == 6
  expect history.values_at(5) == [Estimate { trait_name: "site", value: "y", alternatives: ["x"] }]
}

test "an unknown value is inherited, and costs nothing" {
  expect history_of(site(), "xxy?").score == 3
  expect history_of(site(), "?zz?").values_at(0)[0].value == "z"
  expect history_of(site(), "????").changes.is_empty()
  expect history_of(site(), "????").values_at(5)[0].alternatives == ["y", "z"]
}

test "a detour is shown, and an unknown item doesn't change its cost" {
  prices = [("x", "y"), ("y", "z")].map(pair => Price { between: pair, cost: 1 })
  history = history_of(Trait { ..site(), prices }, each("xxzz", "xxz?", "x??z"))
  expect history.score == 2 and history.changes.map(change => change.via) == [["y"]]
  expect history.drawing().count("   site: x → y → z (2)") == 1
}

test "a history is the cheapest, with the fewest changes, and marks just those" (seed: Int) {
  var rng = random.new(seed)
  expect_best_history(model.random_traits(2, 4, edit rng), edit rng)
}

test "a history starts from each original that costs no more, and goes on as usual" (seed: Int) {
  var rng = random.new(seed)
  expect_best_history(model.with_originals(model.random_traits(2, 4, edit rng), edit rng), edit rng)
}

// Tries the traits on some random items and a random tree.
fn expect_best_history(traits: [Trait], edit rng: random.Rng) {
  items = model.random_items(rng.between(1, 5), traits, edit rng)
  tree = Tree.of_branches(model.letter_names(items.size), model.random_tree(items.size, edit rng))
  history = reconstruct(Study(traits, items), tree)

  var total = 0
  for position, source in traits {
    known = items.map(item => item.values[position])
    estimates = List.filled_by(tree.top() + 1, node => history.values_at(node)[position])
    changes = history.changes.filter(change => change.trait_name == source.name)
    total += expect_cheapest(tree, source, known, estimates)
    expect_marked(tree, source, estimates, changes)
    for item, value in known {
      expect estimates[item].value == (value else estimates[tree.parents[item]].value)
    }
  }

  expect history.score == total == history.changes.sum(change => change.cost)
}

// Compares the estimates with every possible assignment, and returns the lowest cost.
fn expect_cheapest(tree: Tree, source: Trait, known: [Text?], estimates: [Estimate]) -> Int {
  costs = model.cheapest_costs(source)
  assignments = model.all_assignments(tree.top() + 1, source, known)
  lowest = model.least(assignments.map(states => cost_of(tree, costs, states)))
  cheapest = assignments.filter(states => cost_of(tree, costs, states) == lowest)
  for node, estimate in estimates {
    possible = Set.of(cheapest.map(states => source.values[states[node]]))
    expect ([estimate.value] + estimate.alternatives).sorted() == possible.keys().sorted()
  }

  expect_preferred(tree, source, cheapest, estimates)

  lowest
}

// Narrows the cheapest assignments down by each preference in turn.
fn expect_preferred(tree: Tree, source: Trait, cheapest: [List<Size>], estimates: [Estimate]) {
  chosen: List<Size> =
    estimates.map(estimate => source.values.find(estimate.value) else panic("it's listed"))
  from_original = cheapest.filter(states => source.original == source.values[states[tree.top()]])
  allowed = if from_original.is_empty() { cheapest } else { from_original }
  fewest = model.least(allowed.map(states => changes_in(tree, states)))
  var left = allowed.filter(states => changes_in(tree, states) == fewest)
  expect left.has(chosen)

  for node, parent in reverse tree.parents {
    left.retain(states => states[parent] == chosen[parent])
    expect (chosen[node] == chosen[parent]) == left.any(states => states[node] == states[parent])
  }
}

fn changes_in(tree: Tree, states: [Size]) -> Int {
  model.branches_of(tree.parents).count(((node, parent)) => states[node] != states[parent])
}

fn cost_of(tree: Tree, costs: [List<Int>], states: [Size]) -> Int {
  var total = 0
  for node, parent in tree.parents { total += costs[states[parent]][states[node]] }

  total
}

fn expect_marked(tree: Tree, source: Trait, estimates: [Estimate], changes: [Change]) {
  for node, parent in tree.parents {
    (from, to) = (estimates[parent].value, estimates[node].value)
    marks = changes.filter(change => change.node == node)
    expect marks.size == Int(from != to)
    for change in marks {
      expect change.from == from and change.to == to
      way = [from] + change.via + [to]
      steps =
        List.filled_by(way.size - 1, step => model.listed_cost(source, way[step], way[step + 1]))
      expect change.cost == steps.sum()
    }
  }
}

test "a drawing shows each change beside its own node" (seed: Int) {
  var rng = random.new(seed)
  traits = model.random_traits(4, 4, edit rng)
  items = model.random_items(rng.between(1, 15), traits, edit rng)
  tree = Tree.of_branches(model.letter_names(items.size), model.random_tree(items.size, edit rng))
  history = reconstruct(Study(traits, items), tree)
  drawing = history.drawing()
  expect drawing.lines().size == tree.top() + 1
  for node in 0..tree.top() {
    label: Text = if node < items.size { items[node].name } else { "#{node}" }
    marks = history.changes.filter(change => change.node == node).map(change => change.text())
    ending = "─ {label}   {marks.join(", ")}"
    expect drawing.lines().count(line => line.ends_with(ending.trim_end())) == 1
  }
}
