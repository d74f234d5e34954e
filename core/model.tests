// Slow and plain versions of the spec's ideas, which share no code with the package.

import random
import ./traits { Item, Price, Trait, max_cost }

// A tree is a list of branches. The items are the lowest nodes.
pub type Branches = List<(Size, Size)>

pub fn letter_names(count: Size) -> Frozen<List<Text>> {
  Frozen.of(List.filled_by(count, item => "{Char(u8('a' + item))}"))
}

// Up to three items make only one tree.
fn star(item_count: Size) -> Branches {
  List.filled_by(min(item_count, 3), item => (Size(item), item_count))
}

fn with_item(branches: Branches, item: Size, position: Size, item_count: Size) -> Branches {
  (a, b) = branches[position]
  fork: Size = item_count + item - 2
  var grown = copy branches
  grown[position] = (a, fork)
  grown + [(fork, b), (item, fork)]
}

// Every tree in which each ancestor has three branches, once each.
pub fn all_trees(item_count: Size) -> List<Branches> {
  var trees: List<Branches> = [star(item_count)]
  for item in 3..item_count {
    trees = trees.flat_map(tree => {
      List.filled_by(tree.size, position => with_item(tree, item, position, item_count))
    })
  }

  trees
}

pub fn random_tree(item_count: Size, edit rng: random.Rng) -> Branches {
  var tree = star(item_count)
  for item in 3..item_count {
    tree = with_item(tree, item, rng.below(tree.size), item_count)
  }

  tree
}

// The nodes that can be reached from `start` without passing through `barrier`.
fn side(branches: Branches, start: Size, barrier: Size) -> List<Size> {
  var nodes: List<Size> = [start]
  for (a, b) in branches {
    if a == start and b != barrier { nodes.append(side(branches, b, start)) }
    if b == start and a != barrier { nodes.append(side(branches, a, start)) }
  }

  nodes
}

// For each branch between two ancestors, the names on the side away from the first item.
pub fn groupings(branches: Branches, names: [Text]) -> List<List<Text>> {
  var found = List<List<Text>>()
  for (a, b) in branches {
    if a < names.size or b < names.size { continue }
    nodes = if side(branches, a, b).has(0) { side(branches, b, a) } else { side(branches, a, b) }
    found.push(nodes.filter(node => node < names.size).sorted().map(item => names[item]))
  }

  found.sorted()
}

// Every tree that's made by cutting a piece off and grafting it onto another branch.
pub fn regrafts(branches: Branches, item_count: Size) -> List<Branches> {
  var trees = List<Branches>()
  for (piece, fork) in branches + branches.map(((a, b)) => (b, a)) {
    if fork < item_count { continue }
    moved = side(branches, piece, fork)
    ends = neighbors_of(branches, fork).filter(node => node != piece)
    rest = branches.filter(((a, b)) => a != fork and b != fork) + [(ends[0], ends[1])]
    for position, (a, b) in rest {
      if moved.has(a) { continue }
      trees.push(rest[..position] + rest[position + 1..] + [(a, fork), (b, fork), (piece, fork)])
    }
  }

  trees
}

pub fn shared_groupings(trees: [Branches], names: [Text]) -> List<List<Text>> {
  all = trees.map(tree => groupings(tree, names))
  all[0].filter(grouping => all.all(others => others.has(grouping)))
}

// Draws traits of every kind: with one cost or many, with detours, and with free or huge changes.
pub fn random_traits(count: Size, most_values: Size, edit rng: random.Rng) -> List<Trait> {
  var traits = List<Trait>()
  unit = if rng.chance(0.2) { max_cost / 5 } else { 1 }
  for position in 0..count {
    values = List.filled_by(rng.between(1, most_values), value => "v{value}")
    var prices = List<Price>()
    if rng.chance(0.5) {
      for high in 0..values.size {
        for low in 0..high {
          if rng.chance(0.3) { continue }
          prices.push(Price { between: (values[low], values[high]), cost: rng.below(6) * unit })
        }
      }
    }

    traits.push(Trait { name: "t{position}", values, cost: rng.below(4) * unit, prices })
  }

  traits
}

// The same traits, with most of them naming an original.
pub fn with_originals(traits: [Trait], edit rng: random.Rng) -> List<Trait> {
  traits.map(source => Trait {
    ..source,
    original: if rng.chance(0.3) { none } else { rng.choice(source.values) },
  })
}

pub fn random_items(count: Size, traits: [Trait], edit rng: random.Rng) -> List<Item> {
  letter_names(count).map(name => {
    values = traits.map(source => if rng.chance(0.15) { none } else { rng.choice(source.values) })
    Item { name, values }
  })
}

// The item, with each of its values still known only by this chance.
pub fn fragment_of(item: Item, known: F64, edit rng: random.Rng) -> Item {
  Item { ..item, values: item.values.map(value => if rng.chance(known) { value } else { none }) }
}

// The groupings of a random tree, and an input whose only best tree is that one.
pub data Planted { groupings: List<List<Text>>, traits: List<Trait>, items: List<Item> }

// Each grouping gets a trait. Its items have the second of the values, and the rest have the first.
pub fn plant_tree(item_count: Size, values: [Text], edit rng: random.Rng) -> Planted {
  names = List.filled_by(item_count, item => "item {item}")
  planted = groupings(random_tree(item_count, edit rng), names)
  traits = List.filled_by(planted.size, n => Trait { name: "{n}", values })
  items = names.map(name => {
    Item { name, values: planted.map(grouping => values[Int(grouping.has(name))]) }
  })

  Planted { groupings: planted, traits, items }
}

// What the caller says that one step from one value to another costs.
pub fn listed_cost(source: Trait, from: Str, to: Str) -> Int {
  if from == to { return 0 }
  for price in source.prices {
    (a, b) = price.between
    if (a == from and b == to) or (a == to and b == from) { return price.cost }
  }

  source.cost
}

// The least that any series of steps costs, from each value to each other.
pub fn cheapest_costs(source: Trait) -> List<List<Int>> {
  listed = source.values.map(from => source.values.map(to => listed_cost(source, from, to)))
  var costs = copy listed
  for _ in source.values {
    costs = costs.map(row => {
      List.filled_by(
        row.size,
        to => least(List.filled_by(row.size, by => row[by] + listed[by][to])),
      )
    })
  }

  costs
}

pub fn least(numbers: [Int]) -> Int { numbers.min() else panic("there's at least one number") }

// Every way to give each node a state, in which the items have the values that they're known to.
pub fn all_assignments(node_count: Size, source: Trait, known: [Text?]) -> List<List<Size>> {
  var assignments: List<List<Size>> = [[]]
  for node in 0..node_count {
    allowed = List.filled_by(source.values.size, state => Size(state)).filter(state => {
      node >= known.size or known[node] is none or known[node] == source.values[state]
    })

    assignments = assignments.flat_map(start => allowed.map(state => start + [state]))
  }

  assignments
}

// Scores trees of some items. It works out each trait's cheapest_costs just once.
pub type Scorer { traits: List<Trait>, items: List<Item>, costs: List<List<List<Int>>> }

pub fn Scorer.new(traits: [Trait], items: [Item]) -> Scorer {
  Scorer { traits, items, costs: traits.map(source => cheapest_costs(source)) }
}

// The least that the changes on a tree can cost.
pub fn Scorer.score(self, branches: Branches) -> Int {
  var total = 0
  for position, source in @traits {
    known = @items.map(item => item.values[position])
    total += least(subtree_costs(branches, 0, 0, source, @costs[position], known))
  }

  total
}

// More than any real score.
const impossible = 1 << 50

// For each value that a node might have, the least that the part of the tree beyond it can cost.
fn subtree_costs(
  branches: Branches,
  node: Size,
  barrier: Size,
  source: Trait,
  costs: [List<Int>],
  known: [Text?],
) -> List<Int> {
  var totals = source.values.map(value => {
    if node >= known.size or known[node] is none or known[node] == value { 0 } else { impossible }
  })

  for (a, b) in branches {
    next = if a == node { b } else if b == node { a } else { continue }
    if next == barrier { continue }
    beyond = subtree_costs(branches, next, node, source, costs, known)
    for from in 0..totals.size {
      totals[from] += least(List.filled_by(beyond.size, to => costs[from][to] + beyond[to]))
    }
  }

  totals
}

// The branches of a tree that's given by each node's parent.
pub fn branches_of(parents: [Size]) -> Branches {
  List.filled_by(parents.size, node => (Size(node), parents[node]))
}

// The tree without one item. The other nodes keep their numbers.
fn without_item(branches: Branches, item: Size) -> Branches {
  fork = neighbors_of(branches, item)[0]
  ends = neighbors_of(branches, fork).filter(node => node != item)
  branches.filter(((a, b)) => a != fork and b != fork) + [(ends[0], ends[1])]
}

fn neighbors_of(branches: Branches, node: Size) -> List<Size> {
  branches.filter_map(((a, b)) => if a == node { b } else if b == node { a } else { none })
}

// The tree with only these items.
fn with_only(branches: Branches, names: [Text], kept: [Text]) -> Branches {
  var left = copy branches
  for item, name in names {
    if not kept.has(name) { left = without_item(left, item) }
  }

  left
}

// The names on the side of a branch that's away from the first core item.
fn far_side(branches: Branches, branch: (Size, Size), names: [Text], core: [Text]) -> List<Text> {
  (a, b) = branch
  sides = [side(branches, a, b), side(branches, b, a)].map(nodes => {
    nodes.filter(node => node < names.size).sorted().map(item => names[item])
  })

  if sides[0].has(core[0]) { sides[1] } else { sides[0] }
}

// The groupings of the tree that's left when only the core items are kept.
pub fn core_groupings(branches: Branches, names: [Text], core: [Text]) -> List<List<Text>> {
  left = with_only(branches, names, core)
  inner = left.filter(((a, b)) => a >= names.size and b >= names.size)
  inner.map(branch => far_side(left, branch, names, core)).sorted()
}

pub fn shared_core_groupings(trees: [Branches], names: [Text], core: [Text]) -> List<List<Text>> {
  all = trees.map(tree => core_groupings(tree, names, core))
  all[0].filter(grouping => all.all(others => others.has(grouping)))
}

// One or more names to set aside, in any order, which leave at least three.
pub fn random_aside(names: [Text], edit rng: random.Rng) -> List<Text> {
  var shuffled = copy names
  rng.shuffle(edit shuffled)
  shuffled[..rng.between(1, names.size - 3)]
}

// The core items beyond the core branch that an item joins. For the first core item's own branch,
// that's just that item.
pub fn joined_branch(branches: Branches, names: [Text], core: [Text], name: Str) -> List<Text> {
  item = names.find_where(each => each == name) else panic("it's one of the items")
  left = with_only(branches, names, core + [names[item]])
  fork = neighbors_of(left, item)[0]
  ends = neighbors_of(left, fork).filter(node => node != item)
  beyond = far_side(without_item(left, item), (ends[0], ends[1]), names, core)
  if beyond.size == core.size - 1 { [core[0]] } else { beyond }
}

// A home that's empty means that the item is anywhere.
pub data Place { home: List<Text>, is_beside: Bool, outside: List<List<Text>> }

fn is_within(inner: [Text], outer: [Text]) -> Bool { inner.all(name => outer.has(name)) }

fn is_inside(inner: [Text], outer: [Text]) -> Bool { is_within(inner, outer) and inner != outer }

pub fn place(trees: [Branches], names: [Text], core: [Text], name: Str) -> Place {
  joined = trees.map(tree => joined_branch(tree, names, core, name))
  shared = shared_core_groupings(trees, names, core)
  homes = (shared + core.map(each => List.filled(1, each))).filter(home => {
    joined.all(branch => is_within(branch, home))
  })

  home: List<Text> = homes.min_by(each => each.size) else []
  if joined.all(branch => branch == home) { return Place { home, is_beside: true, outside: [] } }

  avoided = shared.filter(grouping => {
    (home.is_empty() or is_within(grouping, home))
      and not joined.any(branch => is_inside(branch, grouping))
  })

  outside = avoided.filter(grouping => not avoided.any(other => is_inside(grouping, other)))
  Place { home, is_beside: false, outside }
}

// All that some trees agree on: their groupings, their core groupings and the other items' places.
pub data Agreement { groupings: List<List<Text>>, core: List<List<Text>>, places: List<Place> }

pub fn agreement(trees: [Branches], names: [Text], core: [Text]) -> Agreement {
  Agreement {
    groupings: shared_groupings(trees, names),
    core: shared_core_groupings(trees, names, core),
    places: names.filter(name => not core.has(name)).map(name => place(trees, names, core, name)),
  }
}

// Whether a place allows the core branch that `joined_branch` gives.
pub fn Place.allows(self, branch: [Text]) -> Bool {
  if @is_beside { return branch == @home }
  (@home.is_empty() or is_within(branch, @home))
    and not @outside.any(grouping => is_inside(branch, grouping))
}

// The tree with one item cut off, and then put on each branch in turn.
pub fn rejoinings(branches: Branches, item: Size) -> List<Branches> {
  fork = neighbors_of(branches, item)[0]
  rest = without_item(branches, item)
  List.filled_by(rest.size, position => {
    (a, b) = rest[position]
    rest[..position] + rest[position + 1..] + [(a, fork), (b, fork), (item, fork)]
  })
}

// The core items on the side of one of the tree's branches that's away from the first core item.
pub fn core_beyond(
  branches: Branches,
  branch: (Size, Size),
  names: [Text],
  core: [Text],
) -> List<Text> {
  far_side(branches, branch, names, core).filter(name => core.has(name))
}

// Which items to set aside, by the rule of thumb. The first of the trees ranks them.
pub fn suggestions(trees: [Branches], traits: [Trait], items: [Item], most: Size) -> List<Text> {
  names = items.map(item => item.name)
  scorer = Scorer(traits, items)
  first_score = scorer.score(trees[0])
  counted = List.filled_by(items.size, item => {
    moved = rejoinings(trees[0], item)
    (moved.count(tree => scorer.score(tree) <= first_score), item)
  })

  ranked = counted.sorted().reversed().map(((_, item)) => names[item])
  choices = List.filled_by(min(most, names.size - 3) + 1, size => copy ranked[..size])
  counts = choices.map(choice => {
    shared_core_groupings(trees, names, names.filter(name => not choice.has(name))).size
  })

  choices[
    counts.find_where(count => counts.all(other => other <= count)) else panic("one is highest")
  ]
}
