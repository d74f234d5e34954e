// Slow and plain versions of the spec's ideas, which share no code with the package.

import random

// A tree is a list of branches. The items are the lowest nodes.
pub type Branches = List<(Size, Size)>

pub fn letter_names(count: Size) -> Frozen<List<Text>> {
  Frozen.of(List.filled_by(count, item => "{Char(u8('a' + item))}"))
}

// Up to three items make only one tree.
fn star(item_count: Size) -> Branches {
  List.filled_by(min(item_count, 3), item => (Size(item), item_count))
}

fn with_item(branches: Branches, item: Size, position: Size, item_count: Size) -> Branches {
  (a, b) = branches[position]
  fork: Size = item_count + item - 2
  var grown = copy branches
  grown[position] = (a, fork)
  grown + [(fork, b), (item, fork)]
}

// Every tree in which each ancestor has three branches, once each.
pub fn all_trees(item_count: Size) -> List<Branches> {
  var trees: List<Branches> = [star(item_count)]
  for item in 3..item_count {
    trees = trees.flat_map(tree => {
      List.filled_by(tree.size, position => with_item(tree, item, position, item_count))
    })
  }

  trees
}

pub fn random_tree(item_count: Size, edit rng: random.Rng) -> Branches {
  var tree = star(item_count)
  for item in 3..item_count {
    tree = with_item(tree, item, rng.below(tree.size), item_count)
  }

  tree
}

// The nodes that can be reached from `start` without passing through `barrier`.
fn side(branches: Branches, start: Size, barrier: Size) -> List<Size> {
  var nodes: List<Size> = [start]
  for (a, b) in branches {
    if a == start and b != barrier { nodes.append(side(branches, b, start)) }
    if b == start and a != barrier { nodes.append(side(branches, a, start)) }
  }

  nodes
}

// For each branch between two ancestors, the names on the side away from the first item.
pub fn groupings(branches: Branches, names: [Text]) -> List<List<Text>> {
  var found = List<List<Text>>()
  for (a, b) in branches {
    if a < names.size or b < names.size { continue }
    nodes = if side(branches, a, b).has(0) { side(branches, b, a) } else { side(branches, a, b) }
    found.push(nodes.filter(node => node < names.size).sorted().map(item => names[item]))
  }

  found.sorted()
}
