// Why a draft that has all of a tree's items, in the same places, turns into just that tree.
// Nothing here is built.

import ./clades { Clade }
import ./descent { descends, items_under }
import ./folding { folded }
import ./grafts { embeds }
import ./sameness
import ./tree { Tree }

// The node of a tree that a clade stands for.
pub spec fn node_of(tree: Tree, clade: Clade) -> Int {
  match clade {
    :nothing => 0
    :item(item) => item
    :fork(a, _) => tree.parents.get(node_of(tree, a)) else 0
  }
}

// Whether the two halves of each of the clade's forks are siblings in the tree.
pub spec fn is_drawn(tree: Tree, clade: Clade) -> Bool {
  match clade {
    :nothing => false
    :item(item) => 0 < item < tree.items().size
    :fork(a, b) => is_drawn(tree, a)
      and is_drawn(tree, b)
      and are_siblings(tree, node_of(tree, a), node_of(tree, b))
  }
}

pub spec fn are_siblings(tree: Tree, a: Int, b: Int) -> Bool {
  0 < a < tree.parents.size
    and 0 < b < tree.parents.size
    and a != b
    and tree.parents[a] == tree.parents[b]
}

// Whether the tree is the first item joined to this clade.
pub spec fn is_drawing_of(tree: Tree, clade: Clade) -> Bool {
  tree.is_forked() and is_drawn(tree, clade) and node_of(tree, clade) == tree.parents.size
}

pub proof fn is_the_target(tree: Tree, target: Tree, clade: Clade) {
  spec top = target.parents.size

  require tree.items() == target.items(), is_drawing_of(tree, clade), target.is_forked()
  require embeds(clade, folded(target, top, top)),
    every item in 1..tree.items().size { clade.uses(item) == 1 }

  claim tree == target

  count = tree.items().size
  folding.has_each_item(target)

  fills(target, top, clade)

  // Both trees are drawings of the clade, so each has the other's groups.
  has_each_group(tree, target, clade)
  has_each_group(target, tree, clade)
  sameness.same_groups_are_equal(count, tree.parents, target.parents)
}

// The last child of a node that comes before `end`.
spec fn child_before(tree: Tree, node: Int, end: Int) -> Int {
  decreases end

  if not 1 < end <= tree.parents.size { return 0 }
  if tree.parents[end - 1] == node { end - 1 } else { child_before(tree, node, end - 1) }
}

proof fn peels_a_child(tree: Tree, node: Int, end: Int) {
  require node >= tree.items().size,
    1 <= end <= tree.parents.size,
    tree.children_before(node, end) > 0
  decreases end

  spec child = child_before(tree, node, end)

  claim 0 < child < end and tree.parents[child] == node
  claim tree.children_before(node, child) == tree.children_before(node, end) - 1
  claim folded(tree, node, end) == :fork(folded(tree, node, child), folded(tree, child, child))
  claim every other in child + 1..end { tree.parents[other] != node }

  if end > 1 and tree.parents[end - 1] != node { peels_a_child(tree, node, end - 1) }
}

spec fn second_child(tree: Tree, node: Int) -> Int { child_before(tree, node, tree.parents.size) }

spec fn first_child(tree: Tree, node: Int) -> Int {
  child_before(tree, node, second_child(tree, node))
}

proof fn has_two_children(tree: Tree, node: Int) {
  require tree.is_forked(), tree.items().size <= node <= tree.parents.size

  spec a = first_child(tree, node)
  spec b = second_child(tree, node)

  claim are_siblings(tree, a, b) and tree.parents[a] == node and a < b < node
  claim every child in 1..tree.parents.size {
    tree.parents[child] != node or child == a or child == b
  }

  claim folded(tree, node, node) == :fork(:fork(:nothing, folded(tree, a, a)), folded(tree, b, b))

  peels_a_child(tree, node, tree.parents.size)
  peels_a_child(tree, node, b)
  folding.has_that_shape(tree, node, a)

  prove every end in b + 1..tree.parents.size + 1 {
    folded(tree, node, end) == folded(tree, node, b + 1)
  }
}

proof fn has_an_item(tree: Tree, node: Int) {
  require tree.is_forked(), 0 < node <= tree.parents.size
  decreases node

  spec clade = folded(tree, node, node)

  claim 0 < grafts.last_item(clade) < tree.items().size and clade.uses(grafts.last_item(clade)) > 0

  if node >= tree.items().size {
    has_two_children(tree, node)
    has_an_item(tree, second_child(tree, node))
  }
}

proof fn has_no_more_items(small: Clade, large: Clade, item: Int) {
  claim if embeds(small, large) { small.uses(item) <= large.uses(item) }

  if large is :fork(left, right) {
    has_no_more_items(small, left, item)
    has_no_more_items(small, right, item)
    if small is :fork(a, b) {
      has_no_more_items(a, left, item)
      has_no_more_items(a, right, item)
      has_no_more_items(b, left, item)
      has_no_more_items(b, right, item)
    }
  }
}

// A clade that lies within a node's, and has all of its items, is that node's.
proof fn fills(tree: Tree, node: Int, clade: Clade) {
  require tree.is_forked(), 0 < node <= tree.parents.size, embeds(clade, folded(tree, node, node))
  require every item in 1..tree.items().size {
    clade.uses(item) == folded(tree, node, node).uses(item)
  }

  decreases node

  claim is_drawn(tree, clade) and node_of(tree, clade) == node

  if node >= tree.items().size {
    has_two_children(tree, node)
    (first, second) = (first_child(tree, node), second_child(tree, node))
    (left, right) = (folded(tree, first, first), folded(tree, second, second))
    has_an_item(tree, second)
    has_no_more_items(clade, left, grafts.last_item(right))
    has_no_more_items(clade, right, grafts.last_item(left))
    prove not embeds(clade, :fork(:nothing, left)) and not embeds(clade, right)
    if clade is :fork(a, b) {
      (x, y) = if embeds(a, left) and embeds(b, right) { (a, b) } else { (b, a) }
      prove embeds(x, left) and embeds(y, right)
      prove every item in 1..tree.items().size {
        x.uses(item) == left.uses(item) and y.uses(item) == right.uses(item)
      } by {
        has_no_more_items(x, left, item)
      }

      fills(tree, first, x)
      fills(tree, second, y)
    }
  }
}

// What descends from a parent is itself, and what descends from its two children.
proof fn descends_from_one(tree: Tree, a: Int, b: Int, node: Int) {
  require tree.is_forked(), are_siblings(tree, a, b), 0 < node
  decreases tree.parents.size - node

  spec parents = tree.parents

  claim descends(parents, node, parents[a])
    == (node == parents[a] or descends(parents, node, a) or descends(parents, node, b))

  has_two_children(tree, parents[a])
  if node < parents.size { descends_from_one(tree, a, b, parents[node]) }
}

proof fn has_the_clades_items(tree: Tree, clade: Clade, item: Int) {
  require tree.is_forked(), is_drawn(tree, clade), 0 < item < tree.items().size

  claim descends(tree.parents, item, node_of(tree, clade)) == (clade.uses(item) > 0)

  if clade is :fork(a, b) {
    has_the_clades_items(tree, a, item)
    has_the_clades_items(tree, b, item)
    descends_from_one(tree, node_of(tree, a), node_of(tree, b), item)
  }
}

// The part of a clade that stands for a node.
spec fn part_at(tree: Tree, clade: Clade, node: Int) -> Clade {
  :fork(a, b) = clade else return clade
  if node == node_of(tree, clade) { return clade }
  if descends(tree.parents, node, node_of(tree, a)) {
    part_at(tree, a, node)
  } else {
    part_at(tree, b, node)
  }
}

proof fn has_a_twin(tree: Tree, other: Tree, clade: Clade, node: Int) {
  require tree.is_forked(), is_drawn(tree, clade), is_drawn(other, clade)
  require node >= tree.items().size, descends(tree.parents, node, node_of(tree, clade))

  spec part = part_at(tree, clade, node)

  claim is_drawn(tree, part)
    and is_drawn(other, part)
    and node_of(tree, part) == node
    and part is :fork(_, _)
  claim part == clade or node_of(other, part) < node_of(other, clade)

  if clade is :fork(a, b) and node != node_of(tree, clade) {
    descends_from_one(tree, node_of(tree, a), node_of(tree, b), node)
    if descends(tree.parents, node, node_of(tree, a)) {
      has_a_twin(tree, other, a, node)
    } else {
      has_a_twin(tree, other, b, node)
    }
  }
}

proof fn has_each_group(tree: Tree, other: Tree, clade: Clade) {
  require tree.items() == other.items(), is_drawing_of(tree, clade), is_drawing_of(other, clade)

  spec count = tree.items().size

  claim sameness.has_groups_of(count, other.parents, tree.parents)

  prove every node in count..tree.parents.size {
    descent.has_group(count, other.parents, items_under(count, tree.parents, node))
  } by {
    descent.reaches_the_top(count, tree.parents, node)
    has_a_twin(tree, other, clade, node)
    part = part_at(tree, clade, node)
    twin = node_of(other, part)
    prove every item in 0..count {
      descends(tree.parents, item, node) == descends(other.parents, item, twin)
    } by {
      if item > 0 { has_the_clades_items(tree, part, item) }
    }

    descent.same_members(
      items_under(count, tree.parents, node),
      items_under(count, other.parents, twin),
    )
  }
}
