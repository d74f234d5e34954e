// What descends from what, in a tree that's given by each node's parent, and the standard form that
// leaves only one way to give each tree.

part proofs/descent

// The items come first, and the top, which has no parent, is last. No item is a parent, so each is
// a leaf. Parents come later, so each node leads to the top.
pub spec fn is_tree(item_count: Int, parents: [Size]) -> Bool {
  0 < item_count <= parents.size
    and every node, parent in parents { node < parent and item_count <= parent <= parents.size }
}

// Whether `node` is `ancestor` or lies below it.
pub spec fn descends(parents: [Size], node: Int, ancestor: Int) -> Bool {
  descends_by(parents, parents.size, node, ancestor)
}

// The same, if only the first `count` nodes have been joined to their parents.
pub spec fn descends_by(parents: [Size], count: Int, node: Int, ancestor: Int) -> Bool {
  decreases parents.size - node

  claim if result { node <= ancestor }

  node == ancestor
    or (0 <= node < min(count, parents.size)
      and node < parents[node]
      and descends_by(parents, count, parents[node], ancestor))
}

// The items that descend from a node, in order.
pub spec fn items_under(item_count: Int, parents: [Size], node: Int) -> [Int] {
  claim is_rising(result)
  claim every item in result { 0 <= item < item_count and descends(parents, item, node) }
  claim every item in 0..item_count { result.has(item) == descends(parents, item, node) }

  range_list(0, item_count).filter(item => descends(parents, item, node))
}

pub spec fn is_rising(numbers: [Int]) -> Bool {
  every later in 0..numbers.size {
    every earlier in 0..later { numbers[earlier] < numbers[later] }
  }
}

// Whether a branch between two ancestors has just these items on its side away from the top.
pub spec fn has_group(item_count: Int, parents: [Size], items: [Int]) -> Bool {
  any node in item_count..parents.size { items_under(item_count, parents, node) == items }
}

// The tree hangs from beside the first item. Each other ancestor has two or more items on each side
// of its branch, and they're sorted by how many items descend from each, and then by the first.
pub spec fn is_standard(item_count: Int, parents: [Size]) -> Bool {
  is_tree(item_count, parents)
    and parents[0] == parents.size
    and every node in item_count..parents.size { is_in_place(item_count, parents, node) }
}

pub spec fn is_in_place(item_count: Int, parents: [Size], node: Int) -> Bool {
  items = items_under(item_count, parents, node)
  2 <= items.size <= item_count - 2
    and (node == item_count or precedes(items_under(item_count, parents, node - 1), items))
}

pub spec fn precedes(a: [Int], b: [Int]) -> Bool {
  a.size < b.size or (a.size == b.size > 0 and a[0] < b[0])
}

pub fn check_standard(item_count: Size, parents: [Size]) -> Bool {
  claim result == is_standard(item_count, parents)

  if not 0 < item_count <= parents.size { return false }
  for node, parent in parents {
    if parent <= node or not item_count <= parent <= parents.size { return false }
  }

  var counts = List.filled_by(parents.size + 1, node => Int(node < item_count))
  var firsts = List.filled_by(parents.size + 1, node => node)

  for node, parent in parents {
    invariant every at in 0..=parents.size {
      is_tallied(item_count, parents, node, at, counts[at], firsts[at])
    }

    proof next_tally(item_count, parents, node, counts, firsts)
    counts[parent] += counts[node]
    firsts[parent] = min(firsts[parent], firsts[node])
  }

  prove every at in 0..=parents.size {
    items = items_under(item_count, parents, at)
    counts[at] == items.size and (items.is_empty() or firsts[at] == items[0])
  } by {
    last_tally(item_count, parents, at, counts[at], firsts[at])
  }

  for node in item_count..parents.size {
    invariant every done in item_count..node { is_in_place(item_count, parents, done) }

    (count, before) = (counts[node], counts[node - 1])
    is_in_order = before < count or (before == count and firsts[node - 1] < firsts[node])
    if not 2 <= count <= item_count - 2 or not (node == item_count or is_in_order) { return false }
  }

  parents[0] == parents.size
}
