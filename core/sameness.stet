// Why trees that differ only in drawing order or rooting count as one. Nothing here is built.

import ./descent { descends, has_group, is_in_place, is_standard, is_tree, items_under, precedes }

// Two trees in standard form are equal if they group the items in the same way.
pub proof fn same_groups_are_equal(item_count: Int, a: [Size], b: [Size]) {
  require is_standard(item_count, a), is_standard(item_count, b)
  require has_groups_of(item_count, a, b), has_groups_of(item_count, b, a)

  claim a == b

  prove every node in item_count..a.size { is_alike(item_count, a, b, node) } by {
    groups_line_up(item_count, a, b, node + 1)
  }

  prove every node in item_count..b.size { is_alike(item_count, b, a, node) } by {
    groups_line_up(item_count, b, a, node + 1)
  }

  prove every node in 0..a.size { a[node] == b[node] } by {
    // Neither tree's parent comes later than the other's.
    parent_is_no_later(item_count, a, b, node)
    parent_is_no_later(item_count, b, a, node)
  }
}

// Whether `a` has each group that `b` has.
pub spec fn has_groups_of(item_count: Int, a: [Size], b: [Size]) -> Bool {
  every node in item_count..b.size { has_group(item_count, a, items_under(item_count, b, node)) }
}

spec fn is_alike(item_count: Int, a: [Size], b: [Size], node: Int) -> Bool {
  node < a.size
    and node < b.size
    and items_under(item_count, a, node) == items_under(item_count, b, node)
}

proof fn groups_are_sorted(item_count: Int, parents: [Size], earlier: Int, later: Int) {
  require is_standard(item_count, parents), item_count <= earlier < later < parents.size
  decreases later

  claim precedes(items_under(item_count, parents, earlier), items_under(item_count, parents, later))

  if earlier < later - 1 { groups_are_sorted(item_count, parents, earlier, later - 1) }
}

// Both trees sort the same groups in the same way, so they give each the same node.
proof fn groups_line_up(item_count: Int, a: [Size], b: [Size], end: Int) {
  require is_standard(item_count, a), is_standard(item_count, b), end <= a.size
  require has_groups_of(item_count, a, b), has_groups_of(item_count, b, a)
  decreases end

  claim every node in item_count..end { is_alike(item_count, a, b, node) }

  if end > item_count {
    node = end - 1
    groups_line_up(item_count, a, b, node)
    in_b = node_of(item_count, b, items_under(item_count, a, node), b.size)
    if in_b < node { groups_are_sorted(item_count, a, in_b, node) }
    if in_b > node {
      in_a = node_of(item_count, a, items_under(item_count, b, node), a.size)
      groups_are_sorted(item_count, b, node, in_b)
      if in_a < node { groups_are_sorted(item_count, b, in_a, node) }
      if in_a > node { groups_are_sorted(item_count, a, node, in_a) }
    }
  }
}

// The last node before `end` that has these items.
spec fn node_of(item_count: Int, parents: [Size], items: [Int], end: Int) -> Int {
  decreases end - item_count

  claim if any node in item_count..end { items_under(item_count, parents, node) == items } {
    item_count <= result < end and items_under(item_count, parents, result) == items
  }

  if end <= item_count or items_under(item_count, parents, end - 1) == items { return end - 1 }
  node_of(item_count, parents, items, end - 1)
}

// A node's parent is the first later node that has any one of its items.
proof fn parent_is_no_later(item_count: Int, a: [Size], b: [Size], node: Int) {
  require is_standard(item_count, a), is_tree(item_count, b), 0 <= node < a.size, b.size == a.size
  require every ancestor in item_count..a.size { is_alike(item_count, a, b, ancestor) }

  claim b[node] <= a[node]

  if a[node] < a.size {
    item = if node < item_count { node } else { items_under(item_count, a, node)[0] }
    descent.descends_from_parent(a, item, node)
    prove is_alike(item_count, a, b, a[node]) and items_under(item_count, a, a[node]).has(item)
    descent.lies_between(b, item, node, a[node])
  }
}

// Whether `b` is `a` drawn another way: `numbers` gives the node of `b` that each node of `a` is,
// and each branch joins the same two nodes, though either may be the parent.
pub spec fn is_redrawn(item_count: Int, a: [Size], b: [Size], numbers: [Size]) -> Bool {
  numbers.size == a.size + 1 == b.size + 1
    and numbers.all_distinct(number => number)
    and (every node, number in numbers {
      number <= b.size and (node >= item_count or number == node)
    })
    and every node, parent in a {
      parent <= a.size
        and (b.get(numbers[node]) == numbers[parent] or b.get(numbers[parent]) == numbers[node])
    }
}

// Two trees in standard form are equal if one is the other drawn another way.
pub proof fn redrawn_is_equal(item_count: Int, a: [Size], b: [Size], numbers: [Size]) {
  require is_standard(item_count, a), is_standard(item_count, b)
  require is_redrawn(item_count, a, b, numbers)

  claim a == b

  prove numbers[a.size] == b.size

  prove every node in 0..=a.size {
    items_under(item_count, a, node) == items_under(item_count, b, numbers[node])
  } by {
    prove every item in 0..item_count {
      descends(a, item, node) == descends(b, item, numbers[node])
    } by {
      descends_the_same_way(item_count, a, b, numbers, item, node)
    }

    descent.same_members(
      items_under(item_count, a, node),
      items_under(item_count, b, numbers[node]),
    )
  }

  prove every node in item_count..a.size { item_count <= numbers[node] < b.size }

  prove every node in item_count..b.size {
    has_group(item_count, a, items_under(item_count, b, node))
  } by {
    uses_every_number(numbers, node)
  }

  same_groups_are_equal(item_count, a, b)
}

pub proof fn uses_every_number(numbers: [Size], wanted: Int) {
  require numbers.all_distinct(number => number), 0 <= wanted < numbers.size
  require every number in numbers { number < numbers.size }

  claim any number in numbers { number == wanted }

  if every number in numbers { number != wanted } {
    pigeonhole_in_range(numbers, number => number - Int(number > wanted), 0, numbers.size - 1)
  }
}

proof fn hangs_the_same_way(item_count: Int, a: [Size], b: [Size], numbers: [Size], node: Int) {
  require is_tree(item_count, a), is_redrawn(item_count, a, b, numbers), 0 <= node < a.size
  require numbers[a.size] == b.size
  decreases a.size - node

  claim b.get(numbers[node]) == numbers[a[node]]

  if a[node] < a.size { hangs_the_same_way(item_count, a, b, numbers, a[node]) }
}

proof fn descends_the_same_way(
  item_count: Int,
  a: [Size],
  b: [Size],
  numbers: [Size],
  node: Int,
  ancestor: Int,
) {
  require is_tree(item_count, a), is_tree(item_count, b), is_redrawn(item_count, a, b, numbers)
  require 0 <= node <= a.size, 0 <= ancestor <= a.size, numbers[a.size] == b.size
  decreases a.size - node

  claim descends(a, node, ancestor) == descends(b, numbers[node], numbers[ancestor])

  if node < a.size {
    hangs_the_same_way(item_count, a, b, numbers, node)
    descends_the_same_way(item_count, a, b, numbers, a[node], ancestor)
  }
}
