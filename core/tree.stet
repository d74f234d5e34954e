// A tree without a root, in a standard form, so that two trees are equal exactly when they group
// the items in the same way.

part proofs/groupings, proofs/regions

import ./descent { descends, descends_by, is_standard, items_under }
import ./group { Group }
import ./sameness

// The items are nodes 0 and up, in the caller's order, and their ancestors follow. The tree hangs
// from the ancestor beside the first item. That's called its top, and is the last node.
pub type Tree {
  names: Frozen<List<Text>>,
  // The parent of each node but the top.
  pub readonly parents: List<Size>,
}
  where 0 < names.size <= parents.size,
    // No item is a parent, so each is a leaf. Parents come later, so each node leads to the top.
    every node, parent in parents { node < parent and names.size <= parent <= parents.size }
  claim is_standard(@names.size, @parents)
  // Each ancestor has a child, so the items are the only leaves.
  claim every node in @names.size..=@parents.size {
    any parent in @parents { parent == node }
  }

pub Tree is Equal

// Trees that differ only in drawing order or rooting are equal.
pub proof fn drawing_makes_no_difference(a: Tree, b: Tree, numbers: [Size]) {
  require a.names == b.names, sameness.is_redrawn(a.names.size, a.parents, b.parents, numbers)

  claim a == b

  sameness.redrawn_is_equal(a.names.size, a.parents, b.parents, numbers)
}

fn Tree.new(take names: Frozen<List<Text>>, take parents: List<Size>) -> Tree {
  claim result.names == names and result.parents == parents

  if not descent.check_standard(names.size, parents) { panic("a tree has to be in standard form") }

  prove every node in names.size..parents.size {
    any parent in parents { parent == node }
  } by {
    descent.has_a_child(parents, items_under(names.size, parents, node)[0], node)
  }

  Tree { names, parents }
}

// Builds a tree from the pairs of nodes that its branches join. The ancestors may be numbered in
// any order, and so may the branches and their ends.
internal fn Tree.of_branches(take names: Frozen<List<Text>>, branches: [(Size, Size)]) -> Tree {
  claim result.names == names

  item_count = names.size
  var neighbors = List.filled(branches.size + 1, List<Size>())
  for (a, b) in branches {
    neighbors[a].push(b)
    neighbors[b].push(a)
  }

  if neighbors[..item_count].any(each => each.size != 1) { panic("an item has to be a leaf") }

  (top_down, parents) = hang_from(neighbors[0][0], neighbors)
  order = standard_order(item_count, top_down, parents)
  var numbers = List.filled(order.size, Size(0))
  for number, node in order { numbers[node] = number }

  Tree(names, order[..branches.size].map(node => numbers[parents[node]]))
}

// Returns the nodes with each parent before its children, and the parent of each. The top is given
// as its own parent.
fn hang_from(top: Size, neighbors: [List<Size>]) -> (List<Size>, List<Size>) {
  var top_down: List<Size> = [top], parents = List.filled(neighbors.size, top)
  for visited in 0..neighbors.size {
    node = top_down.get(visited) else panic("a tree has to be connected")
    for neighbor in neighbors[node] {
      if neighbor == parents[node] { continue }
      parents[neighbor] = node
      top_down.push(neighbor)
    }
  }

  if top_down.size != neighbors.size { panic("a tree can't have a loop") }
  (top_down, parents)
}

// Sorts the nodes by how many items descend from each, and then by the first of those. That depends
// only on the groupings, and not on how the nodes were numbered.
fn standard_order(item_count: Size, top_down: [Size], parents: [Size]) -> List<Size> {
  var order = List.filled_by(parents.size, node => Size(node))
  var counts = order.map(node => Int(node < item_count)), firsts = copy order
  for node in reverse top_down[1..] {
    parent = parents[node]
    counts[parent] += counts[node]
    firsts[parent] = min(firsts[parent], firsts[node])
  }

  order[item_count..].sort_by(node => (counts[node], firsts[node]))
  order
}

// The tree in which all the items have one parent.
pub fn star(take names: Frozen<List<Text>>) -> Tree {
  parents = List.filled(names.size, Size(names.size))
  Tree(names, parents)
}

// Up to three items have only one tree.
pub proof fn has_one_form(a: Tree, b: Tree) {
  require a.items() == b.items(), a.items().size <= 3

  claim a == b
}

// The items' names. An item's position here is its node.
pub fn Tree.items(self) -> [Text] { @names }

pub fn Tree.top(self) -> Size { @parents.size }

// The children of each node.
pub fn Tree.children(self) -> List<List<Size>> {
  var children = List.filled(@top() + 1, List<Size>())
  for node, parent in @parents { children[parent].push(node) }

  children
}

// Whether each ancestor has three branches. That's two children, apart from the first item.
pub spec fn Tree.is_forked(self) -> Bool {
  every node in @names.size..=@parents.size { @children_before(node, @parents.size) == 2 }
}

pub fn check_forked(tree: Tree) -> Bool {
  claim result == tree.is_forked()

  var children = List.filled(tree.top() + 1, 0)
  for node in 1..tree.top() {
    invariant every at, count in children { count == tree.children_before(at, node) }

    children[tree.parents[node]] += 1
  }

  children[tree.names.size..].all(count => count == 2)
}

internal spec fn Tree.children_before(self, node: Int, end: Int) -> Int {
  if 1 <= end <= @parents.size { @parents[1..end].count(parent => parent == node) } else { 0 }
}

// The lowest node that all of the named items descend from, which for one name is that item. It's
// none if there are no names, or if one isn't an item's.
pub fn Tree.common_ancestor(self, names: [Str]) -> Size? {
  var found: Size? = none
  for name in names {
    var a = try @names.find_where(each => each == name), b = found else a

    // A parent comes after its children, so the earlier of two nodes isn't above the other.
    while a != b {
      if a < b { a = @parents[a] } else { b = @parents[b] }
    }

    found = a
  }

  found
}

// The items below each ancestor apart from the top, in the ancestors' order.
internal fn Tree.groups(self) -> List<Group> {
  claim result.size == @top() - @names.size
  claim every items: [Int] { group.is_among(items, result) == @has_group(items) }
  claim every position, each in result { each.items() == @items_under(@names.size + position) }

  item_count = @names.size
  var groups = List.filled(@top() - item_count, Group())
  for node, parent in @parents {
    invariant every position, each in groups {
      every item: Size {
        each.has(item)
          == (item < item_count and descends_by(@parents, node, item, item_count + position))
      }
    }

    prove every position in 0..groups.size {
      every item in 0..item_count {
        descends_by(@parents, node + 1, item, item_count + position)
          == (descends_by(@parents, node, item, item_count + position)
            or (item_count + position == parent and descends_by(@parents, node, item, node)))
      }
    } by {
      descent.one_more_branch(@parents, node, item, item_count + position)
    }

    prove if node < item_count {
      every item in 0..item_count { descends_by(@parents, node, item, node) == (item == node) }
    }

    if parent == @top() { continue }
    if node < item_count {
      groups[parent - item_count].add(node)
    } else {
      groups.edit_two(
        parent - item_count,
        node - item_count,
        (above, below) => above.add_all(below),
      )
    }
  }

  prove every position, each in groups { each.items() == @items_under(item_count + position) } by {
    group.has_items(each, @items_under(item_count + position))
  }

  groups
}

// Each branch has two sides. The items below a node are the side at twice its number, and all the
// others come next.
pub spec fn Tree.is_on_side(self, side: Int, item: Int) -> Bool {
  0 <= item < @names.size and descends(@parents, item, side / 2) == (side % 2 == 0)
}

internal fn Tree.sides(self) -> List<Group> {
  claim result.size == 2 * @top()
  claim every side, each in result {
    every item: Size { each.has(item) == @is_on_side(side, item) }
  }

  all = group.first_items(@names.size)
  groups = @groups()
  var sides = List<Group>()
  for node in 0..@top() {
    var below = Group()
    if node < @names.size { below.add(node) } else { below.add_all(groups[node - @names.size]) }
    prove every item: Size { below.has(item) == @is_on_side(2 * node, item) }
    above = all.without(below)
    sides.push(below)
    sides.push(above)
  }

  sides
}

internal spec fn Tree.items_under(self, node: Int) -> [Int] {
  items_under(@names.size, @parents, node)
}

// Whether a branch between two ancestors has just these items on its side away from the first item.
pub spec fn Tree.has_group(self, items: [Int]) -> Bool {
  descent.has_group(@names.size, @parents, items)
}

// Divides the tree into regions, by cutting the branch above each item and each of the given
// groups. Returns the highest node in each node's region.
internal fn Tree.regions(self, groups: [Group]) -> List<Size> {
  claim are_regions(@parents, result)
  claim every node in 0..@top() { (result[node] == node) == @is_cut(node, groups) }

  cuts = Set.of(groups)
  own = @groups()
  var regions = List.filled_by(@top() + 1, node => Size(node))
  for position, each in reverse own {
    invariant regions.size == @top() + 1 and regions[@top()] == @top()
    invariant every node, parent in @parents {
      if node < @names.size + position or @is_cut(node, groups) {
        regions[node] == node
      } else {
        regions[node] == regions[parent] > node
      }
    }

    proof group.is_found(each, groups)
    node = @names.size + position
    if not cuts.has(each) { regions[node] = regions[@parents[node]] }
  }

  regions
}

spec fn Tree.is_cut(self, node: Int, groups: [Group]) -> Bool {
  node < @names.size or group.is_among(@items_under(node), groups)
}

// Returns the tree without its other groupings, so an ancestor may have many branches.
internal fn Tree.with_only(self, groups: [Group]) -> Tree {
  claim result.names == @names
  claim every items: [Int] {
    result.has_group(items) == (@has_group(items) and group.is_among(items, groups))
  }

  regions = @regions(groups)
  var kept = List<Size>()
  for node in 0..@top() {
    invariant descent.is_rising(kept) and every each in kept { each < node }
    invariant every done in 0..node { kept.has(done) == (regions[done] == done) }
    invariant min(node, @names.size) <= kept.size <= node
    invariant every item in 0..min(node, @names.size) { kept[item] == item }

    if regions[node] == node { kept.push(node) }
  }

  // The nodes that are left are still in the standard order.
  var parents = List<Size>()
  for done, node in kept {
    invariant parents.size == done

    proof rises_to_its_region(@parents, regions, @parents[node], @top())
    highest = regions[@parents[node]]
    parents.push(kept.partition_point(other => other < highest))
  }

  prove every at, node in kept { items_under(@names.size, parents, at) == @items_under(node) } by {
    keeps_items(@names.size, @parents, regions, kept, parents, at)
  }

  prove every at in @names.size..kept.size {
    kept[at] >= @names.size
      and regions[kept[at]] == kept[at]
      and group.is_among(@items_under(kept[at]), groups)
      and @has_group(@items_under(kept[at]))
  }

  prove every node in @names.size..@top() {
    if @is_cut(node, groups) { descent.has_group(@names.size, parents, @items_under(node)) }
  } by {
    prove if @is_cut(node, groups) {
      any at in @names.size..kept.size { kept[at] == node }
    }
  }

  Tree(@names, parents)
}

// The tree that's left when some items are cut off. At least three have to remain.
internal fn Tree.without(self, cut: Group) -> Tree {
  claim result.names == names_without(@names, cut)

  // What hangs from each node, by its number in the new tree.
  var hanging = List.filled(@top() + 1, List<Size>()), next: Size = 0
  for item in 0..@names.size {
    if cut.contains(item) { continue }
    hanging[@parents[item]].push(next)
    next += 1
  }

  // An ancestor stays only if two or more things still hang from it.
  var branches = List<(Size, Size)>(), highest = List<Size>()
  for node in @names.size..=@top() {
    var left = replace(edit hanging[node], [])
    if left.size >= 2 {
      for child in left { branches.push((child, next)) }

      highest = replace(edit left, [next])
      next += 1
    }

    if node < @top() { hanging[@parents[node]].append(left) }
  }

  // Nothing is above the highest, so with only two children it's just a point on a branch.
  if highest is [a, b] {
    branches.truncate(branches.size - 2)
    branches.push((a, b))
  }

  Tree.of_branches(Frozen.of(names_without(@names, cut)), branches)
}

pub fn names_without(names: [Text], cut: Group) -> List<Text> {
  claim if names.all_distinct(name => name) {
    result.all_distinct(name => name)
      and every item, name in names { result.has(name) != cut.has(item) }
  }

  var left = List<Text>()
  for item, name in names {
    invariant every each in left {
      any done in 0..item { names[done] == each and not cut.has(done) }
    }

    if not cut.contains(item) { left.push(name) }
  }

  left
}

// The groupings, smallest first. Each is a branch that splits the items into two sides of two or
// more, and is given as the side that doesn't have the first item.
pub fn Tree.groupings(self) -> List<List<Text>> {
  claim result.size == @top() - @names.size
  claim every names: [Text] { result.has(names) == @has_grouping(names) }
  claim every position, grouping in result {
    @are_names_of(grouping, @items_under(@names.size + position))
  }

  @groups().map(each => each.list().map(item => @names[item]))
}

// Like `has_group`, for the items' names.
pub spec fn Tree.has_grouping(self, names: [Text]) -> Bool {
  any node in @names.size..@parents.size { @are_names_of(names, @items_under(node)) }
}

internal spec fn Tree.are_names_of(self, names: [Text], items: [Int]) -> Bool {
  names.size == items.size and every at, item in items { @names.get(item) == names[at] }
}

// The tree as lines of text, with each ancestor shown by its node, as in "#7".
pub fn Tree.drawing(self) -> Text { @drawing_with(List.filled<Text>(@top() + 1, "")) }

// Adds to the note that ends a line. The separator only goes between two remarks.
internal fn add_remark(edit note: Text, remark: Str, separator: Str = " ") {
  note.add(if note.is_empty() { "   " } else { separator })
  note.add(remark)
}

// Each node's line ends with its note.
internal fn Tree.drawing_with(self, notes: [Text]) -> Text {
  children = @children()
  var lines = List<Text>()

  // A node that's waiting has the start of its own line, and of the lines that hang from it.
  var waiting: List<(Size, Text, Text)> = [(@top(), "", "")]
  while waiting.pop() is some((node, lead, indent)) {
    label: Text = if node < @names.size { @names[node] } else { "#{node}" }
    lines.push("{lead}{label}{notes[node]}")
    for position, child in reverse children[node] {
      is_last = position == children[node].size - 1
      (joint, rail) = if is_last { ("└─ ", "   ") } else { ("├─ ", "│  ") }
      waiting.push((child, "{indent}{joint}", "{indent}{rail}"))
    }
  }

  lines.join("\n")
}

// The tree as Newick text, such as "(a,b,(c,d));", which other programs for trees can read.
pub fn Tree.newick(self) -> Text {
  var parts = @names.map(name => newick_label(name))
  for children in @children()[@names.size..] {
    inside = children.map(child => replace(edit parts[child], "")).join(",")
    parts.push("({inside})")
  }

  "{parts[@top()]};"
}

// An underscore isn't here, since Newick reads one as a space unless it's in quotes.
const plain_label = ascii_set_where(c => c is 'a'..='z' | 'A'..='Z' | '0'..='9' | '-' | '.')

fn newick_label(name: Str) -> Text {
  is_plain = not name.is_empty() and name.skip(0, plain_label) == name.size
  if is_plain { name } else { "'{name.replace("'", "''")}'" }
}
