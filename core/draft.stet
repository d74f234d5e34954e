// The tree that a search works on. Pieces can be cut off and grafted on in constant time.
//
// A branch has two ends. End i belongs to item i, and after those come three ends for each fork,
// which is an ancestor. A branch is named by either of its ends.

part proofs/draft

import ./clades { Clade }
import ./linking { Links, is_listed }
import ./matching { are_siblings, is_drawing_of, is_drawn, node_of }
import ./packing { Packed }
import ./profiles { GraftCost, Layout, Profile }
import ./tree { Tree, check_forked }

pub type End = Size

pub type Draft {
  pub readonly names: Frozen<List<Text>>,
  pub readonly layout: Layout,
  // The other end of each end's branch.
  pub readonly across: List<End>,
  // For each end, the profile of everything on its side of the branch, as of the last `refresh`.
  pub readonly views: List<Profile>,
  // One end of each branch, as of the last `refresh`.
  pub readonly branches: List<End>,
}
  claim @names.size >= 3 and @across.size == @views.size == 4 * @names.size - 6
  claim every item in 0..@names.size { @layout.describes(@views[item], :item(item)) }

pub spec fn Draft.links(self) -> Links { Links { item_count: @names.size, across: @across } }

// Whether an end's view describes what's on its side of the branch.
pub spec fn Draft.is_current(self, end: Int) -> Bool { is_current(@layout, @links(), @views, end) }

// Whether it lists each branch of the tree that has these items, and both views of each are right.
pub spec fn Draft.is_fresh(self, placed: [Size], item: Int) -> Bool {
  links = @links()
  is_listed(@branches, links.other(item))
    and goes_all_the_way(links, @branches)
    and every end in @branches {
      links.is_live(placed, end) and @is_current(end) and @is_current(links.other(end))
    }
}

// A draft that has no branches yet.
pub fn Draft.new(take names: Frozen<List<Text>>, packed: Packed) -> Draft {
  require names.size >= 3
  proved require packed.is_ready() and packed.items.size == names.size

  var views = copy packed.items
  views.grow_by(3 * (names.size - 2), packed.items[0])
  across = List.filled(views.size, End(0))
  Draft { names, layout: packed.layout, across, views, branches: [] }
}

pub fn Draft.item_count(self) -> Size { @names.size }

pub fn Draft.is_item(self, end: End) -> Bool { end < @item_count() }

// The node that an end belongs to.
pub fn Draft.node(self, end: End) -> Size {
  if @is_item(end) { end } else { @item_count() + (end - @item_count()) / 3 }
}

// The two other ends of a fork.
pub fn Draft.others(self, end: End) -> (End, End) {
  claim @is_item(end) or (result.0 == @links().left(end) and result.1 == @links().right(end))

  match (end - @item_count()) % 3 {
    0 => (end + 1, end + 2)
    1 => (end + 1, end - 1)
    else => (end - 2, end - 1)
  }
}

fn Draft.link(edit self, a: End, b: End) {
  @across[a] = b
  @across[b] = a
}

// Starts again, from a tree with one branch.
pub fn Draft.start_with(edit self, a: Size, b: Size) { @link(a, b) }

// Adds an item to a tree that has `placed` items. Returns the new fork's end that leads to it.
pub fn Draft.add_item(edit self, item: Size, placed: Size, branch: End) -> ignorable End {
  claim result == @names.size + 3 * (placed - 2)
  claim every items: [Size] {
    if items.size == placed and (old self).links().may_add(items, item, branch) {
      @links() == (old self).links().with_item(items, item, branch)
    }
  }

  stem = @item_count() + 3 * (placed - 2)
  @link(stem, item)
  @graft(stem, branch)
  stem
}

// Takes the stem's fork out of the tree, along with the piece that the stem leads to. Returns the
// branch that closes the gap, so grafting there undoes this exactly.
pub fn Draft.prune(edit self, stem: End) -> ignorable End {
  (left, right) = @others(stem)
  gap = @across[left]
  @link(gap, @across[right])
  gap
}

// Puts the stem's fork in the middle of a branch.
pub fn Draft.graft(edit self, stem: End, branch: End) {
  (left, right) = @others(stem)
  @link(right, @across[branch])
  @link(left, branch)
}

// Brings the branches and views up to date. The item can be any that's in the tree.
pub fn Draft.refresh(edit self, item: Size) {
  claim every placed: [Size] {
    if @links().is_paired(placed) and @is_item(item) and is_listed(placed, item) {
      @is_fresh(placed, item)
    }
  } by {
    is_a_whole_walk(@links(), placed, item, @branches)
  }

  @list_branches(item)
  spec links = @links()
  for position in reverse 0..@branches.size {
    invariant every at in position..@branches.size { @is_current(@branches[at]) }

    @update_view(@branches[position])
  }

  for position in 0..@branches.size {
    invariant if leads_back(links, item, @branches) {
      (every end in @branches { @is_current(end) })
        and every at in 0..position { @is_current(links.other(@branches[at])) }
    }

    prove if leads_back(links, item, @branches) {
      @can_update(links.other(@branches[position]))
    } by {
      if position > 0 { can_look_back(self, item, position) }
    }

    @update_view(@across[@branches[position]])
  }
}

// Each branch is listed by its end that's further from the item, after those that lead to it.
fn Draft.list_branches(edit self, item: Size) {
  claim is_walk(@links(), item, @branches, @branches.size) and goes_all_the_way(@links(), @branches)

  @branches.clear()
  @branches.push(@across[item])
  var visited = 0

  // allow(may-not-terminate): a tree has no loops, so each branch is listed once
  while @branches.get(visited) is some(end) {
    invariant is_walk(@links(), item, @branches, visited)

    visited += 1
    if @is_item(end) { continue }
    (left, right) = @others(end)
    @branches.push(@across[left])
    @branches.push(@across[right])
  }
}

fn Draft.update_view(edit self, end: End) {
  claim if (old self).can_update(end) { @is_current(end) }
  claim every other in 0..@views.size { other == end or @views[other] == (old @views)[other] }

  if @is_item(end) { return }
  (left, right) = @others(end)
  @views.edit_three(@across[left], @across[right], end, (a, b, out) => @layout.join(a, b, edit out))

  prove every clade: Clade {
    if (old self).can_update(end) and @links().leads(end, clade) {
      @layout.describes(@views[end], clade)
    }
  } by {
    if clade is :fork(a, b) {
      profiles.joins_clades(
        @layout,
        @views[@across[left]],
        @views[@across[right]],
        @views[end],
        a,
        b,
      )
    }
  }
}

// What it costs to graft a piece, given by its end, onto a branch. If that's above `limit`, the
// amount is just some number above `limit`.
pub fn Draft.graft_cost(self, piece: End, branch: End, limit: Int = Int.max_value()) -> GraftCost {
  @layout.graft_cost(@views[branch], @views[@across[branch]], @views[piece], limit)
}

// The draft has to have all of its items.
pub fn Draft.tree(self) -> Tree {
  claim result.items() == @names

  var branches = List<(Size, Size)>()
  for end, other in @across {
    if end < other { branches.push((@node(end), @node(other))) }
  }

  Tree.of_branches(@names, branches)
}

// Whether a tree is this one, in standard form.
pub fn Draft.is_drawn_as(self, tree: Tree) -> Bool {
  proved require tree.items() == @names

  claim every clade: Clade {
    if result and @links().leads(@across[0], clade) { is_drawing_of(tree, clade) }
  }

  check_forked(tree) and @node_in(tree, @across[0], @item_count()) == tree.top()
}

// The node of the tree that has just what lies on this end's side, if that's at most `depth` deep.
fn Draft.node_in(self, tree: Tree, end: End, depth: Size) -> Size? {
  proved require tree.items() == @names
  decreases depth

  claim every clade: Clade {
    if result is some(node) and @links().leads(end, clade) {
      node == node_of(tree, clade) and (node == 0 or is_drawn(tree, clade))
    }
  }

  if @is_item(end) { return end }
  if depth == 0 { return none }

  (left, right) = @others(end)

  // allow(deep-input): it goes no deeper than branch and bound, which calls it, has gone already
  a = try @node_in(tree, @across[left], depth - 1)
  b = try @node_in(tree, @across[right], depth - 1)
  parent = try tree.parents.get(a)
  if min(a, b) > 0 and a != b and tree.parents.get(b) == parent { parent } else { none }
}

// Becomes a copy of a tree whose ancestors each have three branches. Nodes keep their numbers.
pub fn Draft.load(edit self, tree: Tree) {
  var free_ends = List.filled_by(tree.top() + 1, node => {
    if @is_item(node) { End(node) } else { End(@item_count() + 3 * (node - @item_count())) }
  })

  for node, parent in tree.parents {
    @link(free_ends[node], free_ends[parent])
    free_ends[node] += 1
    free_ends[parent] += 1
  }

  @refresh(0)
}
