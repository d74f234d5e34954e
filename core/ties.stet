// The best trees that a search has met so far, and the groupings that they share.

import ./bonds { Bonds }
import ./group { Group }
import ./tree { Tree }

pub type Ties {
  pub readonly names: ProofOnly<List<Text>>,
  limit: Size,
  pub readonly score: Int,
  pub readonly trees: Set<Tree>,
  // The groups that all of the trees have, smallest first.
  pub readonly shared: List<Group>,
  // What all of the trees say about the core and the set-aside items.
  pub readonly bonds: Bonds,
  // Whether more than `limit` different trees with this score have been offered.
  pub readonly is_overflowing: Bool,
}
  claim not @trees.is_empty() and every tree in @trees { tree.items() == @names }
  claim every tree in @trees {
    every each in @shared { tree.has_group(each.items()) }
  }
  claim every items: [Int] {
    if every tree in @trees { tree.has_group(items) } { group.is_among(items, @shared) }
  }
  claim every tree in @trees { @bonds.hold_in(tree) }

// What a search still wants once the ties have overflowed.
pub type Goal =
  // It only wants a tree that beats them.
  | cheaper_trees
  // It also wants each tie that breaks a shared grouping or a core grouping, or changes a place.
  | every_tie

// Whether a tree has all that the kept ones agree on.
pub spec fn Ties.agrees_with(self, tree: Tree) -> Bool {
  (every each in @shared { tree.has_group(each.items()) }) and @bonds.hold_in(tree)
}

// Whether there's no need to offer a tree that has this score: it's beaten, or it's a tie that's
// kept already or isn't wanted.
pub spec fn Ties.settles(self, tree: Tree, score: Int, goal: Goal) -> Bool {
  is_unwanted = @is_overflowing and (goal is :cheaper_trees or @agrees_with(tree))
  @score < score or (@score == score and (@trees.has(tree) or is_unwanted or not tree.is_forked()))
}

// Whether it still settles every tree that it did.
pub spec fn Ties.improves_on(self, earlier: Ties) -> Bool {
  @names == earlier.names
    and @bonds.aside == earlier.bonds.aside
    and (@score < earlier.score
      or (@score == earlier.score
        and (@is_overflowing or not earlier.is_overflowing)
        and (every tree in earlier.trees { @trees.has(tree) })
        and every tree: Tree {
          if earlier.agrees_with(tree) { @agrees_with(tree) }
        }))
}

pub fn Ties.new(limit: Size, take tree: Tree, score: Int, take aside: Group = Group()) -> Ties {
  claim result.score == score and result.names == tree.items() and not result.is_overflowing
  claim every other: Tree { result.trees.has(other) == (other == tree) }
  claim result.bonds.aside == old aside

  shared = tree.groups()
  bonds = Bonds(tree, aside)
  Ties {
    names: proof_only(tree.items()),
    limit,
    score,
    trees: Set.of([tree]),
    shared,
    bonds,
    is_overflowing: false,
  }
}

// Returns whether the tree was kept. Past the limit, a tie is kept only if it breaks a shared
// grouping or a core grouping, or changes a place, since dropping it would make that look certain.
pub fn Ties.offer(edit self, take tree: Tree, score: Int) -> ignorable Bool {
  proved require tree.items() == @names

  claim @score == min(old @score, score) and @improves_on(old self)

  // Kept or not, a tie leaves no shared group or bond that it lacks. It's dropped only on overflow.
  claim if score == @score { @agrees_with(old tree) }
  claim if score == @score { @trees.has(old tree) or @is_overflowing }

  // No tree is lost unless it's beaten, and no other tree gets in.
  claim every other: Tree {
    @trees.has(other)
      == (((old @trees).has(other) and score >= old @score) or (result and other == old tree))
  }

  claim if result { score == @score }

  if score < @score {
    self = Ties(@limit, tree, score, @bonds.aside)
    return true
  }

  if score > @score or @trees.has(tree) { return false }

  found = tree.groups()
  groups = Set.of(found)
  prove every each in @shared { groups.has(each) == tree.has_group(each.items()) } by {
    group.is_found(each, found)
  }

  breaks_a_bond = @bonds.narrow_to(tree)
  if @trees.size >= @limit {
    @is_overflowing = true
    if not breaks_a_bond and @shared.all(each => groups.has(each)) { return false }
  }

  @shared.retain(each => groups.has(each))
  @trees.add(tree)
  true
}

// The highest score that's still worth looking for. Ties may be countless, so once they overflow,
// only a better tree is, unless they all have to be checked.
pub fn Ties.wanted_score(self, goal: Goal) -> Int {
  if @is_overflowing and goal is :cheaper_trees { @score - 1 } else { @score }
}

// Whether the trees share no grouping or core grouping, and each place is just "anywhere", so that
// no tie could change anything.
pub fn Ties.agree_on_nothing(self, take names: Frozen<List<Text>>) -> Bool {
  proved require names == @names

  claim every other: Tree {
    if result and other.items() == @names { @agrees_with(other) }
  }

  @shared.is_empty() and @bonds.are_trivial(names)
}

// The trees, in an order that doesn't depend on when each was met.
pub fn Ties.in_order(self) -> List<Tree> {
  claim result.all_distinct(tree => tree) and not result.is_empty()
  claim every tree in result { @trees.has(tree) }
  claim every tree in @trees { result.has(tree) }

  @trees.keys().sorted_by(tree => tree.parents)
}

// The tree that has just the shared groupings.
pub fn Ties.consensus(self) -> Tree {
  claim result.items() == @names
  claim every items: [Int] {
    result.has_group(items) == every tree in @trees { tree.has_group(items) }
  }

  @trees.keys()[0].with_only(@shared)
}
