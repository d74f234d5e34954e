// A tree as a clade, and why the two have the same score. Nothing here is built.

import ./ancestors { known_at, least_cost, least_way, subtotals_of }
import ./clades { Clade, Site }
import ./columns { columns_score, is_a_valid_site, site_of }
import ./descent { descends_by }
import ./history { score_of }
import ./least { position_of_least }
import ./study { Column, Study }
import ./tree { Tree }

// The first item is on one side, and the rest of the tree on the other.
pub spec fn whole(tree: Tree) -> Clade { :fork(:item(0), folded(tree, tree.top(), tree.top())) }

// What hangs from a node by the branches above the first `count` nodes, leaving out the first item.
// An ancestor starts from nothing, and takes on its children one at a time.
pub spec fn folded(tree: Tree, node: Int, count: Int) -> Clade {
  decreases count

  if node < tree.items().size { return :item(node) }
  if not 1 < count <= tree.parents.size { return :nothing }

  child = count - 1
  before = folded(tree, node, child)
  if tree.parents[child] == node { :fork(before, folded(tree, child, child)) } else { before }
}

// No tree is cheaper than its clade, and one whose ancestors each have three branches costs the
// same.
pub proof fn has_the_same_score(study: Study, tree: Tree) {
  require tree.items().size == study.names.size

  claim whole(tree).has_all(study.names.size)
  claim score_of(study, tree) >= columns_score(study.columns, whole(tree))
  claim if tree.is_forked() {
    score_of(study, tree) == columns_score(study.columns, whole(tree))
  }

  has_each_item(tree)
  prove every column in study.columns {
    least = site_of(column).least(whole(tree))
    least_cost(tree, column) >= least
      and (not tree.is_forked() or least_cost(tree, column) == least)
  } by {
    has_the_same_cost(tree, column)
  }
}

pub proof fn has_each_item(tree: Tree) {
  claim whole(tree).has_all(tree.items().size)

  prove every item in 0..tree.items().size { whole(tree).uses(item) == 1 } by {
    uses_what_descends(tree, tree.top(), tree.top(), item)
    descent.reaches_the_top(tree.items().size, tree.parents, item)
  }
}

pub proof fn uses_what_descends(tree: Tree, node: Int, count: Int, item: Int) {
  require 1 <= node, 1 <= count <= tree.parents.size, 0 <= item < tree.items().size
  decreases count

  claim folded(tree, node, count).uses(item)
    == Int(item > 0 and descends_by(tree.parents, count, item, node))

  if node >= tree.items().size and count > 1 {
    child = count - 1
    uses_what_descends(tree, node, child, item)
    uses_what_descends(tree, child, child, item)
    descent.one_more_branch(tree.parents, child, item, node)
  }
}

// What a fork's halves cost, if the fork has this state.
spec fn halves(site: Site, clade: Clade, state: Int) -> Int {
  if clade is :fork(a, b) { site.reach(a, state) + site.reach(b, state) } else { 0 }
}

proof fn has_the_same_cost(tree: Tree, column: Column) {
  require column.observed.size == tree.items().size

  spec site = site_of(column)

  claim least_cost(tree, column) >= site.least(whole(tree))
  claim if tree.is_forked() { least_cost(tree, column) == site.least(whole(tree)) }

  top = tree.top()
  rest = folded(tree, top, top)
  prove every state in 0..site.count { is_subtotal(tree, column, top, top, state) } by {
    has_the_same_subtotals(tree, column, top, top, state)
  }

  clades.two_meet(site, :item(0), rest)
  reaches_by_halves(site, rest, position_of_least(subtotals_of(tree, column, top, top)))
  meeting = site.meeting(:item(0), rest)
  reaches_by_halves(site, rest, meeting)
  clades.is_smooth(site, :item(0), turn_of(site, rest, meeting), meeting)
  prove least_cost(tree, column)
    <= subtotals_of(tree, column, top, top)[turn_of(site, rest, meeting)]
}

spec fn turn_of(site: Site, clade: Clade, from: Int) -> Int {
  if clade is :fork(a, b) { site.turn(a, b, from) } else { from }
}

proof fn reaches_by_halves(site: Site, clade: Clade, from: Int) {
  require site.is_valid(), 0 <= from < site.count, clade is not :item(_)

  spec best = turn_of(site, clade, from)

  claim 0 <= best < site.count
  claim site.reach(clade, from) == site.cost(from, best) + halves(site, clade, best)
  claim every to in 0..site.count {
    site.reach(clade, from) <= site.cost(from, to) + halves(site, clade, to)
  }

  if clade is :fork(a, b) { clades.reaches_a_fork(site, a, b, from) }
}

// Sankoff's subtotal for a node is at least what its clade's halves cost, and is just that if the
// tree is forked. The top's also counts the first item.
spec fn is_subtotal(tree: Tree, column: Column, node: Int, count: Int, state: Int) -> Bool {
  site = site_of(column)
  subtotal = subtotals_of(tree, column, node, count).get(state) else return false
  least = halves(site, folded(tree, node, count), state)
    + if node == tree.top() { site.reach(:item(0), state) } else { 0 }
  subtotal >= least and (not tree.is_forked() or subtotal == least)
}

proof fn has_the_same_subtotals(tree: Tree, column: Column, node: Int, count: Int, state: Int) {
  require column.observed.size == tree.items().size, 0 <= state < column.values.size
  require 1 <= count <= tree.top(), tree.items().size <= node <= tree.top()
  decreases count

  claim is_subtotal(tree, column, node, count, state)

  site = site_of(column)
  child = count - 1
  is_a_valid_site(column, site.count)
  if child < tree.items().size { reaches_an_item(tree, column, child, state) }
  if child > 0 {
    has_the_same_subtotals(tree, column, node, child, state)
    if tree.parents[child] == node {
      if child >= tree.items().size {
        prove every to in 0..site.count { is_subtotal(tree, column, child, child, to) } by {
          has_the_same_subtotals(tree, column, child, child, to)
        }

        reaches_an_ancestor(tree, column, child, state)
      }

      before = folded(tree, node, child)
      has_that_shape(tree, node, child)
      reaches_by_halves(site, before, state)
      if before is :fork(:nothing, only) { clades.adds_nothing(site, only, state) }
      if tree.is_forked() { has_room(tree, node, child) }
    }
  }
}

spec fn branch_cost(tree: Tree, column: Column, node: Int, from: Int) -> Int {
  least_way(column.table, from, subtotals_of(tree, column, node, node), known_at(column, node))
}

proof fn reaches_an_item(tree: Tree, column: Column, item: Int, from: Int) {
  require 0 <= item < column.observed.size == tree.items().size, 0 <= from < column.values.size

  claim branch_cost(tree, column, item, from) == site_of(column).reach(:item(item), from)

  has_no_subtotals(tree, column, item, item)
}

proof fn has_no_subtotals(tree: Tree, column: Column, item: Int, count: Int) {
  require item < tree.items().size
  decreases count

  claim every subtotal in subtotals_of(tree, column, item, count) { subtotal == 0 }

  if count > 0 { has_no_subtotals(tree, column, item, count - 1) }
}

proof fn reaches_an_ancestor(tree: Tree, column: Column, node: Int, from: Int) {
  require column.observed.size == tree.items().size <= node < tree.top(),
    0 <= from < column.values.size
  require every to in 0..column.values.size { is_subtotal(tree, column, node, node, to) }

  spec site = site_of(column)
  spec reach = site.reach(folded(tree, node, node), from)

  claim branch_cost(tree, column, node, from) >= reach
  claim if tree.is_forked() { branch_cost(tree, column, node, from) == reach }

  reaches_by_halves(site, folded(tree, node, node), from)
  below = subtotals_of(tree, column, node, node)
  prove is_subtotal(tree, column, node, node, ancestors.best_way(column.table, from, below, none))
}

pub proof fn has_that_shape(tree: Tree, node: Int, count: Int) {
  require node >= tree.items().size, 1 <= count <= tree.top()
  decreases count

  spec clade = folded(tree, node, count)
  spec children = tree.children_before(node, count)

  claim clade is not :item(_) and (children == 0) == (clade is :nothing)
  claim if children == 1 { clade is :fork(:nothing, _) }

  if count > 1 { has_that_shape(tree, node, count - 1) }
}

proof fn has_room(tree: Tree, node: Int, child: Int) {
  require tree.is_forked(), 1 <= child < tree.top(), tree.parents[child] == node

  claim 0 <= tree.children_before(node, child) <= 1

  prove tree.children_before(node, child)
    < tree.children_before(node, child + 1)
    <= tree.children_before(node, tree.top())
}
