// Facts about descent, and why the check of the standard form is right.

part of descent

// Joining one more node to its parent brings what's below it under that parent, and changes nothing
// else.
pub proof fn one_more_branch(parents: [Size], count: Int, node: Int, ancestor: Int) {
  require 0 <= count < parents.size, count < parents[count]
  decreases parents.size - node

  spec was_under = descends_by(parents, count, node, ancestor)
  spec is_brought = ancestor == parents[count] and descends_by(parents, count, node, count)

  claim descends_by(parents, count + 1, node, ancestor) == (was_under or is_brought)
  claim not (was_under and is_brought)

  if 0 <= node < count and node < parents[node] {
    one_more_branch(parents, count, parents[node], ancestor)
  }
}

// What `check_standard` knows of a node, once the first `done` are joined to their parents.
spec fn is_tallied(
  item_count: Int,
  parents: [Size],
  done: Int,
  node: Int,
  count: Int,
  first: Int,
) -> Bool {
  count == range_list(0, item_count).count(item => descends_by(parents, done, item, node))
    and 0 <= first
    and (first >= item_count or descends_by(parents, done, first, node))
    and every item in 0..item_count {
      if descends_by(parents, done, item, node) { first <= item }
    }
}

proof fn next_tally(item_count: Int, parents: [Size], done: Int, counts: [Int], firsts: [Int]) {
  require is_tree(item_count, parents), 0 <= done < parents.size
  require counts.size == firsts.size == parents.size + 1
  require every at in 0..=parents.size {
    is_tallied(item_count, parents, done, at, counts[at], firsts[at])
  }

  claim every at in 0..=parents.size {
    count = counts[at] + if at == parents[done] { counts[done] } else { 0 }
    first = if at == parents[done] { min(firsts[at], firsts[done]) } else { firsts[at] }
    is_tallied(item_count, parents, done + 1, at, count, first)
  } by {
    counts_move_up(item_count, parents, done, at)
    prove every item in 0..item_count {
      descends_by(parents, done + 1, item, at)
        == (descends_by(parents, done, item, at)
          or (at == parents[done] and descends_by(parents, done, item, done)))
    } by {
      one_more_branch(parents, done, item, at)
    }
  }
}

proof fn counts_move_up(item_count: Int, parents: [Size], done: Int, node: Int) {
  require 0 <= done < parents.size, done < parents[done]
  decreases item_count

  spec items = range_list(0, item_count)
  spec brought = items.count(item => descends_by(parents, done, item, done))

  claim items.count(item => descends_by(parents, done + 1, item, node))
    == items.count(item => descends_by(parents, done, item, node))
      + if node == parents[done] { brought } else { 0 }

  if item_count > 0 {
    counts_move_up(item_count - 1, parents, done, node)
    one_more_branch(parents, done, item_count - 1, node)
  }
}

proof fn last_tally(item_count: Int, parents: [Size], node: Int, count: Int, first: Int) {
  require is_tallied(item_count, parents, parents.size, node, count, first)

  spec items = items_under(item_count, parents, node)

  claim count == items.size and (items.is_empty() or first == items[0])

  if not items.is_empty() { prove first <= items[0] and items.has(first) }
}

pub proof fn has_a_child(parents: [Size], node: Int, ancestor: Int) {
  require descends(parents, node, ancestor), node != ancestor
  decreases parents.size - node

  claim any parent in parents { parent == ancestor }

  if parents[node] != ancestor { has_a_child(parents, parents[node], ancestor) }
}

pub proof fn descends_from_parent(parents: [Size], node: Int, child: Int) {
  require descends(parents, node, child), 0 <= child < parents.size, child < parents[child]
  decreases parents.size - node

  claim descends(parents, node, parents[child])

  if node != child { descends_from_parent(parents, parents[node], child) }
}

// A node's ancestors lie along one line.
pub proof fn lies_between(parents: [Size], node: Int, lower: Int, upper: Int) {
  require descends(parents, node, lower), descends(parents, node, upper), lower < upper
  decreases parents.size - node

  claim 0 <= lower < parents.size and descends(parents, parents[lower], upper)

  if node != lower { lies_between(parents, parents[node], lower, upper) }
}

pub proof fn same_members(a: [Int], b: [Int]) {
  require is_rising(a), is_rising(b)
  require (every number in a { b.has(number) }) and every number in b { a.has(number) }

  claim a == b
}

pub proof fn reaches_the_top(item_count: Int, parents: [Size], node: Int) {
  require is_tree(item_count, parents), 0 <= node <= parents.size
  decreases parents.size - node

  claim descends(parents, node, parents.size)

  if node < parents.size { reaches_the_top(item_count, parents, parents[node]) }
}
