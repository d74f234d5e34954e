// The spec's rules, from what a caller passes in to what it reads back. Nothing here is built. The
// claims on Findings, in parsimony.stet, say the rest.

import ./core/history { is_priced_by, marks_on }
import ./parsimony { Item, Options, Trait, search }

// Every item is a leaf exactly once, and nothing else is a leaf.
pub proof fn the_leaves_are_the_items(traits: [Trait], items: [Item], options: Options) {
  claim if search(traits, items, options) returns found {
    every tree in found.trees + [found.consensus] {
      tree.items() == items.map(item => item.name)
        and tree.items().all_distinct(name => name)
        and every node in 0..=tree.top() {
          tree.parents.all(parent => parent != node) == (node < items.size)
        }
    }
  }
}

// A tree's score is the sum of the changes marked on its branches.
pub proof fn a_score_is_its_changes(traits: [Trait], items: [Item], options: Options, n: Size) {
  claim if search(traits, items, options) returns found
      and n < found.trees.size
      and found.history(n) returns past {
    past.tree == found.trees[n] and found.score == past.changes.sum(change => change.cost)
  }
}

// An item keeps each value that it was given, and an unknown value never forces a change.
pub proof fn an_item_keeps_its_values(
  traits: [Trait],
  items: [Item],
  options: Options,
  n: Size,
  item: Size,
) {
  require item < items.size

  claim if search(traits, items, options) returns found
      and n < found.trees.size
      and found.history(n) returns past
      and past.values_at(item) returns values {
    values.size == traits.size and every position, known in items[item].values {
      match known {
        some(value) => values[position].value == value
        none => past.changes.all(
          change => change.node != item or change.trait_name != traits[position].name
        )
      }
    }
  }
}

// A branch has one change for each trait in which its ends differ, and none for the others.
pub proof fn a_branch_marks_its_differences(
  traits: [Trait],
  items: [Item],
  options: Options,
  n: Size,
  node: Size,
) {
  claim if search(traits, items, options) returns found
      and n < found.trees.size
      and found.history(n) returns past
      and node < past.tree.top()
      and past.values_at(past.tree.parents[node]) returns above
      and past.values_at(node) returns below {
    above.size == below.size == traits.size and every position, source in traits {
      marks_on(past.changes, source.name, node)
        == Int(above[position].value != below[position].value)
    }
  }
}

// A change goes from the value that its node's parent has to the one that its node has.
pub proof fn a_change_joins_two_values(
  traits: [Trait],
  items: [Item],
  options: Options,
  n: Size,
  at: Size,
) {
  claim if search(traits, items, options) returns found
      and n < found.trees.size
      and found.history(n) returns past
      and past.changes.get(at) is some(change)
      and past.values_at(past.tree.parents[change.node]) returns above
      and past.values_at(change.node) returns below {
    above.size == below.size == traits.size and any position, source in traits {
      change.trait_name == source.name
        and change.from == above[position].value
        and change.to == below[position].value
    }
  }
}

// A change costs what the caller's prices make it.
pub proof fn a_change_has_its_price(traits: [Trait], items: [Item], options: Options, n: Size) {
  claim if search(traits, items, options) returns found
      and n < found.trees.size
      and found.history(n) returns past {
    every change in past.changes {
      any source in traits { is_priced_by(change, source) }
    }
  }
}

// An original is never passed over in silence, and none is listed that the top has.
pub proof fn a_history_lists_what_it_passes_over(
  traits: [Trait],
  items: [Item],
  options: Options,
  n: Size,
) {
  claim if search(traits, items, options) returns found
      and n < found.trees.size
      and found.history(n) returns past
      and past.values_at(past.tree.top()) returns top {
    top.size == traits.size and every position, source in traits {
      past.passed_over.any(each => each.trait_name == source.name)
        == (source.original is some(original) and top[position].value != original)
    }
  }
}
