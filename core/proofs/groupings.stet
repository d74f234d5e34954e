// No two items have the same name, so trees that share a grouping's names share its items.

part of tree

pub proof fn shares_groupings(consensus: Tree, trees: [Tree]) {
  require not trees.is_empty(), consensus.names.all_distinct(name => name)
  require every each in trees { each.names == consensus.names }
  require every items: [Int] {
    consensus.has_group(items) == every each in trees { each.has_group(items) }
  }

  claim every names: [Text] {
    consensus.has_grouping(names) == every each in trees { each.has_grouping(names) }
  } by {
    items = names.map(name => consensus.names.find(name) else 0)
    has_both_or_neither(consensus, names, items)
    prove every each in trees {
      each.has_grouping(names) == (consensus.are_names_of(names, items) and each.has_group(items))
    }
  }
}

proof fn has_both_or_neither(tree: Tree, names: [Text], items: [Int]) {
  require tree.names.all_distinct(name => name), items.size == names.size
  require every at, name in names { items[at] == (tree.names.find(name) else 0) }

  claim tree.has_grouping(names) == (tree.are_names_of(names, items) and tree.has_group(items))
}
