import random
import ./model { Branches, letter_names }

test "one, two or three items make a star, with no groupings" {
  (count, expected) = each((1, "(a);"), (2, "(a,b);"), (3, "(a,b,c);"))
  tree = Tree.of_branches(letter_names(count), model.all_trees(count)[0])
  expect tree.newick() == expected and tree.groupings().is_empty()
}

test "a tree hangs from beside its first item" {
  branches: Branches = [(1, 5), (4, 5), (5, 7), (2, 7), (7, 6), (0, 6), (3, 6)]
  tree = Tree.of_branches(letter_names(5), branches)
  expect tree.newick() == "(a,d,(c,(b,e)));"
  expect tree.groupings() == [["b", "e"], ["b", "c", "e"]]
  expect tree.common_ancestor(["e", "b"]) == 5 and tree.common_ancestor(["b", "c", "e"]) == 6
  expect tree.common_ancestor(["a", "e"]) == tree.top() and tree.common_ancestor(["c"]) == 2
  expect tree.common_ancestor([]) is none and tree.common_ancestor(["a", "z"]) is none
}

test "a drawing joins each node to its parent" {
  branches: Branches = [(0, 6), (6, 7), (6, 8), (1, 7), (2, 7), (3, 8), (8, 9), (4, 9), (5, 9)]
  expect Tree.of_branches(letter_names(6), branches).drawing() == """
    #9
    ├─ a
    ├─ #6
    │  ├─ b
    │  └─ c
    └─ #8
       ├─ d
       └─ #7
          ├─ e
          └─ f
    """
}

test "Newick quotes the names that would be misread" {
  names: List<Text> = ["St John's (2)", "", "a_b"]
  tree = Tree.of_branches(Frozen.of(names), model.all_trees(3)[0])
  expect tree.newick() == "('St John''s (2)','','a_b');"
}

// The same tree, with its ancestors renumbered and its branches shuffled and turned around.
fn redrawn(branches: Branches, item_count: Size, edit rng: random.Rng) -> Branches {
  var numbers = List.filled_by(branches.size + 1, node => Size(node))
  rng.shuffle(edit numbers[item_count..])
  var result = branches.map(((a, b)) => {
    if rng.chance(0.5) { (numbers[a], numbers[b]) } else { (numbers[b], numbers[a]) }
  })

  rng.shuffle(edit result)
  result
}

test "drawing order and rooting make no difference" (seed: Int) {
  var rng = random.new(seed)
  names = letter_names(rng.between(1, 20))
  branches = model.random_tree(names.size, edit rng)
  tree = Tree.of_branches(names, branches)
  expect tree == Tree.of_branches(names, redrawn(branches, names.size, edit rng))
  expect tree.groupings().sorted() == model.groupings(branches, names)
  for name in names {
    expect tree.newick().count(name) == 1 and tree.drawing().count(name) == 1
  }
}

test "different trees stay different" {
  trees = model.all_trees(7).map(branches => Tree.of_branches(letter_names(7), branches))
  expect Set.of(trees.map(tree => tree.parents)).size == 945
  expect Set.of(trees.map(tree => tree.newick())).size == 945
}

test "a tree is forked only if each ancestor has three branches" {
  expect model.all_trees(5)
    .all(branches => check_forked(Tree.of_branches(letter_names(5), branches)))
  expect not check_forked(star(letter_names(each(2, 4))))
}

// A tree that has some of a random tree's groupings, so an ancestor may have many branches.
fn loose_tree(item_count: Size, edit rng: random.Rng) -> Tree {
  tree = Tree.of_branches(letter_names(item_count), model.random_tree(item_count, edit rng))
  tree.with_only(tree.groups().filter(_ => rng.chance(0.7)))
}

test "any tree can be redrawn, however many branches its ancestors have" (seed: Int) {
  var rng = random.new(seed)
  tree = loose_tree(rng.between(1, 20), edit rng)
  branches = redrawn(model.branches_of(tree.parents), tree.names.size, edit rng)
  expect Tree.of_branches(tree.names, branches) == tree
}

test "a common ancestor is that of the smallest grouping with all the names" (seed: Int) {
  var rng = random.new(seed)
  tree = loose_tree(rng.between(2, 20), edit rng)
  var names = copy tree.items()
  rng.shuffle(edit names)
  chosen = names[..rng.between(2, min(names.size, 6))].map(name => name[..])
  groupings = tree.groupings()
  smallest =
    groupings.find_where(grouping => chosen.all(name => grouping.any(each => each == name)))
  expect tree.common_ancestor(chosen) == names.size + (smallest else groupings.size)
}

test "Newick text has a pair of brackets for each grouping, and one for all" (seed: Int) {
  var rng = random.new(seed)
  tree = loose_tree(rng.between(1, 20), edit rng)
  var open: List<List<Text>> = [[]], closed = List<List<Text>>()
  for letter in tree.newick().chars {
    match letter {
      '(' => open.push([])
      ')' => {
        inside = open.pop() else panic("the brackets should match")
        closed.push(inside.sorted())
        open[open.size - 1].append(inside)
      }
      ',' | ';' => {}
      else => open[open.size - 1].push("{letter}")
    }
  }

  expect closed.sorted() == (tree.groupings() + [copy tree.items()]).sorted()
}
