// Works out how six copies of a poem descend from each other.

import parsimony { Item, Price, Trait }

fn main() {
  traits = [
    // Scribes change a spelling freely, so it's weak evidence.
    Trait { name: "spelling", values: ["soote", "swete"] },
    Trait { name: "month", values: ["April", "May"], cost: 3 },
    Trait { name: "last verse", values: ["kept", "lost"], cost: 5 },
    // Two of these words look alike, so one is easily misread as the other.
    Trait {
      name: "bird",
      values: ["lark", "lard", "wren"],
      cost: 3,
      prices: [Price { between: ("lark", "lard"), cost: 1 }],
    },
    Trait.ordered("title", ["none", "short", "long"]),
  ]

  // The oldest copy comes first, since trees are shown as growing from beside the first item.
  items = [
    Item { name: "Abbey", values: ["soote", "April", "kept", "lark", "none"] },
    Item { name: "Bristol", values: ["swete", "April", "kept", "lard", "none"] },
    Item { name: "Cairo", values: ["soote", "May", "kept", "lark", "short"] },
    Item { name: "Dublin", values: ["soote", "May", "lost", "wren", "long"] },
    Item { name: "Exeter", values: ["swete", "May", "lost", "wren", "short"] },
    Item { name: "Fragment", values: [none, none, "lost", "wren", none] },
  ]

  found = parsimony.search(traits, items)
  Console.print("{found.trees.size} trees cost {found.score} ({found.certainty}):")
  for tree in found.trees { Console.print("  {tree.newick()}") }

  Console.print("\nThey all group:")
  for grouping in found.groupings() { Console.print("  {grouping.join(", ")}") }

  history = found.history(0)
  Console.print("\nThe first tree, with its changes:\n{history.drawing()}")

  ancestor = history.tree.common_ancestor(["Dublin", "Exeter"]) else panic("both are items")
  Console.print("\nThe source of Dublin and Exeter, #{ancestor}, probably had:")
  for estimate in history.values_at(ancestor) {
    choices = ([estimate.value] + estimate.alternatives).join(" or ")
    Console.print("  {estimate.trait_name}: {choices}")
  }
}
