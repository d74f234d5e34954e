# parsimony
Finds the family trees that explain a set of variants, such as copies of a manuscript or related
organisms, with the fewest changes. It gives the best trees that it found, the groupings that they
all share, and the likely values of their ancestors.

Add it to a Stet program with `stet add PATH_TO_THIS_FOLDER trees/parsimony`, and then:

```stet
import trees/parsimony { Item, Trait }

fn main() {
  traits = [
    Trait { name: "month", values: ["April", "May"] },
    Trait { name: "last verse", values: ["kept", "lost"], cost: 5 },
  ]

  items = [
    Item { name: "Abbey", values: ["April", "kept"] },
    Item { name: "Bristol", values: ["April", "kept"] },
    Item { name: "Cairo", values: ["May", "kept"] },
    Item { name: "Dublin", values: ["May", "lost"] },
    Item { name: "Exeter", values: [none, "lost"] },
  ]

  found = parsimony.search(traits, items)
  Console.print("score {found.score}, {found.certainty}")
  for grouping in found.groupings() { Console.print(grouping.join(" + ")) }

  Console.print(found.history(0).drawing())
}
```
```text
score 6, all_best_trees
Dublin + Exeter
Cairo + Dublin + Exeter
#7
├─ Abbey
├─ Bristol
└─ #6   month: April → May (1)
   ├─ Cairo
   └─ #5   last verse: kept → lost (5)
      ├─ Dublin
      └─ Exeter
```

demo/main.stet is a longer example, with ties, prices and an ancestor's values.

## What you give it
- **A `Trait`** lists its values. A change between two of them costs `cost`, unless `prices` has
  that pair, as in `Price { between: ("lark", "lard"), cost: 1 }`. `Trait.ordered` prices values
  that lie along a line. A cost is a whole number from 0 to a billion, and holds in both directions.
  If a detour through other values is cheaper, a change takes it, and lists them in `via`.
- **An `Item`** has a value for each trait, or `none` where that's unknown.
  `Item.of_letters("wren", "GAT?ACA")` is short for values of one character.
- **The first item should be the oldest or the most distant.** Trees have no root, so no score
  depends on this. But they're shown as growing from beside that item, which sets the direction of
  each change, and which side of a branch is called the grouping.

`search` fails with an `InputError` if, say, a name is repeated or a value isn't one of its trait's.

## What you get
| From `found` | What it is |
|-|-|
| `score` | What the changes on each best tree cost in all |
| `trees` | The best trees, each with `newick()`, `drawing()`, `groupings()`, `parents` and `children()` |
| `groupings()`, `consensus` | The groupings that all of those share, as lists of names or as one tree |
| `certainty` | `all_best_trees`; or `lowest_score`, if more trees tie than the limit; or `best_found`, if a cheaper tree may exist |
| `history(n)` | Tree n's `changes`, its `drawing()` with those marked, and `values_at(node)`, which gives a node's likely values and any that are just as cheap |

A node is a number. The items come first, in your order, and `tree.common_ancestor(names)` finds an
ancestor. In each best tree an ancestor has three branches, so where nothing decides between ways
to branch, there are several trees.

## How it searches
It builds some trees by adding the items in a random order, and improves each by pruning and
regrafting. With few items, branch and bound then finds the best for certain. A third argument, as
in `Options { starts: 50 }`, changes the defaults. The same arguments always give the same answer.

| Option | Default | What it sets |
|-|-|-|
| `exact_up_to` | 20 | The most items for which branch and bound is tried |
| `try_limit` | 20,000,000 | How many placements it may try before it gives up. That's enough for any ten items |
| `tie_limit` | 100 | How many tied trees to keep and to search around. Past this, a tie is kept only if it breaks a shared grouping |
| `starts` | 10 | How many trees to build and improve |
| `seed` | 0 | The random orders |

These times are from bench/main.stet, on one core, with the defaults. It needs under 100 MB.

| Gene sequences | One cost for all changes | With prices |
|-|-:|-:|
| 20 items, 1,000 sites | 0.05 s | 3.5 s |
| The same, but pure noise | 1 s | 33 s |
| 100 items, 1,000 sites | 0.04 s | 0.7 s |
| 500 items, 1,000 sites | 0.6 s | 19 s |
| 1,000 items, 100 sites, with countless ties | 12 s | 65 s |

## What's proved
- A history's score is the sum of the changes marked on its branches. Each of those is a real
  difference between a node and its parent.
- No other values for the ancestors, or for what's unknown, explain that tree more cheaply. This
  takes the cost between each two values as given. Working those out from the prices is only tested.
- No change is marked on the branch to an item whose value is unknown.
- The search's list of shared groupings has just those that are in every tree it keeps, and none
  that's missing from a tie that it was offered and dropped. Reading a tree's groupings, and turning
  that list into names and a consensus tree, are only tested.

## What's checked on every call
- Every item is a leaf of each tree exactly once, and the tree is in one piece.
- A history, which is worked out afresh, has the score that the search gave its tree.

## What's only tested
These are compared with a slow model that tries every tree, every move or every assignment, on small
inputs:
- Branch and bound finds the lowest score and every tie, when it says so.
- Regrafting stops only where no move helps. It also recovers a known tree of 150 items.
- Trees that differ only in drawing order or rooting count as one, and no others do.
- An ancestor's alternative values are just those that cost no more.
