# parsimony
Finds the family trees that explain a set of variants, such as copies of a manuscript or related
organisms, with the fewest changes. It gives the best trees that it found, the groupings that they
all share, and the likely values of their ancestors.

Add it to a Stet program with `stet add PATH_TO_THIS_FOLDER trees/parsimony`, and then:

```stet
import trees/parsimony { Item, Trait }

fn main() {
  traits = [
    Trait { name: "month", values: ["April", "May"] },
    Trait { name: "last verse", values: ["kept", "lost"], cost: 5 },
  ]

  items = [
    Item { name: "Abbey", values: ["April", "kept"] },
    Item { name: "Bristol", values: ["April", "kept"] },
    Item { name: "Cairo", values: ["May", "kept"] },
    Item { name: "Dublin", values: ["May", "lost"] },
    Item { name: "Exeter", values: [none, "lost"] },
  ]

  found = parsimony.search(traits, items)
  Console.print("score {found.score}, {found.certainty}")
  for grouping in found.groupings() { Console.print(grouping.join(" + ")) }

  Console.print(found.history(0).drawing())
}
```
```text
score 6, all_best_trees
Dublin + Exeter
Cairo + Dublin + Exeter
#7
├─ Abbey
├─ Bristol
└─ #6   month: April → May (1)
   ├─ Cairo
   └─ #5   last verse: kept → lost (5)
      ├─ Dublin
      └─ Exeter
```

demo/main.stet is a longer example, with ties, prices and an ancestor's values.

## What you give it
- **A `Trait`** lists its values. A change between two of them costs `cost`, unless `prices` has
  that pair, as in `Price { between: ("lark", "lard"), cost: 1 }`. `Trait.ordered` prices values
  that lie along a line. A cost is a whole number from 0 to a billion, and holds in both directions.
  If a detour through other values is cheaper, a change takes it, and lists them in `via`. A trait
  may also name its `original` value.
- **An `Item`** has a value for each trait, or `none` where that's unknown.
  `Item.of_letters("wren", "GAT?ACA")` is short for values of one character.
- **The first item should be the oldest or the most distant.** Trees have no root, so no score
  depends on this. But they're shown as growing from beside that item, which sets which side of a
  branch is called the grouping, and the direction of each change unless an original does.

`search` fails with an `InputError` if, say, a name is repeated or a value isn't one of its trait's.

## What you get
| From `found` | What it is |
|-|-|
| `score` | What the changes on each best tree cost in all |
| `trees` | The best trees, each with `newick()`, `drawing()`, `groupings()`, `parents` and `children()` |
| `groupings()`, `consensus` | The groupings that all of those share, as lists of names or as one tree |
| `certainty` | How sure it is of all that. See below |
| `core_trees`, `core_groupings()`, `core_consensus`, `places`, `core_drawing()`, `suggest_set_aside(n)` | See "Setting fragments aside" |
| `history(n)` | Tree n's `changes`, the originals that it `passed_over`, its `drawing()` with those marked, and `values_at(node)`, which gives a node's likely values and any that are just as cheap |

A node is a number. The items come first, in your order, and `tree.common_ancestor(names)` finds an
ancestor. With three or more items, each ancestor in a best tree has three branches, so where nothing
decides between ways to branch, there are several trees.

| `certainty` | The score | The groupings, core groupings and places |
|-|-|-|
| `all_best_trees` | Is the lowest | Are true of every tree with that score, and `trees` has them all |
| `lowest_score` | Is the lowest | Are true of every tree with that score, though more than `tie_limit` tie |
| `unchecked_ties` | Is the lowest | May be false of a tie, since there were too many to check |
| `best_found` | May be beaten | May be false of a tie that wasn't found |

Drawings print names and values as they are. So one with a line break spoils the picture, and an item
named "#5" looks like an ancestor.

## Naming the original value
If you know which value came first, name it as the trait's `original`. A history's top ancestor then
has that value, instead of following the first item. Here the oldest copy has a slip:

```stet
import trees/parsimony { Item, Trait }

fn main() {
  traits = [Trait { name: "month", values: ["April", "May", "June"], original: "May" }]
  items = [
    Item { name: "Abbey", values: ["April"] },
    Item { name: "Bristol", values: ["May"] },
    Item { name: "Cairo", values: ["June"] },
  ]

  history = parsimony.search(traits, items).history()
  Console.print(history.drawing())

  top = history.values_at(history.tree.top())[0]
  Console.print("The top has {top.value}, but {top.alternatives.join(" or ")} is just as cheap")
}
```
```text
#3
├─ Abbey   month: May → April (1)
├─ Bristol
└─ Cairo   month: May → June (1)
The top has May, but April or June is just as cheap
```

For an ordered trait, write `Trait.ordered("size", ["small", "large"], original: "large")`. `search`
fails with `undeclared_value` if the trait doesn't list its original. Otherwise it takes no notice,
so the score, trees, groupings, places and suggestions stay the same, as do the other traits' values
and changes.

**An original is passed over on a tree where starting from it would cost more than the score,** since
the changes have to add up to that. If Cairo had April too, the top would have April, and the one
change would be April → May on Bristol, just as with no original. The history's `passed_over` lists
each such `trait_name`, in the traits' order, with its original as the `value`. Its drawing names
them on the top line, as in `#3   [month doesn't start from its original, May]`.

## Setting fragments aside
A fragment fits many places equally well, and wipes out every grouping that it crosses. If you set it
aside, it's still a leaf of every best tree, and its values still count. But you also get the
groupings of the other items, which are called the *core*, and where the fragment belongs among them.

```stet
import trees/parsimony { Item, Options, Trait }

fn main() {
  traits = List.filled_by(5, n => Trait { name: "reading {n}", values: ["0", "1"] })
  items = [
    Item.of_letters("Abbey", "00000"),
    Item.of_letters("Bristol", "00000"),
    Item.of_letters("Cairo", "11011"),
    Item.of_letters("Dublin", "11010"),
    Item.of_letters("Exeter", "00110"),
    Item.of_letters("Fulda", "00110"),
    Item.of_letters("Flyleaf", "???1?"),
    Item.of_letters("Scrap", "??0??"),
  ]

  first = parsimony.search(traits, items)
  set_aside = first.suggest_set_aside(3)
  Console.print("{first.groupings().size} groupings, so set aside {set_aside.join(" and ")}")

  found = parsimony.search(traits, items, Options { set_aside })
  for grouping in found.core_groupings() { Console.print(grouping.join(" + ")) }
  for place in found.places { Console.print(place.text()) }

  Console.print(found.core_drawing())
}
```
```text
0 groupings, so set aside Scrap and Flyleaf
Cairo + Dublin
Exeter + Fulda
Cairo + Dublin + Exeter + Fulda
Flyleaf is among Cairo + Dublin + Exeter + Fulda
Scrap is anywhere, outside Exeter + Fulda
#9   [Scrap is anywhere, outside #7]
├─ Abbey
├─ Bristol
└─ #8   [Flyleaf is among these]
   ├─ #6
   │  ├─ Cairo
   │  └─ Dublin
   └─ #7
      ├─ Exeter
      └─ Fulda
```

`set_aside` may name any items, even the first, in any order. It's refused if a name is unknown or
repeated, or if fewer than three core items would be left.

**The core.** `core_trees` are the different trees that are left when the set-aside items are cut
from `trees`. They grow from beside the first core item, and number their nodes by the core items
alone. `core_groupings()` and `core_consensus` are what they all share. With nothing set aside,
these are the ordinary results.

**Places.** `places` has one for each set-aside item, in the items' order. It's judged on all of
`trees`, ignoring the other set-aside items. An item's `home` is the smallest shared core grouping,
or single core item, that it always joins on the branch of, or inside.

| `home` | The item joins |
|-|-|
| `beside(names)` | Always on that very branch |
| `among(names)` | On that branch or inside, but not always on the branch |
| `anywhere` | With no such home |

With the last two, `outside` lists the largest shared core groupings, within any home, that it never
joins inside, though it may join on their own branches. `core_drawing()` draws the core consensus,
with each place in brackets on the line of its home, or on the top line if it has none.

On any of `trees`, moving a set-aside item to a branch that its place rules out raises the score,
however small `tie_limit` is. So `trees` can go past that limit, to about 400 for 100 blank
fragments among 1,000 items, which take about twice as long as with nothing set aside. If `certainty`
is `unchecked_ties` or `best_found`, a tie that wasn't found may still break a core grouping or
change a place.

**Suggestions.** `suggest_set_aside(n)` is only a rule of thumb. It ranks all of the items, whatever
was set aside, by how many branches of the first best tree each could rejoin without raising its
score, with the later item first on a tie. It suggests as many from the top, up to n, as leave
`trees` the most shared core groupings and at least three core items, and the fewest if that's a
tie. It goes through all of `trees` for each number that it tries, so keep n small with very many
items.

## How it searches
It builds some trees by adding the items in a random order, and improves each by pruning and
regrafting. With few items, branch and bound then finds the best for certain. A third argument, as
in `Options { starts: 50 }`, changes the defaults. The same arguments always give the same answer,
since its limits count work and never read a clock.

| Option | Default | What it sets |
|-|-|-|
| `exact_up_to` | 20 | The most items for which branch and bound is tried |
| `try_limit` | 20,000,000 | How many placements it may try before it gives up. That's enough for any ten items, however long they take. With more, a slow try counts as several, so it adds about ten seconds at most. Raise it to wait longer, in proportion |
| `tie_limit` | 100 | How many tied trees to keep and to search around. Past this, a tie is kept only if it breaks a shared grouping or core grouping, or changes a place. Only its nearest moves are tried, and every move of a set-aside item |
| `starts` | 10 | How many trees to build and improve |
| `seed` | 0 | The random orders |
| `set_aside` | None | The names of the items to leave out of the core |

**Checking the ties.** If the score is sure and more than `tie_limit` trees tie, branch and bound
goes through them all, and keeps each that breaks a grouping or a core grouping, or changes a place.
With ten items or fewer, the default `try_limit` is always enough for that. With more, it gets about
half the time that `try_limit` allows, and then gives up with `unchecked_ties`. By default that's
about four seconds, which for 20 items is up to 1,300,000 ties, or 340,000 if any item is set aside.
Ties multiply fast, by about 30 for each blank item. If there's no grouping, no core grouping and no
place but "anywhere", there's nothing to check, however many trees tie.

These times are from bench/main.stet, on one core, with the defaults. It needs under 100 MB.

| Gene sequences | One cost for all changes | With prices |
|-|-:|-:|
| 20 items, 1,000 sites | 0.1 s | 5 s |
| The same, but pure noise | 1.3 s | 8 s |
| 100 items, 1,000 sites | 0.05 s | 1.4 s |
| 500 items, 1,000 sites | 0.8 s | 29 s |
| 1,000 items, 100 sites, with countless ties | 18 s | 125 s |
| 200 items, 1,000 sites, setting aside 20 that have 3% of their values | 1 s | 32 s |
| The same, but those 20 are blank | 0.9 s | 31 s |

Giving each trait its own `cost` takes little longer than one cost for all.

A trait without prices may list thousands of values. One with prices should list only those that it
needs, since its memory grows with the square of their number, and its time with up to the cube.

## What's proved
These hold whenever a call returns, for every input, whatever is set aside and whatever originals
are named. What they say of groupings and places is about the trees that are returned, except under
"Certainty".

The main claims are on `Findings`, in parsimony.stet, and in proved.stet.

**Input and costs**
- `search` refuses an input exactly when it has one of these faults. Which error it gives is only
  tested.
  - There are no items, or two items or two traits have the same name.
  - A trait has no values, or lists one twice.
  - An item has the wrong number of values.
  - An item, a price or an original has a value that its trait doesn't list.
  - A pair has two different prices, or keeping a value has a price above 0.
  - `set_aside` has an unknown or repeated name, or isn't empty and leaves fewer than three items.
- Any other input is searched with your names, values, costs and originals, just as you gave them.
- A change takes the cheapest route between its two values, by your prices, and `via` lists the
  values on the way. It costs the same in both directions.

**Trees**
- Each tree that's returned, and the consensus, has your items, in your order.
- Two trees that differ only in drawing order or rooting are equal, and no two of `trees` are. That's
  for items in the same order. Trees from searches that list them differently are never equal.
- `groupings()` names a grouping exactly when every one of `trees` has it, and `consensus` has just
  those.

**Setting aside**
- Each item that you set aside has a place and isn't in the core trees. Each other item is in them,
  and has no place.
- No two of `core_trees` are equal. `core_groupings()` names a grouping exactly when every one of
  them has it, and `core_consensus` has just those. That the core trees really are `trees` with the
  set-aside items cut off is only tested.
- In every one of `trees`, a set-aside item joins on a branch that its place allows. That no
  narrower place would be true, such as `beside` for `among`, is only tested.
- `suggest_set_aside(n)` gives at most n names, which a search of the same items will accept.

**Histories**
- A history's score is the sum of its changes, and no other values for the ancestors, or for what's
  unknown, explain that tree more cheaply.
- The changes agree with `values_at`. Where a node's value differs from its parent's, its branch has
  one change, from the parent's value to its own. There are no other changes.
- An item keeps the values that you gave it. Where its value is unknown, its own branch has no change
  in that trait. That it adds no change to other branches is only tested.
- The top ancestor has a trait's original exactly when starting from it costs no more on that tree.
- `passed_over` names a trait exactly when it has an original that the top ancestor doesn't. Its
  order and its values are only tested.

**Certainty**
- With any certainty but `best_found`, no tree of your items is cheaper than `score`.
- With `all_best_trees`, `trees` has every tree with that score whose ancestors each have three
  branches.
- With `all_best_trees` or `lowest_score`, every such tree has each of the groupings, and has each
  set-aside item where its place says. That it has each core grouping is only tested.
- The search's fast way of scoring gives a tree its true score, even with the largest costs.

## What's checked on every call
The search tests these as it runs, and panics rather than return an answer that breaks one. The
proofs above rely on that, and the checks themselves are proved right.
- Each tree is in one piece, every item is a leaf exactly once, and nothing else is a leaf.
- Each of `trees` really costs `score`, and so does its history. With four or more items, each of
  its ancestors has three branches.
- A tree that branch and bound finds keeps its shape when its nodes are renumbered for you.

## What's only tested
Most of these are compared with a slow model that tries every tree, move or assignment, on small
inputs. test/large.stet also runs searches of up to 1,000 items, test/fragments.stet sets aside
20 of 200, test/originals.stet names originals for 200, and test/ties.stet checks 675,675 ties of
ten items.
- That a search ends, and that none of those checks ever fails.
- That a trait without prices takes time and memory in step with its values.
- How long weights, small fragments and trying for certainty take. The programs in slow/ time them,
  and `stet test` doesn't run those. Build each with `stet build`, and run it on a quiet machine.
- That branch and bound gives up only at its limits, on the score or on the ties, and that
  `lowest_score` means that more than `tie_limit` trees tie. A search that always said `best_found`
  would meet the proofs.
- That with `all_best_trees` or `lowest_score`, every best tree has each core grouping.
- Regrafting, so how good a `best_found` tree is. No move improves any of `trees`, if there are at
  most `tie_limit`. If there are more, that's only sure of the nearest moves, which swap two pieces
  across one branch. It recovers a known tree of 150 items.
- That a tie which regrafting drops for being past `tie_limit` breaks no shared grouping, and that no
  dropped tie breaks a core grouping or changes a place.
- That each of `trees` pays for a change on the branch of each of `groupings()`, and somewhere along
  the branch of each of `core_groupings()`.
- That `core_trees` are just what's left of `trees`, and that `places` are in the items' order.
- That a place has the smallest home, and all the largest groupings that its item stays outside. A
  search that always said `anywhere` would meet the proofs.
- That moving a set-aside item to a branch that its place rules out raises the score.
- Which items are suggested.
- That a history has the fewest changes of all that cost the same, so that an unknown value adds none
  on other branches either. Where it starts from an original, it has the fewest of those that do,
  which may be more.
- That naming an original changes no score, tree, grouping, place or suggestion, and no other trait's
  values or changes. Nor does it change its own trait's, on a tree where it's passed over.
- An ancestor's `alternatives` are just the values that cost no more, and which of those is chosen.
- `newick()`, `drawing()`, `core_drawing()`, `children()`, `common_ancestor`, `Trait.ordered` and
  `Item.of_letters`, and what an `InputError` or a `Place` says as text.

## Where the proofs are
A module's own lemmas are in core/proofs/. These files in core/ have nothing but proofs:

| Files | What they show |
|-|-|
| ways | What your prices mean |
| sameness | There's one standard form for each tree |
| clades, folding, least | What a subtree costs, and that this agrees with a history's score |
| shortcuts, lone_states | Packing the traits changes no score |
| grafts, linking, matching | Adding items one at a time reaches every tree, and never lowers a score |
