# parsimony
This package finds the family trees that explain a set of variants with the fewest changes. The
variants might be copies of a manuscript, forks of a document or related organisms. It returns the
best trees that it found, the groupings that they all share, and the likely values of their
ancestors.

## Running a search
Add the package to a Stet program with `stet add PATH_TO_THIS_FOLDER trees/parsimony`. Then describe
the traits that vary and the items that have them, and call `search`.

```stet
import trees/parsimony { Item, Trait }

fn main() {
  traits = [
    Trait { name: "month", values: ["April", "May"] },
    Trait { name: "last verse", values: ["kept", "lost"], cost: 5 },
  ]

  items = [
    Item { name: "Abbey", values: ["April", "kept"] },
    Item { name: "Bristol", values: ["April", "kept"] },
    Item { name: "Cairo", values: ["May", "kept"] },
    Item { name: "Dublin", values: ["May", "lost"] },
    Item { name: "Exeter", values: [none, "lost"] },
  ]

  found = parsimony.search(traits, items)
  Console.print("score {found.score}, {found.certainty}")
  for grouping in found.groupings() { Console.print(grouping.join(" + ")) }

  Console.print(found.history(0).drawing())
}
```
```text
score 6, all_best_trees
Dublin + Exeter
Cairo + Dublin + Exeter
#7
├─ Abbey
├─ Bristol
└─ #6   month: April → May (1)
   ├─ Cairo
   └─ #5   last verse: kept → lost (5)
      ├─ Dublin
      └─ Exeter
```

demo/main.stet is a longer example, with ties, prices and an ancestor's values.

### What you give it
- **A `Trait`** lists its values. A change between two of them costs `cost`, unless `prices` has
  that pair, as in `Price { between: ("lark", "lard"), cost: 1 }`. `Trait.ordered` prices values
  that lie along a line. A cost is a whole number from 0 to a billion, and holds in both directions.
  If a detour through other values is cheaper, a change takes it, and lists them in `via`.
- **An `Item`** has a value for each trait, or `none` where that's unknown.
  `Item.of_letters("wren", "GAT?ACA")` is short for values of one character.
- **The first item should be the oldest or the most distant.** Trees have no root, so no score
  depends on this. But they're shown as growing from beside that item, which sets the direction of
  the changes, and which side of a branch is called the grouping.

`search` fails with an `InputError` in these cases:
- There are no items, or two items or two traits have the same name.
- A trait has no values, or lists one twice.
- An item has the wrong number of values.
- An item, a price or an original has a value that its trait doesn't list.
- A pair has two different prices, or keeping a value has a price above 0.
- `set_aside` has an unknown or repeated name, or isn't empty and leaves fewer than three items.

### What you get
- `score` is what the changes on each best tree cost in all.
- `trees` has the best trees. Each has `newick()`, `drawing()`, `groupings()`, `parents` and
  `children()`. With three or more items, each ancestor has three branches, so there are several
  trees wherever nothing decides between ways to branch.
- `groupings()` names the groupings that all of those trees share, and `consensus` has them as one
  tree.
- `history(n)` has tree n's `changes`, and a `drawing()` that marks them. Its `values_at(node)`
  gives a node's likely values, and any `alternatives` that are just as cheap.

A node is a number. The items come first, in your order, and `tree.common_ancestor(names)` finds an
ancestor. Drawings print names and values as they are, so a line break spoils the picture, and an
item named "#5" looks like an ancestor.

## How sure it is
The search builds some trees in a random order, and improves each by pruning and regrafting. With
few items, branch and bound then finds the lowest score for certain. If more than `tie_limit` trees
tie, it goes through them all, to check the groupings, and any core groupings and places.
`found.certainty` says how far it got.

| `certainty` | The score | The groupings, core groupings and places |
|-|-|-|
| `all_best_trees` | It's the lowest. | They're true of every tie, and `trees` has every tie. |
| `lowest_score` | It's the lowest. | They're true of every tie, though more than `tie_limit` trees tie. |
| `unchecked_ties` | It's the lowest. | They may be false of a tie, since there were too many to check. |
| `best_found` | It may be beaten. | They may be false of a tie that wasn't found. |

A third argument, as in `Options { starts: 50 }`, changes how hard it tries. The same arguments
always give the same answer, since the limits count work and never read a clock.

| Option | Default | What it does |
|-|-|-|
| `starts` | 10 | This many trees are built and improved. |
| `seed` | 0 | It chooses the random orders. |
| `exact_up_to` | 20 | Branch and bound is tried for up to this many items. |
| `try_limit` | 20,000,000 | Branch and bound gives up after trying this many placements. Raise it to wait longer, in proportion. |
| `tie_limit` | 100 | This many tied trees are kept and searched around. Past that, a tie is kept only if it breaks a grouping or core grouping, or changes a place. Only its nearest moves are tried, and every move of a set-aside item. |

- **Ten items or fewer** are searched to the end with the default `try_limit`, ties and all, however
  long that takes. Ten proteins of pure noise take about 25 seconds.
- **With more items,** a slow try counts as several, so trying for the lowest score adds about ten
  seconds at most. Checking the ties gets about half as long as `try_limit` allows. By default
  that's about four seconds, which for 20 items covers up to 1,300,000 ties, or 340,000 if any item
  is set aside. If there's no grouping, no core grouping and no place but "anywhere", there's
  nothing to check, however many trees tie.
- **A blank item,** whose values are all unknown, multiplies the ties by about 30. Blank items can
  also make a `best_found` score a little worse, and more `starts` may find a better one.

## Setting fragments aside
A fragment fits many places equally well, and wipes out every grouping that it crosses. If you name
it in the option `set_aside`, it's still a leaf of every best tree, and its values still count. But
you also get the groupings of the other items, which are called the *core*, and the fragment's place
among them. You may name any items, even the first, in any order.

```stet
import trees/parsimony { Item, Options, Trait }

fn main() {
  traits = List.filled_by(5, n => Trait { name: "reading {n}", values: ["0", "1"] })
  items = [
    Item.of_letters("Abbey", "00000"),
    Item.of_letters("Bristol", "00000"),
    Item.of_letters("Cairo", "11011"),
    Item.of_letters("Dublin", "11010"),
    Item.of_letters("Exeter", "00110"),
    Item.of_letters("Fulda", "00110"),
    Item.of_letters("Flyleaf", "???1?"),
    Item.of_letters("Scrap", "??0??"),
  ]

  set_aside = parsimony.search(traits, items).suggest_set_aside(3)
  found = parsimony.search(traits, items, Options { set_aside })
  for place in found.places { Console.print(place.text()) }

  Console.print(found.core_drawing())
}
```
```text
Flyleaf is among Cairo + Dublin + Exeter + Fulda
Scrap is anywhere, outside Exeter + Fulda
#9   [Scrap is anywhere, outside #7]
├─ Abbey
├─ Bristol
└─ #8   [Flyleaf is among these]
   ├─ #6
   │  ├─ Cairo
   │  └─ Dublin
   └─ #7
      ├─ Exeter
      └─ Fulda
```

**The core.** `core_trees` are the different trees that are left when the set-aside items are cut
from `trees`. They grow from beside the first core item, and number their nodes by the core items
alone. `core_groupings()` and `core_consensus` are what they all share. With nothing set aside,
these are the ordinary results. `core_drawing()` notes each place on the line of its home, or on the
top line if it has none.

**Places.** `places` has one for each set-aside item, in the items' order. It's judged on all of
`trees`, ignoring the other set-aside items. An item's `home` is the smallest shared core grouping,
or single core item, that it always joins on the branch of, or inside.
- `beside(names)` means that it always joins on that very branch.
- `among(names)` means that it joins on that branch or inside, but not always on the branch.
- `anywhere` means that it has no home.

With the last two, `outside` lists the largest shared core groupings, within any home, that it never
joins inside, though it may join on their own branches.

**Suggestions.** `suggest_set_aside(n)` is only a rule of thumb. It ranks all of the items, whatever
was set aside, by how many branches of the first best tree each could rejoin without raising its
score, with the later item first on a tie. From the top, it suggests the fewest, up to n, that leave
`trees` the most shared core groupings and at least three core items.

## Naming the original value
If you know which value came first, name it, as in
`Trait { name: "month", values: ["April", "May"], original: "May" }` or
`Trait.ordered("size", ["small", "large"], original: "large")`. A history's top ancestor then has
that value, instead of following the first item.

An original is passed over on a tree where starting from it would cost more than the score, and the
trait's history is then as if it had none. The history's `passed_over` lists each such `trait_name`,
in the traits' order, with its original as the `value`. Its drawing names them on the top line, as
in `#3   [month doesn't start from its original, May]`.

## Time and memory
These times are from bench/main.stet, on one core, with the defaults. It needs under 100 MB.

| Gene sequences | One cost for all changes | With prices |
|-|-:|-:|
| 20 items, 1,000 sites | 0.1 s | 5 s |
| The same, but pure noise | 1.3 s | 8 s |
| 100 items, 1,000 sites | 0.05 s | 1.4 s |
| 500 items, 1,000 sites | 0.8 s | 29 s |
| 1,000 items, 100 sites, with countless ties | 18 s | 125 s |
| 200 items, 1,000 sites, setting aside 20 that have 3% of their values | 1 s | 32 s |
| The same, but those 20 are blank | 0.9 s | 31 s |

- Giving each trait its own `cost` takes little longer than one cost for all.
- A trait without prices may list thousands of values. One with prices should list only those that
  it needs, since its memory grows with the square of their number, and its time with up to the
  cube.
- Setting 100 blank fragments aside among 1,000 items takes about twice as long as setting nothing
  aside, and `trees` goes past `tie_limit`, to about 400.
- `suggest_set_aside(n)` goes through all of `trees` for each number that it tries, so keep n small
  with very many items.

## What's proved
These hold for every input, whenever a call returns. The main claims are in parsimony.stet and
proved.stet.

- **Input.** `search` refuses just the inputs that are listed above, and searches any other exactly
  as you gave it. A change takes the cheapest route by your prices, which `via` lists, and costs the
  same in both directions.
- **Trees.** Each tree, and the consensus, has your items, in your order. Trees that differ only in
  drawing order or rooting are equal, and no two of `trees` are. Trees from searches that list the
  items in different orders are never equal. The search's fast way of scoring gives a tree its true
  score, even with the largest costs.
- **Groupings.** `groupings()` and `consensus` have a grouping exactly when every one of `trees`
  does. The same goes for `core_groupings()`, `core_consensus` and `core_trees`, no two of which are
  equal.
- **Certainty.** With any certainty but `best_found`, no tree of your items is cheaper than `score`.
  Of the trees with that score whose ancestors each have three branches, `all_best_trees` returns
  every one. With that or `lowest_score`, every one has each grouping, and has each set-aside item
  where its place says.
- **Setting aside.** A set-aside item has a place and isn't in the core trees, and any other item is
  in them and has no place. In every one of `trees`, a set-aside item joins on a branch that its
  place allows. `suggest_set_aside(n)` gives at most n names, which a search of the same items will
  accept.
- **Histories.** A history's score is the sum of its changes, and no other values for the ancestors,
  or for what's unknown, explain that tree more cheaply. A branch has one change for each trait in
  which `values_at` differs at its ends, from the parent's value to the node's, and no others. An
  item keeps the values that you gave it, and its own branch has no change where its value is
  unknown.
- **Originals.** The top ancestor has a trait's original exactly when starting from it costs no more
  on that tree. `passed_over` names just the traits whose original the top ancestor doesn't have.

The proofs rely on three rules that are **checked on every call.** The search panics rather than
break one, and the checks themselves are proved right.
- Each tree is in one piece, every item is a leaf exactly once, and nothing else is a leaf.
- Each of `trees` really costs `score`, and so does its history. With four or more items, each of
  its ancestors has three branches.
- A tree that branch and bound finds keeps its shape when its nodes are renumbered for you.

## What's only tested
Most of these are compared with a slow model that tries every tree, move or assignment, on small
inputs.

- **Finishing.** A search ends, and none of those checks fails.
- **Certainty.** Branch and bound gives up only at its limits, so a search that always said
  `best_found` would meet the proofs. `lowest_score` means that more than `tie_limit` trees tie.
  With that or `all_best_trees`, every tie has each core grouping.
- **Regrafting,** which decides how good a `best_found` tree is, recovers a known tree of 150 items.
  No move improves any of `trees`, if there are at most `tie_limit`. If there are more, that's only
  sure of the nearest moves, which swap two pieces across one branch.
- **Groupings.** Each of `trees` pays for a change on the branch of each grouping, and somewhere
  along the branch of each core grouping. A tie that regrafting drops breaks no grouping, and no
  dropped tie breaks a core grouping or changes a place.
- **Setting aside.** The core trees, the order of `places` and the suggestions are as described
  above. So are a place's `home` and `outside`, where the proofs would allow `anywhere` every time.
  On any of `trees`, moving a set-aside item to a branch that its place rules out raises the score,
  however small `tie_limit` is.
- **Histories.** A history has the fewest changes of all that cost the same, so an unknown value
  adds none on any branch. Where it starts from an original, it has the fewest of those that do,
  which may be more. A node's `alternatives` are just the other values that cost no more, and
  NOTES.md says which of them all it gets.
- **Originals.** Naming one changes no score, tree, grouping, place or suggestion, and no other
  trait's values or changes. Where it's passed over, its own trait's history and the order and
  values of `passed_over` are as described above.
- **Speed.** Times are only measured, and so is the memory of a trait without prices.
- **Everything else** is only tested, including which `InputError` is given, all drawings and text,
  `children()`, `common_ancestor`, `Trait.ordered` and `Item.of_letters`.

## Working on the package
NOTES.md has the rules that a change has to keep. Check one with `stet prove`, and then
`stet test --scripts`.

- core/ has the code, and core/strategy.stet is the place to start. core/model.tests is the slow
  model. A module's own lemmas are in core/proofs/, and the files in the table below have nothing
  but proofs.
- tests/ has tests of what a caller sees, and test/ has programs that run searches of up to 1,000
  items.
- slow/ has programs that time weights, small fragments and trying for certainty. `stet test`
  doesn't run those, so build each with `stet build`, and run it on a quiet machine.
- support/ has what the programs in test/, slow/ and bench/ share.

| Files in core/ | What they show |
|-|-|
| ways | They say what your prices mean. |
| sameness | There's one standard form for each tree. |
| clades, columns, folding, least | What a subtree costs agrees with a history's score. |
| shortcuts, lone_states | Simplifying the traits changes no score. |
| grafts, linking, matching | Adding items one at a time reaches every tree, and never lowers a score. |
