import random
import tasks
import ./core/model

fn sites(count: Size) -> List<Trait> {
  List.filled_by(count, n => Trait { name: "site {n}", values: ["A", "C", "G", "T"] })
}

// The items are named a, b, c and so on.
fn sequences(rows: [Str]) -> List<Item> {
  names = model.letter_names(rows.size)
  List.filled_by(rows.size, item => Item.of_letters(names[item], rows[item]))
}

fn newicks(found: Findings) -> List<Text> { found.trees.map(each => each.newick()) }

test "traits that agree give one tree" {
  found = search(sites(3), sequences(["AAA", "CCA", "AAA", "CCT", "CAA"]))
  expect found.score == 3 and found.certainty == :all_best_trees
  expect newicks(found) == ["(a,c,(e,(b,d)));"]
  expect found.groupings() == [["b", "d"], ["b", "d", "e"]]
}

test "traits that conflict give a tie, which costs can settle" {
  items = sequences(["AAA", "AAA", "CCA", "CCC", "CAC"])
  found = search(sites(3), items)
  expect found.score == 4 and newicks(found) == ["(a,b,(e,(c,d)));", "(a,b,(c,(d,e)));"]
  expect found.consensus.newick() == "(a,b,(c,d,e));"

  var weighted = sites(3)
  weighted[2].cost = 5
  expect newicks(search(weighted, items)) == ["(a,b,(c,(d,e)));"]
}

test "the largest costs can differ by 1, and a change that costs 0 is still marked" {
  var traits = sites(5)
  for n, cost in [max_cost, max_cost, 0, max_cost, max_cost - 1] { traits[n].cost = cost }

  found = search(traits, sequences(["AAAAA", "AAACC", "CCCAA", "CCCCC"]))
  expect found.score == 5_999_999_998 and found.certainty == :all_best_trees
  expect newicks(found) == ["(a,b,(c,d));"]

  changes = found.history().changes
  expect changes.size == 7
  expect changes.filter(change => change.cost == 0)
    == [Change { node: 4, trait_name: "site 2", from: "A", to: "C", via: [], cost: 0 }]
}

test "one, two or three items have one tree" {
  (rows, score) = each((1, 0), (2, 1), (3, 2))
  found = search(sites(1), sequences(["A", "C", "G"][..rows]), Options { exact_up_to: 0 })
  expect found.trees == [found.consensus] and found.certainty == :all_best_trees
  expect found.score == score and found.history().changes.size == score
}

test "items that nothing tells apart tie in every tree, and share no grouping" {
  rows = List.filled(6, each("A", "?"))
  found = search(sites(1), sequences(rows), Options { tie_limit: 105 })
  expect found.trees.size == 105 and found.certainty == :all_best_trees
  expect found.score == 0 and found.groupings().is_empty()
}

test "countless ties end quickly, and leave only the grouping that has support" {
  count = each(12, 26)
  rows = List.filled(count - 2, "A") + ["C", "C"]
  found = search(sites(1), sequences(rows), Options { tie_limit: 2, try_limit: 20_000 })
  expect found.certainty
    == if count == 12 { Certainty.unchecked_ties } else { Certainty.best_found }
  expect found.score == 1 and found.groupings() == [model.letter_names(count)[count - 2..]]
}

test "a search that runs out of tries doesn't claim to be certain" (seed: Int) {
  var rng = random.new(seed)
  traits = model.random_traits(10, 4, edit rng)
  items = model.random_items(7, traits, edit rng)
  expect search(traits, items, Options { try_limit: 0 }).certainty == :best_found

  full = search(traits, items, Options { tie_limit: 945 })
  cut = search(traits, items, Options { tie_limit: 945, starts: 1, try_limit: rng.below(1500) })
  expect cut.certainty == :best_found or (cut.score == full.score and cut.trees == full.trees)
}

// Each item is a step further along one long trait, so there's little for branch and bound to try.
fn certainty_along(item_count: Size, value_count: Size, try_limit: Size) -> Certainty {
  traits = [Trait.ordered("length", List.filled_by(value_count, n => "{n}"))]
  items = List.filled_by(item_count, n => Item { name: "{n}", values: ["{n}"] })
  search(traits, items, Options { try_limit, starts: 1 }).certainty
}

test "slow tries use the limit up sooner, and a higher limit waits for them" {
  expect certainty_along(11, 11, try_limit: 1000) == :all_best_trees
  expect certainty_along(11, 60, try_limit: 1000) == :best_found
  expect certainty_along(11, 60, try_limit: each(10_000, 1 << 56)) == :all_best_trees
}

test "with ten items, a slow try only counts once" {
  expect certainty_along(10, 60, try_limit: 1000) == :all_best_trees
}

test "bad input is refused" {
  expect search(sites(1), []) fails :no_items
  expect search(sites(1), sequences(["A", "U"])) fails :undeclared_value(_)
}

test "a search agrees with trying every tree" (seed: Int) {
  var rng = random.new(seed)
  traits = model.random_traits(rng.below(10), 4, edit rng)
  items = model.random_items(rng.between(1, 6), traits, edit rng)
  options = Options { exact_up_to: rng.below(9), tie_limit: rng.between(1, 20), starts: 2, seed }
  expect_agreement(traits, items, options)
}

test "a search of eight items agrees with trying all 10,395 trees" {
  var rng = random.new(8)
  traits = model.random_traits(6, 3, edit rng)
  expect_agreement(traits, model.random_items(8, traits, edit rng), Options { tie_limit: 20_000 })
}

fn expect_agreement(traits: [Trait], items: [Item], options: Options) {
  names = model.letter_names(items.size)
  scorer = model.Scorer(traits, items)
  scored = model.all_trees(items.size).map(each => (each, scorer.score(each)))
  lowest = model.least(scored.map(pair => pair.1))

  found = search(traits, items, options)
  tied = scored.filter(pair => pair.1 == found.score).map(pair => model.groupings(pair.0, names))
  trees = found.trees.map(each => model.branches_of(each.parents))
  shapes = Set.of(trees.map(each => model.groupings(each, names)))
  expect shapes.size == trees.size and Set.of(tied).has_all(shapes)
  expect found.groupings().sorted() == model.shared_groupings(trees, names)
  for position in 0..trees.size {
    expect found.history(position).changes.sum(change => change.cost) == found.score
  }

  match found.certainty {
    :all_best_trees => expect found.score == lowest and trees.size == tied.size
    :lowest_score => expect found.score == lowest and tied.size > options.tie_limit
    :unchecked_ties => expect false
    :best_found => expect items.size > options.exact_up_to
  }
}

// How many changes each of the trees has.
fn change_counts(found: Findings) -> List<Int> {
  List.filled_by(found.trees.size, position => found.history(position).changes.size).sorted()
}

test "an item with nothing known adds no cost and no change, on any branch" (seed: Int) {
  var rng = random.new(seed)
  traits = model.random_traits(rng.below(10), 4, edit rng)
  items = model.random_items(5, traits, edit rng)
  var more = copy items
  place = each(0, rng.between(1, 5))
  more.insert(place, Item { name: "lost", values: List.filled(traits.size, none) })

  options = Options { tie_limit: 105 }
  (before, after) = (search(traits, items, options), search(traits, more, options))
  expect after.score == before.score and after.trees.size == 7 * before.trees.size
  expect change_counts(after) == change_counts(before).flat_map(count => List.filled(7, count))
}

test "items that agree have no changes, even if the first one's value is unknown" {
  free = Price { between: ("A", "C"), cost: 0 }
  traits = [Trait { ..sites(1)[0], prices: [free] }]
  expect search(traits, sequences(["?", "C", "C", "C"])).history().changes == []
}

test "an unknown first value doesn't split one change into two" {
  prices = [("A", "C"), ("A", "G")].map(pair => Price { between: pair, cost: 1 })
  traits = [Trait { ..sites(1)[0], cost: 2, prices }]
  expect search(traits, sequences(["C", "G"])).history().changes.size == 1
  expect search(traits, sequences(["?", "C", "G"])).history().changes.size == 1
}

test "the order of the items changes neither the score nor the number of trees" (seed: Int) {
  var rng = random.new(seed)
  traits = model.random_traits(20, 4, edit rng)
  items = model.random_items(7, traits, edit rng)
  var shuffled = copy items
  rng.shuffle(edit shuffled)

  options = Options { tie_limit: 945, starts: 1 }
  (before, after) = (search(traits, items, options), search(traits, shuffled, options))
  expect after.score == before.score and after.trees.size == before.trees.size
  expect after.groupings().size == before.groupings().size
}

test "regrafting recovers a tree of 150 items, from one trait for each of its groupings" {
  var rng = random.new(150)
  planted = model.plant_tree(150, ["A", "C", "G", "T"], edit rng)
  found = search(planted.traits, planted.items, Options { starts: 1 })
  expect found.score == 147 and found.trees.size == 1 and found.certainty == :best_found
  expect found.groupings().sorted() == planted.groupings
  expect found.history().changes.size == 147
}

// Nothing promises this for every input, so the inputs are fixed.
test "regrafting finds the lowest score of noisy inputs that can be checked" {
  var rng = random.new(each(0..20))
  traits = model.random_traits(30, 4, edit rng)
  items = model.random_items(9, traits, edit rng)
  exact = search(traits, items)
  expect exact.certainty != :best_found
  expect search(traits, items, Options { exact_up_to: 0 }).score == exact.score
}

test "regrafting goes on from the ties that it finds, until it has them all" {
  options = Options { exact_up_to: 0, starts: 1, tie_limit: 105 }
  found = search(sites(1), sequences(List.filled(6, "A")), options)
  expect found.trees.size == 105 and found.certainty == :best_found
}

test "a grouping without support isn't reported just because branch and bound met too many ties" {
  found = search(sites(1), sequences(List.filled(12, "A")), Options {
    starts: 1,
    tie_limit: 1,
    seed: each(0..20),
  })

  expect found.certainty == :lowest_score and found.groupings().is_empty()
}

test "a grouping isn't reported if a tie that's kept past the limit has no change to support it" {
  items = sequences(["CGGAGC", "CGCAGC", "CCAAAG", "GGGCGG", "ACGCGG", "AAGCCC"])
  expect search(sites(6), items).groupings() == []
  expect search(sites(6), items, Options { tie_limit: 1 }).groupings() == []
}

test "every best tree pays for a change on the branch of each reported grouping" (seed: Int) {
  var rng = random.new(seed)
  traits = model.random_traits(rng.between(10, 30), 3, edit rng)
  items = model.random_items(rng.between(8, 26), traits, edit rng)
  options = Options { exact_up_to: 9, tie_limit: rng.between(1, 2), starts: 1, seed }
  found = search(traits, items, options)
  for position, best in found.trees {
    paid = found.history(position).changes.filter(change => change.cost > 0)
    for grouping in found.groupings() {
      ancestor = best.common_ancestor(grouping.map(name => name[..]))
      expect paid.any(change => change.node == ancestor)
    }
  }
}

fn trees_for_seed(seed: Int) -> List<Tree> {
  search(sites(1), sequences(List.filled(12, "A")), Options {
    exact_up_to: 0,
    tie_limit: 3,
    seed,
  }).trees
}

test "the seed alone decides which ties are met" {
  expect trees_for_seed(1) == trees_for_seed(1) and trees_for_seed(1) != trees_for_seed(2)
}

// Traits that all list the same words.
fn words(count: Size, word_count: Size, cost: Cost = 1) -> List<Trait> {
  values = List.filled_by(word_count, n => "word {n}")
  List.filled_by(count, n => Trait { name: "place {n}", values, cost })
}

// The test fails if the search and a history need more than 32 MB.
fn changes_in_little_memory(traits: [Trait], items: [Item]) -> Size {
  limits = tasks.Limits { memory: 32 << 20 }
  tasks.isolated(limits, f: () => search(traits, items).history().changes.size)
}

test "four copies of a text of 50 words, from a vocabulary of 600, need little memory" {
  items = List.filled_by(4, n => Item { name: "{n}", values: List.filled(50, "word {n / 2}") })
  expect changes_in_little_memory(words(50, 600), items) == 50
}

// If its time grew with the square of the values, this would pass the limit on a test's steps.
test "a trait without prices takes time and memory in step with its values" (seed: Int) {
  var rng = random.new(seed)
  traits = words(rng.between(1, 2), 20_000, cost: rng.below(2))
  (unknown, spread) = (rng.choice([0.0, 0.3, 1.0]) else 0.0, rng.between(1, 6))
  items = model.letter_names(rng.between(1, 6)).map(name => {
    values = traits.map(_ => if rng.chance(unknown) { none } else { "word {rng.below(spread)}" })
    Item { name, values }
  })

  // Values that no item has make no difference.
  short = traits.map(source => Trait { ..source, values: source.values[..spread] })
  expect changes_in_little_memory(traits, items) == changes_in_little_memory(short, items)
}
