import random
import ./model { Branches }
import ./scoring { pair_score }
import ./traits { Item, Price, Trait, max_cost }

// Scores the tree in which each item branches off in turn, as in (((a,b),c),d), and compares that
// with the model's score.
fn expect_ladder_score(traits: [Trait], items: [Item]) {
  packed = pack(Study(traits, items))
  count = items.size
  var branches: Branches = [(0, count)]
  var score = pair_score(packed, 0, 1), behind = copy packed.items[0]
  for item in 2..count {
    previous = packed.items[item - 1]
    score += packed.layout.graft_cost(behind, previous, packed.items[item], Int.max_value()).amount
    packed.layout.join(copy behind, previous, edit behind)
    fork: Size = count + item - 2
    branches.push((item - 1, fork))
    branches.push((fork, if item == count - 1 { item } else { fork + 1 }))
  }

  expect score == model.Scorer(traits, items).score(branches)
}

test "profiles give the model's score" (seed: Int) {
  var rng = random.new(seed)
  traits = model.random_traits(rng.below(100), 6, edit rng)
  expect_ladder_score(traits, model.random_items(rng.between(3, 12), traits, edit rng))
}

test "traits may fill several blocks of bits" {
  var rng = random.new(1)
  traits =
    List.filled_by(700, n => Trait { name: "{n}", values: model.letter_names(2 + n % 3)[..] })
  items = model.random_items(12, traits, edit rng)
  expect pack(Study(traits, items)).layout.bit_blocks.size == 3
  expect_ladder_score(traits, items)
}

test "the largest costs don't overflow a lane" {
  prices: List<Price> = [Price { between: ("a", "b"), cost: max_cost - 1 }]
  traits = List.filled_by(8, n => {
    Trait { name: "{n}", values: model.letter_names(5)[..], cost: max_cost, prices }
  })

  items = model.letter_names(5).map(name => Item.of_letters(name, name.repeat(8)))
  expect_ladder_score(traits, items)
}

test "a state that no item has may lie between three that they do" {
  prices = ["a", "b", "c"].map(value => Price { between: (value, "hub"), cost: 2 })
  traits = [Trait { name: "word", values: ["a", "b", "c", "hub"], cost: 4, prices }]
  expect_ladder_score(traits, model.letter_names(3).map(name => Item.of_letters(name, name)))
}

// Each step of a search takes time in step with the blocks.
test "weights take no more blocks than one cost does, and give the model's score" (seed: Int) {
  var rng = random.new(seed)
  spread = rng.choice([2, 100, max_cost]) else 1
  even = List.filled_by(rng.between(1, 600), n => {
    Trait { name: "{n}", values: model.letter_names(rng.between(2, 4))[..] }
  })

  weighted = even.map(source => Trait { ..source, cost: rng.between(1, spread) })
  items = model.random_items(6, even, edit rng)
  expect_ladder_score(weighted, items)
  (before, after) = (pack(Study(even, items)).layout, pack(Study(weighted, items)).layout)
  expect after.bit_blocks.size == before.bit_blocks.size and after.lane_blocks.is_empty()
}
