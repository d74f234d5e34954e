import ./traits { Price, max_cost }

fn priced(prices: [Price], cost: Cost = 1) -> Trait {
  Trait { name: "word", values: ["a", "b", "c", "d"], cost, prices }
}

fn CostTable.all_costs(self) -> List<List<Cost>> {
  List.filled_by(@state_count, from => List.filled_by(@state_count, to => @cost(from, to)))
}

test "a price holds in both directions, and other changes have the trait's cost" {
  costs = CostTable(priced([Price { between: ("c", "a"), cost: 3 }], cost: 2)).all_costs()
  expect costs == [[0, 2, 3, 2], [2, 0, 2, 2], [3, 2, 0, 2], [2, 2, 2, 0]]
}

test "a change takes a detour only if that's cheaper" {
  steps = [("a", "b"), ("b", "c"), ("c", "d")].map(pair => Price { between: pair, cost: 2 })
  cheap = CostTable(priced(steps, cost: 9))
  expect cheap.cost(3, 0) == 6 and cheap.stops(3, 0) == [2, 1]

  tied = CostTable(priced(steps, cost: 6))
  expect tied.cost(3, 0) == 6 and tied.stops(3, 0) == []
}

test "an ordered trait charges for each step" {
  costs = CostTable(Trait.ordered("size", ["small", "medium", "large"], step: 5)).all_costs()
  expect costs == [[0, 5, 10], [5, 0, 5], [10, 5, 0]]
  expect Trait.ordered("size", ["s", "m", "l"], step: max_cost) fails :too_costly("size")
}

test "a pair may be priced twice, but not differently" {
  forward = Price { between: ("a", "b"), cost: 0 }
  expect CostTable(priced([forward, Price { between: ("b", "a"), cost: 0 }])).cost(0, 1) == 0
  expect CostTable(priced([
    forward,
    Price { between: ("b", "a"), cost: 1 },
  ])) fails :conflicting_prices(_)
}

test "a trait that makes no sense is refused" {
  expect CostTable(Trait { name: "word", values: [] }) fails :no_values("word")
  expect CostTable(Trait { name: "word", values: ["a", "a"] }) fails :repeated_value(_)
  expect CostTable(priced([Price { between: ("a", "z"), cost: 1 }])) fails :undeclared_value(_)
  expect CostTable(priced([Price { between: ("a", "a"), cost: 1 }])) fails :price_of_no_change(_)
}

test "every cost is that of its stops, and no detour beats it" (drawn: [u8; 15]) {
  values: List<Text> = ["a", "b", "c", "d", "e", "f"]
  var prices = List<Price>()
  for high in 0..6 {
    for low in 0..high {
      prices.push(Price { between: (values[low], values[high]), cost: drawn[prices.size] % 8 })
    }
  }

  source = Trait { name: "word", values, prices }
  direct = direct_costs(source)
  table = CostTable(source)
  for from in 0..6 {
    for to in 0..6 {
      way = [Size(from)] + table.stops(from, to) + [Size(to)]
      var total = 0
      for step in 1..way.size { total += direct[way[step - 1]][way[step]] }

      expect total == table.cost(from, to) == table.cost(to, from)
      for stop in 0..6 { expect total <= table.cost(from, stop) + direct[stop][to] }
    }
  }
}

test "a free change can be a stop on the way, and doesn't send a way round in circles" {
  free = [("a", "b"), ("b", "c"), ("a", "c")].map(pair => Price { between: pair, cost: 0 })
  table = CostTable(priced(free + [Price { between: ("c", "d"), cost: 1 }], cost: 9))
  expect table.all_costs()[0] == [0, 0, 0, 1]
    and table.stops(0, 3) == [2]
    and table.stops(3, 1) == [2]
}

test "an ordered trait of any length charges by distance" (step: u16) {
  values = List.filled_by(7, place => "{place}")
  for from, row in CostTable(Trait.ordered("size", values, step)).all_costs() {
    expect row == List.filled_by(7, to => Cost((from - to).abs() * step))
  }
}
