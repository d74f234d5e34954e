// The cheapest way from each of a trait's values to each other one. From here on, a value is known
// by its position in the trait's list, which is called a state.

import ./traits { Cost, InputError, Trait, TraitPair, TraitValue }

// Costs are the same in both directions, and no detour is cheaper than the cost that's listed. The
// search relies on both: moving the root can't change a score, and adding an item can't lower one.
pub type CostTable {
  pub readonly costs: List<List<Cost>>,
  // The first state that the cheapest way from one state to another reaches.
  first_steps: List<List<Size>>,
} where costs.size > 0 and every state, row in costs { row.size == costs.size and row[state] == 0 }

pub fn CostTable.new(source: Trait) -> CostTable {
  var costs = direct_costs(source)
  count = costs.size
  var first_steps = List.filled(count, List.filled_by(count, to => Size(to)))

  // This is the Floyd-Warshall algorithm. If all changes cost the same, no detour can pay.
  if not source.prices.is_empty() {
    for stop in 0..count {
      for from in 0..count {
        for to in 0..count {
          detour = costs[from][stop] + costs[stop][to]
          if detour < costs[from][to] {
            costs[from][to] = detour
            first_steps[from][to] = first_steps[from][stop]
          }
        }
      }
    }
  }

  CostTable { costs, first_steps }
}

pub fn CostTable.state_count(self) -> Size { @costs.size }

// The states that the cheapest way between two states passes through, in order.
pub fn CostTable.stops(self, from: Size, to: Size) -> List<Size> {
  var stops = List<Size>(), state = @first_steps[from][to]

  // allow(may-not-terminate): steps only change for a cheaper way, so they never form a loop
  while state != to {
    stops.push(state)
    state = @first_steps[state][to]
  }

  stops
}

pub fn state_of(source: Trait, value: Str) -> Size {
  source.values.find_where(each => each == value)
    else fail InputError.undeclared_value(TraitValue { trait_name: source.name, value })
}

// What each change costs if it's made in one step.
fn direct_costs(source: Trait) -> List<List<Cost>> {
  trait_name = source.name
  count = source.values.size
  if count == 0 { fail InputError.no_values(trait_name) }
  if first_repeat(source.values) is some(value) {
    fail InputError.repeated_value(TraitValue { trait_name, value })
  }

  var costs = List.filled(count, List.filled(count, source.cost)), priced = Set<(Size, Size)>()
  for state in 0..count { costs[state][state] = 0 }

  for price in source.prices {
    a = state_of(source, price.between.0)
    b = state_of(source, price.between.1)
    if a == b and price.cost != 0 {
      fail InputError.price_of_no_change(TraitValue { trait_name, value: price.between.0 })
    }

    // A caller may give a whole matrix, so a pair can come twice if its cost is the same.
    is_new = priced.add((min(a, b), max(a, b)))
    if not is_new and costs[a][b] != price.cost {
      fail InputError.conflicting_prices(TraitPair { trait_name, between: price.between })
    }

    costs[a][b] = price.cost
    costs[b][a] = price.cost
  }

  costs
}

pub fn first_repeat(names: [Text]) -> Text? {
  var seen = Set<Text>()
  for name in names {
    if not seen.add(name) { return name }
  }

  none
}
