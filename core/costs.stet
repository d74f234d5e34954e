// The cheapest way from each of a trait's states to each other one.

import ./traits { Cost, InputError, Trait, TraitPair, TraitValue }
import ./ways { change_cost, change_stops, cost_within, first_step, is_between, listed_cost }

pub type CostTable {
  pub readonly source: ProofOnly<Trait>,
  pub readonly costs: List<List<Cost>>,
  // The first state that the cheapest way from one state to another reaches.
  first_steps: List<List<Size>>,
} where costs.size > 0 and every state, row in costs { row.size == costs.size and row[state] == 0 }
  claim is_solved(@source, @costs, @first_steps, @costs.size)
  // The search relies on these two: moving the root can't change a score, and adding an item can't
  // lower one.
  claim is_symmetric(@costs)
  claim has_no_cheaper_detour(@costs)

spec fn is_square<T: Exact>(rows: [List<T>], count: Int) -> Bool {
  rows.size == count and every row in rows { row.size == count }
}

pub spec fn is_symmetric(costs: [List<Cost>]) -> Bool {
  is_square(costs, costs.size) and every a in 0..costs.size {
    every b in 0..costs.size { costs[a][b] == costs[b][a] }
  }
}

pub spec fn has_no_cheaper_detour(costs: [List<Cost>]) -> Bool {
  is_square(costs, costs.size) and every from in 0..costs.size {
    every stop in 0..costs.size {
      every to in 0..costs.size { costs[from][to] <= costs[from][stop] + costs[stop][to] }
    }
  }
}

// Whether these are the cheapest of the ways that only stop at the first `allowed` states.
spec fn is_solved(
  source: Trait,
  costs: [List<Cost>],
  first_steps: [List<Size>],
  allowed: Int,
) -> Bool {
  count = source.values.size
  is_square(costs, count) and is_square(first_steps, count) and every from in 0..count {
    every to in 0..count {
      costs[from][to] == cost_within(source, allowed, from, to)
        and first_steps[from][to] == first_step(source, allowed, from, to)
    }
  }
}

// Whether the trait is one that a search accepts.
pub spec fn is_sound(source: Trait) -> Bool {
  not source.values.is_empty()
    and source.values.all_distinct(value => value)
    and every at in 0..source.prices.size { is_sound_price(source, at) }
}

spec fn is_sound_price(source: Trait, at: Int) -> Bool {
  price = source.prices.get(at) else return false
  (a, b) = price.between
  source.values.has(a)
    and source.values.has(b)
    and (a != b or price.cost == 0)
    and every earlier in 0..at {
      if is_between(source.prices[earlier], a, b) { source.prices[earlier].cost == price.cost }
    }
}

pub fn CostTable.new(source: Trait) -> CostTable {
  claim fails == not is_sound(source)
  claim if succeeds { identical(result.source, source) }

  var costs = direct_costs(source)
  count = costs.size
  var first_steps = List.filled(count, List.filled_by(count, to => Size(to)))

  // This is the Floyd-Warshall algorithm. If all changes cost the same, no detour can pay.
  if not source.prices.is_empty() {
    for stop in 0..count {
      // Each pass allows one more state as a stop.
      invariant is_solved(source, costs, first_steps, stop)

      allow_stop(proof_only(source), stop, edit costs, edit first_steps)
    }
  } else {
    prove every from in 0..count {
      every to in 0..count {
        costs[from][to] == cost_within(source, count, from, to)
          and first_steps[from][to] == first_step(source, count, from, to)
      }
    } by {
      ways.goes_directly(source, count, from, to)
    }
  }

  proof has_both_rules(source, costs, first_steps)
  CostTable { source: proof_only(source), costs, first_steps }
}

proof fn has_both_rules(source: Trait, costs: [List<Cost>], first_steps: [List<Size>]) {
  require is_solved(source, costs, first_steps, costs.size)

  claim is_symmetric(costs) and has_no_cheaper_detour(costs)

  count = costs.size
  prove every a in 0..count {
    every b in 0..count { costs[a][b] == costs[b][a] }
  } by {
    ways.is_symmetric(source, count, a, b)
  }

  prove every from in 0..count {
    every stop in 0..count {
      every to in 0..count { costs[from][to] <= costs[from][stop] + costs[stop][to] }
    }
  } by {
    ways.has_no_cheaper_detour(source, count, from, stop, to)
  }
}

// Sends each way through `stop`, if that's cheaper.
fn allow_stop(
  source: ProofOnly<Trait>,
  stop: Size,
  edit costs: List<List<Cost>>,
  edit first_steps: List<List<Size>>,
) {
  proved require stop < costs.size and is_solved(source, costs, first_steps, stop)

  claim is_solved(source, costs, first_steps, stop + 1)

  count = costs.size
  for from in 0..count {
    invariant is_square(costs, count) and is_square(first_steps, count)

    for to in 0..count {
      invariant every a in 0..count {
        every b in 0..count {
          allowed = stop + Int(a < from or (a == from and b < to))
          costs[a][b] == cost_within(source, allowed, a, b)
            and first_steps[a][b] == first_step(source, allowed, a, b)
        }
      }

      proof ways.one_more_stop(source, stop, from, to)
      detour = costs[from][stop] + costs[stop][to]
      if detour < costs[from][to] {
        costs[from][to] = detour
        first_steps[from][to] = first_steps[from][stop]
      }
    }
  }
}

pub fn CostTable.state_count(self) -> Size { @costs.size }

// The states that the cheapest way between two states passes through, in order.
pub fn CostTable.stops(self, from: Size, to: Size) -> List<Size> {
  require from < @costs.size, to < @costs.size

  claim terminates
  claim result == change_stops(@source, from, to)

  var stops = List<Size>(), state = from
  while @first_steps[state][to] != to {
    invariant stops + change_stops(@source, state, to) == change_stops(@source, from, to)
    decreases change_stops(@source, state, to).size

    proof ways.goes_on(@source, @costs.size, state, to)
    state = @first_steps[state][to]
    stops.push(state)
  }

  proof ways.goes_on(@source, @costs.size, state, to)

  stops
}

pub fn state_of(source: Trait, value: Str) -> Size {
  claim fails == not source.values.has(value)
  claim if succeeds { source.values.get(result) == value }

  source.values.find_where(each => each == value)
    else fail InputError.undeclared_value(TraitValue { trait_name: source.name, value })
}

// What each change costs if it's made in one step.
fn direct_costs(source: Trait) -> List<List<Cost>> {
  claim fails == not is_sound(source)
  claim if succeeds {
    is_square(result, source.values.size) and every from in 0..result.size {
      every to in 0..result.size { result[from][to] == listed_cost(source, from, to) }
    }
  }

  trait_name = source.name
  count = source.values.size
  if count == 0 { fail InputError.no_values(trait_name) }
  if first_repeat(source.values) is some(value) {
    fail InputError.repeated_value(TraitValue { trait_name, value })
  }

  var costs = List.filled(count, List.filled(count, source.cost)), priced = Set<(Size, Size)>()
  for state in 0..count { costs[state][state] = 0 }

  for done, price in source.prices {
    invariant is_square(costs, count) and every at in 0..done { is_sound_price(source, at) }
    invariant every x in 0..count {
      every y in 0..count {
        is_priced = any at in 0..done {
          is_between(source.prices[at], source.values[x], source.values[y])
        }

        priced.has((min(x, y), max(x, y))) == is_priced
          and costs[x][y]
            == if is_priced or x == y { listed_cost(source, x, y) } else { source.cost }
      }
    }

    a = state_of(source, price.between.0)
    b = state_of(source, price.between.1)
    if a == b and price.cost != 0 {
      fail InputError.price_of_no_change(TraitValue { trait_name, value: price.between.0 })
    }

    // A caller may give a whole matrix, so a pair can come twice if its cost is the same.
    is_new = priced.add((min(a, b), max(a, b)))
    if not is_new and costs[a][b] != price.cost {
      fail InputError.conflicting_prices(TraitPair { trait_name, between: price.between })
    }

    costs[a][b] = price.cost
    costs[b][a] = price.cost
  }

  costs
}

pub fn first_repeat(names: [Text]) -> Text? {
  claim (result is none) == names.all_distinct(name => name)

  var seen = Set<Text>()
  for name in names {
    if not seen.add(name) { return name }
  }

  none
}
