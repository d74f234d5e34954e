// The cheapest way from each of a trait's states to each other one.

import ./traits { Cost, InputError, Trait, TraitPair, TraitValue }
import ./ways { change_cost, change_stops, cost_within, first_step, is_between, listed_cost }

pub type CostTable {
  pub readonly source: ProofOnly<Trait>,
  // What `cost` gives for each pair of states.
  pub readonly costs: ProofOnly<List<List<Cost>>>,
  pub readonly state_count: Size,
  // What every change costs, if the trait has no prices. It then needs no rows, which would grow
  // with the square of its values.
  pub readonly even_cost: Cost? = none,
  rows: List<List<Cost>> = [],
  // The first state that the cheapest way from one state to another reaches.
  first_steps: List<List<Size>> = [],
}
  claim 0 < @state_count == @source.values.size and are_change_costs(@source, @costs)
  claim every state, row in @costs { row[state] == 0 }
  claim match @even_cost {
    some(cost) => @source.prices.is_empty() and is_even(@costs, cost)
    none => @rows == @costs and is_solved(@source, @rows, @first_steps, @state_count)
  }
  // The search relies on these two: moving the root can't change a score, and adding an item can't
  // lower one.
  claim is_symmetric(@costs)
  claim has_no_cheaper_detour(@costs)

spec fn is_square<T: Exact>(rows: [List<T>], count: Int) -> Bool {
  rows.size == count and every row in rows { row.size == count }
}

spec fn are_change_costs(source: Trait, costs: [List<Cost>]) -> Bool {
  is_square(costs, source.values.size) and every from, row in costs {
    every to, cost in row { cost == change_cost(source, from, to) }
  }
}

pub spec fn is_even(costs: [List<Cost>], cost: Int) -> Bool {
  every from, row in costs {
    every to, each in row {
      each == if from == to { 0 } else { cost }
    }
  }
}

pub spec fn is_symmetric(costs: [List<Cost>]) -> Bool {
  is_square(costs, costs.size) and every a in 0..costs.size {
    every b in 0..costs.size { costs[a][b] == costs[b][a] }
  }
}

pub spec fn has_no_cheaper_detour(costs: [List<Cost>]) -> Bool {
  is_square(costs, costs.size) and every from in 0..costs.size {
    every stop in 0..costs.size {
      every to in 0..costs.size { costs[from][to] <= costs[from][stop] + costs[stop][to] }
    }
  }
}

// Whether these are the cheapest of the ways that only stop at the first `allowed` states.
spec fn is_solved(
  source: Trait,
  costs: [List<Cost>],
  first_steps: [List<Size>],
  allowed: Int,
) -> Bool {
  count = source.values.size
  is_square(costs, count) and is_square(first_steps, count) and every from in 0..count {
    every to in 0..count {
      costs[from][to] == cost_within(source, allowed, from, to)
        and first_steps[from][to] == first_step(source, allowed, from, to)
    }
  }
}

// Whether the trait is one that a search accepts.
pub spec fn is_sound(source: Trait) -> Bool {
  not source.values.is_empty()
    and source.values.all_distinct(value => value)
    and every at in 0..source.prices.size { is_sound_price(source, at) }
}

spec fn is_sound_price(source: Trait, at: Int) -> Bool {
  price = source.prices.get(at) else return false
  (a, b) = price.between
  source.values.has(a)
    and source.values.has(b)
    and (a != b or price.cost == 0)
    and every earlier in 0..at {
      if is_between(source.prices[earlier], a, b) { source.prices[earlier].cost == price.cost }
    }
}

pub fn CostTable.new(source: Trait) -> CostTable {
  claim fails == not is_sound(source)
  claim if succeeds { identical(result.source, source) }

  count = source.values.size
  if count == 0 { fail InputError.no_values(source.name) }
  if first_repeat(source.values) is some(value) {
    fail InputError.repeated_value(TraitValue { trait_name: source.name, value })
  }

  if source.prices.is_empty() { return even_table(source) }

  var costs = direct_costs(source)
  var first_steps = List.filled(count, List.filled_by(count, to => Size(to)))

  // This is the Floyd-Warshall algorithm.
  for stop in 0..count {
    // Each pass allows one more state as a stop.
    invariant is_solved(source, costs, first_steps, stop)

    allow_stop(proof_only(source), stop, edit costs, edit first_steps)
  }

  proof has_both_rules(source, costs)
  CostTable {
    source: proof_only(source),
    costs: proof_only(costs),
    state_count: count,
    rows: costs,
    first_steps,
  }
}

// If all changes cost the same, no detour can pay.
fn even_table(source: Trait) -> CostTable {
  proved require source.prices.is_empty() and not source.values.is_empty()

  claim identical(result.source, source)

  count = source.values.size
  spec states = range_list(0, count)
  spec costs = states.map(from => states.map(to => if from == to { Cost(0) } else { source.cost }))
  prove every from in 0..count {
    every to in 0..count { costs[from][to] == change_cost(source, from, to) }
  } by {
    ways.goes_directly(source, count, from, to)
  }

  CostTable {
    source: proof_only(source),
    costs: proof_only(costs),
    state_count: count,
    even_cost: source.cost,
  }
}

proof fn has_both_rules(source: Trait, costs: [List<Cost>]) {
  require are_change_costs(source, costs)

  claim is_symmetric(costs) and has_no_cheaper_detour(costs)

  count = costs.size
  prove every a in 0..count {
    every b in 0..count { costs[a][b] == costs[b][a] }
  } by {
    ways.is_symmetric(source, count, a, b)
  }

  prove every from in 0..count {
    every stop in 0..count {
      every to in 0..count { costs[from][to] <= costs[from][stop] + costs[stop][to] }
    }
  } by {
    ways.has_no_cheaper_detour(source, count, from, stop, to)
  }
}

// Sends each way through `stop`, if that's cheaper.
fn allow_stop(
  source: ProofOnly<Trait>,
  stop: Size,
  edit costs: List<List<Cost>>,
  edit first_steps: List<List<Size>>,
) {
  proved require stop < costs.size and is_solved(source, costs, first_steps, stop)

  claim is_solved(source, costs, first_steps, stop + 1)

  count = costs.size
  for from in 0..count {
    // Reading these while their rows change would keep the compiler from optimizing `Study.new`.
    (cost_to_stop, toward_stop) = (costs[from][stop], first_steps[from][stop])
    for to in 0..count {
      invariant every a in 0..count {
        every b in 0..count {
          allowed = stop + Int(a < from or (a == from and b < to))
          costs[a][b] == cost_within(source, allowed, a, b)
            and first_steps[a][b] == first_step(source, allowed, a, b)
        }
      }

      // The ways to and from the stop don't change in this pass, so those two stay right.
      proof ways.one_more_stop(source, stop, from, to)
      detour = cost_to_stop + costs[stop][to]
      if detour < costs[from][to] {
        costs[from][to] = detour
        first_steps[from][to] = toward_stop
      }
    }
  }
}

// What the cheapest way between two states costs.
pub inline fn CostTable.cost(self, from: Size, to: Size) -> Cost {
  require from < @state_count, to < @state_count

  claim result == @costs[from][to]

  cost = @even_cost else return @rows[from][to]
  if from == to { 0 } else { cost }
}

// The states that the cheapest way between two states passes through, in order.
pub fn CostTable.stops(self, from: Size, to: Size) -> List<Size> {
  require from < @state_count, to < @state_count

  claim terminates
  claim result == change_stops(@source, from, to)

  if @even_cost is not none {
    proof ways.goes_directly(@source, @state_count, from, to)
    return []
  }

  var stops = List<Size>(), state = from
  while @first_steps[state][to] != to {
    invariant stops + change_stops(@source, state, to) == change_stops(@source, from, to)
    decreases change_stops(@source, state, to).size

    proof ways.goes_on(@source, @costs.size, state, to)
    state = @first_steps[state][to]
    stops.push(state)
  }

  proof ways.goes_on(@source, @costs.size, state, to)

  stops
}

pub fn state_of(source: Trait, value: Str) -> Size {
  claim fails == not source.values.has(value)
  claim if succeeds { source.values.get(result) == value }

  source.values.find_where(each => each == value)
    else fail InputError.undeclared_value(TraitValue { trait_name: source.name, value })
}

// What each change costs if it's made in one step.
fn direct_costs(source: Trait) -> List<List<Cost>> {
  proved require not source.values.is_empty() and source.values.all_distinct(value => value)

  claim fails == not is_sound(source)
  claim if succeeds {
    is_square(result, source.values.size) and every from in 0..result.size {
      every to in 0..result.size { result[from][to] == listed_cost(source, from, to) }
    }
  }

  trait_name = source.name
  count = source.values.size
  var costs = List.filled(count, List.filled(count, source.cost)), priced = Set<(Size, Size)>()
  for state in 0..count { costs[state][state] = 0 }

  for done, price in source.prices {
    invariant is_square(costs, count) and every at in 0..done { is_sound_price(source, at) }
    invariant every x in 0..count {
      every y in 0..count {
        is_priced = any at in 0..done {
          is_between(source.prices[at], source.values[x], source.values[y])
        }

        priced.has((min(x, y), max(x, y))) == is_priced
          and costs[x][y]
            == if is_priced or x == y { listed_cost(source, x, y) } else { source.cost }
      }
    }

    a = state_of(source, price.between.0)
    b = state_of(source, price.between.1)
    if a == b and price.cost != 0 {
      fail InputError.price_of_no_change(TraitValue { trait_name, value: price.between.0 })
    }

    // A caller may give a whole matrix, so a pair can come twice if its cost is the same.
    is_new = priced.add((min(a, b), max(a, b)))
    if not is_new and costs[a][b] != price.cost {
      fail InputError.conflicting_prices(TraitPair { trait_name, between: price.between })
    }

    costs[a][b] = price.cost
    costs[b][a] = price.cost
  }

  costs
}

pub fn first_repeat(names: [Text]) -> Text? {
  claim (result is none) == names.all_distinct(name => name)

  var seen = Set<Text>()
  for name in names {
    if not seen.add(name) { return name }
  }

  none
}
