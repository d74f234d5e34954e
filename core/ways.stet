// What a trait's prices mean. Nothing here is built: these are the terms that claims use. A value
// is known by its position in the trait's list, which is called a state.

part proofs/ways

import ./traits { Price, Trait }

pub spec fn is_between(price: Price, a: Str, b: Str) -> Bool {
  (price.between.0 == a and price.between.1 == b) or (price.between.0 == b and price.between.1 == a)
}

// What the caller says that one step from a state to another costs.
pub spec fn listed_cost(source: Trait, from: Int, to: Int) -> Int {
  if from == to or not 0 <= from < source.values.size or not 0 <= to < source.values.size {
    return 0
  }

  (a, b) = (source.values[from], source.values[to])
  at = source.prices.find_where(price => is_between(price, a, b)) else return source.cost
  source.prices[at].cost
}

// What it costs to step from a state to each of `stops` in turn, and then to `to`.
pub spec fn cost_by(source: Trait, from: Int, stops: [Size], to: Int) -> Int {
  decreases stops.size

  if stops.is_empty() { return listed_cost(source, from, to) }
  listed_cost(source, from, stops[0]) + cost_by(source, stops[0], stops[1..], to)
}

// What a change costs. It's the least that any way costs, as `is_the_cheapest_way` shows.
pub spec fn change_cost(source: Trait, from: Int, to: Int) -> Int {
  cost_within(source, source.values.size, from, to)
}

// The states that it passes through.
pub spec fn change_stops(source: Trait, from: Int, to: Int) -> [Size] {
  stops_within(source, source.values.size, from, to)
}

pub proof fn is_the_cheapest_way(source: Trait, from: Size, to: Size, other: [Size]) {
  require from < source.values.size, to < source.values.size
  require every stop in other { stop < source.values.size }

  claim change_cost(source, from, to) == cost_by(source, from, change_stops(source, from, to), to)
  claim change_cost(source, from, to) <= cost_by(source, from, other, to)

  stops_add_up(source, from, to)
  no_way_is_cheaper(source, from, other, to)
}

// The least that a way costs, if it may only stop at the first `count` states.
pub spec fn cost_within(source: Trait, count: Int, from: Int, to: Int) -> Int {
  decreases count
  claim 0 <= result <= listed_cost(source, from, to)

  if count <= 0 { return listed_cost(source, from, to) }

  stop = count - 1
  min(
    cost_within(source, stop, from, to),
    cost_within(source, stop, from, stop) + cost_within(source, stop, stop, to),
  )
}

// Where that way stops. It makes a stop only if that's cheaper.
pub spec fn stops_within(source: Trait, count: Int, from: Int, to: Int) -> [Size] {
  decreases count
  claim every stop in result { stop < count }

  if not 0 < count <= source.values.size { return [] }

  stop = count - 1
  if cost_within(source, count, from, to) == cost_within(source, stop, from, to) {
    stops_within(source, stop, from, to)
  } else {
    stops_within(source, stop, from, stop) + [Size(stop)] + stops_within(source, stop, stop, to)
  }
}

pub spec fn first_step(source: Trait, count: Int, from: Int, to: Int) -> Int {
  stops = stops_within(source, count, from, to)
  if stops.is_empty() { to } else { stops[0] }
}
