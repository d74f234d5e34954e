// Why allowing one more stop at a time, as Floyd and Warshall do, finds the cheapest ways.

part of ways

pub proof fn is_symmetric(source: Trait, count: Int, a: Int, b: Int) {
  decreases count

  claim cost_within(source, count, a, b) == cost_within(source, count, b, a)

  if count > 0 {
    is_symmetric(source, count - 1, a, b)
    is_symmetric(source, count - 1, a, count - 1)
    is_symmetric(source, count - 1, count - 1, b)
  }
}

pub proof fn has_no_cheaper_detour(source: Trait, count: Int, from: Int, stop: Int, to: Int) {
  require 0 <= stop < count
  decreases count

  claim cost_within(source, count, from, to)
    <= cost_within(source, count, from, stop) + cost_within(source, count, stop, to)

  last = count - 1
  if stop < last {
    has_no_cheaper_detour(source, last, from, stop, to)
    has_no_cheaper_detour(source, last, from, stop, last)
    has_no_cheaper_detour(source, last, last, stop, to)
  }
}

// If all changes cost the same, no detour can pay.
pub proof fn goes_directly(source: Trait, count: Int, from: Int, to: Int) {
  require source.prices.is_empty(), count <= source.values.size
  require 0 <= from < source.values.size, 0 <= to < source.values.size
  decreases count

  claim cost_within(source, count, from, to) == listed_cost(source, from, to)
  claim stops_within(source, count, from, to).is_empty()

  if count > 0 {
    goes_directly(source, count - 1, from, to)
    goes_directly(source, count - 1, from, count - 1)
    goes_directly(source, count - 1, count - 1, to)
  }
}

// After its first step, a way goes on as the way from that state does. So following first steps
// can't go round in a circle, even if some cost nothing.
pub proof fn goes_on(source: Trait, count: Int, from: Int, to: Int) {
  require 0 <= count <= source.values.size
  decreases count

  spec stops = stops_within(source, count, from, to)
  spec first = first_step(source, count, from, to)

  claim cost_within(source, count, from, to)
    == listed_cost(source, from, first) + cost_within(source, count, first, to)
  claim stops.is_empty() or (first != to and stops_within(source, count, first, to) == stops[1..])

  if count > 0 {
    last = count - 1
    goes_on(source, last, from, to)
    goes_on(source, last, from, last)
    if first < last and not stops.is_empty() {
      has_no_cheaper_detour(source, last, from, first, to)
      has_no_cheaper_detour(source, last, from, first, last)
    }
  }
}

proof fn stops_add_up(source: Trait, from: Int, to: Int) {
  spec stops = change_stops(source, from, to)

  decreases stops.size

  claim change_cost(source, from, to) == cost_by(source, from, stops, to)

  goes_on(source, source.values.size, from, to)
  if not stops.is_empty() { stops_add_up(source, stops[0], to) }
}

proof fn no_way_is_cheaper(source: Trait, from: Int, stops: [Size], to: Int) {
  require every stop in stops { stop < source.values.size }
  decreases stops.size

  claim change_cost(source, from, to) <= cost_by(source, from, stops, to)

  if not stops.is_empty() {
    no_way_is_cheaper(source, stops[0], stops[1..], to)
    has_no_cheaper_detour(source, source.values.size, from, stops[0], to)
  }
}

// The ways to and from the new stop stay as they were, so a table can be brought up to date in
// place.
pub proof fn one_more_stop(source: Trait, stop: Int, from: Int, to: Int) {
  require 0 <= stop < source.values.size

  spec detour = cost_within(source, stop, from, stop) + cost_within(source, stop, stop, to)

  claim cost_within(source, stop + 1, from, stop) == cost_within(source, stop, from, stop)
  claim cost_within(source, stop + 1, stop, to) == cost_within(source, stop, stop, to)
  claim first_step(source, stop + 1, from, stop) == first_step(source, stop, from, stop)
  claim cost_within(source, stop + 1, from, to) == min(detour, cost_within(source, stop, from, to))
  claim first_step(source, stop + 1, from, to) == first_step(
    source,
    stop,
    from,
    if detour < cost_within(source, stop, from, to) { stop } else { to },
  )
}
