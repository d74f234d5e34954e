// The caller's traits and items, checked and turned into numbers.

import ./costs { CostTable, first_repeat, is_sound, state_of }
import ./traits { InputError, Item, Trait, ValueCount }

// One trait, with its original state and the state that each item has, if they're known.
pub data Column {
  name: Text,
  values: List<Text>,
  table: CostTable,
  observed: List<Size?>,
  original: Size?,
}
  where values.size == table.state_count
    and (original else 0) < values.size
    and every known in observed { (known else 0) < values.size }

pub type Study { pub readonly names: Frozen<List<Text>>, pub readonly columns: List<Column> }
  claim not @names.is_empty() and @names.all_distinct(name => name)
  claim @columns.all_distinct(column => column.name)
  claim every column in @columns {
    column.observed.size == @names.size
      and column.values.all_distinct(value => value)
      and column.has_its_own_table()
  }

pub spec fn Column.has_its_own_table(self) -> Bool {
  @name == @table.source.name and @values == @table.source.values
}

// Whether the study has just the caller's names, values and costs, in the caller's order.
pub spec fn Study.is_of(self, traits: [Trait], items: [Item]) -> Bool {
  @names.size == items.size
    and (every at, item in items { @names[at] == item.name })
    and @columns.size == traits.size
    and every position, column in @columns { column.is_of(traits[position], position, items) }
}

pub spec fn Column.is_of(self, source: Trait, position: Int, items: [Item]) -> Bool {
  @name == source.name
    and @values == source.values
    and identical(@table.source, source)
    and @has_original_of(source)
    and @observed.size == items.size
    and every at, item in items { @stands_for(@observed[at], item, position) }
}

spec fn Column.has_original_of(self, source: Trait) -> Bool {
  match @original {
    some(state) => source.original == @values[state]
    none => source.original is none
  }
}

spec fn Column.stands_for(self, known: Size?, item: Item, position: Int) -> Bool {
  0 <= position < item.values.size and match known {
    some(state) => state < @values.size and item.values[position] == @values[state]
    none => item.values[position] is none
  }
}

// Whether a search accepts this input.
pub spec fn is_acceptable(traits: [Trait], items: [Item]) -> Bool {
  not items.is_empty()
    and items.all_distinct(item => item.name)
    and traits.all_distinct(source => source.name)
    and (every item in items { item.values.size == traits.size })
    and every position, source in traits { is_sound(source) and lists_all(source, position, items) }
}

// Whether the trait lists its original, and each value that an item has for it.
spec fn lists_all(source: Trait, position: Int, items: [Item]) -> Bool {
  (if source.original is some(value) { source.values.has(value) }) and every item in items {
    if item.values.get(position) is some(some(value)) { source.values.has(value) }
  }
}

pub fn Study.new(traits: [Trait], items: [Item]) -> Study {
  claim fails == not is_acceptable(traits, items)
  claim if succeeds { result.is_of(traits, items) }

  if items.is_empty() { fail InputError.no_items }

  // Results refer to items and traits by name, so a name has to mean one thing.
  names = items.map(item => item.name)
  if first_repeat(names) is some(name) { fail InputError.repeated_item(name) }
  if first_repeat(traits.map(each => each.name)) is some(name) {
    fail InputError.repeated_trait(name)
  }

  if items.first_where(item => item.values.size != traits.size) is some(item) {
    count = ValueCount { item_name: item.name, found: item.values.size, expected: traits.size }
    fail InputError.wrong_value_count(count)
  }

  var columns = List<Column>()
  for position, source in traits {
    invariant columns.size == position
    invariant every done in 0..position {
      is_sound(traits[done])
        and lists_all(traits[done], done, items)
        and columns[done].is_of(traits[done], done, items)
    }

    columns.push(Column(source, position, items))
  }

  Study { names: Frozen.of(names), columns }
}

fn Column.new(source: Trait, position: Size, items: [Item]) -> Column {
  claim fails == not (is_sound(source) and lists_all(source, position, items))
  claim if succeeds { result.is_of(source, position, items) }

  table = CostTable(source)
  original: Size? = if source.original is some(value) { state_of(source, value) } else { none }
  var observed = List<Size?>()
  for item in items {
    observed.push(if item.values[position] is some(value) { state_of(source, value) } else { none })
  }

  Column { name: source.name, values: source.values, table, observed, original }
}

pub fn Study.item_count(self) -> Size { @names.size }
