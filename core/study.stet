// The caller's traits and items, checked and turned into numbers.

import ./costs { CostTable, first_repeat, state_of }
import ./traits { InputError, Item, Trait, ValueCount }

// One trait, with the state that each item has, if it's known.
pub data Column { name: Text, values: List<Text>, table: CostTable, observed: List<Size?> }
  where values.size == table.costs.size and every known in observed { (known else 0) < values.size }

pub data Study { names: Frozen<List<Text>>, columns: List<Column> }

pub fn Study.new(traits: [Trait], items: [Item]) -> Study {
  if items.is_empty() { fail InputError.no_items }

  // Results refer to items and traits by name, so a name has to mean one thing.
  names = items.map(item => item.name)
  if first_repeat(names) is some(name) { fail InputError.repeated_item(name) }
  if first_repeat(traits.map(each => each.name)) is some(name) {
    fail InputError.repeated_trait(name)
  }

  if items.first_where(item => item.values.size != traits.size) is some(item) {
    count = ValueCount { item_name: item.name, found: item.values.size, expected: traits.size }
    fail InputError.wrong_value_count(count)
  }

  var columns = List<Column>()
  for position, source in traits {
    table = CostTable(source)
    var observed = List<Size?>()
    for item in items {
      observed.push(
        if item.values[position] is some(value) { state_of(source, value) } else { none }
      )
    }

    columns.push(Column { name: source.name, values: source.values, table, observed })
  }

  Study { names: Frozen.of(names), columns }
}

pub fn Study.item_count(self) -> Size { @names.size }
