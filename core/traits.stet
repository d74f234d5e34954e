// What the caller describes: the traits, what their changes cost, and the items that have them.

// The search adds up to three costs in a 32-bit lane, which sets this limit.
pub const max_cost = 1_000_000_000

pub type Cost = Int where 0 <= it <= max_cost

// Something that varies among the items, such as a word in a manuscript or a site in a gene.
pub data Trait {
  name: Text,
  values: List<Text>,
  // What a change between two values costs, unless `prices` has that pair.
  cost: Cost = 1,
  prices: List<Price> = [],
  // The value that came first, if that's known. A history starts from it, unless that would cost
  // more than the tree's score. It makes no difference to which trees are found.
  original: Text? = none,
}

// What a change between two values costs, in either direction.
pub data Price { between: (Text, Text), cost: Cost }

// An item has one value for each trait, in the traits' order, with none for an unknown value.
pub data Item { name: Text, values: List<Text?> }

// Why some traits and items were refused.
pub type InputError =
  | no_items
  | repeated_item(Text)
  | repeated_trait(Text)
  | no_values(Text)
  | repeated_value(TraitValue)
  | undeclared_value(TraitValue)
  | price_of_no_change(TraitValue)
  | conflicting_prices(TraitPair)
  | too_costly(Text)
  | wrong_value_count(ValueCount)
  | unknown_set_aside(Text)
  | repeated_set_aside(Text)
  // How many items would be left, after setting the others aside.
  | too_few_core_items(Int)

pub data TraitValue { trait_name: Text, value: Text }
pub data TraitPair { trait_name: Text, between: (Text, Text) }
pub data ValueCount { item_name: Text, found: Int, expected: Int }

pub InputError is Shown {
  fn text(self) -> Text {
    match self {
      :no_items => "there are no items"
      :repeated_item(name) => "two items are named \"{name}\""
      :repeated_trait(name) => "two traits are named \"{name}\""
      :no_values(name) => "trait \"{name}\" has no values"
      :repeated_value(at) => "trait \"{at.trait_name}\" lists \"{at.value}\" twice"
      :undeclared_value(at) => "trait \"{at.trait_name}\" doesn't list the value \"{at.value}\""
      :price_of_no_change(at) => "trait \"{at.trait_name}\" charges for keeping \"{at.value}\""
      :conflicting_prices(at) => {
        (a, b) = at.between
        "trait \"{at.trait_name}\" has two costs for a change between \"{a}\" and \"{b}\""
      }
      :too_costly(name) => "a change in trait \"{name}\" would cost more than {max_cost}"
      :wrong_value_count(count) => {
        "item \"{count.item_name}\" has {count.found} values, but needs {count.expected}"
      }
      :unknown_set_aside(name) => "\"{name}\" is set aside, but no item has that name"
      :repeated_set_aside(name) => "\"{name}\" is set aside twice"
      :too_few_core_items(count) => "setting those aside leaves {count} of the 3 core items needed"
    }
  }
}

// A trait whose values lie along a line, such as small, medium and large. A change costs `step` for
// each place that it moves.
pub fn Trait.ordered(
  name: Str,
  take values: List<Text>,
  step: Cost = 1,
  take original: Text? = none,
) -> Trait fails InputError {
  var prices = List<Price>()
  for high in 0..values.size {
    for low in 0..high {
      cost = Cost.of((high - low) * step) else fail InputError.too_costly(name)
      prices.push(Price { between: (values[low], values[high]), cost })
    }
  }

  Trait { name, values, prices, original }
}

// An item whose values are one character each, as in "GAT?ACA", where ? is an unknown value.
pub fn Item.of_letters(name: Str, letters: Str) -> Item {
  var values = List<Text?>()
  for letter in letters.chars {
    values.push(if letter == '?' { none } else { "{letter}" })
  }

  Item { name, values }
}
