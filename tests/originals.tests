// Naming a trait's original value, as a caller sees it.

import parsimony { Findings, Item, Options, Trait, TraitValue, search }
import ../core/model

fn month(take original: Text?) -> Trait {
  Trait { name: "month", values: ["April", "May", "June"], original }
}

// Each row has an item's name and then its values, as in "A April kept, B ? lost".
fn search_rows(traits: [Trait], rows: Str) -> Findings {
  items = rows.split(',').map(row => {
    words = row.words().list()
    var values = List<Text?>()
    for word in words[1..] {
      values.push(if word == "?" { none } else { word })
    }

    Item { name: words[0], values }
  })

  search(traits, items)
}

test "an original that its trait doesn't list is refused, even if no value is known" {
  original: Text = each("may", "July", "May ", "")
  rows = each("A April, B May, C June", "A ?, B ?, C ?")
  expect search_rows([month(original)], rows) fails :undeclared_value(TraitValue {
    trait_name: "month",
    value: original,
  })
}

test "an ordered trait's original is refused in the same way" {
  size = Trait.ordered("size", ["small", "large"], original: "huge")
  expect search_rows([size], "A small") fails :undeclared_value(TraitValue {
    trait_name: "size",
    value: "huge",
  })
}
