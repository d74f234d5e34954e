// What the tests in this folder share: short ways to write a search, and to read what it found.

import parsimony { Findings, Item, Options, Place, Positive, Trait, search }
import ../core/model { Branches }

const digits = ascii_set("0123456789?")

// Each row has an item's name and then its values, as in "A April kept, B ? lost". Digits need no
// spaces between them, as in "A 0011, B 0?01".
pub fn read_items(rows: Str) -> List<Item> {
  rows.split(',').map(row => {
    words = row.words().list()
    Item { name: words[0], values: words[1..].flat_map(word => read_values(word)) }
  })
}

fn read_values(word: Str) -> List<Text?> {
  if word.skip(0, digits) == word.size { Item.of_letters("", word).values } else { [word] }
}

// Traits that have the values 0 and 1.
pub fn digit_traits(count: Size) -> List<Trait> {
  List.filled_by(count, n => Trait { name: "{n}", values: ["0", "1"] })
}

// Each digit of a row is one of `digit_traits`.
pub fn search_digits(rows: Str, set_aside: [Text] = [], tie_limit: Positive = 100) -> Findings {
  items = read_items(rows)
  search(digit_traits(items[0].values.size), items, Options { set_aside, tie_limit })
}

pub fn joined(groupings: [List<Text>]) -> List<Text> { groupings.map(names => names.join("+")) }

pub fn places(found: Findings) -> List<Text> { found.places.map(place => place.text()) }

// The input of a made-up search.
pub data Trial { traits: List<Trait>, items: List<Item>, options: Options }

pub fn Trial.search(self) -> Findings { search(@traits, @items, @options) }

pub fn Trial.names(self) -> List<Text> { @items.map(item => item.name) }

// The names of the items that aren't set aside.
pub fn Trial.core(self) -> List<Text> { @names().filter(name => not @options.set_aside.has(name)) }

pub fn Trial.scorer(self) -> model.Scorer { model.Scorer(@traits, @items) }

pub fn model_trees(found: Findings) -> List<Branches> {
  found.trees.map(tree => model.branches_of(tree.parents))
}

pub fn model_place(place: Place) -> model.Place {
  outside = place.outside.sorted()
  match place.home {
    :beside(home) => model.Place { home, is_beside: true, outside }
    :among(home) => model.Place { home, is_beside: false, outside }
    :anywhere => model.Place { home: [], is_beside: false, outside }
  }
}
