// A set of items, with a bit for each. Unlike a BitSet, it can be a key, and proofs know when two
// are equal.

import ./descent { is_rising }

pub type Group { words: List<u64> }
  // So each set has just one form.
  claim @words.is_empty() or @words[@words.size - 1] != 0

pub Group is Equal

pub spec fn Group.has(self, item: Int) -> Bool {
  0 <= item / 64 < @words.size and item >= 0 and has_bit(@words[item / 64], item % 64)
}

// Its items, in order.
pub spec fn Group.items(self) -> [Int] {
  claim is_rising(result) and every item in result { @has(item) }
  claim every item in 0..@words.size * 64 { result.has(item) == @has(item) }

  range_list(0, @words.size * 64).filter(item => @has(item))
}

pub fn Group.new() -> Group {
  claim every item: Size { not result.has(item) }

  Group { words: [] }
}

pub fn Group.is_empty(self) -> Bool { @words.is_empty() }

pub fn Group.contains(self, item: Size) -> Bool {
  claim result == @has(item)

  item / 64 < @words.size and (@words[item / 64] >> (item % 64)) & 1 == 1
}

pub fn Group.add(edit self, added: Size) {
  claim every item: Size { @has(item) == ((old self).has(item) or item == added) }

  @words.grow_to(added / 64 + 1, 0)
  @words[added / 64] |= u64(1) << (added % 64)
}

pub fn Group.add_all(edit self, other: Group) {
  claim every item: Size { @has(item) == ((old self).has(item) or other.has(item)) }

  @words.grow_to(other.words.size, 0)
  for at, word in other.words { @words[at] |= word }
}

// The items that both have.
pub fn Group.common(self, other: Group) -> Group {
  claim every item: Size { result.has(item) == (@has(item) and other.has(item)) }

  of_words(List.filled_by(@words.size, at => @words[at] & other.word(at)))
}

pub fn Group.without(self, other: Group) -> Group {
  claim every item: Size { result.has(item) == (@has(item) and not other.has(item)) }

  of_words(List.filled_by(@words.size, at => @words[at] & ~other.word(at)))
}

pub fn Group.has_all(self, other: Group) -> Bool {
  for at, word in other.words {
    if word & ~@word(at) != 0 { return false }
  }

  true
}

pub fn Group.has_any(self, other: Group) -> Bool {
  for at, word in other.words {
    if word & @word(at) != 0 { return true }
  }

  false
}

fn Group.word(self, at: Size) -> u64 { @words.get(at) else 0 }

fn of_words(take words: List<u64>) -> Group {
  claim every at: Size { result.word(at) == ((old words).get(at) else 0) }

  last = words.find_last_where(word => word != 0) else return Group()
  words.truncate(last + 1)
  Group { words }
}

// The items that are numbered below `count`.
pub fn first_items(count: Size) -> Group {
  claim every item: Size { result.has(item) == (item < count) }

  var items = Group()
  for item in 0..count { items.add(item) }

  items
}

pub fn Group.list(self) -> List<Size> {
  claim result == @items()

  var items = List<Size>()
  for item in 0..@words.size * 64 {
    if @contains(item) { items.push(item) }
  }

  items
}

pub spec fn is_among(items: [Int], groups: [Group]) -> Bool {
  any each in groups { each.items() == items }
}

pub proof fn is_found(wanted: Group, groups: [Group]) {
  claim groups.has(wanted) == is_among(wanted.items(), groups)

  prove every each in groups {
    if each.items() == wanted.items() { each == wanted }
  } by {
    same_items_are_equal(each, wanted)
  }
}

proof fn same_items_are_equal(a: Group, b: Group) {
  require a.items() == b.items()

  claim a == b

  prove every at in 0..max(a.words.size, b.words.size) {
    (a.words.get(at) else 0) == (b.words.get(at) else 0)
  } by {
    has_same_word(a, b, at)
  }
}

proof fn has_same_word(a: Group, b: Group, at: Int) {
  require a.items() == b.items(), 0 <= at

  spec word_a = a.words.get(at) else 0
  spec word_b = b.words.get(at) else 0

  claim word_a == word_b

  prove every bit in 0..64 { has_bit(word_a, bit) == has_bit(word_b, bit) } by {
    prove a.has(at * 64 + bit) == b.has(at * 64 + bit)
  }
}

// Ties the items that a group has to a list of them.
pub proof fn has_items(group: Group, items: [Int]) {
  require is_rising(items), every item in items { 0 <= item < 1 << 56 }
  require every item: Size { group.has(item) == items.has(item) }

  claim group.items() == items

  descent.same_members(group.items(), items)
}
