test "a group is the set of what was added, in any order" (first: [u8], second: [u8]) {
  var a = Group(), b = Group(), both = Group()
  for item in first { a.add(item) }
  for item in second { b.add(item) }
  for item in second + first { both.add(item) }

  a.add_all(b)
  expect a == both and a.list() == Set.of(first + second).keys().sorted().map(item => Size(item))
}

fn group_of(items: [u8]) -> Group {
  var group = Group()
  for item in items { group.add(item) }

  group
}

test "groups combine and compare as sets do" (first: [u8], second: [u8], shared: [u8]) {
  (ours, theirs) = (first + shared, second + shared)
  (a, b) = (group_of(ours), group_of(theirs))
  expect a.common(b) == group_of(ours.filter(item => theirs.has(item)))
  expect a.without(b) == group_of(ours.filter(item => not theirs.has(item)))
  expect a.has_all(b) == theirs.all(item => ours.has(item)) and a.has_all(group_of(shared))
  expect a.has_any(b) == theirs.any(item => ours.has(item))
}
