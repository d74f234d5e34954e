test "a group is the set of what was added, in any order" (first: [u8], second: [u8]) {
  var a = Group(), b = Group(), both = Group()
  for item in first { a.add(item) }
  for item in second { b.add(item) }
  for item in second + first { both.add(item) }

  a.add_all(b)
  expect a == both and a.list() == Set.of(first + second).keys().sorted().map(item => Size(item))
}
