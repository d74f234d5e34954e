test "only one way to write a tree is standard" {
  expect check_standard(5, [7, 5, 6, 7, 5, 6, 7])
  expect check_standard(1, [1]) and check_standard(3, [3, 3, 3])

  // (a,(b,c),(d,e)), with its two ancestors numbered each way round.
  expect check_standard(5, [7, 5, 5, 6, 6, 7, 7]) and not check_standard(5, [7, 6, 6, 5, 5, 7, 7])

  // (a,b,(c,d)), rooted beside c, and then in the middle of a's branch.
  expect not check_standard(4, [4, 4, 5, 5, 5]) and not check_standard(4, [6, 5, 4, 4, 5, 6])
}

test "an ancestor needs three branches, and an item can't be a parent" {
  expect not check_standard(4, [5, 5, 5, 5, 5])
  expect not check_standard(4, [5, 5, 5, 4, 5])
  expect not check_standard(4, [6, 6, 4, 4, 5, 6])
  expect not check_standard(3, [3, 2, 3]) and not check_standard(0, [])
}
