// What a search says when it's sure of its score, but more trees tie than it keeps.

import ./setting_aside { joined, places, search_rows }

test "two blanks don't give twelve items a core grouping" {
  rows = [
    "A 0011001100, B 1110001000, C 0101111110, D 1000101111, E 1110101010, F 0110011010",
    "G 1001110001, H 1100100000, I 1110011101, J 1110110111, K 1101101001, L 1111100011",
    "X ??????????, Y ??????????",
  ]

  found = search_rows(rows.join(", "), ["X", "Y"], tie_limit: each(100, 1))
  expect found.score == 28 and found.certainty == :lowest_score
  expect found.core_groupings() == [] and places(found) == ["X is anywhere", "Y is anywhere"]
}

test "two blanks add nothing to the core groupings of seven items" {
  core = "A 1001000, B 1010101, C 0011011, D 1111110, E 0110000, F 1110101, G 1101000"
  found = search_rows("{core}, X ???????, Y ???????", ["X", "Y"], tie_limit: each(100, 1))
  expect found.score == 12 and found.certainty == :lowest_score
  expect joined(found.core_groupings()) == ["B+F", "B+C+D+E+F"]
}

test "a grouping isn't reported if only a distant tie breaks it" {
  rows = [
    "A 01110000100, B ?0??0??0101, C 11110?00110, D 1?000000111, E 01110001011",
    "F 01110000111, G 11000000110, H 111?0000111, I 11110110101, J 01010010111",
  ]

  found = search_rows(rows.join(", "), tie_limit: each(100, 1))
  expect found.score == 15 and found.certainty == :lowest_score and found.groupings() == []
}

test "a place isn't reported if only a distant tie changes it" {
  rows = [
    "A 000010011000, B 001011101010, C 111011001000, D 100000000100, E 100101110101",
    "F 100100101000, X ??????????0?, Y ??00????0???, Z ??0?1???1?1?",
  ]

  found = search_rows(rows.join(", "), ["X", "Y", "Z"], tie_limit: each(100, 1))
  expect found.score == 19 and found.certainty == :lowest_score and found.core_groupings() == []
  expect places(found) == ["X is anywhere", "Y is anywhere", "Z is anywhere"]
}
