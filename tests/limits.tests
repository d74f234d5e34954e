// Just where two searches give up, and how many of their ties they keep.
//
// These figures were measured, and nothing promises them. They show whether a change to the search
// has changed its answers. test/limits.stet has more, for larger searches.

import parsimony { Certainty, Findings, Options, search }
import ./helpers { digit_traits, joined, places, read_items }

const the_nine = "A 1001000, B 1010101, C 0011011, D 1111110, E 0110000, F 1110101, G 1101000"
  + ", H 1101000, I 0110000"

fn with_blanks(options: Options) -> Findings {
  items = read_items("{the_nine}, X ???????, Y ???????")
  search(digit_traits(7), items, Options { ..options, set_aside: ["X", "Y"] })
}

test "with two blanks set aside, 101 of the 1,530 best trees are kept" {
  found = with_blanks(Options {})
  expect found.score == 12 and found.certainty == :lowest_score and found.trees.size == 101
  expect joined(found.core_groupings()) == ["B+F", "E+I", "B+C+D+E+F+I"]
  expect places(found) == ["X is anywhere", "Y is anywhere"]
  expect with_blanks(Options { tie_limit: 2000 }).trees.size == 1530
}

test "with two blanks set aside, each certainty starts at its own try limit" {
  (try_limit, certainty): (Size, Certainty) = each(
    (525, :best_found),
    (526, :unchecked_ties),
    (49_207, :unchecked_ties),
    (49_208, :lowest_score),
  )

  expect with_blanks(Options { try_limit }).certainty == certainty
}

fn with_copies(options: Options) -> Findings {
  search(digit_traits(7), read_items("{the_nine}, J 0110000, K 0110000"), options)
}

test "with two more copies and a tie limit of 1, 4 of the 90 best trees are kept" {
  found = with_copies(Options { tie_limit: 1 })
  expect found.score == 12 and found.certainty == :lowest_score and found.trees.size == 4
  expect joined(found.groupings()) == ["B+F", "E+I+J+K", "B+C+D+E+F+I+J+K"]
  expect with_copies(Options {}).trees.size == 90
}

test "with two more copies and a tie limit of 1, each certainty starts at its own try limit" {
  (try_limit, certainty): (Size, Certainty) =
    each((158, :best_found), (159, :unchecked_ties), (955, :unchecked_ties), (956, :lowest_score))
  expect with_copies(Options { tie_limit: 1, try_limit }).certainty == certainty
}
