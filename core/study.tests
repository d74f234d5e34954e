fn two_sites() -> List<Trait> {
  [Trait { name: "first", values: ["A", "é"] }, Trait { name: "second", values: ["A", "é"] }]
}

test "values become states, and ? is unknown" {
  study = Study(two_sites(), [Item.of_letters("x", "é?"), Item.of_letters("y", "Aé")])
  expect study.columns[0].observed == [1, 0]
  expect study.columns[1].observed == [none, 1]
}

fn refusal(traits: [Trait], items: [Item]) -> Text {
  _ = Study(traits, items) catch e { return "{e}" }
  "accepted"
}

test "bad input is refused, with a message that says where" {
  x = Item.of_letters("x", "AA")
  expect refusal(two_sites(), []) == "there are no items"
  expect refusal(two_sites(), [x, x]) == `two items are named "x"`
  expect refusal(two_sites() + two_sites(), [x]) == `two traits are named "first"`
  expect refusal(two_sites()[..1], [x]) == `item "x" has 2 values, but needs 1`
  expect refusal(two_sites(), [Item.of_letters("x", "AZ")])
    == `trait "second" doesn't list the value "Z"`
}
