import ./traits { Price }

fn two_sites() -> List<Trait> {
  [Trait { name: "first", values: ["A", "é"] }, Trait { name: "second", values: ["A", "é"] }]
}

test "values become states, and ? is unknown" {
  study = Study(two_sites(), [Item.of_letters("x", "é?"), Item.of_letters("y", "Aé")])
  expect study.columns[0].observed == [1, 0]
  expect study.columns[1].observed == [none, 1]
}

test "an original becomes a state too" {
  traits = [two_sites()[0], Trait { ..two_sites()[1], original: "é" }]
  study = Study(traits, [Item.of_letters("x", "AA")])
  expect study.columns.map(column => column.original) == [none, 1]
}

fn refusal(traits: [Trait], items: [Item]) -> Text {
  _ = Study(traits, items) catch e { return "{e}" }
  "accepted"
}

test "bad input is refused, with a message that says where" {
  x = Item.of_letters("x", "AA")
  expect refusal(two_sites(), []) == "there are no items"
  expect refusal(two_sites(), [x, x]) == `two items are named "x"`
  expect refusal(two_sites() + two_sites(), [x]) == `two traits are named "first"`
  expect refusal(two_sites()[..1], [x]) == `item "x" has 2 values, but needs 1`
  expect refusal(two_sites(), [Item.of_letters("x", "AZ")])
    == `trait "second" doesn't list the value "Z"`
}

test "a bad trait is refused, with a message that names it" {
  x = [Item.of_letters("x", "?")]
  site = two_sites()[0]
  (dear, cheap) = (Price { between: ("A", "é"), cost: 2 }, Price { between: ("é", "A"), cost: 1 })
  expect refusal([Trait { ..site, values: [] }], x) == `trait "first" has no values`
  expect refusal([Trait { ..site, values: ["A", "A"] }], x) == `trait "first" lists "A" twice`
  expect refusal([Trait { ..site, prices: [Price { between: ("A", "A"), cost: 1 }] }], x)
    == `trait "first" charges for keeping "A"`
  expect refusal([Trait { ..site, prices: [dear, cheap] }], x)
    == `trait "first" has two costs for a change between "é" and "A"`
  expect "{InputError.too_costly("size")}"
    == `a change in trait "size" would cost more than 1000000000`
}
