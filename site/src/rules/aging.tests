const curve = Curve { at_0: 0.10, at_10: 0.40, at_20: 1.00, at_30: 3.00 }

test "a temperature between two rates gets a pace on the line between them" {
  expect curve.pace(0) == 100
  expect curve.pace(2) == 160
  expect curve.pace(15) == 700
  expect curve.pace(24) == 1800
}

test "the last line goes on past 30 degrees" {
  expect curve.pace(40) == 5000
  expect Curve { at_0: 0.01, at_10: 0.02, at_20: 0.03, at_30: 20.00 }.pace(40) == 39_970
}

expect life_of(7.5) == 10_800_000
