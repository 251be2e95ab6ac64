import ./helpers { rose }

fn roses_on_dock() -> Lot {
  Lot(104, Delivery { variety: rose, grower: "", stems: 500, fresh_days: 9.0 }, 1, 30, 0)
}

test "the halves of a split share a past, and then age apart" {
  var lot = roses_on_dock().aged(480)
  expect lot.code(0) == "104"
  lot.split(0, 200, 2)
  lot = lot.moved([2], :cooler, 0, 480).aged(1440)
  expect lot.parts.map(part => part.stems) == [300, 200]
  expect lot.parts.map(part => lot.life_left(part)) == [life_of(5.0), life_of(7.9)]
  expect lot.code(1) == "104.2"
}

test "life stops at zero, and the cooler doesn't bring it back" {
  lot = roses_on_dock().aged(10_000).moved([1], :cooler, 0, 10_000).aged(60)
  expect lot.life_left(lot.parts[0]) == 0
}
