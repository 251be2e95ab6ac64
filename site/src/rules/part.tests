const dock = Climate { place: :dock, celsius: 24, pace: 1800 }
const cooler = Climate { place: :cooler, celsius: 2, pace: 160 }
const fresh = Part { card: 1, stems: 100, stay: Stay { climate: dock, since: 0 } }

test "each stay uses life at its own pace" {
  part = fresh.aged(60).moved(cooler, 60).aged(100)
  expect part.life_used() == 108_000 + 16_000
  expect part.history().map(stay => (stay.since, stay.minutes)) == [(0, 60), (60, 100)]
}

test "a move that changes nothing, or a stay that took no time, adds no history" {
  expect fresh.aged(60).moved(dock, 60).history().size == 1
  expect fresh.moved(cooler, 0).history() == [Stay { climate: cooler, since: 0 }]
}
