import ./helpers { oslo, rose, tulip }
import ./lot { climate_for }

fn on_dock(variety: Variety, life: Size) -> Flower {
  climate = climate_for(variety, :dock, 20)
  Flower { code: "1", lot_number: 1, part_index: 0, variety, stems: 10, life, climate }
}

test "exactly the minimum is enough, and a shade less isn't" {
  expect minutes_to_leave([on_dock(rose, life_of(7.4))], oslo) == 0
  expect minutes_to_leave([on_dock(rose, life_of(7.4) - 1)], oslo) is none
}

test "a bouquet is judged by the flower that's weakest when it arrives" {
  flowers = [on_dock(rose, life_of(7.5)), on_dock(tulip, life_of(7.9))]
  expect weakest_on_arrival(flowers, oslo).life_on_arrival(oslo) == life_of(6.9)
  expect can_reach(flowers[..1], oslo) and not can_reach(flowers, oslo)
}

test "a bouquet has to leave when its first flower does, though another has less to spare" {
  flowers = [on_dock(rose, life_of(8.4)), on_dock(tulip, life_of(9.5))]
  expect minutes_to_leave(flowers, oslo) == 18 * 60
}
