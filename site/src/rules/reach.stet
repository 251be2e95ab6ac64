// Which customers some flowers can still be sent to, and for how much longer.
import fields
import json { Json }
import ./aging { Celsius, Days, Life, Name, Variety, life_of }
import ./part { Climate, Stems }

pub type Hours = Int where 0 <= it <= 1440, "Enter whole hours from 0 to 1440."

pub data Customer {
  key id: Int,
  city: Name,
  name: Text,
  journey_hours: Hours,
  journey_celsius: Celsius,
  minimum_days: Days,
}

pub Customer is Json
pub Customer is fields.Fields

// One part of a lot, as it is at this moment. A bouquet has several.
pub data Flower {
  code: Text,
  lot_number: Int,
  part_index: Size,
  variety: Variety,
  stems: Stems,
  life: Size,
  climate: Climate,
}

pub fn total_stems(flowers: [Flower]) -> Int { flowers.sum(flower => flower.stems) }

// The flower that has the least life now.
pub fn shortest_lived(flowers: [Flower]) -> Flower {
  require flowers.size > 0
  claim flowers.has(result) and every flower in flowers { result.life <= flower.life }

  flowers.min_by(flower => flower.life) else panic("there are no flowers")
}

// A customer's minimum as a Life. Its units are tenths of a day, and each of those is 144,000
// thousandths of a minute. Claims use this and not `life_of`, so that a slip there can't pass.
pub spec fn minimum_life(customer: Customer) -> Int { customer.minimum_days.units * 144_000 }

// The rule as the brief gives it. After the journey, the flower still has the customer's minimum.
pub spec fn is_fit_after(flower: Flower, wait: Int, customer: Customer) -> Bool {
  journey = customer.journey_hours * 60 * flower.variety.curve.pace(customer.journey_celsius)
  flower.life - wait * flower.climate.pace - journey >= minimum_life(customer)
}

pub spec fn are_fit_after(flowers: [Flower], wait: Int, customer: Customer) -> Bool {
  every flower in flowers { is_fit_after(flower, wait, customer) }
}

// This is the last minute at which the flowers can leave for the customer.
pub spec fn is_deadline(wait: Int, flowers: [Flower], customer: Customer) -> Bool {
  wait >= 0
    and are_fit_after(flowers, wait, customer)
    and not are_fit_after(flowers, wait + 1, customer)
}

pub spec fn left_on_arrival(flower: Flower, customer: Customer) -> Int {
  pace = flower.variety.curve.pace(customer.journey_celsius)
  max(0, flower.life - customer.journey_hours * 60 * pace)
}

pub fn Flower.life_on_arrival(self, customer: Customer) -> Life {
  claim 0 <= result <= @life
  claim result == left_on_arrival(self, customer)

  max(0, @life - customer.journey_hours * 60 * @variety.curve.pace(customer.journey_celsius))
}

// Varieties age differently on the way, so this needn't be the flower that has the least life now.
pub fn weakest_on_arrival(flowers: [Flower], customer: Customer) -> Flower {
  require flowers.size > 0
  claim flowers.has(result)
  claim every flower in flowers {
    result.life_on_arrival(customer) <= flower.life_on_arrival(customer)
  }

  flowers.min_by(flower => flower.life_on_arrival(customer)) else panic("there are no flowers")
}

pub fn can_reach(flowers: [Flower], customer: Customer) -> Bool {
  require flowers.size > 0
  claim result == every flower in flowers { is_fit_after(flower, 0, customer) }

  weakest_on_arrival(flowers, customer).life_on_arrival(customer) >= life_of(customer.minimum_days)
}

// How long the flowers can stay where they are and still reach the customer.
pub fn minutes_to_leave(flowers: [Flower], customer: Customer) -> Int? {
  require flowers.size > 0
  claim (result is none) == not can_reach(flowers, customer)
  claim if result is some(wait) { wait >= 0 }
  claim if result is some(wait) {
    every flower in flowers { is_fit_after(flower, wait, customer) }
  }

  claim if result is some(wait) {
    any flower in flowers { not is_fit_after(flower, wait + 1, customer) }
  }

  if not can_reach(flowers, customer) { return none }
  flowers.map(flower => flower.minutes_to_spare(customer)).min()
}

fn Flower.minutes_to_spare(self, customer: Customer) -> Int {
  (@life_on_arrival(customer) - life_of(customer.minimum_days)) / @climate.pace
}
