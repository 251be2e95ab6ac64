// Two varieties with round numbers. The rose starts with less life, but the tulip minds warmth
// more.
import ./aging { Curve, Variety }
import ./reach { Customer }

pub const rose = Variety {
  id: 1,
  name: "Rose",
  shape: :rose,
  color: :red,
  vase_days: 9.0,
  curve: Curve { at_0: 0.10, at_10: 0.40, at_20: 1.00, at_30: 3.00 },
}

pub const tulip = Variety {
  id: 2,
  name: "Tulip",
  shape: :tulip,
  color: :yellow,
  vase_days: 10.0,
  curve: Curve { at_0: 0.20, at_10: 1.00, at_20: 2.00, at_30: 6.00 },
}

// A day at 10 °C costs a rose 0.4 days, and a tulip a whole one.
pub const oslo = Customer {
  id: 3,
  city: "Oslo",
  name: "",
  journey_hours: 24,
  journey_celsius: 10,
  minimum_days: 7.0,
}

pub const paris = Customer {
  id: 4,
  city: "Paris",
  name: "",
  journey_hours: 0,
  journey_celsius: 10,
  minimum_days: 5.0,
}
