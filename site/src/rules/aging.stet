// How fast a variety ages at each temperature.
import json { Json }

// Vase life is counted in thousandths of a minute, so that no estimate is ever rounded.
pub type Life = Int

pub const life_per_day = 1_440_000
pub const life_per_tenth = life_per_day / 10

// The Life that one minute uses up. At 1000, a flower ages as fast as it would in a vase.
pub type Pace = Int where 1 <= it <= 40_000

// Below zero a flower freezes, and no aging rate describes that.
pub type Celsius = Int where 0 <= it <= 40, "Enter whole degrees from 0 to 40."

pub type Tenths = Decimal(1)
pub type Days = Tenths where 1 <= it.units <= 600, "Enter from 0.1 to 60 days."

// The days of vase life that one day uses up, as the exporter writes it.
pub type Hundredths = Decimal(2)
pub type Rate = Hundredths where 1 <= it.units <= 2000, "Enter a rate from 0.01 to 20."

pub fn life_of(days: Days) -> Life { days.units * life_per_tenth }

pub data Curve { at_0: Rate, at_10: Rate, at_20: Rate, at_30: Rate }
  where at_0 < at_10 and at_10 < at_20 and at_20 < at_30

pub Curve is Json

// Follows a straight line between the two nearest rates. The last line goes on past 30 °C.
pub fn Curve.pace(self, celsius: Celsius) -> Pace {
  claim if celsius == 0 { result == @at_0.units * 10 }
  claim if celsius == 10 { result == @at_10.units * 10 }
  claim if celsius == 20 { result == @at_20.units * 10 }
  claim if celsius == 30 { result == @at_30.units * 10 }

  match celsius {
    0..=9 => between(@at_0, @at_10, celsius)
    10..=19 => between(@at_10, @at_20, celsius - 10)
    else => between(@at_20, @at_30, celsius - 20)
  }
}

fn between(low: Rate, high: Rate, degrees: Int) -> Int {
  low.units * 10 + (high.units - low.units) * degrees
}

pub proof fn colder_is_slower(curve: Curve, colder: Celsius, warmer: Celsius) {
  require colder < warmer
  claim curve.pace(colder) < curve.pace(warmer)
}

pub type Shape = rose | tulip | daisy | lily | spray

pub table Color | petal: Literal | shade: Literal {
  red           | "#e0445a"      | "#a51f3a"
  pink          | "#f5a3bd"      | "#d2628b"
  orange        | "#f79646"      | "#cf621c"
  yellow        | "#f7d44c"      | "#c79a16"
  white         | "#fffaf0"      | "#b5ab8c"
  purple        | "#a888dd"      | "#6d4bb0"
  blue          | "#84aef0"      | "#456fc0"
}

pub type Name = Text where not it.is_blank(), "Enter a name."

pub data Variety {
  key id: Int,
  name: Name,
  shape: Shape,
  color: Color,
  vase_days: Days,
  curve: Curve,
}

pub Shape is Json
pub Color is Json
pub Variety is Json
