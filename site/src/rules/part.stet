// Stems that have been kept together, and everywhere that they've been.
import json { Json }
import ./aging { Celsius, Life, Pace }

pub table Place | label: Str | whereabouts: Str {
  intake        | "Intake"   | "at intake"
  cooler        | "Cooler"   | "in the cooler"
  bunching      | "Bunching" | "in bunching"
  dock          | "Dock"     | "on the dock"
  truck         | "Truck"    | "in the truck"
}

// A time, in minutes since 1970 began, up to the end of the year 9999.
pub type Minute = Int where 0 <= it < 4_223_371_680

const last_minute = 4_223_371_679

// The calendar ends, so a clock that's moved on stops at its last minute.
pub fn minute_after(now: Minute, minutes: Size) -> Minute {
  claim never panics
  claim if now + minutes <= last_minute { result == now + minutes } else { result == last_minute }

  min(now + minutes, last_minute)
}

// A stay records its own pace, so a later change to a temperature or a rate can't alter the past.
pub data Climate { place: Place, celsius: Celsius, pace: Pace }
pub data Stay { climate: Climate, since: Minute, minutes: Size = 0 }

pub fn Stay.life_used(self) -> Life { @minutes * @climate.pace }

// `card` is the id of the card that these stems are on.
pub data Part { card: Int, stems: Stems, past: List<Stay> = [], stay: Stay }

pub type Stems = Int where 1 <= it <= 1_000_000, "Enter a whole number from 1 to 1,000,000."

pub Place is Json
pub Climate is Json
pub Stay is Json
pub Part is Json

// Claims use this, since its arithmetic can't overflow.
pub spec fn used_by(part: Part) -> Int {
  part.past.sum(stay => stay.minutes * stay.climate.pace)
    + part.stay.minutes * part.stay.climate.pace
}

// Where a part has spent its time so far. A stay that has only just begun isn't yet among these.
pub spec fn lived(part: Part) -> [Stay] {
  if part.stay.minutes == 0 { part.past } else { part.past + [part.stay] }
}

// Only the current stay has changed, and it's longer by this much.
pub spec fn is_older_by(after: Part, before: Part, minutes: Int) -> Bool {
  after.stay.minutes == before.stay.minutes + minutes
    and after == Part { ..before, stay: Stay { ..before.stay, minutes: after.stay.minutes } }
}

pub fn Part.life_used(self) -> Life {
  claim result == used_by(self)

  @past.sum(stay => stay.life_used()) + @stay.life_used()
}

pub fn Part.history(self) -> List<Stay> { @past + [@stay] }

pub fn Part.aged(self, minutes: Size) -> Part {
  claim used_by(result) == used_by(self) + minutes * @stay.climate.pace
  claim is_older_by(result, self, minutes)

  Part { ..self, stay: Stay { ..@stay, minutes: @stay.minutes + minutes } }
}

pub fn Part.moved(self, climate: Climate, now: Minute) -> Part {
  claim used_by(result) == used_by(self)
  claim lived(result) == lived(self)
  claim result == self or result.stay == Stay { climate, since: now }
  claim result.stay.climate == climate
  claim result.stems == @stems and result.card == @card

  if climate == @stay.climate { return self }

  // A stay that took no time, as when a card is dropped in the wrong column, isn't worth keeping.
  past = if @stay.minutes == 0 { @past } else { @history() }
  Part { ..self, past, stay: Stay { climate, since: now } }
}

// All of the time that a part's story covers.
pub spec fn age_of(part: Part) -> Int { part.past.sum(stay => stay.minutes) + part.stay.minutes }

// The part's current stay is `stay`. The one before has given up that much time, and is only kept
// if it has some left.
pub spec fn is_moved_late(after: Part, before: Part, stay: Stay) -> Bool {
  after.stay == stay
    and if stay.minutes == before.stay.minutes {
      after.past == before.past
    } else {
      after.past.last() is some(cut)
        and after.past == before.past + [cut]
        and cut == Stay { ..before.stay, minutes: cut.minutes }
        and cut.minutes == before.stay.minutes - stay.minutes
    }
}

// Takes the last `minutes` off the current stay, and spends them in a new one.
pub fn Part.moved_late(self, climate: Climate, since: Minute, minutes: Size) -> Part {
  require minutes <= @stay.minutes and climate != @stay.climate
  claim is_moved_late(result, self, Stay { climate, since, minutes })
  claim used_by(result) == used_by(self) + minutes * (climate.pace - @stay.climate.pace)
  claim age_of(result) == age_of(self)
  claim result.stems == @stems and result.card == @card

  as_it_was = Part { ..self, stay: Stay { ..@stay, minutes: @stay.minutes - minutes } }
  as_it_was.moved(climate, since).aged(minutes)
}
