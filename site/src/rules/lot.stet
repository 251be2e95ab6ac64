// One delivery from a grower, and the parts that it has been split into.
import json { Json }
import ./aging { Celsius, Days, Life, Variety, life_of }
import ./part {
  Climate, Minute, Part, Place, Stay, Stems, age_of, is_moved_late, is_older_by, lived, used_by,
}
import ./reach { Flower }

pub type Lot {
  pub readonly number: Int,
  pub readonly variety: Variety,
  pub readonly grower: Text,
  pub readonly stems: Stems,
  pub readonly fresh_days: Days,
  pub readonly parts: List<Part>,
}
  // However a lot is split, its parts add up to the stems that came in.
  claim @parts.sum(part => part.stems) == @stems

pub Lot is Json

pub data Delivery { variety: Variety, grower: Text, stems: Stems, fresh_days: Days }

// All of the delivery's stems are on this card, with all of their life and no history.
pub spec fn is_just_delivered(lot: Lot, delivery: Delivery, card: Int) -> Bool {
  lot.variety == delivery.variety
    and lot.parts is [part]
    and part.card == card
    and part.stems == delivery.stems
    and lived(part).is_empty()
    and left_in(lot, part) == life_of(delivery.fresh_days)
}

pub fn Lot.new(number: Int, delivery: Delivery, card: Int, celsius: Celsius, now: Minute) -> Lot {
  claim result.stems == delivery.stems
  claim is_just_delivered(result, delivery, card)

  Delivery { variety, grower, stems, fresh_days } = delivery
  stay = Stay { climate: climate_for(variety, :intake, celsius), since: now }
  Lot { number, variety, grower, stems, fresh_days, parts: [Part { card, stems, stay }] }
}

pub fn climate_for(variety: Variety, place: Place, celsius: Celsius) -> Climate {
  Climate { place, celsius, pace: variety.curve.pace(celsius) }
}

pub spec fn left_in(lot: Lot, part: Part) -> Int { max(0, life_of(lot.fresh_days) - used_by(part)) }

pub fn Lot.life_left(self, part: Part) -> Life {
  claim result == left_in(self, part)

  max(0, life_of(@fresh_days) - part.life_used())
}

pub spec fn is_as_fresh(after: Lot, before: Lot) -> Bool {
  after.stems == before.stems
    and after.parts.size == before.parts.size
    and every i, part in before.parts { left_in(after, after.parts[i]) == left_in(before, part) }
}

pub spec fn is_same_delivery(after: Lot, before: Lot) -> Bool {
  after.number == before.number
    and after.grower == before.grower
    and after.stems == before.stems
    and after.fresh_days == before.fresh_days
}

// Each part has the stems, the life and the history that it had.
pub spec fn has_same_past(after: Lot, before: Lot) -> Bool {
  is_same_delivery(after, before) and is_as_fresh(after, before) and every i, part in before.parts {
    after.parts[i].stems == part.stems and lived(after.parts[i]) == lived(part)
  }
}

// The stems that have used the same life as `like`, and have been through the same stays.
spec fn stems_like(parts: [Part], like: Part) -> Int {
  parts.sum(part => if used_by(part) == used_by(like) and lived(part) == lived(like) {
    part.stems
  } else {
    0
  })
}

// However the lot is now divided, each single stem has the life and the history that it had.
pub spec fn has_same_stems(after: Lot, before: Lot) -> Bool {
  is_same_delivery(after, before) and every like: Part {
    stems_like(after.parts, like) == stems_like(before.parts, like)
  }
}

// No part has traded its life or its history with another, which has_same_stems would allow.
pub spec fn has_same_stays(after: Lot, before: Lot) -> Bool {
  after.parts.size >= before.parts.size and every i, part in before.parts {
    used_by(after.parts[i]) == used_by(part) and lived(after.parts[i]) == lived(part)
  }
}

// Each part is on the card that it was on, with as many stems.
pub spec fn has_same_layout(after: Lot, before: Lot) -> Bool {
  after.parts.size == before.parts.size and every i, part in before.parts {
    after.parts[i].card == part.card and after.parts[i].stems == part.stems
  }
}

// Each part that's on the card is aging at its variety's rate for this place and temperature.
pub spec fn ages_in(lot: Lot, card: Int, place: Place, celsius: Celsius) -> Bool {
  every part in lot.parts {
    part.card != card
      or part.stay.climate == Climate { place, celsius, pace: lot.variety.curve.pace(celsius) }
  }
}

// Each part has the stays of one that was on its card, or for the card `to`, on `from`.
pub spec fn is_passed_on(after: Lot, before: Lot, from: Int, to: Int) -> Bool {
  after.variety == before.variety and every part in after.parts {
    any was in before.parts {
      was.past == part.past
        and was.stay == part.stay
        and (was.card == part.card or (was.card == from and part.card == to))
    }
  }
}

// Each part has stayed where it was for this long, and has lost life at its own pace.
pub spec fn has_aged_by(after: Lot, before: Lot, minutes: Int) -> Bool {
  is_same_delivery(after, before)
    and after.variety == before.variety
    and after.parts.size == before.parts.size
    and every i, part in before.parts {
      is_older_by(after.parts[i], part, minutes)
        and left_in(after, after.parts[i])
          == max(0, left_in(before, part) - minutes * part.stay.climate.pace)
    }
}

pub spec fn is_no_fresher(after: Lot, before: Lot) -> Bool {
  after.stems == before.stems
    and after.parts.size == before.parts.size
    and every i, part in before.parts { left_in(after, after.parts[i]) <= left_in(before, part) }
}

pub fn Lot.aged(self, minutes: Size) -> Lot {
  claim is_no_fresher(result, self)
  claim has_aged_by(result, self, minutes)

  Lot { ..self, parts: @parts.map(part => part.aged(minutes)) }
}

pub spec fn is_moved(
  after: Lot,
  before: Lot,
  cards: [Int],
  place: Place,
  celsius: Celsius,
) -> Bool {
  after.variety == before.variety
    and (every id in cards { ages_in(after, id, place, celsius) })
    and every i, part in before.parts { cards.has(part.card) or after.parts.get(i) == part }
}

// Puts the parts that are on any of these cards in a place.
pub fn Lot.moved(self, cards: [Int], place: Place, celsius: Celsius, now: Minute) -> Lot {
  claim has_same_past(result, self) and has_same_stems(result, self)
  claim has_same_layout(result, self) and has_same_stays(result, self)
  claim every id: Int { parts_on(result, id) == parts_on(self, id) }
  claim is_moved(result, self, cards, place, celsius)

  climate = climate_for(@variety, place, celsius)
  parts = @parts.map(part => if cards.has(part.card) { part.moved(climate, now) } else { part })
  Lot { ..self, parts }
}

// Each part that's on the card has spent the minutes from `since` in this place, at its variety's
// rate there. The other parts are as they were.
pub spec fn is_moved_late_to(
  after: Lot,
  before: Lot,
  card: Int,
  place: Place,
  celsius: Celsius,
  since: Minute,
  minutes: Int,
) -> Bool {
  climate = Climate { place, celsius, pace: before.variety.curve.pace(celsius) }
  is_same_delivery(after, before)
    and has_same_layout(after, before)
    and every i, part in before.parts {
      if part.card == card {
        after.parts[i].stay.minutes == minutes and is_moved_late(after.parts[i], part, Stay {
          climate,
          since,
          minutes: after.parts[i].stay.minutes,
        })
      } else {
        after.parts[i] == part
      }
    }
}

pub spec fn is_as_old(after: Lot, before: Lot) -> Bool {
  after.parts.size == before.parts.size
    and every i, part in before.parts { age_of(after.parts[i]) == age_of(part) }
}

// Some part on the card would have more life left, had it spent its last minutes at `celsius`.
pub spec fn would_gain_life(lot: Lot, card: Int, celsius: Celsius, minutes: Int) -> Bool {
  any part in lot.parts {
    saving = minutes * (part.stay.climate.pace - lot.variety.curve.pace(celsius))
    part.card == card and life_of(lot.fresh_days) - used_by(part) + saving > left_in(lot, part)
  }
}

// Has the parts that are on this card spend their last `minutes` in another place.
pub fn Lot.moved_late(
  self,
  card: Int,
  place: Place,
  celsius: Celsius,
  since: Minute,
  minutes: Size,
) -> Lot {
  claim is_moved_late_to(result, self, card, place, celsius, since, minutes)
  claim is_as_old(result, self) and result.variety == @variety
  claim is_no_fresher(result, self) == not would_gain_life(self, card, celsius, minutes)

  climate = climate_for(@variety, place, celsius)
  parts = @parts.map(part => if part.card == card {
    part.moved_late(climate, since, minutes)
  } else {
    part
  })

  Lot { ..self, parts }
}

pub fn Lot.is_fresher_than(self, before: Lot) -> Bool {
  require @parts.size == before.parts.size and @stems == before.stems
  claim result == not is_no_fresher(self, before)

  for i, part in before.parts {
    if @life_left(@parts[i]) > before.life_left(part) { return true }
  }

  false
}

// Takes some of a part's stems for another card.
fn Lot.split(edit self, index: Size, stems: Stems, card: Int) {
  require index < @parts.size and stems < @parts[index].stems
  spec whole = old @parts[index]
  claim @parts.size == old @parts.size + 1
  claim identical(self, Lot { ..old self, parts: @parts })

  // Both halves have all of the history.
  claim @parts[index] == Part { ..whole, stems: whole.stems - stems }
  claim @parts.last() == Part { ..whole, stems, card }
  claim every i, part in old @parts { i == index or @parts[i] == part }
  claim has_same_stems(self, old self)

  piece = Part { ..@parts[index], stems, card }
  @parts[index].stems -= stems
  @parts.push(piece)
}

// Hands a whole part over to another card.
fn Lot.hand_over(edit self, index: Size, card: Int) {
  require index < @parts.size
  claim has_same_past(self, old self) and has_same_stems(self, old self)

  @parts[index].card = card
}

// The part at `index` has gone to the card, or else a new last part has that many of its stems.
pub spec fn is_taken(after: Lot, before: Lot, index: Size, stems: Stems, card: Int) -> Bool {
  before.parts.get(index) is some(source)
    and after.variety == before.variety
    and after.parts.size == before.parts.size + (if stems == source.stems { 0 } else { 1 })
    and every i, part in after.parts {
      if i == before.parts.size or (i == index and stems == source.stems) {
        is_share(part, source, card, stems)
      } else if i == index {
        is_share(part, source, source.card, source.stems - stems)
      } else {
        part == before.parts[i]
      }
    }
}

// What the card with this id gains, when some stems go from one card to another.
pub spec fn gain(id: Int, from: Int, to: Int, stems: Int) -> Int {
  (if id == to { stems } else { 0 }) - (if id == from { stems } else { 0 })
}

// Takes some or all of a part's stems for another card.
pub fn Lot.take_stems(edit self, index: Size, stems: Stems, card: Int) {
  require index < @parts.size and stems <= @parts[index].stems
  claim has_same_stems(self, old self)
  claim is_taken(self, old self, index, stems, card)
  claim every id: Int {
    stems_on(self, id) == stems_on(old self, id) + gain(id, old @parts[index].card, card, stems)
  }

  if stems == @parts[index].stems { @hand_over(index, card) } else { @split(index, stems, card) }
}

pub spec fn divides_evenly(lot: Lot, card: Int, count: Int) -> Bool {
  count > 0 and every part in lot.parts { part.card != card or part.stems % count == 0 }
}

// `share` is this many of the part's stems, on this card, with all of their history.
spec fn is_share(share: Part, part: Part, card: Int, stems: Int) -> Bool {
  share.card == card
    and share.stems == stems
    and share.past == part.past
    and share.stay == part.stay
}

pub spec fn is_shared_out(
  after: Lot,
  before: Lot,
  from: Int,
  to: Int,
  amount: Stems,
  whole: Int,
) -> Bool {
  whole > 0
    and after.variety == before.variety
    and after.parts.size >= before.parts.size
    and (every i, part in before.parts {
      if part.card == from {
        is_share(after.parts[i], part, from, part.stems - part.stems / whole * amount)
      } else {
        after.parts[i] == part
      }
    })
    and (every i in before.parts.size..after.parts.size {
      any part in before.parts {
        part.card == from and is_share(after.parts[i], part, to, part.stems / whole * amount)
      }
    })
    and every id: Int {
      parts_on(after, id) == parts_on(before, if id == to { from } else { id })
    }
}

// Whole bouquets stay behind, and whole bouquets go.
pub proof fn shares_divide_evenly(
  after: Lot,
  before: Lot,
  from: Int,
  to: Int,
  amount: Stems,
  whole: Int,
) {
  require amount < whole and from != to and parts_on(before, to) == 0
  require is_shared_out(after, before, from, to, amount, whole)
    and divides_evenly(before, from, whole)
  claim divides_evenly(after, from, whole - amount) and divides_evenly(after, to, amount)
}

// The two cards add up to what `from` had of this lot, and `to` has exactly `amount` in `whole` of
// that.
pub spec fn is_fair_split(
  after: Lot,
  before: Lot,
  from: Int,
  to: Int,
  amount: Int,
  whole: Int,
) -> Bool {
  stems_on(after, from) + stems_on(after, to) == stems_on(before, from)
    and stems_on(after, to) * whole == stems_on(before, from) * amount
}

// Splits each part that's on the card `from`, and gives `amount` in `whole` of its stems to `to`.
pub fn Lot.share_out(edit self, from: Int, to: Int, amount: Stems, whole: Int) {
  require amount < whole
  proved require from != to and parts_on(self, to) == 0
  claim has_same_stems(self, old self)
  claim is_shared_out(self, old self, from, to, amount, whole)
  claim if divides_evenly(old self, from, whole) {
    is_fair_split(self, old self, from, to, amount, whole)
  }

  for index in 0..@parts.size {
    invariant has_same_stems(self, old self) and @variety == old @variety
    invariant @parts.size >= old @parts.size
    invariant every i, part in old @parts {
      if i < index and part.card == from {
        is_share(@parts[i], part, from, part.stems - part.stems / whole * amount)
      } else {
        @parts[i] == part
      }
    }

    invariant every i in old @parts.size..@parts.size {
      any part in old @parts {
        part.card == from and is_share(@parts[i], part, to, part.stems / whole * amount)
      }
    }

    invariant stems_on(self, from) + stems_on(self, to) == stems_on(old self, from)
    invariant if divides_evenly(old self, from, whole) {
      stems_on(self, to) * whole
        == (old @parts)[..index].sum(part => if part.card == from { part.stems } else { 0 })
          * amount
    }

    invariant parts_on(self, to) == (old @parts)[..index].count(part => part.card == from)
    invariant every id: Int { id == to or parts_on(self, id) == parts_on(old self, id) }

    if @parts[index].card == from { @split(index, @parts[index].stems / whole * amount, to) }
  }
}

// A whole lot goes by its number, and its parts by 104.1, 104.2 and so on.
pub fn Lot.code(self, index: Size) -> Text {
  if @parts.size == 1 { "{@number}" } else { "{@number}.{index + 1}" }
}

pub fn Lot.with_variety(self, variety: Variety) -> Lot {
  claim has_same_past(result, self) and has_same_stems(result, self)

  Lot { ..self, variety }
}

pub fn Lot.flower(self, index: Size) -> Flower {
  require index < @parts.size
  claim result.life == left_in(self, @parts[index])
  claim result.variety == @variety and result.climate == @parts[index].stay.climate
  claim result.stems == @parts[index].stems
  claim result.lot_number == @number and result.part_index == index

  part = @parts[index]
  Flower {
    code: @code(index),
    lot_number: @number,
    part_index: index,
    variety: @variety,
    stems: part.stems,
    life: @life_left(part),
    climate: part.stay.climate,
  }
}

pub spec fn parts_on(lot: Lot, card: Int) -> Int { lot.parts.count(part => part.card == card) }

pub spec fn stems_on(lot: Lot, card: Int) -> Int {
  lot.parts.sum(part => if part.card == card { part.stems } else { 0 })
}

// The flower is a true picture of one of this lot's parts, and that part is on the card.
pub spec fn is_on_card(flower: Flower, lot: Lot, card: Int) -> Bool {
  lot.parts.get(flower.part_index) is some(part)
    and part.card == card
    and flower.lot_number == lot.number
    and flower.variety == lot.variety
    and flower.stems == part.stems
    and flower.life == left_in(lot, part)
    and flower.climate == part.stay.climate
}

pub fn Lot.flowers_on(self, card: Int) -> List<Flower> {
  claim every index, part in @parts { part.card != card or result.has(@flower(index)) }
  claim every flower in result { is_on_card(flower, self, card) }
  claim result.size == parts_on(self, card)
  claim result.sum(flower => flower.stems) == stems_on(self, card)

  var flowers = List<Flower>()
  for index, part in @parts {
    if part.card == card { flowers.push(@flower(index)) }
  }

  flowers
}
