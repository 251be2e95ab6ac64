// How the lots' parts are tied to the cards, and the steps that pass stems from one card to
// another. A board's claims don't hold between these steps, so they take its lots and its cards
// instead.
import ./aging { Celsius, Variety }
import ./card { Card }
import ./lot {
  Lot, ages_in, divides_evenly, gain, has_same_layout, has_same_past, has_same_stays,
  has_same_stems, is_fair_split, is_moved, is_passed_on, is_shared_out, is_taken, parts_on,
  stems_on,
}
import ./part { Minute, Part, Place, Stems }

pub spec fn has_card(cards: [Card], id: Int) -> Bool {
  any card in cards { card.id == id }
}

pub spec fn is_on_board(cards: [Card], id: Int) -> Bool {
  any card in cards { card.id == id and card.departure is none }
}

pub spec fn is_held(lot: Lot, cards: [Card]) -> Bool {
  any part in lot.parts { has_card(cards, part.card) }
}

pub spec fn count_parts(lots: [Lot], id: Int) -> Int { lots.sum(lot => parts_on(lot, id)) }

pub spec fn count_stems(lots: [Lot], id: Int) -> Int { lots.sum(lot => stems_on(lot, id)) }

// Every part that was on some other card is just as it was.
pub spec fn touches_only(after: [Lot], before: [Lot], ids: [Int]) -> Bool {
  after.size == before.size and every i, lot in before {
    every j, part in lot.parts { ids.has(part.card) or after[i].parts.get(j) == part }
  }
}

// Each part is on the card that it was on, or else on `to`, as is any new one.
pub spec fn go_only_to(after: [Lot], before: [Lot], to: Int) -> Bool {
  after.size == before.size and every i, lot in after {
    every j, part in lot.parts {
      part.card == to or (before[i].parts.get(j) is some(was) and was.card == part.card)
    }
  }
}

pub proof fn held_lots_have_every_part(lots: [Lot], cards: [Card], id: Int) {
  require has_card(cards, id)
  claim count_parts(lots.filter(lot => is_held(lot, cards)), id) == count_parts(lots, id)
}

pub proof fn held_lots_have_every_stem(lots: [Lot], cards: [Card], id: Int) {
  require has_card(cards, id)
  claim count_stems(lots.filter(lot => is_held(lot, cards)), id) == count_stems(lots, id)
}

// No two cards share an id, and nothing has one that's yet to be given out.
pub spec fn have_sound_ids(cards: [Card], lots: [Lot], last_id: Int) -> Bool {
  cards.all_distinct(card => card.id)
    and (every card in cards { card.id <= last_id })
    and every lot in lots {
      every part in lot.parts { part.card <= last_id }
    }
}

// A card of loose stems has one part. A card of bouquets has several, which its bouquets share
// equally.
pub spec fn are_filled(cards: [Card], lots: [Lot]) -> Bool {
  every card in cards {
    match card.bouquet {
      none => count_parts(lots, card.id) == 1
      some(bouquet) => count_parts(lots, card.id) >= 2
        and every lot in lots { divides_evenly(lot, card.id, bouquet.count) }
    }
  }
}

pub spec fn all_age_in(lots: [Lot], id: Int, place: Place, temperatures: [Celsius; 5]) -> Bool {
  every lot in lots { ages_in(lot, id, place, temperatures[Int(place)]) }
}

// The cards in the log are left to is_log_settled, since an older saved board's may not be.
pub spec fn are_settled(cards: [Card], lots: [Lot], temperatures: [Celsius; 5]) -> Bool {
  every card in cards {
    card.departure is not none or all_age_in(lots, card.id, card.place, temperatures)
  }
}

// Each card in the log ages as if it still stood in its last place.
pub spec fn is_log_settled(cards: [Card], lots: [Lot], temperatures: [Celsius; 5]) -> Bool {
  every card in cards {
    card.departure is none or all_age_in(lots, card.id, card.place, temperatures)
  }
}

// A lot's copy of its variety is the one that's listed, unless that has been removed.
pub spec fn follow_the_list(lots: [Lot], varieties: [Variety]) -> Bool {
  every lot in lots {
    every listed in varieties { listed.id != lot.variety.id or listed == lot.variety }
  }
}

pub spec fn keeps_varieties(after: [Lot], before: [Lot]) -> Bool {
  after.size == before.size and every i, lot in before { after[i].variety == lot.variety }
}

pub spec fn are_passed_on(after: [Lot], before: [Lot], from: Int, to: Int) -> Bool {
  after.size == before.size and every i, lot in before { is_passed_on(after[i], lot, from, to) }
}

// Stems that are passed on to a new card go on aging as they did, and so does every other card.
pub proof fn passing_on_keeps_rates(
  cards: [Card],
  after: [Lot],
  before: [Lot],
  from: Int,
  to: Int,
  temperatures: [Celsius; 5],
) {
  require are_passed_on(after, before, from, to)
  require are_settled(cards, before, temperatures) and not has_card(cards, to)
  claim are_settled(cards, after, temperatures)
  claim if is_log_settled(cards, before, temperatures) {
    is_log_settled(cards, after, temperatures)
  }

  claim every place: Place {
    if count_parts(before, to) == 0 and all_age_in(before, from, place, temperatures) {
      all_age_in(after, from, place, temperatures) and all_age_in(after, to, place, temperatures)
    }
  }
}

pub spec fn keeps_past(after: [Lot], before: [Lot]) -> Bool {
  after.size == before.size and every i, lot in before { has_same_past(after[i], lot) }
}

// No stem has gone to another card.
pub spec fn keeps_layout(after: [Lot], before: [Lot]) -> Bool {
  after.size == before.size
    and (every i, lot in before { has_same_layout(after[i], lot) })
    and every id: Int {
      count_parts(after, id) == count_parts(before, id)
        and count_stems(after, id) == count_stems(before, id)
    }
}

pub proof fn layout_is_kept(after: [Lot], before: [Lot]) {
  require after.size == before.size and every i, lot in before { has_same_layout(after[i], lot) }
  claim keeps_layout(after, before)
}

pub spec fn keeps_stems(after: [Lot], before: [Lot]) -> Bool {
  after.size == before.size and every i, lot in before {
    has_same_stems(after[i], lot) and has_same_stays(after[i], lot)
  }
}

// No card has gone into the log or come out of it, and none that's there has changed.
pub spec fn keeps_log(after: [Card], before: [Card]) -> Bool {
  (every card in after { card.departure is none or before.has(card) })
    and every card in before { card.departure is none or after.has(card) }
}

// These very stems were on no card before. A lot keeps such a part when its card is cleared from
// the log, so that it still adds up.
spec fn was_cleared(part: Part, before: Part?, old_cards: [Card]) -> Bool {
  before is some(was)
    and was.card == part.card
    and was.stems == part.stems
    and not has_card(old_cards, was.card)
}

// Every other part is on a card. Partway through a change, that may be the one that's `pending`.
pub spec fn strands_nothing(
  cards: [Card],
  lots: [Lot],
  old_cards: [Card],
  old_lots: [Lot],
  pending: Int?,
) -> Bool {
  lots.size == old_lots.size and every i, lot in lots {
    lot.parts.size >= old_lots[i].parts.size and every j, part in lot.parts {
      has_card(cards, part.card)
        or pending == part.card
        or was_cleared(part, old_lots[i].parts.get(j), old_cards)
    }
  }
}

// Returns the positions of a lot and of its part.
pub fn find_last_part(lots: [Lot], id: Int) -> (Size, Size)? {
  claim match result {
    some((at, index)) =>
      at < lots.size and index < lots[at].parts.size and lots[at].parts[index].card == id
    none => every lot in lots {
      every part in lot.parts { part.card != id }
    }
  }

  at = try lots.find_last_where(lot => lot.parts.any(part => part.card == id))
  (at, try lots[at].parts.find_last_where(part => part.card == id))
}

pub fn share_out(edit lots: List<Lot>, from: Int, to: Int, amount: Stems, whole: Int) {
  require amount < whole and from != to
  proved require every lot in lots { parts_on(lot, to) == 0 }
  claim keeps_stems(lots, old lots)
  claim are_passed_on(lots, old lots, from, to)
  claim every i, lot in old lots {
    if divides_evenly(lot, from, whole) { is_fair_split(lots[i], lot, from, to, amount, whole) }
  }

  claim every i, lot in old lots { is_shared_out(lots[i], lot, from, to, amount, whole) }
  claim every id: Int {
    count_parts(lots, id) == count_parts(old lots, if id == to { from } else { id })
  }

  for edit lot in lots { lot.share_out(from, to, amount, whole) }
}

proof fn is_only_part(lots: [Lot], at: Size, index: Size) {
  require at < lots.size and index < lots[at].parts.size

  spec id = lots[at].parts[index].card

  require count_parts(lots, id) == 1

  claim every i, lot in lots {
    every j, part in lot.parts { part.card != id or (i == at and j == index) }
  }

  // This lot accounts for the card's one part, which leaves none for the others.
  prove parts_on(lots[at], id) == 1
}

pub proof fn only_part_has_every_stem(lots: [Lot], id: Int) {
  require count_parts(lots, id) == 1
  claim every lot in lots {
    every part in lot.parts { part.card != id or part.stems == count_stems(lots, id) }
  }

  at = lots.find_where(lot => lot.parts.any(part => part.card == id)) else return
  index = lots[at].parts.find_where(part => part.card == id) else return
  is_only_part(lots, at, index)

  // With no other part on the card, the sum has just one term.
  prove stems_on(lots[at], id) == lots[at].parts[index].stems
}

pub fn insert_card(edit cards: List<Card>, at: Size, new: Card) {
  proved require cards.all_distinct(card => card.id) and not has_card(cards, new.id)
  claim cards.all_distinct(card => card.id)
  claim cards == (old cards)[..at] + [new] + (old cards)[at..]
  claim cards.has(new)
  claim every card in cards { card == new or (old cards).has(card) }
  claim every card in old cards { cards.has(card) }
  claim every id: Int {
    has_card(cards, id) == (id == new.id or has_card(old cards, id))
  }

  cards.insert(at, new)
}

fn remove_card(edit cards: List<Card>, id: Int) {
  proved require cards.all_distinct(card => card.id)
  claim cards.all_distinct(card => card.id)
  claim every card in cards { card.id != id and (old cards).has(card) }
  claim every card in old cards { card.id == id or cards.has(card) }

  cards.retain(card => card.id != id)
}

fn take_stems(edit lots: List<Lot>, at: Size, index: Size, stems: Stems, to: Int) {
  require at < lots.size and index < lots[at].parts.size
  proved require lots[at].parts[index].card != to
  spec source = old lots[at].parts[index]
  claim keeps_stems(lots, old lots)
  claim every i, lot in lots { i == at or lot == (old lots)[i] }
  claim are_passed_on(lots, old lots, source.card, to)
  claim touches_only(lots, old lots, [source.card])
  claim every id: Int {
    count_stems(lots, id) == count_stems(old lots, id) + gain(id, source.card, to, stems)
  }

  claim is_taken(lots[at], old lots[at], index, stems, to)
  claim count_parts(lots, to) == count_parts(old lots, to) + 1
  claim every id: Int {
    if id != to and (id != source.card or stems < source.stems) {
      count_parts(lots, id) == count_parts(old lots, id)
    }
  }

  lots[at].take_stems(index, stems, to)
}

// Puts the parts that are on any of these cards in a place.
pub fn move(
  edit lots: List<Lot>,
  ids: [Int],
  place: Place,
  temperatures: [Celsius; 5],
  now: Minute,
) {
  claim keeps_past(lots, old lots) and keeps_stems(lots, old lots)
  claim keeps_layout(lots, old lots) and touches_only(lots, old lots, ids)
  claim every i, lot in old lots { lots[i].variety == lot.variety }
  claim every id in ids { all_age_in(lots, id, place, temperatures) }
  claim every id: Int {
    every other: Place {
      if not ids.has(id) and all_age_in(old lots, id, other, temperatures) {
        all_age_in(lots, id, other, temperatures)
      }
    }
  }

  claim if every id in ids { all_age_in(old lots, id, place, temperatures) } { lots == old lots }

  lots = lots.map(lot => lot.moved(ids, place, temperatures[Int(place)], now))
  proof layout_is_kept(lots, old lots)
}

// Starts a new stay for everything in a place whose temperature or rate has changed. That
// includes the cards that left from there.
pub fn update_paces(
  edit lots: List<Lot>,
  cards: [Card],
  place: Place,
  temperatures: [Celsius; 5],
  now: Minute,
) {
  proved require cards.all_distinct(card => card.id)
  claim keeps_past(lots, old lots) and keeps_stems(lots, old lots) and keeps_layout(lots, old lots)
  claim every i, lot in old lots { lots[i].variety == lot.variety }
  claim every card in cards {
    if card.place == place or all_age_in(old lots, card.id, card.place, temperatures) {
      all_age_in(lots, card.id, card.place, temperatures)
    }
  }

  claim if every card in cards { all_age_in(old lots, card.id, card.place, temperatures) } {
    lots == old lots
  }

  here = cards.filter(card => card.place == place).map(card => card.id)
  prove every card in cards { here.has(card.id) == (card.place == place) }
  move(edit lots, here, place, temperatures, now)
}

// Does that for every place.
pub fn update_all_paces(
  edit lots: List<Lot>,
  cards: [Card],
  temperatures: [Celsius; 5],
  now: Minute,
) {
  proved require cards.all_distinct(card => card.id)
  claim keeps_past(lots, old lots) and keeps_stems(lots, old lots) and keeps_layout(lots, old lots)
  claim keeps_varieties(lots, old lots)
  claim are_settled(cards, lots, temperatures) and is_log_settled(cards, lots, temperatures)
  claim if every card in cards { all_age_in(old lots, card.id, card.place, temperatures) } {
    lots == old lots
  }

  for done, place in Place.all {
    invariant every card in cards {
      if Int(card.place) < done { all_age_in(lots, card.id, card.place, temperatures) }
    }

    update_paces(edit lots, cards, place, temperatures, now)
  }
}

// Takes stems from a card of loose ones, which goes if that leaves it empty. `to` is the id of a
// card that's yet to be added.
pub fn draw_stems(edit cards: List<Card>, edit lots: List<Lot>, from: Int, stems: Stems, to: Int) {
  proved require have_sound_ids(cards, lots, to) and are_filled(cards, lots)
  proved require is_loose(cards, from) and not has_card(cards, to)
  claim have_sound_ids(cards, lots, to) and are_filled(cards, lots)
  claim keeps_stems(lots, old lots)
  claim strands_nothing(cards, lots, old cards, old lots, to)
  claim touches_only(lots, old lots, [from]) and go_only_to(lots, old lots, to)
  claim every id: Int {
    count_stems(lots, id) == count_stems(old lots, id) + gain(id, from, to, stems)
  }

  claim are_passed_on(lots, old lots, from, to)
  claim every card in cards { (old cards).has(card) }
  claim every card in old cards { card.id == from or cards.has(card) }
  claim count_parts(lots, to) == count_parts(old lots, to) + 1
  claim every i, lot in lots {
    every part in lot.parts {
      part.card != to or part.stems == stems or (old lots)[i].parts.has(part)
    }
  }

  (at, index) = find_last_part(lots, from) else panic("a card has no stems")
  is_used_up = stems == lots[at].parts[index].stems
  proof is_only_part(lots, at, index)
  if is_used_up { remove_card(edit cards, from) }
  take_stems(edit lots, at, index, stems, to)

  // Every card that stays has as many parts as it had.
  prove every id: Int {
    if id != to and not (is_used_up and id == from) {
      count_parts(lots, id) == count_parts(old lots, id)
    }
  }
}

pub spec fn is_loose(cards: [Card], id: Int) -> Bool {
  any card in cards { card.id == id and card.bouquet is none }
}

// Adds a card of loose stems, and gives it a part whose own card has been removed.
pub fn add_card_for(
  edit cards: List<Card>,
  edit lots: List<Lot>,
  part: (Size, Size),
  at: Size,
  card: Card,
) {
  proved require part.0 < lots.size and part.1 < lots[part.0].parts.size
  spec from = old lots[part.0].parts[part.1].card
  proved require have_sound_ids(cards, lots, card.id - 1) and are_filled(cards, lots)
  proved require card.bouquet is none and not has_card(cards, from)
  claim have_sound_ids(cards, lots, card.id) and are_filled(cards, lots)
  claim keeps_stems(lots, old lots)
  claim strands_nothing(cards, lots, old cards, old lots, none)
  claim not has_card(cards, from)
  claim touches_only(lots, old lots, [from])
  claim are_passed_on(lots, old lots, from, card.id)
  claim every id: Int {
    id == from or id == card.id or count_stems(lots, id) == count_stems(old lots, id)
  }

  claim every other in cards { other == card or (old cards).has(other) }
  claim every other in old cards { cards.has(other) }

  prove count_parts(lots, card.id) == 0
  insert_card(edit cards, at, card)
  take_stems(edit lots, part.0, part.1, lots[part.0].parts[part.1].stems, card.id)
}
