// A board as it's kept in the browser or in a backup, where anything may have happened to it.
import json { Json }
import ./aging { Celsius, Variety }
import ./card { Card }
import ./holdings { are_filled, are_settled, count_parts, have_sound_ids, is_held }
import ./lot { Lot, ages_in, climate_for, divides_evenly }
import ./order { Order, have_sound_numbers }
import ./part { Minute }
import ./reach { Customer }
import ./reservations

pub data SavedBoard {
  now: Minute = 0,
  temperatures: [Celsius; 5] = [14, 2, 16, 22, 5],
  varieties: List<Variety>,
  customers: List<Customer>,
  lots: List<Lot> = [],
  cards: List<Card> = [],
  orders: List<Order> = [],
  last_card_id: Int = 0,
  last_lot_number: Int = 100,
  last_order_number: Int = 0,
}

pub SavedBoard is Json

// Tests a Board's claims. As they're written, they'd compare every card with every part.
pub fn SavedBoard.is_sound(self) -> Bool {
  are_distinct(@varieties.map(variety => variety.id))
    and are_distinct(@customers.map(customer => customer.id))
    and are_distinct(@lots.map(lot => lot.number))
    and @lots.all(lot => lot.number <= @last_lot_number)
    and @has_sound_card_ids()
    and fit_together(@cards, @lots, @temperatures)
    and @has_sound_orders()
    and reservations.are_sound(@cards, @lots, @orders)
}

fn SavedBoard.has_sound_orders(self) -> Bool {
  claim result
    == (have_sound_numbers(@orders, @last_order_number)
      and every order in @orders { order.is_listed(@customers, @varieties) })

  are_distinct(@orders.map(order => order.number))
    and @orders.all(order => order.number <= @last_order_number)
    and @orders.all(order => order.is_listed(@customers, @varieties))
}

fn are_distinct(ids: [Int]) -> Bool {
  claim result == ids.all_distinct(id => id)

  var seen = Set<Int>()
  for at, id in ids {
    invariant every other: Int { seen.has(other) == ids[..at].has(other) }

    if seen.has(id) { return false }
    seen.add(id)
  }

  true
}

fn SavedBoard.has_sound_card_ids(self) -> Bool {
  claim result == have_sound_ids(@cards, @lots, @last_card_id)

  are_distinct(@cards.map(card => card.id))
    and @cards.all(card => card.id <= @last_card_id)
    and @lots.all(lot => lot.parts.all(part => part.card <= @last_card_id))
}

fn fit_together(cards: [Card], lots: [Lot], temperatures: [Celsius; 5]) -> Bool {
  proved require cards.all_distinct(card => card.id)
  claim result
    == (are_filled(cards, lots)
      and are_settled(cards, lots, temperatures)
      and every lot in lots { is_held(lot, cards) })

  counts = count_parts_by_card(lots)
  for card in cards {
    count = counts.get(card.id) else 0
    if count == 0 or (count == 1) != (card.bouquet is none) { return false }
  }

  by_id = index_by_id(cards)
  lots.all(
    lot => lot.parts.any(part => by_id.has(part.card)) and suits_its_cards(lot, by_id, temperatures)
  )
}

fn suits_its_cards(lot: Lot, cards: Map<Int, Card>, temperatures: [Celsius; 5]) -> Bool {
  claim result == every id, card in cards {
    (if card.bouquet is some(bouquet) { divides_evenly(lot, id, bouquet.count) })
      and (card.departure is not none
        or ages_in(lot, id, card.place, temperatures[Int(card.place)]))
  }

  for part in lot.parts {
    card = cards.get(part.card) else continue
    if card.bouquet is some(bouquet) and part.stems % bouquet.count != 0 { return false }
    climate = climate_for(lot.variety, card.place, temperatures[Int(card.place)])
    if card.departure is none and part.stay.climate != climate { return false }
  }

  true
}

fn index_by_id(cards: [Card]) -> Map<Int, Card> {
  proved require cards.all_distinct(card => card.id)
  claim every card in cards { result.get(card.id) == card }
  claim every id, card in result { card.id == id and cards.has(card) }

  Map.of(cards, card => (card.id, card))
}

fn count_parts_by_card(lots: [Lot]) -> Map<Int, Int> {
  claim every id: Int { (result.get(id) else 0) == count_parts(lots, id) }

  var counts = Map<Int, Int>()
  for at, lot in lots {
    // The counts cover the lots before this one, and then its parts one by one.
    invariant every id: Int { (counts.get(id) else 0) == count_parts(lots[..at], id) }

    for index, part in lot.parts {
      invariant every id: Int {
        (counts.get(id) else 0)
          == count_parts(lots[..at], id) + lot.parts[..index].count(it => it.card == id)
      }

      counts.get_or_insert(part.card, 0) += 1
    }
  }

  counts
}
