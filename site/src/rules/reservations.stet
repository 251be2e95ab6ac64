// How cards are tied to orders. These take a board's parts, so that a saved board can be tested.
import unicode
import ./card { Card }
import ./holdings { are_passed_on, count_parts, count_stems, keeps_layout }
import ./lot { Lot, is_fair_split, is_shared_out, parts_on, stems_on }
import ./order { Order, Product }
import ./part { Stems }

part reservation_proofs

// A card's bouquets, or else its stems.
pub spec fn amount_on(card: Card, lots: [Lot]) -> Int {
  if card.bouquet is some(bouquet) { bouquet.count } else { count_stems(lots, card.id) }
}

pub spec fn held_by(number: Int, cards: [Card], lots: [Lot]) -> Int {
  cards.sum(card => if card.order == number { amount_on(card, lots) } else { 0 })
}

pub spec fn is_all_of(variety_id: Int, card_id: Int, lots: [Lot]) -> Bool {
  every lot in lots {
    lot.variety.id == variety_id or every part in lot.parts { part.card != card_id }
  }
}

pub spec fn is_product(card: Card, lots: [Lot], product: Product) -> Bool {
  match product {
    :stems(id) => card.bouquet is none and is_all_of(id, card.id, lots)
    :bouquets(name) =>
      card.bouquet is some(bouquet) and unicode.name_key(bouquet.name) == unicode.name_key(name)
  }
}

// A reserved card is on the board, and is what its order asks for.
pub spec fn are_as_ordered(cards: [Card], lots: [Lot], orders: [Order]) -> Bool {
  every card in cards {
    if card.order is some(number) {
      card.departure is none and any order in orders {
        order.number == number and is_product(card, lots, order.product)
      }
    }
  }
}

pub spec fn are_within_quantity(cards: [Card], lots: [Lot], orders: [Order]) -> Bool {
  every order in orders { held_by(order.number, cards, lots) <= order.quantity }
}

pub spec fn is_reserved(cards: [Card], id: Int) -> Bool {
  any card in cards { card.id == id and card.order is not none }
}

pub spec fn keeps_reservations(after: [Card], before: [Card]) -> Bool {
  every was in before {
    was.order is none or any card in after { card.id == was.id and card.order == was.order }
  }
}

pub fn amount_of(card: Card, lots: [Lot]) -> Int {
  claim result == amount_on(card, lots)

  if card.bouquet is some(bouquet) { return bouquet.count }
  lots.sum(lot => lot.parts.sum(part => if part.card == card.id { part.stems } else { 0 }))
}

pub fn count_held(number: Int, cards: [Card], lots: [Lot]) -> Int {
  claim result == held_by(number, cards, lots)

  cards.sum(card => if card.order == number { amount_of(card, lots) } else { 0 })
}

pub fn matches(card: Card, lots: [Lot], product: Product) -> Bool {
  claim result == is_product(card, lots, product)

  match (product, card.bouquet) {
    (:stems(id), none) =>
      lots.all(lot => lot.variety.id == id or lot.parts.all(part => part.card != card.id))
    (:bouquets(name), some(bouquet)) => unicode.name_key(bouquet.name) == unicode.name_key(name)
    else => false
  }
}
