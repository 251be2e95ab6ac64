// Why the changes that aren't about orders keep what's reserved for them.
part of reservations

pub spec fn are_kept(cards: [Card], lots: [Lot], orders: [Order]) -> Bool {
  are_as_ordered(cards, lots, orders) and are_within_quantity(cards, lots, orders)
}

// If the card `from` had just one variety, the card `to` has no other.
pub spec fn has_variety_of(after: [Lot], to: Int, before: [Lot], from: Int) -> Bool {
  every variety_id: Int {
    if is_all_of(variety_id, from, before) { is_all_of(variety_id, to, after) }
  }
}

pub spec fn has_same_flowers(after: [Lot], before: [Lot], id: Int) -> Bool {
  count_stems(after, id) == count_stems(before, id) and has_variety_of(after, id, before, id)
}

// No reserved card is new, or has other flowers than it had.
pub proof fn same_flowers_keep_orders(
  cards: [Card],
  lots: [Lot],
  old_cards: [Card],
  old_lots: [Lot],
  orders: [Order],
) {
  require are_kept(old_cards, old_lots, orders) and cards.all_distinct(card => card.id)
  require every card in cards {
    card.order is none or (old_cards.has(card) and has_same_flowers(lots, old_lots, card.id))
  }

  claim are_kept(cards, lots, orders)

  prove every order in orders {
    held_by(order.number, cards, lots) <= held_by(order.number, old_cards, old_lots)
  } by {
    holds_no_more(order.number, cards, old_cards, old_lots)

    // And each of those cards holds what it did.
    prove held_by(order.number, cards, lots) == held_by(order.number, cards, old_lots)
  }
}

proof fn holds_no_more(number: Int, fewer: [Card], more: [Card], lots: [Lot]) {
  require fewer.all_distinct(card => card.id)
  require every card in fewer { card.order != number or more.has(card) }
  claim held_by(number, fewer, lots) <= held_by(number, more, lots)

  if fewer.last() is some(last) {
    rest = fewer[..fewer.size - 1]
    if last.order == number and more.find(last) is some(at) {
      holds_no_more(number, rest, more.without(at), lots)
    } else {
      holds_no_more(number, rest, more, lots)
    }
  }
}

// Aging, moving and new rates leave each stem on its card.
pub proof fn layout_keeps_orders(cards: [Card], after: [Lot], before: [Lot], orders: [Order]) {
  require are_kept(cards, before, orders) and cards.all_distinct(card => card.id)
  require keeps_layout(after, before)
  require every i, lot in before { after[i].variety.id == lot.variety.id }
  claim are_kept(cards, after, orders)

  prove every id: Int { has_same_flowers(after, before, id) }

  // It's the case in which the cards are the same.
  same_flowers_keep_orders(cards, after, cards, before, orders)
}

pub proof fn varieties_are_passed_on(after: [Lot], before: [Lot], from: Int, to: Int) {
  require are_passed_on(after, before, from, to)
  claim every id: Int { id == to or has_variety_of(after, id, before, id) }
  claim if count_parts(before, to) == 0 { has_variety_of(after, to, before, from) }
}

proof fn others_keep_their_stems(
  after: Lot,
  before: Lot,
  from: Int,
  to: Int,
  amount: Stems,
  whole: Int,
  id: Int,
) {
  require is_shared_out(after, before, from, to, amount, whole) and id != from and id != to
  claim stems_on(after, id) == stems_on(before, id)

  (older, newer) = (after.parts[..before.parts.size], after.parts[before.parts.size..])
  prove older.sum(part => if part.card == id { part.stems } else { 0 }) == stems_on(before, id)

  // The new parts are all on `to`.
  prove newer.sum(part => if part.card == id { part.stems } else { 0 }) == 0
}

pub proof fn shares_add_up(
  after: [Lot],
  before: [Lot],
  from: Int,
  to: Int,
  amount: Stems,
  whole: Int,
) {
  require after.size == before.size
  require every i, lot in before { is_shared_out(after[i], lot, from, to, amount, whole) }
  require every i, lot in before { is_fair_split(after[i], lot, from, to, amount, whole) }
  claim count_stems(after, from) + count_stems(after, to) == count_stems(before, from)
  claim count_stems(after, to) * whole == count_stems(before, from) * amount
  claim every id: Int {
    id == from or id == to or count_stems(after, id) == count_stems(before, id)
  }

  if before.size > 0 {
    last = before.size - 1
    shares_add_up(after[..last], before[..last], from, to, amount, whole)
    prove every id: Int {
      if id != from and id != to { stems_on(after[last], id) == stems_on(before[last], id) }
    } by {
      others_keep_their_stems(after[last], before[last], from, to, amount, whole, id)
    }
  }
}

// `half` has some of what the card at `at` had, and is reserved as that is.
pub spec fn is_split(
  cards: [Card],
  lots: [Lot],
  half: Card,
  old_cards: [Card],
  old_lots: [Lot],
  at: Size,
) -> Bool {
  cards.size == old_cards.size
    and at < cards.size
    and is_piece(cards[at], lots, old_cards[at], old_lots)
    and is_piece(half, lots, old_cards[at], old_lots)
    and amount_on(cards[at], lots) + amount_on(half, lots) == amount_on(old_cards[at], old_lots)
    and every i, card in old_cards {
      i == at or (cards[i] == card and has_same_flowers(lots, old_lots, card.id))
    }
}

pub spec fn is_piece(piece: Card, lots: [Lot], whole: Card, old_lots: [Lot]) -> Bool {
  piece.order == whole.order
    and piece.place == whole.place
    and piece.departure == whole.departure
    and every product: Product {
      if is_product(whole, old_lots, product) { is_product(piece, lots, product) }
    }
}

pub proof fn split_keeps_orders(
  cards: [Card],
  lots: [Lot],
  half: Card,
  old_cards: [Card],
  old_lots: [Lot],
  at: Size,
  orders: [Order],
) {
  require are_kept(old_cards, old_lots, orders)
    and is_split(cards, lots, half, old_cards, old_lots, at)

  spec both = cards[..at + 1] + [half] + cards[at + 1..]
  claim every number: Int {
    held_by(number, both, lots) == held_by(number, old_cards, old_lots)
  }

  claim are_kept(both, lots, orders)

  prove every number: Int {
    held_by(number, both, lots) == held_by(number, old_cards, old_lots)
  } by {
    prove held_by(number, cards[..at], lots) == held_by(number, old_cards[..at], old_lots)
    prove held_by(number, cards[at + 1..], lots) == held_by(number, old_cards[at + 1..], old_lots)
  }

  prove are_as_ordered(cards, lots, orders)
}
