// Reads a board from the browser or from a backup, where anything may have happened to it. All of
// the check for damage is here, in two steps:
//
// 1. Decoding tests the board's claims, by `is_sound`. Every board that the page makes passes.
// 2. `read` then tests `is_within_limits` and `has_listed_varieties`, which aren't among them.
part of board

// Reads a board that was kept in the browser or in a backup.
pub fn Board.read(text: Str) -> Board? {
  claim if result is some(opened) { follow_the_list(opened.lots, opened.varieties) }
  claim if result is some(opened) {
    is_log_settled(opened.cards, opened.lots, opened.temperatures)
  }

  // It opens at the time that it was saved, with the log and the lives that it was saved with.
  claim if result is some(opened) {
    json.try_decode<Board>(text) is some(saved)
      and identical(opened, Board { ..saved, lots: opened.lots })
      and keeps_past(opened.lots, saved.lots)
  }

  var board = try json.try_decode<Board>(text)
  if not (board.is_within_limits() and board.has_listed_varieties()) { return none }
  board.settle_log()
  board
}

// On an older board, a card in the log may still have the rate that it left with. It follows its
// place from the moment that the board was saved.
fn Board.settle_log(edit self) {
  claim is_log_settled(@cards, @lots, @temperatures)
  claim identical(self, Board { ..old self, lots: @lots })
  claim keeps_past(@lots, old @lots) and keeps_varieties(@lots, old @lots)
  claim if is_log_settled(@cards, old @lots, @temperatures) { @lots == old @lots }

  holdings.update_all_paces(edit @lots, @cards, @temperatures, @now)
  proof layout_keeps_orders(@cards, @lots, old @lots, @orders)
}

pub data SavedBoard {
  now: Minute = 0,
  temperatures: [Celsius; 5] = first_temperatures,
  varieties: List<Variety>,
  customers: List<Customer>,
  lots: List<Lot> = [],
  cards: List<Card> = [],
  orders: List<Order> = [],
  last_card_id: Int = 0,
  last_lot_number: Int = first_lot_number - 1,
  last_order_number: Int = 0,
}

pub SavedBoard is Json

pub Board is StandIn {
  fn stand_in(self) -> SavedBoard { @to_saved() }
  fn from_stand_in(take value: SavedBoard) -> Board? { Board.from_saved(value) }
}

fn Board.to_saved(self) -> SavedBoard {
  SavedBoard {
    now: @now,
    temperatures: @temperatures,
    varieties: @varieties,
    customers: @customers,
    lots: @lots,
    cards: @cards,
    orders: @orders,
    last_card_id: @last_card_id,
    last_lot_number: @last_lot_number,
    last_order_number: @last_order_number,
  }
}

fn Board.from_saved(take value: SavedBoard) -> Board? {
  if not value.is_sound() { return none }
  SavedBoard {
    now,
    temperatures,
    varieties,
    customers,
    lots,
    cards,
    orders,
    last_card_id,
    last_lot_number,
    last_order_number,
  } = take value

  Board {
    now,
    temperatures,
    varieties,
    customers,
    lots,
    cards,
    orders,
    last_card_id,
    last_lot_number,
    last_order_number,
  }
}

// The test of a saved board never turns down one that the page made.
pub proof fn reopens(board: Board) { claim Board.from_saved(board.to_saved()) == board }

// Tests a Board's claims. As they're written, they'd compare every card with every part.
fn SavedBoard.is_sound(self) -> Bool {
  are_distinct(@varieties.map(variety => variety.id))
    and are_distinct(@customers.map(customer => customer.id))
    and are_distinct(@lots.map(lot => lot.number))
    and @lots.all(lot => lot.number <= @last_lot_number)
    and @has_sound_card_ids()
    and fit_together(@cards, @lots, @temperatures)
    and @has_sound_orders()
    and are_soundly_reserved(@cards, @lots, @orders)
}

fn SavedBoard.has_sound_orders(self) -> Bool {
  claim result
    == (have_sound_numbers(@orders, @last_order_number)
      and every order in @orders { order.is_listed(@customers, @varieties) })

  are_distinct(@orders.map(order => order.number))
    and @orders.all(order => order.number <= @last_order_number)
    and @orders.all(order => order.is_listed(@customers, @varieties))
}

fn are_distinct(ids: [Int]) -> Bool {
  claim result == ids.all_distinct(id => id)

  var seen = Set<Int>()
  for at, id in ids {
    invariant every other: Int { seen.has(other) == ids[..at].has(other) }

    if seen.has(id) { return false }
    seen.add(id)
  }

  true
}

fn SavedBoard.has_sound_card_ids(self) -> Bool {
  claim result == have_sound_ids(@cards, @lots, @last_card_id)

  are_distinct(@cards.map(card => card.id))
    and @cards.all(card => card.id <= @last_card_id)
    and @lots.all(lot => lot.parts.all(part => part.card <= @last_card_id))
}

fn fit_together(cards: [Card], lots: [Lot], temperatures: [Celsius; 5]) -> Bool {
  proved require cards.all_distinct(card => card.id)
  claim result
    == (are_filled(cards, lots)
      and are_settled(cards, lots, temperatures)
      and every lot in lots { is_held(lot, cards) })

  counts = count_parts_by_card(lots)
  for card in cards {
    count = counts.get(card.id) else 0
    if count == 0 or (count == 1) != (card.bouquet is none) { return false }
  }

  by_id = index_by_id(cards)
  lots.all(
    lot => lot.parts.any(part => by_id.has(part.card)) and suits_its_cards(lot, by_id, temperatures)
  )
}

fn suits_its_cards(lot: Lot, cards: Map<Int, Card>, temperatures: [Celsius; 5]) -> Bool {
  claim result == every id, card in cards {
    (if card.bouquet is some(bouquet) { divides_evenly(lot, id, bouquet.count) })
      and (card.departure is not none
        or ages_in(lot, id, card.place, temperatures[Int(card.place)]))
  }

  for part in lot.parts {
    card = cards.get(part.card) else continue
    if card.bouquet is some(bouquet) and part.stems % bouquet.count != 0 { return false }
    climate = climate_for(lot.variety, card.place, temperatures[Int(card.place)])
    if card.departure is none and part.stay.climate != climate { return false }
  }

  true
}

fn index_by_id(cards: [Card]) -> Map<Int, Card> {
  proved require cards.all_distinct(card => card.id)
  claim every card in cards { result.get(card.id) == card }
  claim every id, card in result { card.id == id and cards.has(card) }

  Map.of(cards, card => (card.id, card))
}

fn count_parts_by_card(lots: [Lot]) -> Map<Int, Int> {
  claim every id: Int { (result.get(id) else 0) == count_parts(lots, id) }

  var counts = Map<Int, Int>()
  for at, lot in lots {
    // The counts cover the lots before this one, and then its parts one by one.
    invariant every id: Int { (counts.get(id) else 0) == count_parts(lots[..at], id) }

    for index, part in lot.parts {
      invariant every id: Int {
        (counts.get(id) else 0)
          == count_parts(lots[..at], id) + lot.parts[..index].count(it => it.card == id)
      }

      counts.get_or_insert(part.card, 0) += 1
    }
  }

  counts
}

fn are_soundly_reserved(cards: [Card], lots: [Lot], orders: [Order]) -> Bool {
  claim result == (are_as_ordered(cards, lots, orders) and are_within_quantity(cards, lots, orders))

  cards.all(card => card.order is none or is_as_ordered(card, lots, orders))
    and orders.all(order => reservations.count_held(order.number, cards, lots) <= order.quantity)
}

fn is_as_ordered(card: Card, lots: [Lot], orders: [Order]) -> Bool {
  card.departure is none
    and orders.any(
      order => card.order == order.number and reservations.matches(card, lots, order.product)
    )
}

fn Board.has_listed_varieties(self) -> Bool {
  @lots.all(lot => @varieties.all(listed => listed.id != lot.variety.id or listed == lot.variety))
}

// Ids are given out one at a time, so only damage gets near this.
const highest_id = 1_000_000_000_000_000

// Past these limits, a life or the next id could overflow, or an id be taken for `unsaved`.
fn Board.is_within_limits(self) -> Bool {
  ids = @varieties.map(it => it.id) + @lots.map(it => it.variety.id) + @customers.map(it => it.id)
  ids.all(id => unsaved < id <= highest_id)
    and @last_card_id <= highest_id
    and @last_lot_number <= highest_id
    and 0 <= @last_order_number <= highest_id
    and @orders.all(order => order.number > 0)
    and @cards.all(card => @has_sound_entry(card))
    and @lots.all(lot => lot.parts.all(part => fits_the_calendar(part)))
}

// An order in the log has gone, and its number won't be given out again.
fn Board.has_sound_entry(self, card: Card) -> Bool {
  number = card.departure?.order else return true
  0 < number <= @last_order_number and not @orders.any(order => order.number == number)
}

fn fits_the_calendar(part: Part) -> Bool {
  var age = 0
  for stay in part.history() { age = Minute.of(age + stay.minutes) else return false }
  true
}
