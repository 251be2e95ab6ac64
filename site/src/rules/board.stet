// The whole board, and each change that can be made to it.
import json
import extra/sortable/moves { Move }
import ./aging { Celsius, Life, Variety }
import ./card { Bouquet, Card, Departure, Outcome, Refusal }
import ./holdings {
  all_age_in, are_filled, are_passed_on, are_settled, count_parts, count_stems, follow_the_list,
  go_only_to, has_card, have_sound_ids, held_lots_have_every_part, held_lots_have_every_stem,
  is_held, is_log_settled, is_loose, is_on_board, keeps_layout, keeps_log, keeps_past, keeps_stems,
  keeps_varieties, layout_is_kept, only_part_has_every_stem, stay_settled, strands_nothing,
  touches_only,
}
import ./lot {
  Delivery, Lot, divides_evenly, has_aged_by, is_as_old, is_fair_split, is_just_delivered,
  is_moved_late_to, is_no_fresher, is_on_card, shares_divide_evenly, would_gain_life,
}
import ./naming { are_namesakes, full_label, has_no_namesakes }
import ./order { Booking, Order, Product, have_sound_numbers }
import ./part { Minute, Part, Place, Stems }
import ./reach {
  Customer, Flower, are_fit_after, can_reach, is_fit_after, left_on_arrival, weakest_on_arrival,
}
import ./reservations {
  amount_on, are_as_ordered, are_within_quantity, has_same_flowers, held_by, is_piece, is_product,
  is_reserved, is_split, keeps_reservations, layout_keeps_orders, shares_add_up, split_keeps_orders,
  stay_kept, varieties_are_passed_on,
}
import ./saved { SavedBoard }
import ./standing { Standing, Trip, standing_for }

part ordering

// The id of a customer or a variety that isn't on a board yet.
pub const unsaved = 0

pub type Board {
  pub readonly now: Minute = 0,
  temperatures: [Celsius; 5] = [14, 2, 16, 22, 5],
  pub readonly varieties: List<Variety>,
  pub readonly customers: List<Customer>,
  pub readonly lots: List<Lot> = [],
  pub readonly cards: List<Card> = [],
  pub readonly orders: List<Order> = [],
  last_card_id: Int = 0,
  last_lot_number: Int = 100,
  last_order_number: Int = 0,
}
  // A saved board or a backup that breaks one of these can't be opened. First, no id is used twice,
  // and the next that's given out is new.
  claim @varieties.all_distinct(variety => variety.id)
  claim @customers.all_distinct(customer => customer.id)
  claim @lots.all_distinct(lot => lot.number)
  claim every lot in @lots { lot.number <= @last_lot_number }
  claim have_sound_ids(@cards, @lots, @last_card_id)
  claim have_sound_numbers(@orders, @last_order_number)
  // An order's customer and its variety stay listed.
  claim every order in @orders { order.is_listed(@customers, @varieties) }
  // An order never holds the wrong product, or more than its quantity.
  claim are_as_ordered(@cards, @lots, @orders)
  claim are_within_quantity(@cards, @lots, @orders)
  // Every card has its stems, and every lot has a card.
  claim are_filled(@cards, @lots)
  claim every lot in @lots { is_held(lot, @cards) }
  // Every flower on the board ages at its variety's rate for the temperature of its card's place.
  claim are_settled(@cards, @lots, @temperatures)
  // So does every flower in the log, from when a board is made or read.
  claim every pub method {
    if is_log_settled(old @cards, old @lots, old @temperatures) {
      is_log_settled(@cards, @lots, @temperatures)
    }
  }
  // The rest are about each change, and the exceptions have claims of their own. Only time and a
  // late move change a stem's life or its history.
  claim every pub method except [advance_to, move_late, receive, clear_log] {
    keeps_stems(@lots, old @lots)
  }
  // Nothing else sets the clock, which would let minutes pass without aging, or a temperature.
  claim every pub method except [advance_to] { @now == old @now }
  claim every pub method except [set_celsius] { @temperatures == old @temperatures }
  claim every pub method except [save_customer, remove_customer] { @customers == old @customers }
  claim every pub method except [save_variety, remove_variety] { @varieties == old @varieties }
  claim every pub method except [place_order, save_order, cancel_order, ship_order] {
    @orders == old @orders
  }
  // A card stays with its order until she frees it, or one of the two goes.
  claim every pub method except [free, fill, discard, cancel_order, ship_order] {
    keeps_reservations(@cards, old @cards)
  }
  // Only a new order moves the numbering on, and nothing sets it back.
  claim every pub method except [place_order] { @last_order_number == old @last_order_number }
  // She can't enter two customers with the same city and name, though an older board may have them.
  claim every pub method {
    if has_no_namesakes(old @customers) { has_no_namesakes(@customers) }
  }
  // A lot ages by the rates that she sees in the list, and only saving a variety changes them.
  claim every pub method {
    if follow_the_list(old @lots, old @varieties) { follow_the_list(@lots, @varieties) }
  }
  claim every pub method except [receive, clear_log, save_variety] {
    keeps_varieties(@lots, old @lots)
  }
  // No other change can pass a card off as shipped, or bring back one that has left.
  claim every pub method except [ship, ship_order, discard, put_back, undo_departure, clear_log] {
    keeps_log(@cards, old @cards)
  }
  // A change that's refused changes nothing.
  claim every pub method { succeeds or identical(self, old self) }
  // Stems only change cards in a split, a bunching or a taking apart.
  claim every pub method except [
    receive,
    clear_log,
    split,
    make_bouquets,
    take_apart,
    reserve,
    fill,
  ] { keeps_layout(@lots, old @lots) }
  // A stem that's on a card stays on one, until that card is cleared from the log.
  claim every pub method except [receive, clear_log] {
    strands_nothing(@cards, @lots, old @cards, old @lots, none)
  }

pub Board is StandIn {
  fn stand_in(self) -> SavedBoard { @to_saved() }
  fn from_stand_in(take value: SavedBoard) -> Board? { Board.from_saved(value) }
}

fn Board.to_saved(self) -> SavedBoard {
  SavedBoard {
    now: @now,
    temperatures: @temperatures,
    varieties: @varieties,
    customers: @customers,
    lots: @lots,
    cards: @cards,
    orders: @orders,
    last_card_id: @last_card_id,
    last_lot_number: @last_lot_number,
    last_order_number: @last_order_number,
  }
}

fn Board.from_saved(take value: SavedBoard) -> Board? {
  if not value.is_sound() { return none }
  SavedBoard {
    now,
    temperatures,
    varieties,
    customers,
    lots,
    cards,
    orders,
    last_card_id,
    last_lot_number,
    last_order_number,
  } = take value

  Board {
    now,
    temperatures,
    varieties,
    customers,
    lots,
    cards,
    orders,
    last_card_id,
    last_lot_number,
    last_order_number,
  }
}

// The test of a saved board never turns down one that the page made.
pub proof fn reopens(board: Board) { claim Board.from_saved(board.to_saved()) == board }

// Reads a board that was kept in the browser or in a backup.
pub fn Board.read(text: Str) -> Board? {
  claim if result is some(opened) { follow_the_list(opened.lots, opened.varieties) }
  claim if result is some(opened) {
    is_log_settled(opened.cards, opened.lots, opened.temperatures)
  }

  // It opens at the time that it was saved, with the log and the lives that it was saved with.
  claim if result is some(opened) {
    json.try_decode<Board>(text) is some(saved)
      and identical(opened, Board { ..saved, lots: opened.lots })
      and keeps_past(opened.lots, saved.lots)
  }

  var board = try json.try_decode<Board>(text)
  if not (board.is_within_limits() and board.has_listed_varieties()) { return none }
  board.settle_log()
  board
}

// On an older board, a card in the log may still have the rate that it left with. It follows its
// place from the moment that the board was saved.
fn Board.settle_log(edit self) {
  claim is_log_settled(@cards, @lots, @temperatures)
  claim identical(self, Board { ..old self, lots: @lots })
  claim keeps_past(@lots, old @lots) and keeps_varieties(@lots, old @lots)
  claim if is_log_settled(@cards, old @lots, @temperatures) { @lots == old @lots }

  holdings.update_all_paces(edit @lots, @cards, @temperatures, @now)
  proof layout_keeps_orders(@cards, @lots, old @lots, @orders)
}

fn Board.has_listed_varieties(self) -> Bool {
  @lots.all(lot => @varieties.all(listed => listed.id != lot.variety.id or listed == lot.variety))
}

// Ids are given out one at a time, so only damage gets near this.
const highest_id = 1_000_000_000_000_000

// Past these limits, a life or the next id could overflow, or an id be taken for `unsaved`.
fn Board.is_within_limits(self) -> Bool {
  ids = @varieties.map(it => it.id) + @lots.map(it => it.variety.id) + @customers.map(it => it.id)
  ids.all(id => unsaved < id <= highest_id)
    and @last_card_id <= highest_id
    and @last_lot_number <= highest_id
    and 0 <= @last_order_number <= highest_id
    and @orders.all(order => order.number > 0)
    and @cards.all(card => @has_sound_entry(card))
    and @lots.all(lot => lot.parts.all(part => fits_the_calendar(part)))
}

// An order in the log has gone, and its number won't be given out again.
fn Board.has_sound_entry(self, card: Card) -> Bool {
  number = card.departure?.order else return true
  0 < number <= @last_order_number and not @orders.any(order => order.number == number)
}

fn fits_the_calendar(part: Part) -> Bool {
  var age = 0
  for stay in part.history() { age = Minute.of(age + stay.minutes) else return false }
  true
}

pub fn Board.new(varieties: [Variety], customers: [Customer]) -> Board {
  proved require varieties.all_distinct(variety => variety.id)
  proved require customers.all_distinct(customer => customer.id)

  Board { varieties, customers }
}

pub fn Board.celsius(self, place: Place) -> Celsius { @temperatures[Int(place)] }

pub fn Board.flowers_on(self, card_id: Int) -> List<Flower> {
  // No flower on the card is overlooked when it's judged.
  claim every lot in @lots {
    every index, part in lot.parts { part.card != card_id or result.has(lot.flower(index)) }
  }

  // None is another card's, and none is counted twice.
  claim every flower in result {
    any lot in @lots { is_on_card(flower, lot, card_id) }
  }

  claim result.size == count_parts(@lots, card_id)
  claim result.sum(flower => flower.stems) == count_stems(@lots, card_id)

  @lots.flat_map(lot => lot.flowers_on(card_id))
}

pub fn Board.lot_of(self, flower: Flower) -> read Lot { @lots[@find_lot(flower)] }

pub fn Board.part_of(self, flower: Flower) -> read Part { @lot_of(flower).parts[flower.part_index] }

fn Board.find_lot(self, flower: Flower) -> Size {
  @lots.find_where(lot => lot.number == flower.lot_number) else panic("a flower has no lot")
}

fn Board.find_card(self, id: Int) -> Size {
  @cards.find_where(card => card.id == id and card.departure is none) else fail Refusal.card_gone
}

fn Board.find_free_card(self, id: Int) -> Size {
  at = @find_card(id)
  if @cards[at].order is some(number) { fail Refusal.card_reserved(number) }
  at
}

// If the clock has been set back, nothing grows younger, and aging goes on from the new time.
pub fn Board.advance_to(edit self, now: Minute) {
  claim @lots.size == old @lots.size
  claim every i, lot in old @lots { is_no_fresher(@lots[i], lot) }
  claim every i, lot in old @lots { has_aged_by(@lots[i], lot, max(0, now - old @now)) }

  // The next call counts from here. So a clock that's set back and then put right is charged for
  // the jump forward.
  claim identical(self, Board { ..old self, now, lots: @lots })

  elapsed = max(0, now - @now)
  @lots = @lots.map(lot => lot.aged(elapsed))
  proof layout_is_kept(@lots, old @lots)
  proof layout_keeps_orders(@cards, @lots, old @lots, @orders)
  @now = now
}

// Returns the id of the new lot's card.
pub fn Board.receive(edit self, delivery: Delivery) -> Int {
  claim succeeds == (old @varieties).has(delivery.variety)
  claim if succeeds {
    @lots.size == old @lots.size + 1 and (old @lots).is_prefix_of(@lots)
  }

  claim if succeeds { @cards == old @cards + [Card { id: result, place: :intake }] }
  claim if succeeds {
    @lots.last() is some(lot) and is_just_delivered(lot, delivery, result)
  }

  if not @varieties.has(delivery.variety) { fail Refusal.variety_changed }
  id = @next_card_id()
  @last_lot_number += 1
  @lots.push(Lot(@last_lot_number, delivery, id, @celsius(:intake), @now))
  @cards.push(Card { id, place: :intake })
  prove every card in old @cards { has_same_flowers(@lots, old @lots, card.id) }
  proof stay_kept(@cards, @lots, old @cards, old @lots, @orders)
  id
}

fn Board.next_card_id(edit self) -> Int {
  claim result == old @last_card_id + 1
  claim identical(self, Board { ..old self, last_card_id: result })
  claim count_parts(@lots, result) == 0 and count_stems(@lots, result) == 0

  @last_card_id += 1
  @last_card_id
}

// Takes some of a card's stems, or some of its bouquets, for a new card, and returns that card's
// id.
pub fn Board.split(edit self, id: Int, amount: Stems) -> Int {
  claim succeeds == any card in old @cards {
    card.id == id and card.departure is none and amount < amount_on(card, old @lots)
  }

  claim touches_only(@lots, old @lots, [id])

  // The new card has just its share of each lot, with the history that it had on the old one.
  claim if succeeds { are_passed_on(@lots, old @lots, id, result) }
  claim every card in old @cards {
    if succeeds and card.id == id {
      every i, lot in old @lots {
        is_fair_split(@lots[i], lot, id, result, amount, amount_on(card, old @lots))
      }
    }
  }

  // Both halves are the same product in the same place, and are reserved as the whole was.
  claim every card in old @cards {
    if succeeds and card.id == id {
      every half in @cards {
        if half.id == id or half.id == result { is_piece(half, @lots, card, old @lots) }
      }
    }
  }

  claim if succeeds {
    not has_card(old @cards, result)
      and has_card(@cards, id)
      and any half in @cards { half.id == result and amount_on(half, @lots) == amount }
  }

  // No other card changes, and each order holds what it did.
  claim every card in old @cards {
    card.id == id
      or (@cards.has(card) and count_stems(@lots, card.id) == count_stems(old @lots, card.id))
  }

  claim if succeeds {
    every card in @cards { card.id == id or card.id == result or (old @cards).has(card) }
  }

  claim every number: Int {
    held_by(number, @cards, @lots) == held_by(number, old @cards, old @lots)
  }

  at = @find_card(id)
  card = copy @cards[at]
  whole = card.bouquet?.count else @flowers_on(id).sum(flower => flower.stems)
  prove every other in @cards { other.id != id or amount_on(other, @lots) == whole }
  if amount >= whole { fail Refusal.nothing_left }

  new_id = @next_card_id()
  proof if card.bouquet is none { only_part_has_every_stem(@lots, id) }
  prove every lot in @lots { divides_evenly(lot, id, whole) }
  holdings.share_out(edit @lots, id, new_id, amount, whole)
  proof stay_settled(@cards, @lots, old @lots, id, new_id, @temperatures)
  prove every i, lot in @lots {
    if card.bouquet is not none {
      divides_evenly(lot, id, whole - amount) and divides_evenly(lot, new_id, amount)
    }
  } by {
    shares_divide_evenly(lot, (old @lots)[i], id, new_id, amount, whole)
  }

  if edit @cards[at].bouquet is some(bouquet) { bouquet.count -= amount }
  prove have_sound_ids(@cards, @lots, new_id)
  prove are_filled(@cards, @lots)
  prove are_settled(@cards, @lots, @temperatures)
  prove all_age_in(@lots, new_id, card.place, @temperatures)
  prove strands_nothing(@cards, @lots, old @cards, old @lots, new_id)
  taken = card.bouquet.map(bouquet => Bouquet { ..bouquet, count: amount })
  half = Card { ..card, id: new_id, bouquet: taken }
  proof shares_add_up(@lots, old @lots, id, new_id, amount, whole)
  proof varieties_are_passed_on(@lots, old @lots, id, new_id)
  proof if half.bouquet is none { cancel(count_stems(@lots, new_id), amount, whole) }
  prove amount_on(half, @lots) == amount and amount_on(@cards[at], @lots) == whole - amount
  prove is_split(@cards, @lots, half, old @cards, old @lots, at)
  proof split_keeps_orders(@cards, @lots, half, old @cards, old @lots, at, @orders)
  holdings.insert_card(edit @cards, at + 1, half)
  new_id
}

proof fn cancel(share: Int, amount: Int, whole: Int) {
  require whole > 0 and share * whole == whole * amount
  claim share == amount
}

// `recipe` says how many stems each bouquet takes from each card. The new card is in bunching.
pub fn Board.make_bouquets(edit self, bouquet: Bouquet, recipe: Map<Int, Stems>) -> Int {
  claim succeeds
    == (recipe.size >= 2
      and every id, stems_each in recipe { can_supply(old self, id, stems_each * bouquet.count) })
  claim touches_only(@lots, old @lots, recipe.keys())

  // Each card gives just what the recipe asks of it, and no other card gives or gains any.
  claim if succeeds {
    every id: Int {
      id == result
        or count_stems(@lots, id)
          == count_stems(old @lots, id) - (recipe.get(id) else 0) * bouquet.count
    }
  }

  claim if succeeds { go_only_to(@lots, old @lots, result) }
  claim if succeeds { @cards.has(Card { id: result, place: :bunching, bouquet }) }

  if recipe.size < 2 { fail Refusal.not_mixed }
  for id, stems_each in recipe {
    invariant every checked, stems in recipe {
      _rest.has(checked) or can_supply(self, checked, stems * bouquet.count)
    }

    @check_loose_stems(id, stems_each * bouquet.count)
  }

  prove every card in @cards { card.order is none or not recipe.has(card.id) }
  new_id = @next_card_id()
  for id, stems_each in recipe {
    invariant keeps_stems(@lots, old @lots) and keeps_varieties(@lots, old @lots)
    invariant have_sound_ids(@cards, @lots, new_id) and are_filled(@cards, @lots)
    invariant strands_nothing(@cards, @lots, old @cards, old @lots, new_id)
    invariant not has_card(@cards, new_id) and keeps_log(@cards, old @cards)
    invariant touches_only(@lots, old @lots, recipe.keys())
    invariant go_only_to(@lots, old @lots, new_id)
    invariant every other: Int {
      drawn = if _rest.has(other) { 0 } else { (recipe.get(other) else 0) * bouquet.count }
      other == new_id or count_stems(@lots, other) == count_stems(old @lots, other) - drawn
    }

    invariant every card in @cards { (old @cards).has(card) }
    invariant every card in old @cards { card.order is none or @cards.has(card) }
    invariant every waiting, _ in _rest { is_loose(@cards, waiting) }
    invariant count_parts(@lots, new_id) == recipe.size - _rest.size()
    invariant every lot in @lots { divides_evenly(lot, new_id, bouquet.count) }
    invariant are_settled(@cards, @lots, @temperatures)
    invariant if is_log_settled(old @cards, old @lots, @temperatures) {
      is_log_settled(@cards, @lots, @temperatures)
    }

    spec (cards, lots) = (@cards, @lots)
    holdings.draw_stems(edit @cards, edit @lots, id, stems_each * bouquet.count, new_id)
    proof stay_settled(cards, @lots, lots, id, new_id, @temperatures)
  }

  holdings.insert_card(edit @cards, 0, Card { id: new_id, place: :bunching, bouquet })
  prove have_sound_ids(@cards, @lots, new_id)
  prove are_filled(@cards, @lots)
  prove strands_nothing(@cards, @lots, old @cards, old @lots, none)
  prove every card in @cards {
    card.order is none or (card.id != new_id and not recipe.has(card.id))
  }

  prove every card in @cards {
    card.order is none or has_same_flowers(@lots, old @lots, card.id)
  }

  proof stay_kept(@cards, @lots, old @cards, old @lots, @orders)
  spec drawn_lots = @lots
  holdings.move(edit @lots, [new_id], :bunching, @temperatures, @now)
  proof layout_keeps_orders(@cards, @lots, drawn_lots, @orders)
  new_id
}

spec fn can_supply(board: Board, id: Int, needed: Int) -> Bool {
  is_on_board(board.cards, id)
    and is_loose(board.cards, id)
    and not is_reserved(board.cards, id)
    and needed <= count_stems(board.lots, id)
}

fn Board.check_loose_stems(self, id: Int, needed: Int) {
  claim succeeds == can_supply(self, id, needed)

  if @cards[@find_free_card(id)].bouquet is not none { fail Refusal.not_mixed }
  if needed > @flowers_on(id).sum(flower => flower.stems) { fail Refusal.too_few_stems }
}

// Gives each flower of a batch of bouquets a card of its own.
pub fn Board.take_apart(edit self, id: Int) {
  claim succeeds == (is_on_board(old @cards, id) and not is_reserved(old @cards, id))
  claim touches_only(@lots, old @lots, [id])

  // The card makes way for cards of loose stems, in the same place.
  claim if succeeds { not has_card(@cards, id) }
  claim every was in old @cards {
    if was.id == id {
      every card in @cards {
        (old @cards).has(card) or card == Card { id: card.id, place: was.place }
      }
    }
  }

  at = @find_free_card(id)
  place = @cards.remove(at).place
  while holdings.find_last_part(@lots, id) is some(part) {
    // The cards are in order throughout. Only the parts that still have `id` are on none.
    invariant have_sound_ids(@cards, @lots, @last_card_id) and are_filled(@cards, @lots)
    invariant keeps_stems(@lots, old @lots) and keeps_varieties(@lots, old @lots)
    invariant strands_nothing(@cards, @lots, old @cards, old @lots, id)

    // Only this card's parts are handed on.
    invariant not has_card(@cards, id) and touches_only(@lots, old @lots, [id])
    invariant keeps_log(@cards, old @cards) and @last_card_id >= old @last_card_id
    invariant every card in old @cards {
      card.id == id or has_same_flowers(@lots, old @lots, card.id)
    }

    invariant every card in @cards {
      (old @cards).has(card) or card == Card { id: card.id, place }
    }

    invariant are_settled(@cards, @lots, @temperatures)
      and all_age_in(@lots, id, place, @temperatures)

    // The cards in the log go on aging as they did.
    invariant if is_log_settled(old @cards, old @lots, @temperatures) {
      is_log_settled(@cards, @lots, @temperatures)
    }

    spec (cards, lots) = (@cards, @lots)
    @last_card_id += 1
    prove count_parts(@lots, @last_card_id) == 0
    holdings.add_card_for(edit @cards, edit @lots, part, at, Card { id: @last_card_id, place })
    proof stay_settled(cards, @lots, lots, id, @last_card_id, @temperatures)
    proof varieties_are_passed_on(@lots, lots, id, @last_card_id)
  }

  proof stay_kept(@cards, @lots, old @cards, old @lots, @orders)
}

pub fn Board.move(edit self, id: Int, place: Place) {
  claim keeps_past(@lots, old @lots)
  claim succeeds == is_on_board(old @cards, id)
  claim if succeeds {
    @cards == (old @cards).map(card => if card.id == id { Card { ..card, place } } else { card })
  }

  // From now on, each flower on the card ages at its variety's rate for that place.
  claim if succeeds {
    every lot in @lots {
      every part in lot.parts {
        part.card != id or part.stay.climate.pace == lot.variety.curve.pace(@celsius(place))
      }
    }
  }

  at = @find_card(id)
  @cards[at].place = place
  holdings.move(edit @lots, [id], place, @temperatures, @now)
  proof layout_keeps_orders(@cards, @lots, old @lots, @orders)
}

// Records a move that was made at `since`.
pub fn Board.move_late(edit self, id: Int, place: Place, since: Minute) {
  spec ago = old @now - since
  spec is_elsewhere = any card in old @cards {
    card.id == id and card.departure is none and card.place != place
  }

  spec is_within_stay = every lot in old @lots {
    every part in lot.parts { part.card != id or ago <= part.stay.minutes }
  }

  spec gains_life = any lot in old @lots { would_gain_life(lot, id, old @celsius(place), ago) }
  claim succeeds == (ago >= 0 and is_elsewhere and is_within_stay and not gains_life)
  claim if succeeds {
    @cards == (old @cards).map(card => if card.id == id { Card { ..card, place } } else { card })
  }

  claim if succeeds {
    every i, lot in old @lots {
      is_moved_late_to(@lots[i], lot, id, place, @celsius(place), since, ago)
    }
  }

  // Whatever time she enters, no other card changes, no flower gains life, and no story gains or
  // loses a minute.
  claim touches_only(@lots, old @lots, [id])
  claim every i, lot in old @lots { is_no_fresher(@lots[i], lot) and is_as_old(@lots[i], lot) }

  at = @find_card(id)
  if since > @now { fail Refusal.later_than_now }
  if @cards[at].place == place { fail Refusal.already_there(place) }

  // A stay's own `since` won't do for this, as the clock may have been set back during it.
  minutes = @now - since
  if @lots.any(lot => lot.parts.any(part => part.card == id and part.stay.minutes < minutes)) {
    fail Refusal.before_stay
  }

  lots = @lots.map(lot => lot.moved_late(id, place, @celsius(place), since, minutes))
  for i, lot in lots {
    if lot.is_fresher_than(@lots[i]) { fail Refusal.restores_life }
  }

  @cards[at].place = place
  @lots = lots
  proof layout_is_kept(@lots, old @lots)
  proof layout_keeps_orders(@cards, @lots, old @lots, @orders)
}

pub fn Board.reorder(edit self, move: Move<Int>) { move.apply(edit @cards, card => card.id) }

pub fn Board.set_celsius(edit self, place: Place, celsius: Celsius) {
  claim keeps_past(@lots, old @lots)
  claim every other: Place {
    @celsius(other) == if other == place { celsius } else { old @celsius(other) }
  }

  @temperatures[Int(place)] = celsius
  holdings.update_paces(edit @lots, @cards, place, @temperatures, @now)
  proof layout_keeps_orders(@cards, @lots, old @lots, @orders)
}

spec fn has_new_variety(after: [Lot], before: [Lot], variety: Variety) -> Bool {
  after.size == before.size and every i, lot in before {
    after[i].variety == if lot.variety.id == variety.id { variety } else { lot.variety }
  }
}

// Replaces the variety that she saw as `was`, or adds one if that's `unsaved`. Its lots age at the
// new rates from now on.
pub fn Board.save_variety(edit self, was: Variety, variety: Variety) {
  require variety.id == was.id
  claim succeeds == (was.id == unsaved or (old @varieties).has(was))
  claim if succeeds {
    any saved in @varieties { saved == Variety { ..variety, id: saved.id } }
  }

  claim fails or was.id == unsaved or @varieties.has(variety)
  claim every other in old @varieties { other == was or @varieties.has(other) }
  claim keeps_past(@lots, old @lots)
  claim if was.id == unsaved {
    @lots == old @lots
  } else {
    fails or has_new_variety(@lots, old @lots, variety)
  }

  if was.id == unsaved {
    @varieties.push(Variety { ..variety, id: @unused_variety_id() })
    return
  }

  at = @varieties.find(was) else fail Refusal.variety_changed
  @varieties[at] = variety
  @lots =
    @lots.map(lot => if lot.variety.id == variety.id { lot.with_variety(variety) } else { lot })
  proof layout_is_kept(@lots, old @lots)
  holdings.update_all_paces(edit @lots, @cards, @temperatures, @now)
  proof layout_keeps_orders(@cards, @lots, old @lots, @orders)
}

// Lots have their own copy of a variety, and go on aging by it.
pub fn Board.remove_variety(edit self, was: Variety) {
  spec is_ordered = any order in old @orders { order.product == :stems(was.id) }
  claim succeeds == ((old @varieties).has(was) and not is_ordered)
  claim every other: Variety {
    fails or @varieties.has(other) == (other != was and (old @varieties).has(other))
  }

  if not @varieties.has(was) { fail Refusal.variety_changed }
  if @orders.first_where(order => order.product == :stems(was.id)) is some(order) {
    fail Refusal.variety_ordered(order.number)
  }

  @varieties.retain(variety => variety.id != was.id)
}

fn Board.unused_variety_id(self) -> Int {
  ids = @varieties.map(variety => variety.id) + @lots.map(lot => lot.variety.id)
  (ids.max() else 0) + 1
}

// Replaces the customer that she saw as `was`, or adds one if that's `unsaved`. The nearest come
// first.
pub fn Board.save_customer(edit self, was: Customer, customer: Customer) {
  require customer.id == was.id
  spec is_taken = any other in old @customers {
    (was.id == unsaved or other != was) and are_namesakes(other, customer)
  }

  claim succeeds == ((was.id == unsaved or (old @customers).has(was)) and not is_taken)
  claim if succeeds {
    any saved in @customers { saved == Customer { ..customer, id: saved.id } }
  }

  claim fails or was.id == unsaved or @customers.has(customer)
  claim every other in old @customers { other == was or @customers.has(other) }

  if was.id != unsaved and not @customers.has(was) { fail Refusal.customer_changed }
  id = if was.id == unsaved { @unused_customer_id() } else { was.id }
  if @customers.any(other => other.id != id and are_namesakes(other, customer)) {
    fail Refusal.customer_exists
  }

  @customers.retain(other => other.id != id)
  @customers.push(Customer { ..customer, id })

  // Sorting keeps the ids distinct, but the search doesn't find that without this step.
  prove @customers.all_distinct(other => other.id)
  @customers.sort_by(other => (other.journey_hours, other.id))
}

pub fn Board.remove_customer(edit self, was: Customer) {
  spec is_ordered = any order in old @orders { order.customer_id == was.id }
  claim succeeds == ((old @customers).has(was) and not is_ordered)
  claim every other: Customer {
    fails or @customers.has(other) == (other != was and (old @customers).has(other))
  }

  if not @customers.has(was) { fail Refusal.customer_changed }
  if @orders.first_where(order => order.customer_id == was.id) is some(order) {
    fail Refusal.customer_ordered(order.number)
  }

  @customers.retain(customer => customer.id != was.id)
}

fn Board.unused_customer_id(self) -> Int {
  (@customers.map(customer => customer.id).max() else 0) + 1
}

pub fn Board.ship(edit self, id: Int, customer_id: Int) {
  // No customer is sent a flower that will arrive below their minimum.
  claim if succeeds {
    any customer in @customers {
      customer.id == customer_id
        and every flower in (old self).flowers_on(id) { is_fit_after(flower, 0, customer) }
    }
  }

  // A free card that's loaded and fit does ship, and none ships twice.
  spec is_loaded = any card in old @cards {
    card.id == id and card.departure is none and card.place == :truck
  }

  spec is_fit = any customer in old @customers {
    customer.id == customer_id and are_fit_after((old self).flowers_on(id), 0, customer)
  }

  claim succeeds == (is_loaded and is_fit and not is_reserved(old @cards, id))
  claim if succeeds { not is_on_board(@cards, id) }
  claim @lots == old @lots

  // Only this card leaves, and the log has the customer's city and name, and the days that it
  // arrives with.
  claim every customer in old @customers {
    if succeeds and customer.id == customer_id {
      any flower in (old self).flowers_on(id) {
        life = flower.life_on_arrival(customer)
        has_left(@cards, old @cards, id, Departure {
          at: @now,
          outcome: :shipped(full_label(customer), life),
        }) and every other in (old self).flowers_on(id) { life <= left_on_arrival(other, customer) }
      }
    }
  }

  if @cards[@find_free_card(id)].place != :truck { fail Refusal.not_loaded }
  customer =
    @customers.first_where(other => other.id == customer_id) else fail Refusal.customer_gone
  flowers = @flowers_on(id)
  if not can_reach(flowers, customer) { fail Refusal.below_minimum }
  @depart(id, shipment(flowers, customer))
}

fn shipment(flowers: [Flower], customer: Customer) -> Outcome {
  :shipped(full_label(customer), weakest_on_arrival(flowers, customer).life_on_arrival(customer))
}

pub fn Board.discard(edit self, id: Int) {
  claim succeeds == is_on_board(old @cards, id)
  claim if succeeds {
    has_left(@cards, old @cards, id, Departure { at: @now, outcome: :discarded })
  }

  claim @lots == old @lots

  @depart(id, :discarded)
}

spec fn has_left(after: [Card], before: [Card], id: Int, departure: Departure) -> Bool {
  after == before.map(card => if card.id == id {
    Card { ..card, departure, order: none }
  } else {
    card
  })
}

fn Board.depart(edit self, id: Int, outcome: Outcome) {
  at = @find_card(id)
  @cards[at].departure = Departure { at: @now, outcome }
  @cards[at].order = none
}

// A card in the log has aged as if it still stood in its last place, so it comes back as it is.
pub fn Board.put_back(edit self, id: Int) {
  claim succeeds == has_card(old @cards, id)
  claim @cards
    == (old @cards).map(card => if card.id == id { Card { ..card, departure: none } } else { card })
  claim keeps_past(@lots, old @lots)
  claim if is_log_settled(old @cards, old @lots, @temperatures) { @lots == old @lots }

  at = @cards.find_where(card => card.id == id) else fail Refusal.card_gone
  @cards[at].departure = none

  // This changes nothing on a board that came through `read`, but the saved type allows others.
  holdings.update_paces(edit @lots, @cards, @cards[at].place, @temperatures, @now)
  proof layout_keeps_orders(@cards, @lots, old @lots, @orders)
}

// Puts back a card that was seen to leave. By now it may have left again, or a backup may have
// given its id to another.
pub fn Board.undo_departure(edit self, was: Card) {
  claim succeeds == (old @cards).has(was)
  claim if succeeds {
    @cards
      == (old @cards).map(card => if card == was { Card { ..card, departure: none } } else { card })
  }

  if not @cards.has(was) { fail Refusal.card_changed }
  @put_back(was.id)
}

// Forgets the cards that have left, and each lot that has nothing on the board any more.
pub fn Board.clear_log(edit self) {
  claim @cards == (old @cards).filter(card => card.departure is none)
  claim @lots == (old @lots).filter(lot => is_held(lot, @cards))

  @cards.retain(card => card.departure is none)
  ids = Set.of(@cards.map(card => card.id))
  prove every id: Int { ids.has(id) == has_card(@cards, id) }
  proof filter_same(
    @lots,
    lot => lot.parts.any(part => ids.has(part.card)),
    lot => is_held(lot, @cards),
  )
  @lots.retain(lot => lot.parts.any(part => ids.has(part.card)))
  prove every card in @cards {
    count_parts(@lots, card.id) == count_parts(old @lots, card.id)
  } by {
    // A lot that's dropped had no part on any card that stays.
    held_lots_have_every_part(old @lots, @cards, card.id)
  }

  prove every card in @cards { has_same_flowers(@lots, old @lots, card.id) } by {
    held_lots_have_every_stem(old @lots, @cards, card.id)
  }

  proof stay_kept(@cards, @lots, old @cards, old @lots, @orders)
}
