// The whole board, what must always hold of it, its clock and its new lots. The other changes that
// can be made to it are in its parts, and so is reading a saved one.
import json { Json }
import extra/sortable/moves { Move }
import ./aging { Celsius, Life, Variety }
import ./card { Bouquet, Card, Departure, Outcome, Refusal }
import ./holdings {
  all_age_in, are_filled, are_passed_on, are_settled, count_parts, count_stems, follow_the_list,
  go_only_to, has_card, have_sound_ids, held_lots_have_every_part, held_lots_have_every_stem,
  is_held, is_log_settled, is_loose, is_on_board, keeps_layout, keeps_log, keeps_past, keeps_stems,
  keeps_varieties, layout_is_kept, only_part_has_every_stem, passing_on_keeps_rates,
  strands_nothing, touches_only,
}
import ./lot {
  Delivery, Lot, ages_in, climate_for, divides_evenly, has_aged_by, is_as_old, is_fair_split,
  is_just_delivered, is_moved_late_to, is_no_fresher, is_on_card, shares_divide_evenly,
  would_gain_life,
}
import ./naming { are_namesakes, full_label, has_no_namesakes }
import ./order { Booking, Order, Product, have_sound_numbers }
import ./part { Minute, Part, Place, Stems }
import ./reach {
  Customer, Flower, are_fit_after, can_reach, is_fit_after, left_on_arrival, minimum_life,
  shortest_lived, weakest_on_arrival,
}
import ./reservations {
  amount_on, are_as_ordered, are_within_quantity, has_same_flowers, held_by, is_piece, is_product,
  is_reserved, is_split, keeps_reservations, layout_keeps_orders, same_flowers_keep_orders,
  shares_add_up, split_keeps_orders, varieties_are_passed_on,
}
import ./standing { Standing, Trip, standing_for }

part bunching, customers, departing, moving, ordering, saved, splitting, varieties

// The id of a customer or a variety that isn't on a board yet.
pub const unsaved = 0

// A new board starts from these, and so does a saved one that leaves them out.
const first_temperatures: [Celsius; 5] = [14, 2, 16, 22, 5]
const first_lot_number = 101

pub type Board {
  pub readonly now: Minute = 0,
  temperatures: [Celsius; 5] = first_temperatures,
  pub readonly varieties: List<Variety>,
  pub readonly customers: List<Customer>,
  pub readonly lots: List<Lot> = [],
  pub readonly cards: List<Card> = [],
  pub readonly orders: List<Order> = [],
  last_card_id: Int = 0,
  last_lot_number: Int = first_lot_number - 1,
  last_order_number: Int = 0,
}
  // A saved board or a backup that breaks one of these can't be opened. First, no id is used twice,
  // and the next that's given out is new.
  claim @varieties.all_distinct(variety => variety.id)
  claim @customers.all_distinct(customer => customer.id)
  claim @lots.all_distinct(lot => lot.number)
  claim every lot in @lots { lot.number <= @last_lot_number }
  claim have_sound_ids(@cards, @lots, @last_card_id)
  claim have_sound_numbers(@orders, @last_order_number)
  // An order's customer and its variety stay listed.
  claim every order in @orders { order.is_listed(@customers, @varieties) }
  // An order never holds the wrong product, or more than its quantity.
  claim are_as_ordered(@cards, @lots, @orders)
  claim are_within_quantity(@cards, @lots, @orders)
  // Every card has its stems, and every lot has a card.
  claim are_filled(@cards, @lots)
  claim every lot in @lots { is_held(lot, @cards) }
  // Every flower on the board ages at its variety's rate for the temperature of its card's place.
  claim are_settled(@cards, @lots, @temperatures)
  // So does every flower in the log, from when a board is made or read.
  claim every pub method {
    if is_log_settled(old @cards, old @lots, old @temperatures) {
      is_log_settled(@cards, @lots, @temperatures)
    }
  }
  // The rest are about each change, and the exceptions have claims of their own. Only time and a
  // late move change a stem's life or its history.
  claim every pub method except [advance_to, move_late, receive, clear_log] {
    keeps_stems(@lots, old @lots)
  }
  // Nothing else sets the clock, which would let minutes pass without aging, or a temperature.
  claim every pub method except [advance_to] { @now == old @now }
  claim every pub method except [set_celsius] { @temperatures == old @temperatures }
  claim every pub method except [save_customer, remove_customer] { @customers == old @customers }
  claim every pub method except [save_variety, remove_variety] { @varieties == old @varieties }
  claim every pub method except [place_order, save_order, cancel_order, ship_order] {
    @orders == old @orders
  }
  // A card stays with its order until she frees it, or one of the two goes.
  claim every pub method except [free, fill, discard, cancel_order, ship_order] {
    keeps_reservations(@cards, old @cards)
  }
  // Only a new order moves the numbering on, and nothing sets it back.
  claim every pub method except [place_order] { @last_order_number == old @last_order_number }
  // She can't enter two customers with the same city and name, though an older board may have them.
  claim every pub method {
    if has_no_namesakes(old @customers) { has_no_namesakes(@customers) }
  }
  // A lot ages by the rates that she sees in the list, and only saving a variety changes them.
  claim every pub method {
    if follow_the_list(old @lots, old @varieties) { follow_the_list(@lots, @varieties) }
  }
  claim every pub method except [receive, clear_log, save_variety] {
    keeps_varieties(@lots, old @lots)
  }
  // No other change can pass a card off as shipped, or bring back one that has left.
  claim every pub method except [ship, ship_order, discard, put_back, undo_departure, clear_log] {
    keeps_log(@cards, old @cards)
  }
  // A change that's refused changes nothing.
  claim every pub method { succeeds or identical(self, old self) }
  // Stems only change cards in a split, a bunching or a taking apart.
  claim every pub method except [
    receive,
    clear_log,
    split,
    make_bouquets,
    take_apart,
    reserve,
    fill,
  ] { keeps_layout(@lots, old @lots) }
  // A stem that's on a card stays on one, until that card is cleared from the log.
  claim every pub method except [receive, clear_log] {
    strands_nothing(@cards, @lots, old @cards, old @lots, none)
  }

pub fn Board.new(varieties: [Variety], customers: [Customer]) -> Board {
  proved require varieties.all_distinct(variety => variety.id)
  proved require customers.all_distinct(customer => customer.id)

  Board { varieties, customers }
}

pub fn Board.celsius(self, place: Place) -> Celsius { @temperatures[Int(place)] }

pub fn Board.flowers_on(self, card_id: Int) -> List<Flower> {
  // No flower on the card is overlooked when it's judged.
  claim every lot in @lots {
    every index, part in lot.parts { part.card != card_id or result.has(lot.flower(index)) }
  }

  // None is another card's, and none is counted twice.
  claim every flower in result {
    any lot in @lots { is_on_card(flower, lot, card_id) }
  }

  claim result.size == count_parts(@lots, card_id)
  claim result.sum(flower => flower.stems) == count_stems(@lots, card_id)

  @lots.flat_map(lot => lot.flowers_on(card_id))
}

pub fn Board.lot_of(self, flower: Flower) -> read Lot { @lots[@find_lot(flower)] }

pub fn Board.part_of(self, flower: Flower) -> read Part { @lot_of(flower).parts[flower.part_index] }

fn Board.find_lot(self, flower: Flower) -> Size {
  @lots.find_where(lot => lot.number == flower.lot_number) else panic("a flower has no lot")
}

fn Board.find_card(self, id: Int) -> Size {
  @cards.find_where(card => card.id == id and card.departure is none) else fail Refusal.card_gone
}

fn Board.find_free_card(self, id: Int) -> Size {
  at = @find_card(id)
  if @cards[at].order is some(number) { fail Refusal.card_reserved(number) }
  at
}

// If the clock has been set back, nothing grows younger, and aging goes on from the new time.
pub fn Board.advance_to(edit self, now: Minute) {
  claim @lots.size == old @lots.size
  claim every i, lot in old @lots { is_no_fresher(@lots[i], lot) }
  claim every i, lot in old @lots { has_aged_by(@lots[i], lot, max(0, now - old @now)) }

  // The next call counts from here. So a clock that's set back and then put right is charged for
  // the jump forward.
  claim identical(self, Board { ..old self, now, lots: @lots })

  elapsed = max(0, now - @now)
  @lots = @lots.map(lot => lot.aged(elapsed))
  proof layout_is_kept(@lots, old @lots)
  proof layout_keeps_orders(@cards, @lots, old @lots, @orders)
  @now = now
}

// Returns the id of the new lot's card.
pub fn Board.receive(edit self, delivery: Delivery) -> Int {
  claim succeeds == (old @varieties).has(delivery.variety)
  claim if succeeds {
    @lots.size == old @lots.size + 1 and (old @lots).is_prefix_of(@lots)
  }

  claim if succeeds { @cards == old @cards + [Card { id: result, place: :intake }] }
  claim if succeeds {
    @lots.last() is some(lot) and is_just_delivered(lot, delivery, result)
  }

  if not @varieties.has(delivery.variety) { fail Refusal.variety_changed }
  id = @next_card_id()
  @last_lot_number += 1
  @lots.push(Lot(@last_lot_number, delivery, id, @celsius(:intake), @now))
  @cards.push(Card { id, place: :intake })
  prove every card in old @cards { has_same_flowers(@lots, old @lots, card.id) }
  proof same_flowers_keep_orders(@cards, @lots, old @cards, old @lots, @orders)
  id
}

fn Board.next_card_id(edit self) -> Int {
  claim result == old @last_card_id + 1
  claim identical(self, Board { ..old self, last_card_id: result })
  claim count_parts(@lots, result) == 0 and count_stems(@lots, result) == 0

  @last_card_id += 1
  @last_card_id
}
