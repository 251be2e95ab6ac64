// Taking a card off the board and into the log, and putting it back.
part of board

pub fn Board.ship(edit self, id: Int, customer_id: Int) {
  // No customer is sent a flower that will arrive below their minimum.
  claim if succeeds {
    any customer in @customers {
      customer.id == customer_id
        and every flower in (old self).flowers_on(id) { is_fit_after(flower, 0, customer) }
    }
  }

  // A free card that's loaded and fit does ship, and none ships twice.
  spec is_loaded = any card in old @cards {
    card.id == id and card.departure is none and card.place == :truck
  }

  spec is_fit = any customer in old @customers {
    customer.id == customer_id and are_fit_after((old self).flowers_on(id), 0, customer)
  }

  claim succeeds == (is_loaded and is_fit and not is_reserved(old @cards, id))
  claim if succeeds { not is_on_board(@cards, id) }
  claim @lots == old @lots

  // Only this card leaves, and the log has the customer's city and name, and the days that it
  // arrives with.
  claim every customer in old @customers {
    if succeeds and customer.id == customer_id {
      any flower in (old self).flowers_on(id) {
        life = flower.life_on_arrival(customer)
        has_left(@cards, old @cards, id, Departure {
          at: @now,
          outcome: :shipped(full_label(customer), life),
        }) and every other in (old self).flowers_on(id) { life <= left_on_arrival(other, customer) }
      }
    }
  }

  at = @find_free_card(id)
  if @cards[at].place != :truck { fail Refusal.not_loaded }
  customer =
    @customers.first_where(other => other.id == customer_id) else fail Refusal.customer_gone
  flowers = @flowers_on(id)
  if not can_reach(flowers, customer) { fail Refusal.below_minimum }
  @cards[at] = @departed(@cards[at], shipment(flowers, customer))
}

fn shipment(flowers: [Flower], customer: Customer) -> Outcome {
  :shipped(full_label(customer), weakest_on_arrival(flowers, customer).life_on_arrival(customer))
}

pub fn Board.discard(edit self, id: Int) {
  claim succeeds == is_on_board(old @cards, id)
  claim if succeeds {
    has_left(@cards, old @cards, id, Departure { at: @now, outcome: :discarded })
  }

  claim @lots == old @lots

  at = @find_card(id)
  @cards[at] = @departed(@cards[at], :discarded)
}

spec fn has_left(after: [Card], before: [Card], id: Int, departure: Departure) -> Bool {
  after == before.map(card => if card.id == id {
    Card { ..card, departure, order: none }
  } else {
    card
  })
}

// The card as the log has it, once it has left now. That frees it.
fn Board.departed(self, card: Card, outcome: Outcome, in_order: Int? = none) -> Card {
  Card { ..card, order: none, departure: Departure { at: @now, outcome, order: in_order } }
}

// A card in the log has aged as if it still stood in its last place, so it comes back as it is.
pub fn Board.put_back(edit self, id: Int) {
  claim succeeds == has_card(old @cards, id)
  claim @cards
    == (old @cards).map(card => if card.id == id { Card { ..card, departure: none } } else { card })
  claim keeps_past(@lots, old @lots)
  claim if is_log_settled(old @cards, old @lots, @temperatures) { @lots == old @lots }

  at = @cards.find_where(card => card.id == id) else fail Refusal.card_gone
  @cards[at].departure = none

  // This changes nothing on a board that came through `read`, but the saved type allows others.
  holdings.update_paces(edit @lots, @cards, @cards[at].place, @temperatures, @now)
  proof layout_keeps_orders(@cards, @lots, old @lots, @orders)
}

// Puts back a card that was seen to leave. By now it may have left again, or a backup may have
// given its id to another.
pub fn Board.undo_departure(edit self, was: Card) {
  claim succeeds == (old @cards).has(was)
  claim if succeeds {
    @cards
      == (old @cards).map(card => if card == was { Card { ..card, departure: none } } else { card })
  }

  if not @cards.has(was) { fail Refusal.card_changed }
  @put_back(was.id)
}

// Forgets the cards that have left, and each lot that has nothing on the board any more.
pub fn Board.clear_log(edit self) {
  claim @cards == (old @cards).filter(card => card.departure is none)
  claim @lots == (old @lots).filter(lot => is_held(lot, @cards))

  @cards.retain(card => card.departure is none)
  ids = Set.of(@cards.map(card => card.id))
  prove every id: Int { ids.has(id) == has_card(@cards, id) }
  proof filter_same(
    @lots,
    lot => lot.parts.any(part => ids.has(part.card)),
    lot => is_held(lot, @cards),
  )
  @lots.retain(lot => lot.parts.any(part => ids.has(part.card)))
  prove every card in @cards {
    count_parts(@lots, card.id) == count_parts(old @lots, card.id)
  } by {
    // A lot that's dropped had no part on any card that stays.
    held_lots_have_every_part(old @lots, @cards, card.id)
  }

  prove every card in @cards { has_same_flowers(@lots, old @lots, card.id) } by {
    held_lots_have_every_stem(old @lots, @cards, card.id)
  }

  proof same_flowers_keep_orders(@cards, @lots, old @cards, old @lots, @orders)
}
