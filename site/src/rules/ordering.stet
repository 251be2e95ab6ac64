// The changes to a board that concern its orders.
part of board

// The orders as they're listed.
pub fn Board.timetable(self) -> List<Order> {
  claim is_permutation(result, @orders)
  claim every i in 1..result.size {
    (result[i - 1].leaves_at, result[i - 1].number) <= (result[i].leaves_at, result[i].number)
  }

  @orders.sorted_by(order => (order.leaves_at, order.number))
}

pub fn Board.booking(self, order: Order) -> Booking {
  claim result.order == order and result.held == held_by(order.number, @cards, @lots)
  claim result.shortfall() == order.quantity - held_by(order.number, @cards, @lots)
  claim every id: Int {
    result.cards.has(id) == any card in @cards { card.id == id and card.order == order.number }
  }

  cards = @cards.filter(card => card.order == order.number)
  held = reservations.count_held(order.number, cards, @lots)
  Booking { order, cards: cards.map(card => card.id).sorted(), held }
}

pub fn Board.customer_of(self, order: Order) -> Customer {
  claim @customers.has(result) and result.id == order.customer_id

  @customers.first_where(it => it.id == order.customer_id) else panic("an order has no customer")
}

// A late order is judged as leaving now.
pub fn Board.trip_for(self, order: Order) -> Trip {
  claim result.wait == if order.leaves_at > @now { order.leaves_at - @now } else { 0 }
  claim result.is_late == (order.leaves_at < @now)
  claim @customers.has(result.customer) and result.customer.id == order.customer_id
  claim result.cooler == @celsius(:cooler)

  wait = max(0, order.leaves_at - @now)
  Trip {
    wait,
    is_late: order.is_late(@now),
    customer: @customer_of(order),
    cooler: @celsius(:cooler),
  }
}

// How a card stands for an order, whether or not it's reserved for it.
pub fn Board.standing(self, card_id: Int, order: Order) -> Standing {
  standing_for(@flowers_on(card_id), @trip_for(order))
}

// Returns the new order's number.
pub fn Board.place_order(
  edit self,
  customer_id: Int,
  product: Product,
  quantity: Stems,
  leaves_at: Minute,
) -> Int {
  claim succeeds
    == (@customers.any(customer => customer.id == customer_id) and product.is_listed(@varieties))
  claim if succeeds {
    result == old @last_order_number + 1 and result == @last_order_number
  }

  claim if succeeds {
    @orders == old @orders + [Order { number: result, customer_id, product, quantity, leaves_at }]
  }

  claim @cards == old @cards and @lots == old @lots

  if not @customers.any(customer => customer.id == customer_id) { fail Refusal.customer_gone }
  if not product.is_listed(@varieties) { fail Refusal.variety_gone }
  number = @last_order_number + 1
  @last_order_number = number
  @orders.push(Order { number, customer_id, product, quantity, leaves_at })
  number
}

// The order, and what it holds, are still as she saw them.
spec fn is_current(board: Board, was: Booking) -> Bool {
  board.orders.has(was.order) and board.booking(was.order) == was
}

// Returns the order's position.
fn Board.find_unchanged(self, was: Booking) -> Size {
  claim succeeds == is_current(self, was)
  claim fails or @orders.get(result) == was.order

  at = @orders.find(was.order) else fail Refusal.order_changed
  if @booking(was.order) != was { fail Refusal.order_changed }
  at
}

// Changes the order that she saw as `was`.
pub fn Board.save_order(edit self, was: Booking, quantity: Stems, leaves_at: Minute) {
  claim succeeds
    == (is_current(old self, was) and quantity >= held_by(was.order.number, @cards, @lots))
  claim if succeeds {
    @orders == (old @orders).map(order => if order == was.order {
      Order { ..order, quantity, leaves_at }
    } else {
      order
    })
  }

  claim @cards == old @cards and @lots == old @lots

  at = @find_unchanged(was)
  if quantity < was.held { fail Refusal.holds_more(was.held) }
  @orders[at] = Order { ..was.order, quantity, leaves_at }
}

pub fn Board.cancel_order(edit self, was: Booking) {
  claim succeeds == is_current(old self, was)
  claim if succeeds {
    @orders == (old @orders).filter(order => order.number != was.order.number)
  }

  claim if succeeds {
    @cards
      == (old @cards).map(card => if card.order == was.order.number { freed(card) } else { card })
  }

  _ = @find_unchanged(was)
  number = was.order.number
  @cards = @cards.map(card => if card.order == number { freed(card) } else { card })
  @orders.retain(order => order.number != number)
}

fn freed(card: Card) -> Card { Card { ..card, order: none } }

pub fn Board.free(edit self, id: Int) {
  claim succeeds == is_on_board(old @cards, id)
  claim if succeeds {
    @cards == (old @cards).map(card => if card.id == id { freed(card) } else { card })
  }

  at = @find_card(id)
  @cards[at].order = none
}

// The card is free, is what the order asks for, and would make it, if need be by way of the cooler.
spec fn is_usable(board: Board, card: Card, order: Order) -> Bool {
  card.departure is none
    and card.order is none
    and is_product(card, board.lots, order.product)
    and board.standing(card.id, order) != :wont_make_it
}

fn Board.can_use(self, card: Card, order: Order) -> Bool {
  claim result == is_usable(self, card, order)

  card.departure is none
    and card.order is none
    and reservations.matches(card, @lots, order.product)
    and @standing(card.id, order) != :wont_make_it
}

pub fn Board.can_reserve(self, card: Card, order: Order) -> Bool {
  claim result
    == (is_usable(self, card, order) and held_by(order.number, @cards, @lots) < order.quantity)

  @can_use(card, order) and @booking(order).shortfall() > 0
}

// Reserves a card, or as much of it as the order lacks.
pub fn Board.reserve(edit self, id: Int, number: Int) {
  claim succeeds == any card in old @cards {
    card.id == id and any order in old @orders {
      order.number == number and (old self).can_reserve(card, order)
    }
  }

  claim every card in old @cards { card.id == id or is_untouched(card, self, old self) }
  claim every card in old @cards {
    every order in old @orders {
      if succeeds and card.id == id and order.number == number {
        held_by(number, @cards, @lots) == min(
          order.quantity,
          held_by(number, old @cards, old @lots) + amount_on(card, old @lots),
        )
      }
    }
  }

  order = @find_order(number)
  card = copy @cards[@find_free_card(id)]
  if not @can_reserve(card, order) { fail Refusal.not_wanted(number) }
  _ = @set_aside(card, order, @booking(order).shortfall())
}

fn Board.find_order(self, number: Int) -> Order {
  @orders.first_where(order => order.number == number) else fail Refusal.order_gone
}

fn kept_for(card: Card, order: Order) -> Card { Card { ..card, order: order.number } }

spec fn is_untouched(card: Card, after: Board, before: Board) -> Bool {
  after.cards.has(card) and count_stems(after.lots, card.id) == count_stems(before.lots, card.id)
}

// Returns how much it reserved. If the card has more than is needed, the rest stays on it, free.
fn Board.set_aside(edit self, card: Card, order: Order, needed: Stems) -> Int {
  proved require @cards.has(card) and card.departure is none and card.order is none
  proved require @orders.has(order) and is_product(card, @lots, order.product)
  proved require needed == order.quantity - held_by(order.number, @cards, @lots)
  claim succeeds and result == min(needed, amount_on(card, old @lots))
  claim succeeds and held_by(order.number, @cards, @lots) == order.quantity - needed + result
  claim if amount_on(card, old @lots) <= needed {
    identical(self, Board { ..old self, cards: @cards })
      and @cards == (old @cards).map(it => if it == card { kept_for(card, order) } else { it })
  }

  claim every other in old @cards { other == card or is_untouched(other, self, old self) }
  claim every other in @cards {
    (old @cards).has(other)
      or (other.place == card.place and (other.id == card.id or not has_card(old @cards, other.id)))
  }

  // The rest is what Board asks of each of its changes.
  claim identical(self, Board {
    ..old self,
    cards: @cards,
    lots: @lots,
    last_card_id: @last_card_id,
  })

  claim keeps_stems(@lots, old @lots) and keeps_varieties(@lots, old @lots)
  claim keeps_log(@cards, old @cards)
    and strands_nothing(@cards, @lots, old @cards, old @lots, none)
  claim if is_log_settled(old @cards, old @lots, @temperatures) {
    is_log_settled(@cards, @lots, @temperatures)
  }

  amount = reservations.amount_of(card, @lots)
  id = if amount > needed { @split(card.id, needed) } else { card.id }
  at = @find_card(id)
  @cards[at].order = order.number
  min(amount, needed)
}

// Frees the order's cards that won't make it, and then reserves the best that are free.
pub fn Board.fill(edit self, number: Int) {
  spec wanted = (old @orders).first_where(order => order.number == number)
  claim succeeds == (wanted is not none)

  // It frees just those, and takes nothing that's another order's or that won't make it.
  claim if wanted is some(order) {
    every card in old @cards {
      if (old self).is_hopeless(card, order) {
        @cards.has(freed(card))
      } else {
        is_usable(old self, card, order) or is_untouched(card, self, old self)
      }
    }
  }

  // The order is only left short if it has every card that it could use.
  claim if wanted is some(order) and held_by(number, @cards, @lots) < order.quantity {
    every card in old @cards {
      if is_usable(old self, card, order) { @cards.has(kept_for(card, order)) }
    }
  }

  // It only draws on a card once it has all of each better one.
  claim if wanted is some(order) {
    every i, better in old @cards {
      every j, worse in old @cards {
        if is_usable(old self, better, order)
            and is_usable(old self, worse, order)
            and (old self).offer(i, order).comes_before((old self).offer(j, order)) {
          @cards.has(kept_for(better, order)) or is_untouched(worse, self, old self)
        }
      }
    }
  }

  // It moves nothing.
  claim every was in old @cards {
    every card in @cards { card.id != was.id or card.place == was.place }
  }

  order = @find_order(number)
  offers = @offers(order)
  @free_hopeless(order)
  spec start = @cards
  var needed = @booking(order).shortfall()
  if needed == 0 { return }
  for done, offer in offers {
    invariant identical(self, Board { ..old self, cards: @cards }) and @cards.size == start.size

    // Each offer so far was taken whole, and the order is still short.
    invariant 0 < needed == order.quantity - held_by(number, @cards, @lots)
    invariant every i, card in start {
      @cards[i] == card or any k in 0..done { offers[k].at == i }
    }

    invariant every k in 0..done { @cards[offers[k].at] == kept_for(offers[k].card, order) }

    prove @cards[offer.at] == offer.card
    prove every i, card in old @cards { @cards[i] == Card { ..card, order: @cards[i].order } }

    // Of the cards that it could use, those before this one are taken, and those after are free.
    prove every i, card in old @cards {
      if is_usable(old self, card, order) {
        other = (old self).offer(i, order)
        if other.comes_before(offer) {
          @cards[i] == kept_for(card, order)
        } else {
          @cards[i] == card
        }
      }
    }

    spec before = @cards
    needed -= @set_aside(offer.card, order, needed)
    prove every i, card in before {
      i == offer.at
        or (@cards.has(card) and count_stems(@lots, card.id) == count_stems(old @lots, card.id))
    }

    prove every i, was in old @cards {
      every card in @cards { card.id != was.id or card.place == was.place }
    } by {
      prove before[i].id == was.id and before[i].place == was.place and has_card(before, was.id)
    }

    if needed == 0 { return }
  }
}

fn Board.free_hopeless(edit self, order: Order) {
  claim identical(self, Board { ..old self, cards: @cards }) and @cards.size == old @cards.size
  claim every i, card in old @cards {
    @cards[i] == if (old self).is_hopeless(card, order) { freed(card) } else { card }
  }

  @cards = @cards.map(card => if @is_hopeless(card, order) { freed(card) } else { card })
}

fn Board.is_hopeless(self, card: Card, order: Order) -> Bool {
  card.order == order.number and @standing(card.id, order) == :wont_make_it
}

// A free card that an order could use, its position on the board, and the life of its
// shortest-lived flower.
data Offer { card: Card, at: Size, needs_cooling: Bool, life: Life }

spec fn Offer.comes_before(self, other: Offer) -> Bool {
  if @needs_cooling != other.needs_cooling {
    other.needs_cooling
  } else {
    @life < other.life or (@life == other.life and @at < other.at)
  }
}

// The best come first.
fn Board.offers(self, order: Order) -> List<Offer> {
  claim every offer in result {
    @cards.get(offer.at) == offer.card
      and is_usable(self, offer.card, order)
      and offer == @offer(offer.at, order)
  }

  claim every at, card in @cards {
    if is_usable(self, card, order) {
      any offer in result { offer.at == at }
    }
  }

  claim every later in 0..result.size {
    every earlier in 0..later { result[earlier].comes_before(result[later]) }
  }

  var offers = List<Offer>()
  for at, card in @cards {
    invariant every offer in offers {
      offer.at < at
        and @cards.get(offer.at) == offer.card
        and is_usable(self, offer.card, order)
        and offer == @offer(offer.at, order)
    }

    invariant offers.all_distinct(offer => offer.at)
    invariant every i in 0..at {
      if is_usable(self, @cards[i], order) {
        any offer in offers { offer.at == i }
      }
    }

    if @can_use(card, order) { offers.push(@offer(at, order)) }
  }

  offers.sort_by(offer => (offer.needs_cooling, offer.life, offer.at))
  offers
}

fn Board.offer(self, at: Size, order: Order) -> Offer {
  require at < @cards.size
  spec flowers = @flowers_on(@cards[at].id)
  claim result.at == at and result.card == @cards[at]
  claim result.needs_cooling
    == not are_fit_after(flowers, @trip_for(order).wait, @customer_of(order))
  claim every flower in flowers { result.life <= flower.life }
  claim any flower in flowers { result.life == flower.life }

  card = @cards[at]
  weakest = shortest_lived(@flowers_on(card.id))
  can_wait = @standing(card.id, order) is :on_course | :leave_within(_)
  Offer { card, at, needs_cooling: not can_wait, life: weakest.life }
}

// Moves all of an order's cards to the truck.
pub fn Board.load(edit self, number: Int) {
  claim succeeds == any order in old @orders { order.number == number }
  claim keeps_past(@lots, old @lots)
  claim if succeeds {
    @cards == (old @cards).map(card => if card.order == number {
      Card { ..card, place: :truck }
    } else {
      card
    })
  }

  _ = @find_order(number)
  ids = @cards.filter(card => card.order == number).map(card => card.id)
  @cards =
    @cards.map(card => if card.order == number { Card { ..card, place: :truck } } else { card })
  prove every card in @cards { ids.has(card.id) == (card.order == number) }
  holdings.move(edit @lots, ids, :truck, @temperatures, @now)
  proof layout_keeps_orders(@cards, @lots, old @lots, @orders)
}

// The order is full, and each of its cards is in the truck and can reach the customer now.
spec fn is_ready(board: Board, order: Order) -> Bool {
  held_by(order.number, board.cards, board.lots) == order.quantity and every card in board.cards {
    if card.order == order.number {
      card.place == :truck and are_fit_after(board.flowers_on(card.id), 0, board.customer_of(order))
    }
  }
}

// Fails with the reason why an order can't ship.
pub fn Board.check_shipment(self, was: Booking) {
  claim succeeds == (is_current(self, was) and is_ready(self, was.order))

  _ = @find_unchanged(was)
  if was.shortfall() > 0 { fail Refusal.order_short(was.shortfall()) }
  cards = @cards.filter(card => card.order == was.order.number)
  if cards.any(card => card.place != :truck) { fail Refusal.order_not_loaded }
  customer = @customer_of(was.order)
  if cards.any(card => not can_reach(@flowers_on(card.id), customer)) {
    fail Refusal.order_below_minimum
  }
}

// Logs each of an order's cards, and removes the order.
pub fn Board.ship_order(edit self, was: Booking) {
  spec number = was.order.number
  claim succeeds == (is_current(old self, was) and is_ready(old self, was.order))
  claim if succeeds {
    @orders == (old @orders).filter(order => order.number != number)
  }

  claim @lots == old @lots and @cards.size == old @cards.size

  // All of its cards leave, and no other does.
  claim every i, card in old @cards {
    if succeeds and card.order == number {
      is_shipped(@cards[i], card, old self, was.order)
    } else {
      @cards[i] == card
    }
  }

  @check_shipment(was)
  order = was.order
  customer = @customer_of(order)
  @cards = @cards.map(card => if card.order == order.number {
    @departed(card, shipment(@flowers_on(card.id), customer), in_order: order.number)
  } else {
    card
  })

  @orders.retain(other => other.number != order.number)
}

// The log has the time, the order, the customer's city and name, and the days of the flower that's
// shortest-lived on arrival, which are no fewer than the customer's minimum.
spec fn is_shipped(after: Card, before: Card, board: Board, order: Order) -> Bool {
  (flowers, customer) = (board.flowers_on(before.id), board.customer_of(order))
  after.departure is some(left)
    and after == Card { ..before, order: none, departure: left }
    and left.at == board.now
    and left.order == order.number
    and left.outcome is :shipped(label, life)
    and label == full_label(customer)
    and life >= minimum_life(customer)
    and (every flower in flowers { life <= left_on_arrival(flower, customer) })
    and any flower in flowers { life == left_on_arrival(flower, customer) }
}
