// What lies ahead for each card, and which of them most needs the cooler.
import ./aging { Life, colder_is_slower }
import ./board { Board }
import ./card { Card }
import ./holdings { count_parts }
import ./lot { climate_for }
import ./order { Order }
import ./part { Climate }
import ./reach {
  Customer, Flower, are_fit_after, is_deadline, left_on_arrival, minimum_life, minutes_to_leave,
  shortest_lived, total_stems, weakest_on_arrival,
}
import ./standing { Standing, is_true_standing }

// How a card would fare with one customer. It has no `minutes_to_leave` if it's too late already.
pub data Prospect {
  customer: Customer,
  life_on_arrival: Life,
  judged_by: Text,
  minutes_to_leave: Int?,
}

// The next thing that a card stands to lose. That's a customer, or with none left, the last of its
// life.
pub data Loss { customer: Customer?, minutes: Int, minutes_if_cooled: Int }

pub data Reservation { order: Order, standing: Standing }

pub data Outlook {
  card: Card,
  flowers: List<Flower>,
  weakest: Flower,
  prospects: List<Prospect>,
  next_loss: Loss?,
  is_warmer_than_cooler: Bool,
  reservation: Reservation?,
}

// All that a card shows is true of its own flowers, and of the board's customers and temperatures.
spec fn is_true_outlook(shown: Outlook, board: Board) -> Bool {
  flowers = shown.flowers
  flowers == board.flowers_on(shown.card.id)
    and flowers.has(shown.weakest)
    and (every flower in flowers { shown.weakest.life <= flower.life })
    and shown.prospects.size == board.customers.size
    and (every i, customer in board.customers {
      is_true_prospect(shown.prospects[i], flowers, customer)
    })
    and is_next_loss(shown.next_loss, flowers, cooled(board, flowers), board.customers)
    and shown.is_warmer_than_cooler == (board.celsius(shown.card.place) > board.celsius(:cooler))
    and shown.reservation?.order.number == shown.card.order
    and if shown.reservation is some(kept) {
      board.orders.has(kept.order)
        and is_true_standing(kept.standing, flowers, board.trip_for(kept.order))
    }
}

// One for each card that's on the board.
pub fn outlooks(board: Board) -> List<Outlook> {
  claim result.map(shown => shown.card) == board.cards.filter(card => card.departure is none)
  claim every shown in result { is_true_outlook(shown, board) }

  // A card that's waiting for no set time can't be called safe.
  claim every shown in result {
    if shown.reservation is some(kept) and kept.order.leaves_at < board.now {
      kept.standing != :on_course
    }
  }

  board.cards.filter(card => card.departure is none).map(card => outlook_for(board, card))
}

fn outlook_for(board: Board, card: Card) -> Outlook {
  proved require board.cards.has(card) and count_parts(board.lots, card.id) > 0
  claim result.card == card and is_true_outlook(result, board)

  flowers = board.flowers_on(card.id)
  weakest = shortest_lived(flowers)
  Outlook {
    card,
    flowers,
    weakest,
    prospects: board.customers.map(customer => prospect_for(flowers, customer)),
    next_loss: next_loss(flowers, cooled(board, flowers), board.customers),
    is_warmer_than_cooler: board.celsius(card.place) > board.celsius(:cooler),
    reservation: reservation_for(board, card, flowers),
  }
}

fn reservation_for(board: Board, card: Card, flowers: [Flower]) -> Reservation? {
  number = try card.order
  order = board.orders.first_where(it => it.number == number) else panic("a card has no order")
  Reservation { order, standing: standing.standing_for(flowers, board.trip_for(order)) }
}

spec fn is_true_prospect(shown: Prospect, flowers: [Flower], customer: Customer) -> Bool {
  shown.customer == customer
    and (every flower in flowers { shown.life_on_arrival <= left_on_arrival(flower, customer) })
    and (any flower in flowers {
      shown.life_on_arrival == left_on_arrival(flower, customer)
        and shown.judged_by == flower.variety.name
    })
    and match shown.minutes_to_leave {
      some(wait) => is_deadline(wait, flowers, customer)
      none => not are_fit_after(flowers, 0, customer)
    }
}

pub fn prospect_for(flowers: [Flower], customer: Customer) -> Prospect {
  require flowers.size > 0
  claim is_true_prospect(result, flowers, customer)

  // A city is never offered beside a figure that misses its minimum, or struck out beside one that
  // meets it.
  claim result.is_open() == (result.life_on_arrival >= minimum_life(customer))

  weakest = weakest_on_arrival(flowers, customer)
  Prospect {
    customer,
    life_on_arrival: weakest.life_on_arrival(customer),
    judged_by: weakest.variety.name,
    minutes_to_leave: minutes_to_leave(flowers, customer),
  }
}

// The same flowers, as if they had just been put in the cooler.
pub fn cooled(board: Board, flowers: [Flower]) -> List<Flower> {
  spec cold = board.celsius(:cooler)
  claim result.size == flowers.size
  claim every i, flower in flowers {
    climate = Climate { place: :cooler, celsius: cold, pace: flower.variety.curve.pace(cold) }
    result[i] == Flower { ..flower, climate }
  }

  celsius = board.celsius(:cooler)
  flowers.map(flower => Flower { ..flower, climate: climate_for(flower.variety, :cooler, celsius) })
}

// The first of the flowers runs out of life within a minute after this.
spec fn is_spent_in(minutes: Int, flowers: [Flower]) -> Bool {
  (every flower in flowers { minutes * flower.climate.pace <= flower.life })
    and any flower in flowers { (minutes + 1) * flower.climate.pace > flower.life }
}

// No customer who's in reach now is lost any sooner than the one that's named.
spec fn is_first_customer_lost(
  loss: Loss,
  flowers: [Flower],
  if_cooled: [Flower],
  customers: [Customer],
) -> Bool {
  (any customer in customers {
    loss.customer == customer
      and is_deadline(loss.minutes, flowers, customer)
      and is_deadline(loss.minutes_if_cooled, if_cooled, customer)
  })
    and every customer in customers {
      if are_fit_after(flowers, 0, customer) { are_fit_after(flowers, loss.minutes, customer) }
    }
}

spec fn is_next_loss(
  next: Loss?,
  flowers: [Flower],
  if_cooled: [Flower],
  customers: [Customer],
) -> Bool {
  if any customer in customers { are_fit_after(flowers, 0, customer) } {
    next is some(loss) and is_first_customer_lost(loss, flowers, if_cooled, customers)
  } else if every flower in flowers { flower.life > 0 } {
    next is some(loss)
      and loss.customer is none
      and is_spent_in(loss.minutes, flowers)
      and is_spent_in(loss.minutes_if_cooled, if_cooled)
  } else {
    next is none
  }
}

fn next_loss(flowers: [Flower], if_cooled: [Flower], customers: [Customer]) -> Loss? {
  proved require flowers.size > 0 and if_cooled.size == flowers.size
  proved require every i, flower in flowers {
    if_cooled[i].life == flower.life and if_cooled[i].variety == flower.variety
  }

  claim is_next_loss(result, flowers, if_cooled, customers)

  losses = customers.filter_map(customer => Loss {
    customer,
    minutes: try minutes_to_leave(flowers, customer),
    minutes_if_cooled: try minutes_to_leave(if_cooled, customer),
  })

  if losses.min_by(loss => loss.minutes) is some(first) {
    prove every customer in customers {
      if are_fit_after(flowers, 0, customer) { are_fit_after(flowers, first.minutes, customer) }
    }

    return first
  }

  if flowers.any(flower => flower.life == 0) { return none }
  Loss {
    customer: none,
    minutes: try minutes_to_wilt(flowers),
    minutes_if_cooled: try minutes_to_wilt(if_cooled),
  }
}

fn minutes_to_wilt(flowers: [Flower]) -> Int? {
  claim if result is some(minutes) { is_spent_in(minutes, flowers) } else { flowers.is_empty() }

  flowers.map(flower => Int(flower.life) / flower.climate.pace).min()
}

pub fn Prospect.is_open(self) -> Bool { @minutes_to_leave is not none }

pub fn Outlook.stems(self) -> Int { total_stems(@flowers) }

// It can reach the customer, and isn't reserved for someone else.
pub fn Outlook.can_go_to(self, customer_id: Int) -> Bool {
  spec is_theirs = @reservation is none or @reservation?.order.customer_id == customer_id
  claim result
    == (is_theirs and any prospect in @prospects {
      prospect.customer.id == customer_id and prospect.minutes_to_leave is not none
    })

  if @reservation is some(kept) and kept.order.customer_id != customer_id { return false }
  @prospects.any(prospect => prospect.customer.id == customer_id and prospect.is_open())
}

pub fn Outlook.is_on_course(self) -> Bool { @reservation?.standing == :on_course }

// How long she has to save it for its order. That's its "Cool within", or its "Leave within" if
// it's somewhere warmer than the cooler.
pub fn Outlook.minutes_to_act(self) -> Int? {
  claim every minutes: Int {
    (result == minutes)
      == (@reservation?.standing == :cool_within(minutes)
        or (@reservation?.standing == :leave_within(minutes) and @is_warmer_than_cooler))
  }

  match (try @reservation).standing {
    :cool_within(minutes) => minutes
    :leave_within(minutes) if @is_warmer_than_cooler => minutes
    else => none
  }
}

// What the cooler would put off, if it would help this card at all.
pub fn Outlook.loss_to_put_off(self) -> Loss? {
  claim (result is none) == (@next_loss is none or not @is_warmer_than_cooler or @is_on_course())
  claim result is none or result == @next_loss

  if @is_warmer_than_cooler and not @is_on_course() { @next_loss } else { none }
}

// The advice does no harm. Each flower on a card that could be picked would age more slowly in the
// cooler.
pub proof fn cooling_helps(board: Board, card: Card) {
  require board.cards.has(card) and card.departure is none
  require board.celsius(card.place) > board.celsius(:cooler)
  claim every flower in board.flowers_on(card.id) {
    flower.variety.curve.pace(board.celsius(:cooler)) < flower.climate.pace
  } by {
    colder_is_slower(flower.variety.curve, board.celsius(:cooler), board.celsius(card.place))
  }
}

// The board never says "Nothing to cool" while the cooler could still help a late order's card.
pub proof fn late_cards_get_advice(board: Board, card: Card, order: Order) {
  require board.cards.has(card) and card.departure is none and card.order == order.number
  require board.orders.has(order) and order.leaves_at < board.now
  require are_fit_after(board.flowers_on(card.id), 0, board.customer_of(order))
  require board.celsius(card.place) > board.celsius(:cooler)
  claim most_urgent(outlooks(board)) is not none

  // The card is among those that are shown, and its "Leave within" counts.
  prove outlooks(board).map(shown => shown.card).has(card)
  prove every shown in outlooks(board) {
    if shown.card == card { shown.minutes_to_act() is not none }
  }
}

spec fn is_at_least_as_urgent(loss: Loss, other: Loss) -> Bool {
  if (loss.customer is none) == (other.customer is none) {
    loss.minutes <= other.minutes
  } else {
    other.customer is none
  }
}

// The card to cool first. Those that an order needs cooled come before all the others.
pub fn most_urgent(cards: [Outlook]) -> Outlook? {
  spec is_needed = any card in cards { card.minutes_to_act() is not none }
  claim if is_needed {
    any at, first in cards {
      result == first and first.minutes_to_act() is some(least) and every i, card in cards {
        if card.minutes_to_act() is some(minutes) {
          least < minutes or (least == minutes and at <= i)
        }
      }
    }
  } else {
    result == first_to_lose(cards)
  }

  claim if result is some(first) { first.reservation?.standing != :on_course }

  needed = cards.filter(card => card.minutes_to_act() is not none)
  if needed.is_empty() { return first_to_lose(cards) }
  needed.min_by(card => card.minutes_to_act() else panic("its order needs nothing"))
}

// Of the cards that the cooler would help, this is the first to lose a customer. Those that have no
// customer left to lose come after all that do.
pub fn first_to_lose(cards: [Outlook]) -> Outlook? {
  claim (result is none) == every card in cards { card.loss_to_put_off() is none }
  claim if result is some(first) { cards.has(first) and first.loss_to_put_off() is not none }
  claim if result is some(first) and first.loss_to_put_off() is some(loss) {
    every card in cards {
      if card.loss_to_put_off() is some(other) { is_at_least_as_urgent(loss, other) }
    }
  }

  // A tie goes to the earlier card, so all that come before this one are less urgent.
  claim if result is some(first) and first.loss_to_put_off() is some(loss) {
    any at, card in cards {
      card == first and every i in 0..at {
        if cards[i].loss_to_put_off() is some(other) { not is_at_least_as_urgent(other, loss) }
      }
    }
  }

  cards.filter(card => card.loss_to_put_off() is not none).min_by(card => urgency(card))
}

fn urgency(card: Outlook) -> (Bool, Int) {
  loss = card.next_loss else panic("a card with nothing to lose isn't urgent")
  (loss.customer is none, loss.minutes)
}
