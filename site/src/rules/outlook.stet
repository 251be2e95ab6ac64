// What lies ahead for each card, and which of them most needs the cooler.
import ./aging { Life }
import ./board { Board }
import ./card { Card }
import ./lot { climate_for }
import ./reach { Customer, Flower, minutes_to_leave, weakest_on_arrival }

// How a card would fare with one customer. It has no `minutes_to_leave` if it's too late already.
pub data Prospect {
  customer: Customer,
  life_on_arrival: Life,
  judged_by: Text,
  minutes_to_leave: Int?,
}

// The next thing that a card stands to lose. That's a customer, or with none left, the last of its
// life.
pub data Loss { city: Text?, minutes: Int, minutes_if_cooled: Int }

pub data Outlook {
  card: Card,
  flowers: List<Flower>,
  weakest: Flower,
  prospects: List<Prospect>,
  next_loss: Loss?,
  is_warmer_than_cooler: Bool,
}

// One for each card that's on the board.
pub fn outlooks(board: Board) -> List<Outlook> {
  board.cards.filter(card => card.departure is none).filter_map(card => outlook_for(board, card))
}

fn outlook_for(board: Board, card: Card) -> Outlook? {
  flowers = board.flowers_on(card.id)
  weakest = try flowers.min_by(flower => flower.life)
  Outlook {
    card,
    flowers,
    weakest,
    prospects: board.customers.map(customer => prospect_for(flowers, customer)),
    next_loss: next_loss(flowers, cooled(board, flowers), board.customers),
    is_warmer_than_cooler: board.celsius(card.place) > board.celsius(:cooler),
  }
}

pub fn prospect_for(flowers: [Flower], customer: Customer) -> Prospect {
  require flowers.size > 0

  weakest = weakest_on_arrival(flowers, customer)
  Prospect {
    customer,
    life_on_arrival: weakest.life_on_arrival(customer),
    judged_by: weakest.variety.name,
    minutes_to_leave: minutes_to_leave(flowers, customer),
  }
}

// The same flowers, as if they had just been put in the cooler.
pub fn cooled(board: Board, flowers: [Flower]) -> List<Flower> {
  celsius = board.celsius(:cooler)
  flowers.map(flower => Flower { ..flower, climate: climate_for(flower.variety, :cooler, celsius) })
}

fn next_loss(flowers: [Flower], if_cooled: [Flower], customers: [Customer]) -> Loss? {
  losses = customers.filter_map(customer => Loss {
    city: customer.city,
    minutes: try minutes_to_leave(flowers, customer),
    minutes_if_cooled: try minutes_to_leave(if_cooled, customer),
  })

  if losses.min_by(loss => loss.minutes) is some(first) { return first }
  if flowers.any(flower => flower.life == 0) { return none }
  Loss {
    city: none,
    minutes: try minutes_to_wilt(flowers),
    minutes_if_cooled: try minutes_to_wilt(if_cooled),
  }
}

fn minutes_to_wilt(flowers: [Flower]) -> Int? {
  flowers.map(flower => Int(flower.life) / flower.climate.pace).min()
}

pub fn Prospect.is_open(self) -> Bool { @minutes_to_leave is not none }

pub fn Outlook.stems(self) -> Int { @flowers.sum(flower => flower.stems) }

pub fn Outlook.can_reach(self, customer_id: Int) -> Bool {
  @prospects.any(prospect => prospect.customer.id == customer_id and prospect.is_open())
}

// What the cooler would put off, if it would help this card at all.
pub fn Outlook.loss_to_put_off(self) -> Loss? {
  if @is_warmer_than_cooler { @next_loss } else { none }
}

spec fn is_at_least_as_urgent(loss: Loss, other: Loss) -> Bool {
  if (loss.city is none) == (other.city is none) {
    loss.minutes <= other.minutes
  } else {
    other.city is none
  }
}

// Of the cards that the cooler would help, this is the first to lose a customer. Those that have no
// customer left to lose come after all that do.
pub fn most_urgent(cards: [Outlook]) -> Outlook? {
  claim (result is none) == every card in cards { card.loss_to_put_off() is none }
  claim if result is some(first) { cards.has(first) and first.loss_to_put_off() is not none }
  claim if result is some(first) and first.loss_to_put_off() is some(loss) {
    every card in cards {
      if card.loss_to_put_off() is some(other) { is_at_least_as_urgent(loss, other) }
    }
  }

  cards.filter(card => card.loss_to_put_off() is not none).min_by(card => urgency(card))
}

fn urgency(card: Outlook) -> (Bool, Int) {
  loss = card.next_loss else panic("a card with nothing to lose isn't urgent")
  (loss.city is none, loss.minutes)
}
