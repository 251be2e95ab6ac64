// A card holds one part of a lot, or a batch of bouquets that's made of several parts.
import json { Json }
import ./aging { Life, Name }
import ./part { Minute, Place, Stems }

pub data Bouquet { name: Name, count: Stems }

// `city` has the customer's name too, if they had one when it was written.
pub type Outcome = shipped(city: Text, life_on_arrival: Life) | discarded

// `order` is the number of the order that the card was shipped in.
pub data Departure { at: Minute, outcome: Outcome, order: Int? = none }

// A card that has a departure has left the board, and is only in the log. `order` is the number of
// the order that it's reserved for. A stem is on just one card, so none can be reserved twice.
pub data Card {
  key id: Int,
  place: Place,
  bouquet: Bouquet? = none,
  departure: Departure? = none,
  order: Int? = none,
}

pub Bouquet is Json
pub Outcome is Json
pub Departure is Json
pub Card is Json

pub type Refusal =
  | card_gone
  | card_changed
  | card_reserved(order: Int)
  | later_than_now
  | already_there(place: Place)
  | before_stay
  | restores_life
  | customer_gone
  | customer_changed
  | customer_exists
  | customer_ordered(order: Int)
  | variety_gone
  | variety_changed
  | variety_ordered(order: Int)
  | order_gone
  | order_changed
  | holds_more(held: Int)
  | not_wanted(order: Int)
  | order_short(lacking: Int)
  | order_not_loaded
  | order_below_minimum
  | not_loaded
  | below_minimum
  | nothing_left
  | not_mixed
  | too_few_stems

pub fn Refusal.message(self) -> Text {
  match self {
    :card_gone => "That card is no longer on the board."
    :card_changed => "That can’t be undone, since the card has changed."
    :card_reserved(order) => "That card is reserved for order {order}. Free it first."
    :later_than_now => "That time is later than now."
    :already_there(place) => "That card is already {place.whereabouts}."
    :before_stay => "That’s longer ago than the card’s current stay has lasted."
    :restores_life => "That would give vase life back. Empty “Moved at” to move it from now."
    :customer_gone => "That customer has been removed."
    :customer_changed => "That customer has been changed or removed meanwhile. Open it again."
    :customer_exists => "There is already a customer with that city and name."
    :customer_ordered(order) => "That customer can’t be removed, since order {order} is for them."
    :variety_gone => "That variety has been removed."
    :variety_changed => "That variety has been changed or removed meanwhile. Open it again."
    :variety_ordered(order) => "That variety can’t be removed, since order {order} asks for it."
    :order_gone => "That order has been shipped or cancelled."
    :order_changed => "That order has been changed or removed meanwhile. Open it again."
    :holds_more(held) => "The order holds {held.with_commas()}. To go lower, free a card first."
    :not_wanted(order) => "Order {order} is full, or can’t use that card."
    :order_short(lacking) => "It can’t ship, since it’s short by {lacking.with_commas()}."
    :order_not_loaded => "It can’t ship until all of its cards are in the truck. Load it first."
    :order_below_minimum => "It can’t ship, since a card would arrive below the customer’s minimum."
    :not_loaded => "Load the card onto the truck first."
    :below_minimum => "It would arrive below the customer’s minimum."
    :nothing_left => "A split has to leave something on each card."
    :not_mixed => "Choose at least two cards of loose stems."
    :too_few_stems => "There aren’t enough stems for that many bouquets."
  }
}
