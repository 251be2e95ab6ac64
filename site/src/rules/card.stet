// A card holds one part of a lot, or a batch of bouquets that's made of several parts.
import json { Json }
import ./aging { Life, Name }
import ./part { Minute, Place, Stems }

pub data Bouquet { name: Name, count: Stems }

// `city` has the customer's name too, if they had one when it was written.
pub type Outcome = shipped(city: Text, life_on_arrival: Life) | discarded
pub data Departure { at: Minute, outcome: Outcome }

// A card that has a departure has left the board, and is only in the log.
pub data Card { key id: Int, place: Place, bouquet: Bouquet? = none, departure: Departure? = none }

pub Bouquet is Json
pub Outcome is Json
pub Departure is Json
pub Card is Json

pub table Refusal  | message: Str {
  card_gone        | "That card is no longer on the board."
  card_changed     | "That can’t be undone, since the card has changed."
  customer_gone    | "That customer has been removed."
  customer_changed | "That customer has been changed or removed meanwhile. Open it again."
  customer_exists  | "There is already a customer with that city and name."
  variety_changed  | "That variety has been changed or removed meanwhile. Open it again."
  not_loaded       | "Load the card onto the truck first."
  below_minimum    | "It would arrive below the customer’s minimum."
  nothing_left     | "A split has to leave something on each card."
  not_mixed        | "Choose at least two cards of loose stems."
  too_few_stems    | "There aren’t enough stems for that many bouquets."
}
