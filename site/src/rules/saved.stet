// A board as it's kept in the browser or in a backup, where anything may have happened to it.
import json { Json }
import ./aging { Celsius, Variety }
import ./card { Card }
import ./lot { Lot }
import ./part { Minute }
import ./reach { Customer }

pub data SavedBoard {
  now: Minute = 0,
  temperatures: [Celsius; 5] = [14, 2, 16, 22, 5],
  varieties: List<Variety>,
  customers: List<Customer>,
  lots: List<Lot> = [],
  cards: List<Card> = [],
  last_card_id: Int = 0,
  last_lot_number: Int = 100,
}

pub SavedBoard is Json
