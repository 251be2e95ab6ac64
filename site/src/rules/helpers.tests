// Two varieties with round numbers. The rose starts with less life, but the tulip minds warmth
// more.
import ./aging { Curve, Days, Variety }
import ./board { Board }
import ./card { Bouquet }
import ./lot { Delivery }
import ./order { Booking, Order }
import ./part { Minute, Stems }
import ./reach { Customer }

pub const rose = Variety {
  id: 1,
  name: "Rose",
  shape: :rose,
  color: :red,
  vase_days: 9.0,
  curve: Curve { at_0: 0.10, at_10: 0.40, at_20: 1.00, at_30: 3.00 },
}

pub const tulip = Variety {
  id: 2,
  name: "Tulip",
  shape: :tulip,
  color: :yellow,
  vase_days: 10.0,
  curve: Curve { at_0: 0.20, at_10: 1.00, at_20: 2.00, at_30: 6.00 },
}

// A day at 10 °C costs a rose 0.4 days, and a tulip a whole one.
pub const oslo = Customer {
  id: 3,
  city: "Oslo",
  name: "",
  journey_hours: 24,
  journey_celsius: 10,
  minimum_days: 7.0,
}

pub const paris = Customer {
  id: 4,
  city: "Paris",
  name: "",
  journey_hours: 0,
  journey_celsius: 10,
  minimum_days: 5.0,
}

// In minutes.
pub const day = 1440

// Card 1 has 500 roses and card 2 has 300 tulips, both at intake. The places are at 10, 0, 20, 30
// and 10 °C.
pub fn small_board(now: Minute = 0) -> Board {
  var board = Board([rose, tulip], [paris, oslo])
  board.advance_to(now)
  board.set_celsius(:intake, 10)
  board.set_celsius(:cooler, 0)
  board.set_celsius(:bunching, 20)
  board.set_celsius(:dock, 30)
  board.set_celsius(:truck, 10)
  _ = board.receive(Delivery { variety: rose, grower: "Berg", stems: 500, fresh_days: 9.0 })
  _ = board.receive(Delivery { variety: tulip, grower: "Smit", stems: 300, fresh_days: 10.0 })
  board
}

// The life of each flower on a card, in hundredths of a day.
pub fn lives(board: Board, card_id: Int) -> List<Int> {
  board.flowers_on(card_id).map(flower => flower.life / 14_400)
}

pub fn stems_of(board: Board, id: Int) -> List<Int> {
  board.flowers_on(id).map(flower => flower.stems)
}

// Receives a lot, and returns its card's id.
pub fn deliver(edit board: Board, stems: Stems, variety: Variety, fresh_days: Days) -> Int {
  board.receive(Delivery { variety, grower: "", stems, fresh_days })
}

// Orders loose stems, to leave some hours from now, and returns the order's number.
pub fn order_stems(
  edit board: Board,
  quantity: Stems,
  variety: Variety,
  customer: Customer,
  hours: Int,
) -> Int {
  board.place_order(customer.id, :stems(variety.id), quantity, board.now + hours * 60)
}

pub fn order_numbered(board: Board, number: Int) -> Order {
  board.orders.first_where(order => order.number == number) else panic("there's no such order")
}

pub fn seen(board: Board, number: Int) -> Booking { board.booking(order_numbered(board, number)) }

// Each card on the board: its id, its stems and the order that it's reserved for, or 0.
pub fn stock(board: Board) -> List<(Int, Int, Int)> {
  board.cards
    .filter(card => card.departure is none)
    .map(
      card => (card.id, board.flowers_on(card.id).sum(flower => flower.stems), card.order else 0)
    )
}

// `recipe` has a card's id, and the stems that each bouquet takes from it.
pub fn bunch(edit board: Board, count: Stems, recipe: [(Int, Stems)]) -> Int {
  board.make_bouquets(Bouquet { name: "Mix", count }, Map.of(recipe, pick => pick))
}

// Makes bouquets of 3 roses and 2 tulips, from cards 1 and 2.
pub fn make_spring(edit board: Board, count: Stems) -> Int {
  recipe: List<(Int, Stems)> = [(1, 3), (2, 2)]
  board.make_bouquets(Bouquet { name: "Spring", count }, Map.of(recipe, pick => pick))
}

// It's 9:00 AM. The tulips are on the dock, and order 1 has them, to leave at 3:30 PM.
pub fn tulips_on_dock(customer: Customer = oslo) -> Board {
  var board = small_board(now: 9 * 60)
  board.fill(board.place_order(customer.id, :stems(tulip.id), 300, 15 * 60 + 30))
  board.move(2, :dock)
  board.move(1, :cooler)
  board
}

// Order 1 is 350 roses for Oslo, and holds card 3.
pub fn reserved_board() -> Board {
  var board = small_board()
  _ = order_stems(edit board, 350, rose, oslo, 24)
  board.reserve(1, 1)
  board
}
