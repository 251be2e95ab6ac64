// A made-up exporter. Her rates are plausible, but they aren't measurements.
import ./aging { Color, Curve, Days, Rate, Shape, Variety }
import ./board { Board }
import ./card { Bouquet }
import ./lot { Delivery }
import ./part { Minute, Place, Stems, minute_after }
import ./reach { Customer }

const rose = variety(1, "Naomi rose", :rose, :red, 11.0, [0.10, 0.36, 1.00, 2.90])
const tulip = variety(2, "Gold tulip", :tulip, :yellow, 8.0, [0.12, 0.45, 1.30, 3.80])
const gerbera = variety(3, "Gerbera", :daisy, :orange, 10.0, [0.14, 0.40, 1.00, 2.60])
const lily = variety(4, "Oriental lily", :lily, :pink, 12.0, [0.10, 0.35, 1.00, 2.70])
const freesia = variety(5, "Freesia", :spray, :purple, 9.0, [0.11, 0.42, 1.15, 3.40])
const santini = variety(6, "Santini", :daisy, :white, 15.0, [0.08, 0.30, 1.00, 2.20])

const customers: List<Customer> = [
  customer(1, "London", "Borough Stems", 12, 5, 5.0),
  customer(2, "Milan", "Fiori Bellini", 18, 5, 6.0),
  customer(3, "Dubai", "Al Warda Hotels", 22, 16, 7.0),
  customer(4, "Oslo", "Nordlys Blomster", 30, 4, 6.5),
  customer(5, "Boston", "Beacon Floral", 36, 12, 8.0),
  customer(6, "Tokyo", "Hanaya Aoyama", 48, 12, 9.0),
]

fn variety(
  id: Int,
  name: Str,
  shape: Shape,
  color: Color,
  vase_days: Days,
  rates: [Rate; 4],
) -> Variety {
  curve = Curve { at_0: rates[0], at_10: rates[1], at_20: rates[2], at_30: rates[3] }
  Variety { id, name, shape, color, vase_days, curve }
}

fn customer(id: Int, city: Str, name: Str, hours: Int, celsius: Int, days: Days) -> Customer {
  Customer { id, city, name, journey_hours: hours, journey_celsius: celsius, minimum_days: days }
}

// A board with no lots, and some varieties and customers to start from.
pub fn empty_board() -> Board {
  Board([rose, tulip, gerbera, lily, freesia, santini], customers)
}

// A working day, reached by playing out the three days before `now`.
pub fn practice_board(now: Minute) -> Board {
  var board = empty_board()
  board.advance_to(max(0, now - 72 * 60))
  {
    play_earlier_days(edit board)
    play_today(edit board)
    take_orders(edit board)
  } catch refusal {
    panic("{refusal.message()}")
  }

  board
}

fn play_earlier_days(edit board: Board) {
  forgotten = bring(edit board, freesia, "Van Staalduinen", 350, :dock)
  _ = bring(edit board, tulip, "Noordwijk", 150, :dock)
  pass_hours(edit board, 33)
  board.move(forgotten, :cooler)
  pass_hours(edit board, 3)
  lilies = bring(edit board, lily, "De Veenhoeve", 600, :intake)
  roses = bring(edit board, rose, "Rozenhof", 1200, :intake)
  pass_hours(edit board, 6)
  board.move(lilies, :cooler)
  board.move(roses, :cooler)
  gerberas = bring(edit board, gerbera, "Zuidplas", 900, :cooler)
  pass_hours(edit board, 22)
  board.move(board.split(roses, 400), :dock)
  board.move(board.split(lilies, 240), :truck)
  pass_hours(edit board, 3)
  recipe: List<(Int, Stems)> = [(roses, 3), (gerberas, 5), (forgotten, 2)]
  _ = board.make_bouquets(Bouquet { name: "King’s Day", count: 60 }, Map.of(recipe, pick => pick))
  board.move(gerberas, :bunching)
}

fn play_today(edit board: Board) {
  tulips = bring(edit board, tulip, "Bollenstreek", 2000, :intake)
  pass_hours(edit board, 3)
  board.move(board.split(tulips, 500), :dock)
  _ = bring(edit board, santini, "Maasland", 750, :intake)
  pass_hours(edit board, 2)
}

// For Milan and London. Filling the first takes some tulips that need cooling.
fn take_orders(edit board: Board) {
  _ = board.place_order(2, :stems(tulip.id), 1800, minute_after(board.now, 24 * 60))
  _ = board.place_order(1, :bouquets("King’s Day"), 40, minute_after(board.now, 10 * 60))
}

fn bring(edit board: Board, kind: Variety, grower: Str, stems: Stems, place: Place) -> Int {
  id = board.receive(Delivery { variety: kind, grower, stems, fresh_days: kind.vase_days })
  board.move(id, place)
  id
}

fn pass_hours(edit board: Board, hours: Int) {
  board.advance_to(minute_after(board.now, hours * 60))
}
