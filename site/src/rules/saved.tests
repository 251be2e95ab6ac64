import ./helpers {
  lives, make_spring, order_stems, oslo, paris, reserved_board, rose, seen, small_board,
}
import ./outlook { outlooks }
import ./trend

// This was saved before a board had any claims. Card 1 has 250 roses, and card 3 has 90 bouquets,
// which used up card 2. Card 4 was shipped and cleared from the log, and card 5 was discarded
// before intake grew warmer. The tulip is no longer among the varieties.
const first_release: Str = embed "golden/first_release.json"

fn opens_with(saved: Str, was: Str, now: Str) -> Bool {
  expect saved.contains(was) and Board.read(saved) is not none
  Board.read(saved.replace(was, now)) is not none
}

test "a board that the first release saved still opens" {
  board = Board.read(first_release) else panic("it didn't open")
  expect board.cards.map(card => lives(board, card.id)) == [[760, 700], [820], [820]]
  expect board.orders.is_empty()
}

test "an older board's discarded card takes on its place's warmth from when the board was saved" {
  var board = Board.read(first_release) else panic("it didn't open")
  board.advance_to(board.now + 1440)
  stays = board.part_of(board.flowers_on(5)[0]).history()
  expect stays.map(stay => (stay.since, stay.minutes, stay.climate.celsius))
    == [(0, 2880, 10), (2880, 1440, 20)]
  expect lives(board, 5) == [720]
}

test "a board doesn't open with its roses on no card, or with two lots on one card" {
  saved = json.encode(small_board())
  expect not opens_with(saved, `"card":1,`, `"card":9,`)
  expect not opens_with(saved, `"card":2,`, `"card":1,`)
  expect not opens_with(saved, `{"id":1,"place":"intake"},`, "")
}

test "a board doesn't open if a card lacks the stems for what it says it is" {
  expect not opens_with(first_release, `"cards":[`, `"cards":[{"id":2,"place":"dock"},`)
  expect not opens_with(first_release, `,"bouquet":{"name":"Mix","count":90}`, "")
  expect not opens_with(first_release, `"card":3,"stems":180`, `"card":4,"stems":180`)
  expect not opens_with(first_release, `"count":90`, `"count":180`)
  expect opens_with(first_release, `"count":90`, `"count":45`)
}

test "a board doesn't open if an id is used twice, or would be given out again" {
  saved = json.encode(small_board())
  expect not opens_with(saved, `"cards":[`, `"cards":[{"id":2,"place":"intake"},`)
  expect not opens_with(saved, `"number":102`, `"number":101`)
  expect not opens_with(saved, `"id":4,"city"`, `"id":3,"city"`)
  expect not opens_with(saved, `"id":2,"name"`, `"id":1,"name"`)
  expect not opens_with(saved, `"last_card_id":2`, `"last_card_id":1`)
  expect not opens_with(saved, `"last_lot_number":102`, `"last_lot_number":101`)
  expect not opens_with(first_release, `"card":4,`, `"card":6,`)
}

test "a board doesn't open if a card wouldn't age at the rate of its place" {
  saved = json.encode(small_board())
  expect not opens_with(saved, `"id":1,"place":"intake"`, `"id":1,"place":"dock"`)
  expect not opens_with(saved, `"temperatures":[10,`, `"temperatures":[30,`)
  expect not opens_with(saved, `"pace":400`, `"pace":40`)
}

test "a board doesn't open if an order's number is wrong, or what it asks for isn't listed" {
  var board = small_board()
  for hours in [1, 2] { _ = order_stems(edit board, 10, rose, oslo, hours) }
  saved = json.encode(board)
  expect Board.read(saved) == board
  expect not opens_with(saved, `{"number":2,`, `{"number":1,`)
  expect not opens_with(saved, `{"number":2,`, `{"number":0,`)
  expect not opens_with(saved, `"last_order_number":2`, `"last_order_number":1`)
  expect not opens_with(saved, `"customer_id":3`, `"customer_id":9`)
  expect not opens_with(saved, `{"stems":1}`, `{"stems":9}`)
  expect not opens_with(saved, `"quantity":10`, `"quantity":1000001`)
}

test "a board keeps its reservations, and is damaged if one breaks a rule" {
  var board = reserved_board()
  spring = make_spring(edit board, 10)
  _ = board.place_order(paris.id, :bouquets("spring"), 10, 60)
  board.reserve(spring, 2)
  saved = json.encode(board)
  expect Board.read(saved) == board
  for (was, now) in [
    (`"quantity":350`, `"quantity":349`),
    (`"quantity":10`, `"quantity":9`),
    (`{"id":1,"place":"intake"`, `{"id":1,"place":"intake","order":1`),
    (`{"stems":1}`, `{"stems":2}`),
    (`{"stems":1}`, `{"bouquets":"Rose"}`),
    (`{"bouquets":"spring"}`, `{"bouquets":"summer"}`),
    (`{"bouquets":"spring"}`, `{"stems":1}`),
    (`"order":1`, `"order":3`),
    (`"order":1`, `"order":1,"order":2`),
    (`"order":1`, `"order":1,"departure":{"at":0,"outcome":"discarded"}`),
    (`"cards":[`, `"cards":[{"id":3,"place":"intake","order":2},`),
  ] {
    expect saved.contains(was) and Board.read(saved.replace(was, now)) is none
  }
}

// Order 1 has shipped, and order 2 holds 100 roses of its 600.
fn board_with_orders() -> Board {
  var board = small_board()
  board.fill(order_stems(edit board, 400, rose, oslo, 1))
  board.load(1)
  board.ship_order(seen(board, 1))
  board.fill(order_stems(edit board, 600, rose, oslo, 1))
  board
}

test "a board doesn't open if an order in its log is still open, or is yet to be taken" {
  saved = json.encode(board_with_orders())
  expect not opens_with(saved, `"order":1`, `"order":` + each("0", "2", "3"))
}

// Where each number starts and ends.
fn numbers_in(saved: Str) -> List<(Size, Size)> {
  var found = List<(Size, Size)>()
  for from in 1..saved.size {
    if not saved[from].is_digit() or saved[from - 1] is not (':' | ',' | '[') { continue }
    var to = from
    while saved[to].is_digit() or saved[to] == '.' { to += 1 }
    found.push((from, to))
  }

  found
}

// Works out all that the page shows, and makes a change of each kind that gives out an id.
fn work_with(edit board: Board) {
  board.advance_to(board.now + 1440)
  for card in copy board.cards { board.put_back(card.id) }
  for shown in outlooks(board) {
    for flower in shown.flowers {
      (lot, part) = (board.lot_of(flower), board.part_of(flower))
      expect trend.life_so_far(lot, part).last()?.life == flower.life
    }
  }

  lima = Customer { ..oslo, id: unsaved, city: "Lima" }
  board.save_customer(lima, lima)
  board.save_variety(Variety { ..rose, id: unsaved }, Variety { ..rose, id: unsaved })
  variety = copy board.varieties[0]
  id = board.receive(Delivery { variety, grower: "", stems: 2, fresh_days: 9.0 })
  board.take_apart(board.split(id, 1))
  _ = board.place_order(board.customers[0].id, :stems(variety.id), 1, board.now)
  for order in board.timetable() { board.fill(order.number) }

  // Editing a customer or a variety doesn't add another.
  (customers, varieties) = (copy board.customers, copy board.varieties)
  for customer in customers { board.save_customer(customer, customer) }
  for listed in varieties { board.save_variety(listed, listed) }
  expect board.customers.size == customers.size and board.varieties == varieties
}

test "with any one number at an extreme, a board is turned down, or else it works and opens again" {
  extreme = each("0", "-1", "72057594037927935", "9223372036854775807", "-9223372036854775808")
  saved: Text = if each(true, false) { first_release } else { json.encode(board_with_orders()) }
  for (from, to) in numbers_in(saved) {
    damaged = "{saved[..from]}{extreme}{saved[to..]}"
    var board = Board.read(damaged) else continue
    work_with(edit board)
    expect Board.read(json.encode(board)) == board
  }
}

test "a board doesn't open if a lot would age by other rates than its variety lists" {
  saved = json.encode(small_board())
  listed =
    `"varieties":[{"id":1,"name":"Rose","shape":"rose","color":"red","vase_days":9.0,"curve":`
  expect not opens_with(
    saved,
    listed + `{"at_0":0.10,"at_10":0.40`,
    listed + `{"at_0":0.10,"at_10":0.90`,
  )
}

test "an older board opens with two customers of one city and name, and either can be renamed" {
  var board = Board.read(first_release.replace("Paris", "oslo ")) else panic("it didn't open")
  was = copy board.customers[each(0, 1)]
  expect board.save_customer(was, Customer {
    ..was,
    minimum_days: 8.0,
  }) fails Refusal.customer_exists

  board.save_customer(was, Customer { ..was, name: "Fjord" })
  expect board.customers.size == 2 and board.customers.count(it => it.name == "Fjord") == 1
}
