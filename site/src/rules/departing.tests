import ./aging { life_of }
import ./helpers { day, lives, oslo, paris, small_board }

test "a card that's in the log while its place warms up comes back like its other half" {
  var board = small_board()
  board.move(2, :cooler)
  half = board.split(2, 100)
  board.discard(half)
  board.set_celsius(:cooler, 20)
  board.advance_to(day)
  board.put_back(half)
  expect lives(board, 2) == [800] and lives(board, half) == [800]
}

test "a card ships once, from the truck, to a customer that it can reach" {
  var board = small_board()
  expect board.ship(2, paris.id) fails Refusal.not_loaded
  board.move(2, :truck)
  board.advance_to(2 * day + 1)
  expect board.ship(2, oslo.id) fails Refusal.below_minimum
  expect board.ship(2, 99) fails Refusal.customer_gone
  board.ship(2, paris.id)
  expect board.cards[1].departure?.outcome == Outcome.shipped("Paris", life_of(8.0) - 1000)
  expect board.ship(2, paris.id) fails Refusal.card_gone
}

test "a card that's put back has aged meanwhile, and goes on at today's temperature" {
  var board = small_board()
  board.discard(2)
  board.set_celsius(:intake, 20)
  board.advance_to(day)
  board.put_back(2)
  board.advance_to(2 * day)
  expect lives(board, 2) == [600]
}

test "clearing the log keeps what's on the board" {
  var board = small_board()
  board.discard(1)
  board.clear_log()
  expect board.lots.map(lot => lot.number) == [102]
  expect board.put_back(1) fails Refusal.card_gone
}
