import ./aging { life_of }
import ./helpers { lives, oslo, paris, rose, small_board, tulip }

const day = 1440

test "going back to the cooler slows aging, and restores nothing" {
  var board = small_board()
  board.move(1, :dock)
  board.advance_to(day)
  board.move(1, :cooler)
  expect lives(board, 1) == [600]
  board.advance_to(2 * day)
  expect lives(board, 1) == [590] and lives(board, 2) == [800]
}

test "a new temperature or rate counts from when it was entered" {
  var board = small_board()
  board.advance_to(day)
  board.set_celsius(:intake, 20)
  board.advance_to(2 * day)
  expect lives(board, 1) == [760]
  board.save_variety(Variety { ..rose, vase_days: 30.0, curve: tulip.curve })
  board.advance_to(3 * day)
  expect lives(board, 1) == [560]
}

test "a clock that's set back restores nothing, and doesn't stop the aging" {
  var board = small_board()
  board.advance_to(2 * day)
  board.advance_to(0)
  expect lives(board, 2) == [800]
  board.advance_to(day)
  expect lives(board, 2) == [700]
}

test "a card ships once, from the truck, to a customer that it can reach" {
  var board = small_board()
  expect board.ship(2, paris.id) fails Refusal.not_loaded
  board.move(2, :truck)
  board.advance_to(2 * day + 1)
  expect board.ship(2, oslo.id) fails Refusal.below_minimum
  expect board.ship(2, 99) fails Refusal.customer_gone
  board.ship(2, paris.id)
  expect board.cards[1].departure?.outcome == Outcome.shipped("Paris", life_of(8.0) - 1000)
  expect board.ship(2, paris.id) fails Refusal.card_gone
}

test "a card that's put back has aged meanwhile, and takes on today's temperature" {
  var board = small_board()
  board.discard(2)
  board.set_celsius(:intake, 20)
  board.advance_to(day)
  board.put_back(2)
  board.advance_to(2 * day)
  expect lives(board, 2) == [700]
}

test "clearing the log keeps what's on the board" {
  var board = small_board()
  board.discard(1)
  board.clear_log()
  expect board.lots.map(lot => lot.number) == [102]
  expect board.put_back(1) fails Refusal.card_gone
}

test "a removed variety's id isn't used again while a lot has it" {
  var board = small_board()
  board.remove_variety(tulip.id)
  expect board.unused_variety_id() == 3
}
