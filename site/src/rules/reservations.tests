import json
import ./board { Board }
import ./card { Refusal }
import ./helpers { make_spring, order_stems, oslo, paris, rose, seen, small_board, stock, tulip }

// Order 1 is 350 roses for Oslo, and holds card 3.
fn reserved_board() -> Board {
  var board = small_board()
  _ = order_stems(edit board, 350, rose, oslo, 24)
  board.reserve(1, 1)
  board
}

test "reserving splits off just what's needed, and both halves of a later split stay reserved" {
  var board = reserved_board()
  expect stock(board) == [(1, 150, 0), (3, 350, 1), (2, 300, 0)]
  _ = board.split(3, 50)
  expect stock(board) == [(1, 150, 0), (3, 300, 1), (4, 50, 1), (2, 300, 0)]
  expect seen(board, 1).shortfall() == 0
}

test "a card isn't reserved twice, or for an order that's full or can't use it" {
  var board = reserved_board()
  _ = order_stems(edit board, 10, rose, paris, 1)
  _ = order_stems(edit board, 10, rose, oslo, 24 * 30)
  expect board.reserve(3, 2) fails Refusal.card_reserved(1)
  expect board.reserve(1, 1) fails Refusal.not_wanted(1)
  expect board.reserve(2, 2) fails Refusal.not_wanted(2)
  expect board.reserve(1, 3) fails Refusal.not_wanted(3)
  expect board.reserve(1, 4) fails Refusal.order_gone
}

test "a reserved card isn't bunched, taken apart or shipped alone" {
  var board = small_board()
  spring = make_spring(edit board, 10)
  _ = order_stems(edit board, 280, tulip, paris, 1)
  _ = board.place_order(paris.id, :bouquets("\u{a0}SPRING "), 10, 60)
  board.reserve(2, 1)
  board.reserve(spring, 2)
  board.move(2, :truck)
  expect make_spring(edit board, 1) fails Refusal.card_reserved(1)
  expect board.ship(2, paris.id) fails Refusal.card_reserved(1)
  expect board.take_apart(spring) fails Refusal.card_reserved(2)
}

test "freeing, discarding and cancelling each leave a card free" {
  var board = reserved_board()
  match each(0..3) {
    0 => board.free(3)
    1 => board.discard(3)
    else => board.cancel_order(seen(board, 1))
  }

  board.put_back(3)
  expect stock(board) == [(1, 150, 0), (3, 350, 0), (2, 300, 0)]
}

test "a quantity can't go below what the order holds" {
  var board = reserved_board()
  expect board.save_order(seen(board, 1), 349, 0) fails Refusal.holds_more(350)
  board.save_order(seen(board, 1), 351, 0)
  expect seen(board, 1).shortfall() == 1
}

test "an order has changed if it holds other cards or less, but not if its cards have moved" {
  var board = reserved_board()
  was = seen(board, 1)
  board.move(3, :dock)
  board.advance_to(60)
  board.save_order(was, 350, 24 * 60)
  half = board.split(3, 50)
  if each(true, false) { board.free(half) }
  expect board.save_order(was, 400, 0) fails Refusal.order_changed
  expect board.cancel_order(was) fails Refusal.order_changed
}

test "a board keeps its reservations, and is damaged if one breaks a rule" {
  var board = reserved_board()
  spring = make_spring(edit board, 10)
  _ = board.place_order(paris.id, :bouquets("spring"), 10, 60)
  board.reserve(spring, 2)
  saved = json.encode(board)
  expect Board.read(saved) == board
  for (was, now) in [
    (`"quantity":350`, `"quantity":349`),
    (`"quantity":10`, `"quantity":9`),
    (`{"id":1,"place":"intake"`, `{"id":1,"place":"intake","order":1`),
    (`{"stems":1}`, `{"stems":2}`),
    (`{"stems":1}`, `{"bouquets":"Rose"}`),
    (`{"bouquets":"spring"}`, `{"bouquets":"summer"}`),
    (`{"bouquets":"spring"}`, `{"stems":1}`),
    (`"order":1`, `"order":3`),
    (`"order":1`, `"order":1,"order":2`),
    (`"order":1`, `"order":1,"departure":{"at":0,"outcome":"discarded"}`),
    (`"cards":[`, `"cards":[{"id":3,"place":"intake","order":2},`),
  ] {
    expect saved.contains(was) and Board.read(saved.replace(was, now)) is none
  }
}
