import extra/sortable/moves
import ./helpers {
  deliver, make_spring, order_numbered, order_stems, oslo, paris, reserved_board, rose, seen,
  small_board, stock, tulip,
}

test "orders are listed by time and then number, and no number is used again" {
  var board = small_board()
  for hours in [24, 12, 24, 1] { _ = order_stems(edit board, 10, rose, oslo, hours) }
  board.cancel_order(seen(board, 4))
  expect order_stems(edit board, 10, rose, oslo, 12) == 5
  expect board.timetable().map(order => order.number) == [2, 5, 1, 3]
  board.save_order(seen(board, 3), 20, 12 * 60)
  expect board.timetable().map(order => (order.number, order.quantity))
    == [(2, 10), (3, 20), (5, 10), (1, 10)]
}

test "an order that has changed since she saw it can't be saved or cancelled" {
  var board = small_board()
  _ = order_stems(edit board, 10, rose, oslo, 1)
  was = seen(board, 1)
  if each(true, false) { board.save_order(was, 11, 60) } else { board.cancel_order(was) }
  expect board.save_order(was, 12, 60) fails Refusal.order_changed
  expect board.cancel_order(was) fails Refusal.order_changed
}

test "a customer or a variety can't be removed while it's ordered, or ordered once it's removed" {
  var board = small_board()
  _ = order_stems(edit board, 10, rose, oslo, 1)
  expect board.remove_customer(oslo) fails Refusal.customer_ordered(1)
  expect board.remove_variety(rose) fails Refusal.variety_ordered(1)
  board.remove_customer(paris)
  board.remove_variety(tulip)
  expect order_stems(edit board, 10, rose, paris, 1) fails Refusal.customer_gone
  expect order_stems(edit board, 10, tulip, oslo, 1) fails Refusal.variety_gone

  board.cancel_order(seen(board, 1))
  board.remove_customer(oslo)
  board.remove_variety(rose)
}

test "reserving splits off just what's needed, and both halves of a later split stay reserved" {
  var board = reserved_board()
  expect stock(board) == [(1, 150, 0), (3, 350, 1), (2, 300, 0)]
  _ = board.split(3, 50)
  expect stock(board) == [(1, 150, 0), (3, 300, 1), (4, 50, 1), (2, 300, 0)]
  expect seen(board, 1).shortfall() == 0
}

test "a card isn't reserved twice, or for an order that's full or can't use it" {
  var board = reserved_board()
  _ = order_stems(edit board, 10, rose, paris, 1)
  _ = order_stems(edit board, 10, rose, oslo, 24 * 30)
  expect board.reserve(3, 2) fails Refusal.card_reserved(1)
  expect board.reserve(1, 1) fails Refusal.not_wanted(1)
  expect board.reserve(2, 2) fails Refusal.not_wanted(2)
  expect board.reserve(1, 3) fails Refusal.not_wanted(3)
  expect board.reserve(1, 4) fails Refusal.order_gone
}

test "a reserved card isn't bunched, taken apart or shipped alone" {
  var board = small_board()
  spring = make_spring(edit board, 10)
  _ = order_stems(edit board, 280, tulip, paris, 1)
  _ = board.place_order(paris.id, :bouquets("\u{a0}SPRING "), 10, 60)
  board.reserve(2, 1)
  board.reserve(spring, 2)
  board.move(2, :truck)
  expect make_spring(edit board, 1) fails Refusal.card_reserved(1)
  expect board.ship(2, paris.id) fails Refusal.card_reserved(1)
  expect board.take_apart(spring) fails Refusal.card_reserved(2)
}

test "freeing, discarding and cancelling each leave a card free" {
  var board = reserved_board()
  match each(0..3) {
    0 => board.free(3)
    1 => board.discard(3)
    else => board.cancel_order(seen(board, 1))
  }

  board.put_back(3)
  expect stock(board) == [(1, 150, 0), (3, 350, 0), (2, 300, 0)]
}

test "a quantity can't go below what the order holds" {
  var board = reserved_board()
  expect board.save_order(seen(board, 1), 349, 0) fails Refusal.holds_more(350)
  board.save_order(seen(board, 1), 351, 0)
  expect seen(board, 1).shortfall() == 1
}

test "an order has changed if it holds other cards or less, but not if its cards have moved" {
  var board = reserved_board()
  was = seen(board, 1)
  board.move(3, :dock)
  board.advance_to(60)
  board.save_order(was, 350, 24 * 60)
  half = board.split(3, 50)
  if each(true, false) { board.free(half) }
  expect board.save_order(was, 400, 0) fails Refusal.order_changed
  expect board.cancel_order(was) fails Refusal.order_changed
}

test "Fill takes the oldest that will do, splits the last, and keeps too little" {
  var board = small_board()
  _ = deliver(edit board, 200, rose, 8.0)
  _ = deliver(edit board, 100, rose, 7.4)
  board.fill(order_stems(edit board, 350, rose, oslo, 24))
  expect stock(board) == [(1, 350, 0), (5, 150, 1), (2, 300, 0), (3, 200, 1), (4, 100, 0)]
  before = copy board
  board.fill(1)
  expect board == before

  board.fill(order_stems(edit board, 600, rose, paris, 12))
  expect stock(board) == [(1, 350, 2), (5, 150, 1), (2, 300, 0), (3, 200, 1), (4, 100, 2)]
  expect seen(board, 2).shortfall() == 150
}

test "Fill takes cards that are on course before older ones that need cooling, and moves nothing" {
  var board = small_board()
  board.move(board.split(2, 100), :dock)
  board.advance_to(60)
  board.fill(order_stems(edit board, 250, tulip, oslo, 24))
  expect stock(board) == [(1, 500, 0), (2, 200, 1), (3, 50, 0), (4, 50, 1)]
  expect board.cards.map(card => card.place) == [:intake, :intake, :dock, :dock]
}

test "Fill first frees its own cards that won't make it, and no other order's" {
  var board = small_board()
  board.move(2, :dock)
  for quantity in [200, 100] {
    board.fill(order_stems(edit board, quantity, tulip, oslo, 24))
  }

  board.advance_to(8 * 60)
  _ = deliver(edit board, 400, tulip, 10.0)
  board.fill(1)
  expect stock(board) == [(1, 500, 0), (2, 100, 2), (3, 200, 0), (4, 200, 0), (5, 200, 1)]
}

test "Fill goes by unrounded days, and a tie goes to the earlier card whatever its id" {
  var board = small_board()
  half = board.split(1, 250)
  board.move(1, :cooler)
  is_tied = each(true, false)
  if is_tied {
    top = moves.Place { list: 0, index: 0 }
    board.reorder(Move { id: half, from: top, to: top, before: 1 })
  } else {
    // Both still show 8.9 days.
    board.advance_to(1)
  }

  board.fill(order_stems(edit board, 250, rose, paris, 1))
  expect seen(board, 1).cards == [half]
}

test "Fill counts bouquets, takes none for loose stems, and takes nothing from the log" {
  var board = small_board()
  spring = make_spring(edit board, 50)
  board.discard(board.split(1, 50))
  board.fill(board.place_order(oslo.id, :bouquets("spring"), 20, 48 * 60))
  board.fill(order_stems(edit board, 500, rose, paris, 1))
  expect stock(board) == [(spring, 150, 0), (5, 100, 1), (1, 300, 2), (2, 200, 0)]
  expect board.flowers_on(5).map(flower => flower.stems) == [60, 40]
}
