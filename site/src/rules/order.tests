import ./card { Refusal }
import ./helpers { order_numbered, order_stems, oslo, paris, rose, seen, small_board, tulip }

test "orders are listed by time and then number, and no number is used again" {
  var board = small_board()
  for hours in [24, 12, 24, 1] { _ = order_stems(edit board, 10, rose, oslo, hours) }
  board.cancel_order(seen(board, 4))
  expect order_stems(edit board, 10, rose, oslo, 12) == 5
  expect board.timetable().map(order => order.number) == [2, 5, 1, 3]
  board.save_order(seen(board, 3), 20, 12 * 60)
  expect board.timetable().map(order => (order.number, order.quantity))
    == [(2, 10), (3, 20), (5, 10), (1, 10)]
}

test "an order is late from the minute after its time" {
  var board = small_board()
  _ = order_stems(edit board, 10, rose, oslo, 1)
  first = order_numbered(board, 1)
  expect not first.is_late(60) and first.is_late(61)
}

test "an order that has changed since she saw it can't be saved or cancelled" {
  var board = small_board()
  _ = order_stems(edit board, 10, rose, oslo, 1)
  was = seen(board, 1)
  if each(true, false) { board.save_order(was, 11, 60) } else { board.cancel_order(was) }
  expect board.save_order(was, 12, 60) fails Refusal.order_changed
  expect board.cancel_order(was) fails Refusal.order_changed
}

test "a customer or a variety can't be removed while it's ordered, or ordered once it's removed" {
  var board = small_board()
  _ = order_stems(edit board, 10, rose, oslo, 1)
  expect board.remove_customer(oslo) fails Refusal.customer_ordered(1)
  expect board.remove_variety(rose) fails Refusal.variety_ordered(1)
  board.remove_customer(paris)
  board.remove_variety(tulip)
  expect order_stems(edit board, 10, rose, paris, 1) fails Refusal.customer_gone
  expect order_stems(edit board, 10, tulip, oslo, 1) fails Refusal.variety_gone

  board.cancel_order(seen(board, 1))
  board.remove_customer(oslo)
  board.remove_variety(rose)
}
