import ./helpers { order_numbered, order_stems, oslo, rose, small_board }

test "an order is late from the minute after its time" {
  var board = small_board()
  _ = order_stems(edit board, 10, rose, oslo, 1)
  first = order_numbered(board, 1)
  expect not first.is_late(60) and first.is_late(61)
}
