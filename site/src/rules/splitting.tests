import ./helpers { small_board, stems_of }

test "a split has to leave stems on both cards" {
  var board = small_board()
  expect board.split(1, 500) fails Refusal.nothing_left
  id = board.split(1, 499)
  expect stems_of(board, 1) == [1] and stems_of(board, id) == [499]
}
