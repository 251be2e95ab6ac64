import ./helpers { small_board, tulip }

test "a removed variety's id isn't used again while a lot has it" {
  var board = small_board()
  board.remove_variety(tulip)
  expect board.unused_variety_id() == 3
}
