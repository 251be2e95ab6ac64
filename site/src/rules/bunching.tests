import ./helpers { bunch, day, lives, small_board, stems_of }

test "bouquets take their stems from the cards, and can be split or taken apart" {
  var board = small_board()
  board.advance_to(day)
  id = bunch(edit board, 100, [(1, 2), (2, 3)])
  expect board.cards.map(card => card.id) == [id, 1]
  expect stems_of(board, 1) == [300] and stems_of(board, id) == [200, 300]
  expect lives(board, id) == [860, 900]

  other = board.split(id, 10)
  expect stems_of(board, id) == [180, 270] and stems_of(board, other) == [20, 30]
  expect board.cards.filter_map(card => card.bouquet?.count) == [90, 10]

  board.take_apart(other)
  board.advance_to(2 * day)
  expect board.cards.map(card => lives(board, card.id)) == [[760, 700], [760], [700], [820]]
}

test "bouquets that are refused take nothing" {
  var board = small_board()
  expect bunch(edit board, 101, [(1, 2), (2, 3)]) fails Refusal.too_few_stems
  expect bunch(edit board, 1, [(1, 2)]) fails Refusal.not_mixed
  expect bunch(edit board, 1, [(1, 2), (9, 1)]) fails Refusal.card_gone
  expect board == small_board()
}
