test "the practice board ends at the time that's asked for, with a card in every place" {
  board = practice_board(30_000_000)
  expect board.now == 30_000_000
  expect Place.all.map(place => board.cards.count(card => card.place == place)) == [2, 3, 2, 3, 1]
}
