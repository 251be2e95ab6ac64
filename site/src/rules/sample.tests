test "the practice board ends at the time that's asked for, with a card in every place" {
  board = practice_board(30_000_000)
  expect board.now == 30_000_000
  expect Place.all.map(place => board.cards.count(card => card.place == place)) == [2, 3, 2, 3, 1]
}

test "the practice board has two unfilled orders, and the stock to fill them" {
  var board = practice_board(30_000_000)
  expect board.orders.map(order => board.booking(order).held) == [0, 0]
  for number in [1, 2] { board.fill(number) }
  expect board.orders.map(order => board.booking(order).shortfall()) == [0, 0]
}
