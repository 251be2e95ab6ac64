import extra/sortable/moves
import ./helpers {
  deliver, make_spring, order_numbered, order_stems, oslo, paris, rose, seen, small_board, stock,
  tulip,
}

test "Fill takes the oldest that will do, splits the last, and keeps too little" {
  var board = small_board()
  _ = deliver(edit board, 200, rose, 8.0)
  _ = deliver(edit board, 100, rose, 7.4)
  board.fill(order_stems(edit board, 350, rose, oslo, 24))
  expect stock(board) == [(1, 350, 0), (5, 150, 1), (2, 300, 0), (3, 200, 1), (4, 100, 0)]
  before = copy board
  board.fill(1)
  expect board == before

  board.fill(order_stems(edit board, 600, rose, paris, 12))
  expect stock(board) == [(1, 350, 2), (5, 150, 1), (2, 300, 0), (3, 200, 1), (4, 100, 2)]
  expect seen(board, 2).shortfall() == 150
}

test "Fill takes cards that are on course before older ones that need cooling, and moves nothing" {
  var board = small_board()
  board.move(board.split(2, 100), :dock)
  board.advance_to(60)
  board.fill(order_stems(edit board, 250, tulip, oslo, 24))
  expect stock(board) == [(1, 500, 0), (2, 200, 1), (3, 50, 0), (4, 50, 1)]
  expect board.cards.map(card => card.place) == [:intake, :intake, :dock, :dock]
}

test "Fill first frees its own cards that won't make it, and no other order's" {
  var board = small_board()
  board.move(2, :dock)
  for quantity in [200, 100] {
    board.fill(order_stems(edit board, quantity, tulip, oslo, 24))
  }

  board.advance_to(8 * 60)
  _ = deliver(edit board, 400, tulip, 10.0)
  board.fill(1)
  expect stock(board) == [(1, 500, 0), (2, 100, 2), (3, 200, 0), (4, 200, 0), (5, 200, 1)]
}

test "Fill goes by unrounded days, and a tie goes to the earlier card whatever its id" {
  var board = small_board()
  half = board.split(1, 250)
  board.move(1, :cooler)
  is_tied = each(true, false)
  if is_tied {
    top = moves.Place { list: 0, index: 0 }
    board.reorder(Move { id: half, from: top, to: top, before: 1 })
  } else {
    // Both still show 8.9 days.
    board.advance_to(1)
  }

  board.fill(order_stems(edit board, 250, rose, paris, 1))
  expect seen(board, 1).cards == [half]
}

test "Fill counts bouquets, takes none for loose stems, and takes nothing from the log" {
  var board = small_board()
  spring = make_spring(edit board, 50)
  board.discard(board.split(1, 50))
  board.fill(board.place_order(oslo.id, :bouquets("spring"), 20, 48 * 60))
  board.fill(order_stems(edit board, 500, rose, paris, 1))
  expect stock(board) == [(spring, 150, 0), (5, 100, 1), (1, 300, 2), (2, 200, 0)]
  expect board.flowers_on(5).map(flower => flower.stems) == [60, 40]
}
