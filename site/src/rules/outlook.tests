import extra/sortable/moves { Move }
import ./helpers { order_stems, oslo, rose, seen, small_board, tulip }

fn urgent_id(board: Board) -> Int? { most_urgent(outlooks(board)).map(first => first.card.id) }

test "the next loss is the customer whose deadline comes first" {
  var board = small_board()
  board.move(1, :dock)

  // The roses have 1.6 days to spare for Oslo, which go at 3 a day here and 0.1 in the cooler.
  expect outlooks(board)[0].next_loss
    == Loss { customer: oslo, minutes: 768, minutes_if_cooled: 23_040 }
}

test "the most urgent card is the first to lose a customer, and not the one with least life" {
  var board = small_board()
  expect urgent_id(board) == 2
  board.move(2, :cooler)
  expect urgent_id(board) == 1
  board.move(1, :cooler)
  expect urgent_id(board) is none
}

test "a card with no customers left comes last, and a spent one doesn't count" {
  var board = small_board()
  board.move(2, :dock)
  board.advance_to(2300)
  expect urgent_id(board) == 1
  board.move(1, :cooler)
  expect urgent_id(board) == 2
  board.advance_to(2400)
  expect urgent_id(board) is none
}

test "nothing is sent to a cooler that's no colder than where it is" {
  var board = small_board()
  board.set_celsius(:cooler, 10)
  expect urgent_id(board) is none
}

test "with no customer left, the next loss is the last of a card's life" {
  var board = small_board()
  board.move(2, :dock)
  board.advance_to(1440)

  // The tulips have 4 days left, which go at 6 a day here and 0.2 in the cooler.
  expect outlooks(board)[1].next_loss
    == Loss { customer: none, minutes: 960, minutes_if_cooled: 28_800 }
}

// The halves of a split are exactly alike. By the later time, they have no customer left.
test "a tie goes to the card that's earlier on the board, whatever its id" {
  var board = small_board()
  board.discard(1)
  half = board.split(2, 100)
  board.advance_to(each(0, 6 * 1440))
  expect urgent_id(board) == 2

  top = moves.Place { list: 0, index: 0 }
  board.reorder(Move { id: half, from: moves.Place { ..top, index: 1 }, to: top, before: 2 })
  expect urgent_id(board) == half
}

test "the shortest Cool within comes first, and a tie goes to the earlier card" {
  var board = small_board()
  board.move(1, :dock)
  board.move(2, :dock)
  board.fill(order_stems(edit board, 500, rose, oslo, 24))

  // The free tulips lose Oslo in 8 hours, and the roses could wait for 12.
  expect urgent_id(board) == 1
  board.fill(order_stems(edit board, 300, tulip, oslo, 24))
  half = board.split(2, 100)
  expect urgent_id(board) == 2

  top = moves.Place { list: 0, index: 0 }
  board.reorder(Move { id: half, from: top, to: top, before: 1 })
  expect urgent_id(board) == half
}

test "a card that's on course is never picked, but one that won't make it may be" {
  var board = small_board()
  board.fill(order_stems(edit board, 300, tulip, oslo, 1))
  expect urgent_id(board) == 1
  board.move(1, :cooler)
  expect urgent_id(board) is none
  board.advance_to(49 * 60)
  expect urgent_id(board) == 2
}

test "a Leave within ties with a Cool within, and only counts somewhere warmer than the cooler" {
  var board = small_board()
  board.fill(order_stems(edit board, 500, rose, oslo, 0))
  board.fill(order_stems(edit board, 300, tulip, oslo, 24))
  board.move(1, :bunching)
  board.advance_to(1)

  // The roses began with 1.6 days to spare, or 2304 minutes here. The tulips' new time is chosen
  // to give them just as long.
  board.save_order(seen(board, 2), 300, 5184)
  expect outlooks(board).map(it => it.reservation?.standing)
    == [some(:leave_within(2303)), some(:cool_within(2303))]
  expect urgent_id(board) == 1
  top = moves.Place { list: 0, index: 0 }
  board.reorder(Move { id: 2, from: top, to: top, before: 1 })
  expect urgent_id(board) == 2

  board.set_celsius(:cooler, 20)
  expect urgent_id(board) is none
  board.set_celsius(:cooler, 19)
  expect urgent_id(board) == 1
}
