import ./board { Board }
import ./helpers { make_spring, order_numbered, order_stems, oslo, seen, small_board, tulip }

// How a card stands for order 1.
fn standing_of(board: Board, id: Int) -> Standing { board.standing(id, order_numbered(board, 1)) }

test "a card is on course with not a minute to spare, and needs cooling with one too few" {
  var board = small_board()
  _ = order_stems(edit board, 300, tulip, oslo, 48)
  expect standing_of(board, 2) == :on_course
  board.save_order(seen(board, 1), 300, 48 * 60 + 1)
  expect standing_of(board, 2) == :cool_within(48 * 60 - 1)
}

test "cooling at the last minute puts a card on course, and a minute later is too late" {
  var board = small_board()
  board.move(2, :dock)
  _ = order_stems(edit board, 300, tulip, oslo, 24)
  expect standing_of(board, 2) == :cool_within(446)
  (delay, warm, cooled) = each<(Int, Standing, Standing)>(
    (446, :cool_within(0), :on_course),
    (447, :wont_make_it, :wont_make_it),
  )
  board.advance_to(delay)
  expect standing_of(board, 2) == warm
  board.move(2, :cooler)
  expect standing_of(board, 2) == cooled
}

test "bouquets are judged by whichever flower has to be cooled first" {
  var board = small_board()
  id = make_spring(edit board, 50)
  _ = board.place_order(oslo.id, :bouquets("Spring"), 20, 48 * 60)

  // The roses have less life, but could wait for 37 hours.
  expect standing_of(board, id) == :cool_within(21 * 60 + 20)
}

test "a late order is judged as leaving now" {
  var board = small_board()
  _ = order_stems(edit board, 300, tulip, oslo, 1)
  board.advance_to(60)
  expect standing_of(board, 2) == :on_course
  board.advance_to(61)
  expect standing_of(board, 2) == :leave_within(47 * 60 - 1)
  board.advance_to(48 * 60)
  expect standing_of(board, 2) == :leave_within(0)
  board.advance_to(48 * 60 + 1)
  expect standing_of(board, 2) == :wont_make_it
}

test "a late order's bouquets have to leave by their first flower's deadline" {
  var board = small_board()
  id = make_spring(edit board, 50)
  _ = board.place_order(oslo.id, :bouquets("Spring"), 20, 0)
  board.advance_to(60)

  // The roses have less life, but could wait for 38 hours and 24 minutes in all.
  expect standing_of(board, id) == :leave_within(23 * 60)
}

test "a cooler that's no colder doesn't help, and nothing lasts until the year 9999" {
  var board = small_board()
  _ = order_stems(edit board, 300, tulip, oslo, 49)
  if each(true, false) {
    board.set_celsius(:cooler, each(10, 11))
  } else {
    board.save_order(seen(board, 1), 300, 4_223_371_679)
  }

  expect standing_of(board, 2) == :wont_make_it
}
