import ./helpers { lives, make_spring, small_board }

// The stays of a card's first flower.
fn stays(board: Board, id: Int) -> List<(Place, Int, Int)> {
  history = board.part_of(board.flowers_on(id)[0]).history()
  history.map(stay => (stay.climate.place, Int(stay.since), Int(stay.minutes)))
}

test "a late move takes its minutes off the current stay, and leaves the other cards alone" {
  var board = small_board()
  board.advance_to(1440)
  half = board.split(2, 100)
  board.move_late(half, :dock, 1080)
  expect stays(board, half) == [(:intake, 0, 1080), (:dock, 1080, 360)]
  expect [1, 2, half].map(id => lives(board, id)) == [[860], [900], [775]]
}

test "a late move reaches back to the start of the current stay, and no further" {
  var board = small_board()
  board.advance_to(60)
  board.move(2, :cooler)
  board.advance_to(180)
  expect board.move_late(2, :dock, 181) fails Refusal.later_than_now
  expect board.move_late(2, :cooler, 120) fails Refusal.already_there(:cooler)
  expect board.move_late(2, :dock, 59) fails Refusal.before_stay
  board.move_late(2, :dock, 60)
  expect stays(board, 2) == [(:intake, 0, 60), (:dock, 60, 120)]
}

test "a bouquet's late move has to fit the current stay of each of its flowers" {
  var board = small_board()
  board.move(each(1, 2), :bunching)
  board.advance_to(60)
  id = make_spring(edit board, 50)
  board.advance_to(180)
  expect board.move_late(id, :dock, 59) fails Refusal.before_stay
  board.move_late(id, :dock, 60)
}

test "after the clock is set back, a late move goes by how long the stay has lasted" {
  var board = small_board(now: 1000)
  board.advance_to(1120)
  board.advance_to(500)
  expect board.move_late(2, :dock, 379) fails Refusal.before_stay
  board.move_late(2, :dock, 400)
  expect stays(board, 2) == [(:intake, 1000, 20), (:dock, 400, 100)]
}

test "a late move to a colder place is refused, unless it gives no life back" {
  var board = small_board()
  board.move(2, :dock)
  board.advance_to(60)
  colder = each(Place.intake, :cooler, :bunching, :truck)
  expect board.move_late(2, colder, 59) fails Refusal.restores_life
  board.move_late(2, colder, 60)
  expect lives(board, 2) == [975]
}

test "a late move never revives a spent flower, even in a bouquet whose other stays spent" {
  var board = small_board()
  id = make_spring(edit board, 50)
  board.move(id, :dock)

  // The tulips are spent after 40 hours, and the roses after 72.
  board.advance_to(100 * 60)
  expect board.move_late(id, :cooler, 70 * 60) fails Refusal.restores_life
  board.move_late(id, :cooler, 72 * 60)
  expect lives(board, id) == [0, 0]
}
