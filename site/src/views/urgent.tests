import test_tabs { css, wait }
import ../page_helpers {
  advice, at_time, days, open_with, order_and_fill, states, store_board, titles_in,
}
import ../rules/board { Board }
import ../rules/helpers {
  deliver, order_stems, oslo, paris, rose, small_board, tulip, tulips_on_dock,
}
import ../rules/reach { Customer }

with test_tabs

test "the advice names the card to cool, and goes on to the next when that's done" {
  tab = open_with(small_board())
  expect advice(tab) == [
    "Cool first: Tulip #102",
    "Loses Oslo in 2 d at intake. The cooler would stretch that to 10 d.",
  ]
  expect tab.texts(css(".lot.urgent h3")) == ["Tulip"]
  tab.double_click("Cool it")
  expect titles_in(tab, "cooler") == ["Tulip"]
  expect tab.texts(css("#card-2 .loss")) == ["Loses Oslo in 10 d"]
  wait(1s)
  tab.click("Cool it")
  expect tab.is_visible("Nothing to cool") and days(tab) == ["9.0", "10.0"]
}

test "a cooler that has warmed up is pointed out" {
  tab = open_with(small_board())
  warning = "Check the cooler. It isn’t the coldest place."
  expect not tab.is_visible(warning)
  tab.type("Cooler temperature", "12")
  tab.press("enter")
  expect tab.is_visible(warning)
}

test "Cool first guards an order before a customer who has ordered nothing" {
  var board = small_board()
  board.move(deliver(edit board, 100, rose, 7.5), :dock)
  board.move(2, :dock)
  tab = open_with(board)
  before = advice(tab)
  expect before[0] == "Cool first: Rose #103" and before[1].starts_with("Loses Oslo in 48 min")

  order_and_fill(tab, 1, 300, "Tulip", "Oslo", 24)
  tab.click("Board")
  expect tab.texts(css(".lot.urgent :is(h3, .standing)")) == ["Tulip", "Cool within 7 h 26 min"]
  expect advice(tab)
    == ["Cool first: Tulip #102", "Order 1 for Oslo needs it in the cooler within 7 h 26 min."]
  tab.click("Cool it")
  expect tab.texts(css("#card-2 .standing")) == ["On course"] and advice(tab) == before
}

test "a card that's on course, with not a minute to spare, leaves nothing to cool" {
  var board = small_board()
  board.move(1, :cooler)
  board.fill(order_stems(edit board, 300, tulip, oslo, 48))
  expect advice(open_with(board)) == [
    "Nothing to cool",
    "Each card that’s warmer than the cooler is on course, or has no vase life left.",
  ]
}

test "an order's card is cooled first once the order is late, until it's in the cooler" {
  board = tulips_on_dock()
  tab = open_with(board)
  for minute in [0, 30] {
    store_board(tab, at_time(board, 15, minute: minute))
    expect advice(tab)[0] == "Nothing to cool"
  }

  store_board(tab, at_time(board, 16))
  expect advice(tab)
    == ["Cool first: Tulip #102", "Order 1 for Oslo is late, and needs it to leave within 1 h."]
  tab.click("Cool it")
  expect advice(tab)[0] == "Nothing to cool"
}

test "a late order's card isn't sent to a cooler that's warmer than its place" {
  var board = small_board(now: 9 * 60)
  board.fill(order_stems(edit board, 300, tulip, oslo, 0))
  board.move(1, :cooler)
  board.set_celsius(:cooler, 12)
  tab = open_with(at_time(board, 10))
  expect states(tab) == ["Leave within 1 d 23 h"]
  expect advice(tab) == [
    "Nothing to cool",
    "No card with vase life left is anywhere warmer than the cooler.",
    "Check the cooler. It isn’t the coldest place.",
  ]
}

// The roses are on the dock too, for an order that leaves for Oslo at 9:00 AM tomorrow.
fn both_on_dock(first_customer: Customer) -> Board {
  var board = tulips_on_dock(customer: first_customer)
  board.fill(order_stems(edit board, 500, rose, oslo, 24))
  board.move(1, :dock)
  board
}

test "Cool first weighs a Leave within against a Cool within" {
  tab = open_with(both_on_dock(oslo))
  store_board(tab, at_time(both_on_dock(oslo), 15))
  expect states(tab) == ["Cool within 6 h 24 min", "On course"]
  expect advice(tab)[0] == "Cool first: Rose #101"
  store_board(tab, at_time(both_on_dock(oslo), 16))
  expect states(tab) == ["Cool within 5 h 24 min", "Leave within 1 h"]
  expect advice(tab)[0] == "Cool first: Tulip #102"
  tab.click("Cool it")
  expect advice(tab)[0] == "Cool first: Rose #101"

  store_board(tab, at_time(both_on_dock(paris), 16))
  expect states(tab) == ["Cool within 5 h 24 min", "Leave within 13 h"]
  expect advice(tab)[0] == "Cool first: Rose #101"
}
