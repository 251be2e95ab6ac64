import test_tabs { css }
import ../page_helpers { advice, at_time, click_all, free_amounts, held, open_with, order_and_fill }
import ../rules/helpers { oslo, small_board, tulip }

with test_tabs

test "a card's sheet frees it, or reserves it for an order that can use it" {
  set_time_limit(120s)
  var board = small_board()
  board.move(board.split(2, 100), :dock)
  board.advance_to(60)
  tab = open_with(board)
  order_and_fill(tab, 1, 250, "Tulip", "Oslo", 25)
  on_dock = "50 stems on the dock, Cool within 6 h 24 min"
  expect held(tab, 1) == ["Tulip #102.1, 200 stems at intake, On course", "Tulip #102.3, {on_dock}"]

  click_all(tab, ["Open Tulip #102.1", "Free it", "Board", "Open Rose #101"])
  expect not tab.is_visible("Reserve for order 1")
  click_all(tab, ["Close", "Open Tulip #102.2"])
  expect tab.texts(css(".order-line p > *"))
    == ["Order 1 for Oslo", "Leaves Jan 2, 1970, 1:00 AM, short by 200", "Cool within 6 h 24 min"]
  click_all(tab, ["Reserve for order 1", "Orders"])
  expect held(tab, 1) == ["Short by 150", "Tulip #102.2, {on_dock}", "Tulip #102.3, {on_dock}"]

  click_all(tab, ["Cancel order 1", "Cancel it", "Board"])
  expect free_amounts(tab) == ["500 stems", "200 stems", "50 stems", "50 stems"]
}

test "reserving for a late order splits off what it lacks, and that half has to leave first" {
  set_time_limit(120s)
  var board = small_board(now: 9 * 60)
  _ = board.place_order(oslo.id, :stems(tulip.id), 200, 15 * 60 + 30)
  board.move(2, :dock)
  board.move(1, :cooler)
  tab = open_with(at_time(board, 16))
  expect tab.texts(css("#card-2 .loss")) == ["Loses Oslo in 1 h"]
  tab.click("Open Tulip #102")
  expect tab.texts(css(".order-line p > *"))
    == ["Order 1 for Oslo", "Leaves Jan 1, 1970, 3:30 PM, short by 200", "Leave within 1 h"]

  tab.click("Reserve for order 1")
  expect tab.texts(css("#place-dock :is(.amount, .codes, .loss, .standing)"))
    == ["100 stems", "#102.1", "Loses Oslo in 1 h", "200 stems", "#102.2", "Leave within 1 h"]
  expect advice(tab)
    == ["Cool first: Tulip #102.2", "Order 1 for Oslo is late, and needs it to leave within 1 h."]
}
