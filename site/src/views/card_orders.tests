import test_tabs { css }
import ../page_helpers { click_all, free_amounts, held, open_with, order_and_fill }
import ../rules/helpers { small_board }

with test_tabs

test "a card's sheet frees it, or reserves it for an order that can use it" {
  set_time_limit(120s)
  var board = small_board()
  board.move(board.split(2, 100), :dock)
  board.advance_to(60)
  tab = open_with(board)
  order_and_fill(tab, 1, 250, "Tulip", "Oslo", 25)
  on_dock = "50 stems on the dock, Cool within 6 h 24 min"
  expect held(tab, 1) == ["Tulip #102.1, 200 stems at intake, On course", "Tulip #102.3, {on_dock}"]

  click_all(tab, ["Open Tulip #102.1", "Free it", "Board", "Open Rose #101"])
  expect not tab.is_visible("Reserve for order 1")
  click_all(tab, ["Close", "Open Tulip #102.2"])
  expect tab.texts(css(".order-line p > *"))
    == ["Order 1 for Oslo", "Leaves Jan 2, 1970, 1:00 AM, short by 200", "Cool within 6 h 24 min"]
  click_all(tab, ["Reserve for order 1", "Orders"])
  expect held(tab, 1) == ["Short by 150", "Tulip #102.2, {on_dock}", "Tulip #102.3, {on_dock}"]

  click_all(tab, ["Cancel order 1", "Cancel it", "Board"])
  expect free_amounts(tab) == ["500 stems", "200 stems", "50 stems", "50 stems"]
}
