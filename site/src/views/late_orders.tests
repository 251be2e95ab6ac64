// What a late order's cards say, and how Cool first counts them.
import test_tabs { BrowserTab, css }
import ../page_helpers { advice, at_time, click_all, days, open_with, store_board, stored_text }
import ../rules/board { Board }
import ../rules/helpers { order_stems, oslo, paris, rose, small_board, tulip }
import ../rules/reach { Customer }

with test_tabs

// It's 9:00 AM. The tulips are on the dock, and order 1 has them, to leave at 3:30 PM.
fn tulips_on_dock(customer: Customer = oslo) -> Board {
  var board = small_board(now: 9 * 60)
  board.fill(board.place_order(customer.id, :stems(tulip.id), 300, 15 * 60 + 30))
  board.move(2, :dock)
  board.move(1, :cooler)
  board
}

fn states(tab: BrowserTab) -> List<Text> { tab.texts(css(".standing")) }

test "a late order's card counts down to its last minute, and is cooled first" {
  board = tulips_on_dock()
  tab = open_with(board)
  for minute in [0, 30] {
    store_board(tab, at_time(board, 15, minute: minute))
    expect states(tab) == ["On course"] and advice(tab)[0] == "Nothing to cool"
  }

  store_board(tab, at_time(board, 16))
  expect days(tab) == ["8.9", "8.2"] and states(tab) == ["Leave within 1 h"]
  expect advice(tab)
    == ["Cool first: Tulip #102", "Order 1 for Oslo is late, and needs it to leave within 1 h."]
  tab.click("Orders")
  expect states(tab) == ["Leave within 1 h"]
  tab.click("Open Tulip #102")
  expect tab.texts(css(".order-line .standing")) == ["Leave within 1 h"]
  tab.click("Close")

  store_board(tab, at_time(board, 17, minute: 1))
  expect states(tab) == ["Won’t make it"]
  store_board(tab, at_time(board, 17))
  expect states(tab) == ["Leave within 0 min"]
  click_all(tab, ["Load order 1", "Ship order 1", "Ship it"])
  expect tab.is_visible("Shipped order 1.")
}

test "a late order's card still has a deadline in the cooler, until the order has a new time" {
  tab = open_with(tulips_on_dock())
  store_board(tab, at_time(tulips_on_dock(), 16))
  tab.click("Cool it")
  expect states(tab) == ["Leave within 1 d 6 h"] and advice(tab)[0] == "Nothing to cool"

  saved = stored_text(tab)
  click_all(tab, ["Orders", "Fill order 1"])
  expect stored_text(tab) == saved
  tab.click("Edit order 1")
  tab.type("Leaves", "1970-01-01T18:00")
  tab.click("Save")
  expect states(tab) == ["On course"]
}

// The roses are on the dock too, for an order that leaves for Oslo at 9:00 AM tomorrow.
fn both_on_dock(first_customer: Customer) -> Board {
  var board = tulips_on_dock(customer: first_customer)
  board.fill(order_stems(edit board, 500, rose, oslo, 24))
  board.move(1, :dock)
  board
}

test "Cool first weighs a Leave within against a Cool within" {
  tab = open_with(both_on_dock(oslo))
  store_board(tab, at_time(both_on_dock(oslo), 15))
  expect states(tab) == ["Cool within 6 h 24 min", "On course"]
  expect advice(tab)[0] == "Cool first: Rose #101"
  store_board(tab, at_time(both_on_dock(oslo), 16))
  expect states(tab) == ["Cool within 5 h 24 min", "Leave within 1 h"]
  expect advice(tab)[0] == "Cool first: Tulip #102"
  tab.click("Cool it")
  expect advice(tab)[0] == "Cool first: Rose #101"

  store_board(tab, at_time(both_on_dock(paris), 16))
  expect states(tab) == ["Cool within 5 h 24 min", "Leave within 13 h"]
  expect advice(tab)[0] == "Cool first: Rose #101"
}
