import test_tabs { BrowserTab, css, open_tab, role }
import ../page_helpers { click_all, open_in_zone, open_with, store_board }
import ../rules/helpers { make_spring, order_stems, oslo, rose, small_board }

with test_tabs

fn open_with_order() -> BrowserTab {
  var board = small_board()
  _ = order_stems(edit board, 350, rose, oslo, 1)
  tab = open_with(board)
  tab.click("Orders")
  tab
}

fn lines(tab: BrowserTab) -> List<Text> { tab.texts(css(".order :is(h2, .goods, .due > .muted)")) }

test "orders of stems and of bouquets are listed by time, and are there after a reload" {
  tab = open_with(small_board())
  tab.click("Orders")
  expect tab.is_visible("There are no orders.")
  tab.click("Add an order")
  for (field, text) in [("Customer", "Oslo"), ("Variety", "Tulip"), ("Quantity", "1000000")] {
    tab.type(field, text)
  }

  click_all(tab, ["Save", "Add an order"])
  tab.type("Product", "Bouquets")
  tab.type("Bouquet name", " spring ")
  tab.type("Quantity", "20")
  tab.type("Leaves", "1970-01-01T12:30")
  tab.click("Save")
  tab.reload()
  tab.click("Orders")
  expect lines(tab) == [
    "Order 2 for Paris",
    "20 bouquets of spring",
    "Leaves Jan 1, 1970, 12:30 PM",
    "Order 1 for Oslo",
    "1,000,000 stems of Tulip",
    "Leaves Jan 2, 1970, 12:00 AM",
  ]
}

test "a bouquet's name can't be blank, and those on the board are suggested" {
  var board = small_board()
  for _ in 0..2 { _ = make_spring(edit board, 5) }
  tab = open_with(board)
  click_all(tab, ["Orders", "Add an order"])
  tab.type("Product", "Bouquets")
  tab.type("Quantity", "5")
  tab.type("Bouquet name", " ")
  expect tab.is_disabled("Save")
  tab.type("Bouquet name", "sp")
  tab.click(role(:option, "Spring"))
  tab.click("Save")
  expect lines(tab)[1] == "5 bouquets of Spring"
}

test "a time is typed and shown in her own zone" {
  tab = open_in_zone("Europe/Amsterdam")
  store_board(tab, small_board())
  click_all(tab, ["Orders", "Add an order"])
  tab.type("Quantity", "5")
  tab.type("Leaves", "1970-01-01T02:00")
  click_all(tab, ["Save", "+1 hour"])
  expect lines(tab)[2] == "Leaves Jan 1, 1970, 2:00 AM" and not tab.is_visible("Late")
  tab.click("+1 hour")
  expect tab.is_visible("Late")
}

test "a quantity or a time that's out of range isn't saved" {
  tab = open_with_order()
  before = lines(tab)
  tab.click("Edit order 1")
  (field, text) = each(("Quantity", "0"), ("Quantity", "1000001"), ("Leaves", "1969-12-31T23:59"))
  tab.type(field, text)
  tab.click("Save")
  expect lines(tab) == before and tab.value(field) == text
  expect tab.is_visible("Enter a time from 1970 to 9999.") == (field == "Leaves")
}

test "an order's time and quantity can be changed, and it's cancelled only after a yes" {
  tab = open_with_order()
  tab.click("Edit order 1")
  tab.type("Quantity", "1")
  tab.type("Leaves", "1970-02-03T04:05")
  click_all(tab, ["Save", "Cancel order 1", "Keep it"])
  expect lines(tab) == ["Order 1 for Oslo", "1 stem of Rose", "Leaves Feb 3, 1970, 4:05 AM"]
  click_all(tab, ["Cancel order 1", "Cancel it"])
  expect lines(tab) == []
}

test "saving or cancelling an order that another tab has changed is refused" {
  first = open_with_order()
  (opening, accept) = each(("Edit order 1", "Save"), ("Cancel order 1", "Cancel it"))
  first.click(opening)
  if accept == "Save" { first.type("Quantity", "400") }
  second = open_tab("/")
  click_all(second, ["Orders", "Edit order 1"])
  second.type("Quantity", "300")
  second.click("Save")

  first.click(accept)
  expect first.is_visible("That order has been changed or removed meanwhile. Open it again.")
  expect lines(second)[1] == "300 stems of Rose"
  if accept == "Save" { expect first.value("Quantity") == "400" }
}

test "two tabs that take an order at once get different numbers" {
  tabs = [open_with_order(), open_tab("/")]
  for tab in tabs {
    click_all(tab, ["Orders", "Add an order"])
    tab.type("Quantity", "5")
  }

  for tab in tabs { tab.click("Save") }
  expect tabs[0].texts(css(".order h2"))
    == ["Order 1 for Oslo", "Order 2 for Paris", "Order 3 for Paris"]
}

test "an order can be taken and changed at the last minute of 9999" {
  tab = open_in_zone(each("UTC", "Europe/Amsterdam"))
  store_board(tab, small_board(now: 4_223_371_679))
  click_all(tab, ["Orders", "Add an order"])
  tab.type("Quantity", "5")
  tab.type("Leaves", "9999-12-31T23:59")
  click_all(tab, ["Save", "Edit order 1", "Save"])
  expect lines(tab)[2] == "Leaves Dec 31, 9999, 11:59 PM" and tab.count(css("dialog[open]")) == 0
}
