// The cases of the ticket that brought orders. Each begins on Jan 1, 1970 at midnight.
import test_tabs { BrowserTab, css, role }
import ../page_helpers { click_all, open_with, pass_hours, split_off }
import ../rules/helpers { deliver, make_spring, rose, small_board, tulip }

with test_tabs

// Takes an order and fills it, and stays on the Orders screen.
fn order_and_fill(
  tab: BrowserTab,
  number: Int,
  quantity: Int,
  product: Str,
  city: Str,
  hours: Int,
) {
  click_all(tab, ["Orders", "Add an order"])
  tab.type("Customer", city)
  if product is "Rose" | "Tulip" {
    tab.type("Variety", product)
  } else {
    tab.type("Product", "Bouquets")
    tab.type("Bouquet name", product)
  }

  tab.type("Quantity", "{quantity}")
  tab.type("Leaves", "1970-01-0{1 + hours / 24}T{(hours % 24).zero_pad(2)}:00")
  click_all(tab, ["Save", "Fill order {number}"])
}

// An order's shortfall, and then each card's name, amount and state.
fn held(tab: BrowserTab, number: Int) -> List<Text> {
  cards = tab.texts(css("#order-{number} :is(.about > *, .standing)"))
  tab.texts(css("#order-{number} .shortfall")) + cards.chunks(3).map(card => card.join(", "))
}

fn free_amounts(tab: BrowserTab) -> List<Text> { tab.texts(css(".lot:has(.cities) .amount")) }

test "two orders never share a stem, and one that's short says by how much" {
  var board = small_board()
  _ = deliver(edit board, 200, rose, 8.0)
  _ = deliver(edit board, 100, rose, 7.4)
  tab = open_with(board)
  order_and_fill(tab, 1, 350, "Rose", "Oslo", 24)
  first: List<Text> = [
    "Rose #101.2, 150 stems at intake, On course",
    "Rose #103, 200 stems at intake, On course",
  ]
  expect held(tab, 1) == first
  saved = tab.stored(:local, "practice")
  tab.click("Fill order 1")
  expect tab.stored(:local, "practice") == saved

  order_and_fill(tab, 2, 600, "Rose", "Paris", 12)
  expect tab.texts(css(".order h2")) == ["Order 2 for Paris", "Order 1 for Oslo"]
  expect held(tab, 1) == first
  expect held(tab, 2) == [
    "Short by 150",
    "Rose #101.1, 350 stems at intake, On course",
    "Rose #104, 100 stems at intake, On course",
  ]
}

test "a card that won't make it stays reserved, until Fill replaces it" {
  var board = small_board()
  board.move(2, :dock)
  tab = open_with(board)
  order_and_fill(tab, 1, 300, "Tulip", "Oslo", 24)
  tab.click("Board")
  pass_hours(tab, 7)
  expect tab.texts(css("#card-2 :is(.reserved, .standing, .cities, .loss)"))
    == ["Order 1 for Oslo", "Cool within 26 min"]
  pass_hours(tab, 1)
  expect tab.texts(css("#card-2 :is(.reserved, .standing)"))
    == ["Order 1 for Oslo", "Won’t make it"]

  tab.click("Receive a lot")
  tab.type("Variety", "Tulip")
  tab.type("Stems", "400")
  click_all(tab, ["Add to intake", "Orders", "Fill order 1"])
  expect held(tab, 1) == ["Tulip #103.2, 300 stems at intake, On course"]
  tab.click("Board")
  expect free_amounts(tab) == ["500 stems", "100 stems", "300 stems"]
}

test "a card's sheet frees it, or reserves it for an order that can use it" {
  var board = small_board()
  board.move(board.split(2, 100), :dock)
  board.advance_to(60)
  tab = open_with(board)
  order_and_fill(tab, 1, 250, "Tulip", "Oslo", 25)
  on_dock = "50 stems on the dock, Cool within 6 h 24 min"
  expect held(tab, 1) == ["Tulip #102.1, 200 stems at intake, On course", "Tulip #102.3, {on_dock}"]

  click_all(tab, ["Open Tulip #102.1", "Free it", "Board", "Open Rose #101"])
  expect not tab.is_visible("Reserve for order 1")
  click_all(tab, ["Close", "Open Tulip #102.2"])
  expect tab.texts(css(".order-line p > *"))
    == ["Order 1 for Oslo", "Leaves Jan 2, 1970, 1:00 AM, short by 200", "Cool within 6 h 24 min"]
  click_all(tab, ["Reserve for order 1", "Orders"])
  expect held(tab, 1) == ["Short by 150", "Tulip #102.2, {on_dock}", "Tulip #102.3, {on_dock}"]

  click_all(tab, ["Cancel order 1", "Cancel it", "Board"])
  expect free_amounts(tab) == ["500 stems", "200 stems", "50 stems", "50 stems"]
}

test "bouquets are ordered by name, and judged by the flower that minds warmth most" {
  var board = small_board()
  _ = make_spring(edit board, 50)
  tab = open_with(board)
  order_and_fill(tab, 1, 20, "spring", "Oslo", 48)
  name = "Spring #101.3 #102.3"
  expect held(tab, 1) == ["{name}, 20 bouquets in bunching, Cool within 21 h 20 min"]
  tab.click("Open {name}")
  expect tab.texts(css(".family .own b")) == ["60", "40"]
  tab.click("Take apart")
  expect tab.is_visible("That card is reserved for order 1. Free it first.")

  tab.click("Close")
  order_and_fill(tab, 2, 500, "Rose", "Paris", 1)
  expect held(tab, 2) == ["Short by 150", "Rose #101.1, 350 stems at intake, On course"]
}

test "Cool first guards an order before a customer who has ordered nothing" {
  var board = small_board()
  board.move(deliver(edit board, 100, rose, 7.5), :dock)
  board.move(2, :dock)
  tab = open_with(board)
  advice = css(".advice .words > *")
  before = tab.texts(advice)
  expect before[0] == "Cool first: Rose #103" and before[1].starts_with("Loses Oslo in 48 min")

  order_and_fill(tab, 1, 300, "Tulip", "Oslo", 24)
  tab.click("Board")
  expect tab.texts(css(".lot.urgent :is(h3, .standing)")) == ["Tulip", "Cool within 7 h 26 min"]
  expect tab.texts(advice)
    == ["Cool first: Tulip #102", "Order 1 for Oslo needs it in the cooler within 7 h 26 min."]
  tab.click("Cool it")
  expect tab.texts(css("#card-2 .standing")) == ["On course"] and tab.texts(advice) == before
}
