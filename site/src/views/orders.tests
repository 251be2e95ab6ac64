// Filling, loading and shipping orders, and what their cards say meanwhile.
import test_tabs { css, open_tab, role }
import ../page_helpers {
  at_time, click_all, days, expect_refusal, expect_to_fit, free_amounts, held, logged, open_with,
  order_and_fill, pass_hours, receive_lot, split_off, states, store_board, stored_text, titles_in,
}
import ../rules/aging { Variety }
import ../rules/helpers {
  deliver, make_spring, order_stems, oslo, paris, rose, small_board, tulip, tulips_on_dock,
}
import ../rules/reach { Customer }

with test_tabs

test "two orders never share a stem, and one that's short says by how much" {
  var board = small_board()
  _ = deliver(edit board, 200, rose, 8.0)
  _ = deliver(edit board, 100, rose, 7.4)
  tab = open_with(board)
  order_and_fill(tab, 1, 350, "Rose", "Oslo", 24)
  first: List<Text> = [
    "Rose #101.2, 150 stems at intake, On course",
    "Rose #103, 200 stems at intake, On course",
  ]
  expect held(tab, 1) == first
  saved = stored_text(tab)
  tab.click("Fill order 1")
  expect stored_text(tab) == saved

  order_and_fill(tab, 2, 600, "Rose", "Paris", 12)
  expect tab.texts(css(".order h2")) == ["Order 2 for Paris", "Order 1 for Oslo"]
  expect held(tab, 1) == first
  expect held(tab, 2) == [
    "Short by 150",
    "Rose #101.1, 350 stems at intake, On course",
    "Rose #104, 100 stems at intake, On course",
  ]
  click_all(tab, ["Load order 2", "Ship order 2"])
  expect tab.is_visible("It can’t ship, since it’s short by 150.") and not tab.is_visible("Ship it")
  expect held(tab, 1) == first and held(tab, 2)[2] == "Rose #104, 100 stems in the truck, On course"
}

test "a refusal names the first order that was taken, and Ship gives a shortfall before all else" {
  var board = small_board(now: 9 * 60)
  _ = order_stems(edit board, 100, tulip, oslo, 24)
  _ = order_stems(edit board, 400, tulip, oslo, 1)
  tab = open_with(board)
  click_all(tab, ["Customers", "Remove Oslo", "Remove"])
  expect_refusal(tab, "That customer can’t be removed, since order 1 is for them.")
  click_all(tab, ["Varieties", "Remove Tulip", "Remove"])
  expect_refusal(tab, "That variety can’t be removed, since order 1 asks for it.")

  click_all(tab, ["Orders", "Fill order 2", "Ship order 2"])
  expect tab.texts(css(".order h2")) == ["Order 2 for Oslo", "Order 1 for Oslo"]
  expect held(tab, 2) == ["Short by 100", "Tulip #102, 300 stems at intake, On course"]
  expect_refusal(tab, "It can’t ship, since it’s short by 100.")
  tab.click("Fill order 1")
  expect held(tab, 1) == ["Short by 100"]
}

test "a card that won't make it stays reserved, until Fill replaces it" {
  var board = small_board()
  board.move(2, :dock)
  tab = open_with(board)
  order_and_fill(tab, 1, 300, "Tulip", "Oslo", 24)
  tab.click("Board")
  pass_hours(tab, 7)
  expect tab.texts(css("#card-2 :is(.reserved, .standing, .cities, .loss)"))
    == ["Order 1 for Oslo", "Cool within 26 min"]
  pass_hours(tab, 1)
  expect tab.texts(css("#card-2 :is(.reserved, .standing)"))
    == ["Order 1 for Oslo", "Won’t make it"]

  receive_lot(tab, 400, variety: "Tulip")
  click_all(tab, ["Orders", "Fill order 1"])
  expect held(tab, 1) == ["Tulip #103.2, 300 stems at intake, On course"]
  tab.click("Board")
  expect free_amounts(tab) == ["500 stems", "100 stems", "300 stems"]
}

test "bouquets are ordered by name, and judged by the flower that minds warmth most" {
  set_time_limit(120s)
  var board = small_board()
  _ = make_spring(edit board, 50)
  tab = open_with(board)
  order_and_fill(tab, 1, 20, "spring", "Oslo", 48)
  name = "Spring #101.3 #102.3"
  expect held(tab, 1) == ["{name}, 20 bouquets in bunching, Cool within 21 h 20 min"]
  tab.click("Open {name}")
  expect tab.texts(css(".family .own b")) == ["60", "40"]
  tab.click("Take apart")
  expect tab.is_visible("That card is reserved for order 1. Free it first.")

  tab.click("Close")
  order_and_fill(tab, 2, 500, "Rose", "Paris", 1)
  expect held(tab, 2) == ["Short by 150", "Rose #101.1, 350 stems at intake, On course"]
}

test "an order ships with not a minute to spare, and what comes back from the log is free" {
  set_time_limit(120s)
  var board = small_board()
  board.move(1, :cooler)
  tab = open_with(board)
  order_and_fill(tab, 1, 300, "Tulip", "Oslo", 48)
  tab.click("Board")
  expect states(tab) == ["On course"]
  split_off(tab, "Tulip #102", 100)
  expect tab.texts(css(".reserved")) == ["Order 1 for Oslo", "Order 1 for Oslo"]

  click_all(tab, ["Orders", "Ship order 1"])
  expect tab.is_visible("It can’t ship until all of its cards are in the truck. Load it first.")
  tab.click("Load order 1")
  pass_hours(tab, 48)
  click_all(tab, ["Ship order 1", "Cancel", "Ship order 1", "Ship it"])
  expect tab.is_visible("There are no orders.") and not tab.is_visible("Undo")
  expect logged(tab) == ["Oslo, order 1; 200; 7.0", "Oslo, order 1; 100; 7.0"]

  click_all(tab, ["Put back Tulip #102.2", "Board"])
  expect free_amounts(tab) == ["500 stems", "100 stems"]
  order_and_fill(tab, 2, 1, "Rose", "Paris", 72)
  expect tab.texts(css(".order h2")) == ["Order 2 for Paris"]
}

test "one card that can't reach the customer holds back the whole order" {
  set_time_limit(120s)
  tab = open_with(small_board())
  order_and_fill(tab, 1, 300, "Tulip", "Oslo", 24)
  split_off(tab, "Tulip #102", 100)
  tab.click("Open Tulip #102.2")
  tab.click(role(:button, "Dock"))
  tab.click("Close")
  pass_hours(tab, 9)
  click_all(tab, ["Load order 1", "Ship order 1", "Board"])
  expect tab.is_visible("It can’t ship, since a card would arrive below the customer’s minimum.")
  expect titles_in(tab, "truck") == ["Tulip", "Tulip"]

  click_all(tab, ["Open Tulip #102.2", "Free it", "Orders", "Edit order 1"])
  tab.type("Quantity", "199")
  tab.click("Save")
  expect tab.is_visible("The order holds 200. To go lower, free a card first.")
  tab.type("Quantity", "200")
  click_all(tab, ["Save", "Ship order 1", "Ship it"])
  expect logged(tab) == ["Oslo, order 1; 200; 8.6"]
}

test "a late order keeps its cards, its customer and its variety" {
  set_time_limit(120s)
  tab = open_with(small_board())
  order_and_fill(tab, 1, 500, "Rose", "Paris", 1)
  tab.click("Load order 1")
  pass_hours(tab, 2)
  tab.reload()
  tab.click("Orders")
  expect tab.is_visible("Late")
    and held(tab, 1) == ["Rose #101, 500 stems in the truck, Leave within 9 d 22 h"]

  saved = stored_text(tab)
  reserved = "That card is reserved for order 1. Free it first."
  click_all(tab, ["Open Rose #101", "Ship to Paris"])
  expect_refusal(tab, reserved)
  expect tab.is_visible("It ships with order 1, from the Orders screen.")
  click_all(tab, ["Close", "Board", "Make bouquets"])
  expect tab.texts(css(".ingredient small"))
    == ["8.9 days, 500 stems in the truck, reserved for order 1", "9.9 days, 300 stems at intake"]
  for card in ["Rose #101", "Tulip #102"] { tab.type("Stems of {card}", "1") }
  tab.click("Bunch them")
  expect_refusal(tab, reserved)
  click_all(tab, ["Cancel", "Customers", "Remove Paris", "Remove"])
  expect_refusal(tab, "That customer can’t be removed, since order 1 is for them.")
  click_all(tab, ["Varieties", "Remove Rose", "Remove"])
  expect_refusal(tab, "That variety can’t be removed, since order 1 asks for it.")
  expect stored_text(tab) == saved

  tab.click("Board")
  expect tab.texts(css(".reach")) == ["800 of 800 stems can go", "300 of 800 stems can go"]
  click_all(tab, ["Open Rose #101", "Discard", "Undo"])
  expect free_amounts(tab) == ["300 stems", "500 stems"]
  tab.click("Orders")
  expect held(tab, 1) == ["Short by 500"]
}

test "a late order's card counts down to its last minute" {
  board = tulips_on_dock()
  tab = open_with(board)
  for minute in [0, 30] {
    store_board(tab, at_time(board, 15, minute: minute))
    expect states(tab) == ["On course"]
  }

  store_board(tab, at_time(board, 16))
  expect days(tab) == ["8.9", "8.2"] and states(tab) == ["Leave within 1 h"]
  tab.click("Orders")
  expect states(tab) == ["Leave within 1 h"]
  tab.click("Open Tulip #102")
  expect tab.texts(css(".order-line .standing")) == ["Leave within 1 h"]
  tab.click("Close")

  store_board(tab, at_time(board, 17, minute: 1))
  expect states(tab) == ["Won’t make it"]
  store_board(tab, at_time(board, 17))
  expect states(tab) == ["Leave within 0 min"]
  click_all(tab, ["Load order 1", "Ship order 1", "Ship it"])
  expect tab.is_visible("Shipped order 1.")
}

test "a late order's card still has a deadline in the cooler, until the order has a new time" {
  tab = open_with(tulips_on_dock())
  store_board(tab, at_time(tulips_on_dock(), 16))
  tab.click("Cool it")
  expect states(tab) == ["Leave within 1 d 6 h"]

  saved = stored_text(tab)
  click_all(tab, ["Orders", "Fill order 1"])
  expect stored_text(tab) == saved
  tab.click("Edit order 1")
  tab.type("Leaves", "1970-01-01T18:00")
  tab.click("Save")
  expect states(tab) == ["On course"]
}

test "an order doesn't ship if it changes, leaves or spoils while she's being asked" {
  set_time_limit(120s)
  var board = small_board()
  _ = deliver(edit board, 300, tulip, 20.0)
  board.fill(order_stems(edit board, 300, tulip, oslo, 24))
  board.load(1)
  first = open_with(board)
  click_all(first, ["Orders", "Ship order 1"])
  second = open_tab("/")
  second.click("Orders")
  change = each(0..3)
  match change {
    0 => click_all(second, [
      "Open Tulip #102",
      "Free it",
      "Board",
      "Open Tulip #103",
      "Reserve for order 1",
      "Orders",
      "Load order 1",
    ])
    1 => click_all(second, ["Ship order 1", "Ship it", "Log", "Put back Tulip #102"])
    else => pass_hours(second, 49)
  }

  first.click("Ship it")
  expect first.is_visible(
    if change == 2 {
      "It can’t ship, since a card would arrive below the customer’s minimum."
    } else {
      "That order has been changed or removed meanwhile. Open it again."
    }
  )
  expect first.texts(css(".toast")).size == 1
    and stored_text(second) is some(saved)
    and not saved.contains("departure")
}

test "two tabs that fill orders for the same roses share them out once" {
  var board = small_board()
  for customer in [oslo, paris] { _ = order_stems(edit board, 300, rose, customer, 1) }
  tabs = [open_with(board), open_tab("/")]
  for tab in tabs { tab.click("Orders") }
  for i, tab in tabs { tab.click("Fill order {i + 1}") }
  expect held(tabs[0], 2) == ["Short by 100", "Rose #101.1, 200 stems at intake, On course"]
  expect held(tabs[1], 1) == ["Rose #101.2, 300 stems at intake, On course"]
}

test "orders with the longest names and numbers fit a phone" {
  set_time_limit(120s)
  var board = small_board()
  (city, name) = ("W".repeat(24), "W".repeat(40))
  board.save_customer(oslo, Customer { ..oslo, city, name })
  board.save_customer(paris, Customer { ..paris, city })
  board.save_variety(tulip, Variety { ..tulip, name: city })
  board.move(2, :dock)
  board.fill(order_stems(edit board, 100, tulip, oslo, 24))
  _ = order_stems(edit board, 1_000_000, tulip, oslo, 0)
  _ = board.place_order(oslo.id, :bouquets(name), 1_000_000, 0)
  board.advance_to(1)
  tab = open_with(board)
  tab.resize(each(320, 390), 800)
  for (step, selectors) in [
    ("Board", ["html", ".advice", ".lot.urgent"]),
    ("Open {city} #102.1", ["html", ".card-sheet", ".order-line"]),
    ("Close", ["html", ".advice", "#card-2"]),
    ("Orders", ["html", "#order-2", "[role=tablist]"]),
    ("Add an order", ["html", "dialog[open]", "dialog[open] form"]),
    ("Cancel", ["html", "#order-1", "#order-3"]),
    ("Load order 1", ["html", "#order-1", ".held"]),
    ("Ship order 1", ["html", "dialog[open]", "dialog[open] p"]),
  ] {
    tab.click(step)
    expect_to_fit(tab, selectors)
  }
}

test "the page follows a board that's replaced by one with other orders, customers and varieties" {
  set_time_limit(120s)
  var board = small_board(), other = small_board()
  board.fill(order_stems(edit board, 300, tulip, oslo, 1))
  other.remove_customer(oslo)
  other.remove_variety(tulip)
  has_order = each(true, false)
  if has_order { other.fill(order_stems(edit other, 100, rose, paris, 1)) }
  tab = open_with(board)
  click_all(tab, [each("Board", "Orders"), "Open Tulip #102"])
  store_board(tab, other)
  expect tab.count(css(".order-line")) == 0
  click_all(tab, ["Close", "Orders"])
  expect tab.texts(css(".order :is(h2, .goods)"))
    == if has_order { ["Order 1 for Paris", "100 stems of Rose"] } else { [] }
}

test "clicking and typing at random never breaks a board with reservations" {
  set_time_limit(120s)
  tab = open_tab("/")
  click_all(tab, ["Orders", "Fill order 1", "Fill order 2", "Load order 2"])
  tab.run_random_steps(80)
}
