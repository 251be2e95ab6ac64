// Goes through every place where the page names a customer.
import test_tabs { BrowserTab, css }
import ./page_helpers { open_with }
import ./rules/board { Board, unsaved }
import ./rules/helpers { oslo, paris, small_board }
import ./rules/reach { Customer }

with test_tabs

// The roses are in the truck. They can't reach the other customer, and lose the first one in 6
// hours.
fn board_with(first: Customer, other_city: Str, other_name: Str) -> Board {
  var board = small_board()
  board.remove_customer(paris)
  board.save_customer(oslo, Customer { ..first, minimum_days: 8.5 })
  other = Customer { ..oslo, id: unsaved, city: other_city, name: other_name, minimum_days: 9.5 }
  board.save_customer(other, other)
  _ = board.split(1, 100)
  board.move(1, :truck)
  board.move(3, :cooler)
  board.move(2, :cooler)
  board
}

fn expect_labels(tab: BrowserTab, first: Str, other: Str, logged: Str) {
  expect tab.texts(css(".destination b")) == [first, other]
  expect tab.texts(css("#card-1 .open")) == [first]
  expect tab.texts(css("#card-1 s")) == ["not {other}"]
  expect tab.texts(css("#card-1 .loss")) == ["Loses {first} in 6 h"]
  expect tab.has_text(css(".advice"), "Loses {first} in 6 h in the truck.")

  tab.click("Make bouquets")
  for card in ["Rose #101.1", "Tulip #102"] { tab.type("Stems of {card}", "1") }
  expect tab.texts(css(".preview .cities > *")) == [first, "not {other}"]
  for step in ["Cancel", "Customers", "Edit {first}"] { tab.click(step) }
  expect tab.texts(css(".form-dialog h2")) == [first]
  for step in ["Cancel", "Remove {first}"] { tab.click(step) }
  expect tab.is_visible("Remove {first}?")

  for step in ["Cancel", "Board", "Open Rose #101.1"] { tab.click(step) }
  expect tab.texts(css(".city")) == [first] and tab.name_of(css(".stays circle")) == first
  expect tab.is_disabled("Ship to {other}")
  tab.click("Ship to {first}")
  expect tab.is_visible("Shipped to {first}.")
  tab.click("Open Rose #101.2")
  expect tab.texts(css(".family small"))[0] == "#101.1 sent to {logged}"
  tab.press("escape")
  tab.click("Log")
  expect tab.texts(css("tbody td:nth-child(3)")) == [logged]
}

test "a customer has one label everywhere, which has their name if the city is shared" {
  set_time_limit(120s)
  (name, other_city, other_name, first, other, logged) = each(
    ("Nordlys", "Oslo", "Fjord", "Oslo (Nordlys)", "Oslo (Fjord)", "Oslo (Nordlys)"),
    ("Nordlys", " OSLO ", "Fjord", "Oslo (Nordlys)", "OSLO (Fjord)", "Oslo (Nordlys)"),
    ("Nordlys", "Oslo", "", "Oslo (Nordlys)", "Oslo", "Oslo (Nordlys)"),
    ("", "Oslo", "Fjord", "Oslo", "Oslo (Fjord)", "Oslo"),
    ("Nordlys", "Bergen", "Nordlys", "Oslo", "Bergen", "Oslo (Nordlys)"),
  )
  tab = open_with(board_with(Customer { ..oslo, name }, other_city, other_name))
  expect_labels(tab, first, other, logged)
}
