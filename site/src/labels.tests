// Goes through every place where the page names a customer.
import test_tabs { BrowserTab, css }
import ./page_helpers { click_all, expect_to_fit, open_with }
import ./rules/board { Board, unsaved }
import ./rules/helpers { oslo, paris, small_board }
import ./rules/reach { Customer }

with test_tabs

// The roses are in the truck. They can't reach the other customer, and lose the first one in 6
// hours.
fn board_with(first: Customer, other_city: Str, other_name: Str) -> Board {
  var board = small_board()
  board.remove_customer(paris)
  board.save_customer(oslo, Customer { ..first, minimum_days: 8.5 })
  other = Customer { ..oslo, id: unsaved, city: other_city, name: other_name, minimum_days: 9.5 }
  board.save_customer(other, other)
  _ = board.split(1, 100)
  board.move(1, :truck)
  board.move(3, :cooler)
  board.move(2, :cooler)
  board
}

fn expect_labels(tab: BrowserTab, first: Str, other: Str, logged: Str) {
  expect tab.texts(css(".destination b")) == [first, other]
  expect tab.texts(css("#card-1 .open")) == [first]
  expect tab.texts(css("#card-1 s")) == ["not {other}"]
  expect tab.texts(css("#card-1 .loss")) == ["Loses {first} in 6 h"]
  expect tab.has_text(css(".advice"), "Loses {first} in 6 h in the truck.")

  tab.click("Make bouquets")
  for card in ["Rose #101.1", "Tulip #102"] { tab.type("Stems of {card}", "1") }
  expect tab.texts(css(".preview .cities > *")) == [first, "not {other}"]
  click_all(tab, ["Cancel", "Customers", "Edit {first}"])
  expect tab.texts(css(".form-dialog h2")) == [first]
  click_all(tab, ["Cancel", "Remove {first}"])
  expect tab.is_visible("Remove {first}?")

  click_all(tab, ["Cancel", "Board", "Open Rose #101.1"])
  expect tab.texts(css(".city")) == [first] and tab.name_of(css(".stays circle")) == first
  expect tab.is_disabled("Ship to {other}")
  tab.click("Ship to {first}")
  expect tab.is_visible("Shipped to {first}.")
  tab.click("Open Rose #101.2")
  expect tab.texts(css(".family small"))[0] == "#101.1 sent to {logged}"
  tab.press("escape")
  tab.click("Log")
  expect tab.texts(css("tbody td:nth-child(3)")) == [logged]
}

test "a customer has one label everywhere, which has their name if the city is shared" {
  set_time_limit(120s)
  (name, other_city, other_name, first, other, logged) = each(
    ("Nordlys", "Oslo", "Fjord", "Oslo (Nordlys)", "Oslo (Fjord)", "Oslo (Nordlys)"),
    ("Nordlys", " OSLO ", "Fjord", "Oslo (Nordlys)", "OSLO (Fjord)", "Oslo (Nordlys)"),
    ("Nordlys", "Oslo", "", "Oslo (Nordlys)", "Oslo", "Oslo (Nordlys)"),
    ("", "Oslo", "Fjord", "Oslo", "Oslo (Fjord)", "Oslo"),
    ("Nordlys", "Bergen", "Nordlys", "Oslo", "Bergen", "Oslo (Nordlys)"),
  )
  tab = open_with(board_with(Customer { ..oslo, name }, other_city, other_name))
  expect_labels(tab, first, other, logged)
}

test "the longest cities and names fit a phone" {
  set_time_limit(120s)
  (city, name) = each(
    ("Gasselternijveenschemond", "Bloemengroothandel Van der Meer en Zonen"),
    ("W".repeat(24), "W".repeat(40)),
  )
  label = "{city} ({name})"
  tab = open_with(board_with(Customer { ..oslo, city, name }, city, "M".repeat(40)))
  tab.resize(each(320, 390), 800)
  expect_to_fit(tab, ["html", ".lot", ".advice", ".destination"])

  tab.click("Make bouquets")
  for card in ["Rose #101.1", "Tulip #102"] { tab.type("Stems of {card}", "1") }
  expect_to_fit(tab, ["dialog[open]", ".preview"])
  click_all(tab, ["Cancel", "Customers"])
  for button in ["Edit {label}", "Remove {label}"] {
    tab.click(button)
    expect_to_fit(tab, ["html", "dialog[open]"])
    tab.click("Cancel")
  }

  click_all(tab, ["Board", "Open Rose #101.1"])
  (chart, text) = (tab.bounding_box(css("figure svg")), tab.bounding_box(css(".city")))
  expect chart.x <= text.x and text.x + text.width <= chart.x + chart.width
  click_all(tab, ["Ship to {label}", "Open Rose #101.2"])
  expect_to_fit(tab, [".card-sheet", ".toast"])
  tab.press("escape")
  tab.click("Log")
  expect_to_fit(tab, ["html", ".ledger"])
}
