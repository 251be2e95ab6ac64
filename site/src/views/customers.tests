import test_tabs { BrowserTab, css, open_tab, role, wait }
import ../page_helpers { click_all, expect_to_fit, losses, open_with }
import ../rules/helpers { small_board }

with test_tabs

test "a new customer is checked against every card" {
  tab = open_with(small_board())
  tab.click("Customers")
  tab.click("Add a customer")
  tab.type("City", "  ")
  tab.click("Save")
  tab.type("City", "Lima")
  tab.type("Hours on the way", "48")
  tab.type("Average °C", "20")
  tab.click("Save")
  expect tab.texts(css("tbody tr:last-child td"))[..5] == ["Lima", "", "48", "20", "7.0"]
  tab.click("Board")
  expect tab.texts(css("#card-1 .open")) == ["Paris", "Oslo", "Lima"]
  expect tab.texts(css("#card-2 .open")) == ["Paris", "Oslo"]
}

test "a customer can be changed, and all of them removed" {
  tab = open_with(small_board())
  tab.click("Customers")
  tab.click("Edit Paris")
  tab.type("Minimum days", "9.5")
  tab.click("Save")
  tab.click("Board")
  expect tab.texts(css(".reach")) == ["300 of 800 stems can go", "800 of 800 stems can go"]
  tab.click("Customers")
  for city in ["Paris", "Oslo"] {
    tab.click("Remove {city}")
    tab.click("Remove")
  }

  tab.click("Board")
  expect losses(tab) == ["Spent in 22 d 12 h", "Spent in 10 d"]
}

const changed_meanwhile = "That customer has been changed or removed meanwhile. Open it again."

test "a form or a question about a removed customer leaves alone the next one who's added" {
  first = open_with(small_board())
  second = open_tab("/")
  (begin, finish) = each(("Edit Paris", "Save"), ("Remove Paris", "Remove"))
  click_all(first, ["Customers", begin])
  click_all(second, ["Customers", "Remove Paris", "Remove", "Add a customer"])
  second.type("City", "Lima")
  second.click("Save")
  first.click(finish)
  expect second.texts(css("tbody td:first-child")) == ["Oslo", "Lima"]
  expect first.is_visible(changed_meanwhile)
}

test "a form doesn't lower a minimum that another tab has raised, and keeps what was typed" {
  first = open_with(small_board())
  second = open_tab("/")
  for tab in [first, second] { click_all(tab, ["Customers", "Edit Paris"]) }

  second.type("Minimum days", "9.5")
  second.click("Save")
  first.type("Name (optional)", "Fleurs")
  first.click("Save")
  expect second.texts(css("tbody tr:first-child td"))[..5] == ["Paris", "", "0", "10", "9.5"]
  expect first.is_visible(changed_meanwhile) and first.value("Name (optional)") == "Fleurs"
}

// Names the customer in Oslo, and stays on the Customers screen.
fn open_with_nordlys() -> BrowserTab {
  tab = open_with(small_board())
  click_all(tab, ["Customers", "Edit Oslo"])
  tab.type("Name (optional)", "Nordlys")
  tab.click("Save")
  tab
}

fn add(tab: BrowserTab, city: Str, name: Str, hours: Int = 24, minimum: Str = "7.0") {
  tab.click("Add a customer")
  tab.type("City", city)
  tab.type("Name (optional)", name)
  tab.type("Hours on the way", "{hours}")
  tab.type("Average °C", "10")
  tab.type("Minimum days", minimum)
  tab.click("Save")
}

test "customers go by their names for just as long as they share a city" {
  tab = open_with_nordlys()
  tab.click("Board")
  expect tab.texts(css(".open")) == ["Paris", "Oslo", "Paris", "Oslo"]

  tab.click("Customers")
  add(tab, "Oslo", "Fjord", minimum: "8.5")
  tab.click("Board")
  for card in [1, 2] {
    expect tab.texts(css("#card-{card} .open")) == ["Paris", "Oslo (Nordlys)", "Oslo (Fjord)"]
  }

  expect losses(tab) == ["Loses Oslo (Fjord) in 6 h", "Loses Oslo (Fjord) in 12 h"]
  expect tab.is_visible("Cool first: Rose #101")

  click_all(tab, ["Customers", "Remove Oslo (Fjord)", "Remove", "Board"])
  expect tab.texts(css(".open")) == ["Paris", "Oslo", "Paris", "Oslo"]
}

test "the log keeps a shipment's city and name, whatever becomes of the customer" {
  tab = open_with_nordlys()
  tab.click("Board")
  for (card, city) in [("Rose #101", "Oslo"), ("Tulip #102", "Paris")] {
    click_all(tab, ["Open {card}", role(:button, "Truck"), "Ship to {city}"])
    expect tab.is_visible("Shipped to {city}.")
  }

  click_all(tab, ["Customers", "Remove Oslo", "Remove", "Log"])
  expect tab.texts(css("tbody td:first-child")) == ["Rose #101", "Tulip #102"]
  expect tab.texts(css("tbody td:nth-child(3)")) == ["Oslo (Nordlys)", "Paris"]
  tab.type("Search the log", "Nordlys")
  wait(1s)
  expect tab.texts(css("tbody td:first-child")) == ["Rose #101"]
}

test "a second customer with the same city and name is refused, and the form keeps its text" {
  tab = open_with_nordlys()
  (city, name) = each((" oslo", "NORDLYS"), ("Paris", ""))
  add(tab, city, name)
  expect tab.is_visible("There is already a customer with that city and name.")
  expect tab.value("City") == city and tab.value("Name (optional)") == name
  tab.click("Cancel")
  expect tab.texts(css("tbody td:first-child")) == ["Paris", "Oslo"]
}

test "a customer isn't their own double, and one without a name goes by the city" {
  tab = open_with_nordlys()
  tab.click("Edit Oslo")
  tab.type("Minimum days", "7.5")
  tab.click("Save")
  expect tab.texts(css("tbody tr:last-child td"))[..5] == ["Oslo", "Nordlys", "24", "10", "7.5"]
  add(tab, "Paris", "Fleurs", hours: 0, minimum: "5.0")
  tab.click("Board")
  for card in [1, 2] {
    expect tab.texts(css("#card-{card} .open")) == ["Paris", "Paris (Fleurs)", "Oslo"]
  }
}

test "two tabs that fill in the same customer at once add just one" {
  tabs = [open_with(small_board()), open_tab("/")]
  for tab in tabs {
    click_all(tab, ["Customers", "Add a customer"])
    tab.type("City", "Lima")
  }

  for tab in tabs { tab.click("Save") }
  expect tabs[0].texts(css("tbody td:first-child")) == ["Paris", "Oslo", "Lima"]
  expect tabs[1].is_visible("There is already a customer with that city and name.")
}

fn town(number: Int) -> Text { "Town {number.zero_pad(2)}" }

// Paris and Oslo, and then towns that are each an hour farther away.
fn open_with_towns(count: Int) -> BrowserTab {
  var board = small_board()
  for number in 1..=count {
    board.save_customer(blank, Customer { ..blank, city: town(number), journey_hours: number })
  }

  tab = open_with(board)
  tab.click("Customers")
  tab
}

fn cities(tab: BrowserTab) -> List<Text> { tab.texts(css("tbody td:first-child")).sorted() }

const headings: List<Text> = [
  "Destination", "Customer", "Journey (hours)", "On the way (°C)", "Minimum (days)",
]

test "all of 62 customers are listed under each sort, and can be changed and removed" {
  set_time_limit(120s)
  tab = open_with_towns(60)
  var all = ["Oslo", "Paris"] + List.filled_by(60, i => town(i + 1))
  is_phone = each(false, true)
  if is_phone { tab.resize(390, 800) }
  for i, heading in headings {
    for j, direction in ["ascending", "descending"] {
      if is_phone {
        tab.type("Sort by", tab.texts(css("option"))[1 + 2 * i + j])
      } else {
        tab.click(role(:button, heading))
      }

      expect tab.attribute(css("th[aria-sort]"), "aria-sort") == direction
      expect cities(tab) == all
    }
  }

  tab.click("Edit Town 30")
  tab.type("Minimum days", "6.0")
  click_all(tab, ["Save", "Remove Town 31", "Remove"])
  all.retain(city => city != "Town 31")
  for _ in 0..2 {
    expect cities(tab) == all
    expect_to_fit(tab, ["html"])
    expect tab.texts(css("tr:has([aria-label='Edit Town 30']) td:nth-child(5)")) == ["6.0"]
    tab.reload()
    tab.click("Customers")
  }
}

test "however many customers there are, each has its row" {
  set_time_limit(120s)
  count = each(0, 23, 24, 99, 500)
  expect cities(open_with_towns(count))
    == (["Oslo", "Paris"] + List.filled_by(count, i => town(i + 1))).sorted()
}
