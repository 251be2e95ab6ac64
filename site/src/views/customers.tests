import test_tabs { css, open_tab }
import ../page_helpers { open_with }
import ../rules/helpers { small_board }

with test_tabs

test "a new customer is checked against every card" {
  tab = open_with(small_board())
  tab.click("Customers")
  tab.click("Add a customer")
  tab.type("City", "  ")
  tab.click("Save")
  tab.type("City", "Lima")
  tab.type("Hours on the way", "48")
  tab.type("Average °C", "20")
  tab.click("Save")
  expect tab.texts(css("tbody tr:last-child td"))[..5] == ["Lima", "", "48", "20", "7.0"]
  tab.click("Board")
  expect tab.texts(css("#card-1 .open")) == ["Paris", "Oslo", "Lima"]
  expect tab.texts(css("#card-2 .open")) == ["Paris", "Oslo"]
}

test "a customer can be changed, and all of them removed" {
  tab = open_with(small_board())
  tab.click("Customers")
  tab.click("Edit Paris")
  tab.type("Minimum days", "9.5")
  tab.click("Save")
  tab.click("Board")
  expect tab.texts(css(".reach")) == ["300 of 800 stems can go", "800 of 800 stems can go"]
  tab.click("Customers")
  for city in ["Paris", "Oslo"] {
    tab.click("Remove {city}")
    tab.click("Remove")
  }

  tab.click("Board")
  expect tab.texts(css(".loss")) == ["Spent in 22 d 12 h", "Spent in 10 d"]
}

const changed_meanwhile = "That customer has been changed or removed meanwhile. Open it again."

test "a form or a question about a removed customer leaves alone the next one who's added" {
  first = open_with(small_board())
  second = open_tab("/")
  (begin, finish) = each(("Edit Paris", "Save"), ("Remove Paris", "Remove"))
  for step in ["Customers", begin] { first.click(step) }
  for step in ["Customers", "Remove Paris", "Remove", "Add a customer"] { second.click(step) }
  second.type("City", "Lima")
  second.click("Save")
  first.click(finish)
  expect second.texts(css("tbody td:first-child")) == ["Oslo", "Lima"]
  expect first.is_visible(changed_meanwhile)
}

test "a form doesn't lower a minimum that another tab has raised, and keeps what was typed" {
  first = open_with(small_board())
  second = open_tab("/")
  for tab in [first, second] {
    for step in ["Customers", "Edit Paris"] { tab.click(step) }
  }

  second.type("Minimum days", "9.5")
  second.click("Save")
  first.type("Name (optional)", "Fleurs")
  first.click("Save")
  expect second.texts(css("tbody tr:first-child td"))[..5] == ["Paris", "", "0", "10", "9.5"]
  expect first.is_visible(changed_meanwhile) and first.value("Name (optional)") == "Fleurs"
}
