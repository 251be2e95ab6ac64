import test_tabs { css }
import ../page_helpers { open_with }
import ../rules/helpers { small_board }

with test_tabs

test "a new customer is checked against every card" {
  tab = open_with(small_board())
  tab.click("Customers")
  tab.click("Add a customer")
  tab.type("City", "  ")
  tab.click("Save")
  tab.type("City", "Lima")
  tab.type("Hours on the way", "48")
  tab.type("Average °C", "20")
  tab.click("Save")
  expect tab.texts(css("tbody tr:last-child td"))[..5] == ["Lima", "", "48", "20", "7.0"]
  tab.click("Board")
  expect tab.texts(css("#card-1 .open")) == ["Paris", "Oslo", "Lima"]
  expect tab.texts(css("#card-2 .open")) == ["Paris", "Oslo"]
}

test "a customer can be changed, and all of them removed" {
  tab = open_with(small_board())
  tab.click("Customers")
  tab.click("Edit Paris")
  tab.type("Minimum days", "9.5")
  tab.click("Save")
  tab.click("Board")
  expect tab.texts(css(".reach")) == ["300 of 800 stems can go", "800 of 800 stems can go"]
  tab.click("Customers")
  for city in ["Paris", "Oslo"] {
    tab.click("Remove {city}")
    tab.click("Remove")
  }

  tab.click("Board")
  expect tab.texts(css(".loss")) == ["Spent in 22 d 12 h", "Spent in 10 d"]
}
