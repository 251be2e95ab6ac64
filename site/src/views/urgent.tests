import test_tabs { css, wait }
import ../page_helpers { advice, days, open_with, titles_in }
import ../rules/helpers { small_board }

with test_tabs

test "the advice names the card to cool, and goes on to the next when that's done" {
  tab = open_with(small_board())
  expect advice(tab) == [
    "Cool first: Tulip #102",
    "Loses Oslo in 2 d at intake. The cooler would stretch that to 10 d.",
  ]
  expect tab.texts(css(".lot.urgent h3")) == ["Tulip"]
  tab.double_click("Cool it")
  expect titles_in(tab, "cooler") == ["Tulip"]
  expect tab.texts(css("#card-2 .loss")) == ["Loses Oslo in 10 d"]
  wait(1s)
  tab.click("Cool it")
  expect tab.is_visible("Nothing to cool") and days(tab) == ["9.0", "10.0"]
}

test "a cooler that has warmed up is pointed out" {
  tab = open_with(small_board())
  warning = "Check the cooler. It isn’t the coldest place."
  expect not tab.is_visible(warning)
  tab.type("Cooler temperature", "12")
  tab.press("enter")
  expect tab.is_visible(warning)
}
