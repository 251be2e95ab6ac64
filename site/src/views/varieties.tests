import test_tabs { css, open_tab }
import ../page_helpers { click_all, days, enter_celsius, losses, open_with, pass_hours }
import ../rules/helpers { small_board }

with test_tabs

test "a gentler rate changes a lot's future, and not its past" {
  var board = small_board()
  board.advance_to(1440)
  tab = open_with(board)
  tab.click("Varieties")
  tab.click("Edit Tulip")
  tab.type("At 10 °C", "0.5")
  tab.type("Vase days when fresh", "20")
  tab.click("Save")
  expect tab.texts(css("#variety-2 .pace b")) == ["0.50×", "0.20×", "2.00×", "6.00×", "0.50×"]
  expect tab.attribute(css("#variety-1 .hot > div"), "style") == "width: 50%;"
  tab.click("Board")
  expect days(tab) == ["8.6", "9.0"] and tab.texts(css("#card-2 .loss")) == ["Loses Oslo in 3 d"]
}

test "a new variety's rates have to rise with the temperature" {
  tab = open_with(small_board())
  tab.click("Varieties")
  tab.click("Add a variety")
  tab.type("Name", "Peony")
  tab.type("At 0 °C", "0.35")
  tab.click("Save")
  expect tab.is_visible("Enter four rates from 0.01 to 20, each higher than the one before.")
  tab.type("At 0 °C", "0.2")
  tab.click("Save")
  expect tab.texts(css(".variety h2")) == ["Rose", "Tulip", "Peony"]
}

test "a removed variety's lots go on aging" {
  tab = open_with(small_board())
  tab.click("Varieties")
  for name in ["Rose", "Tulip"] {
    tab.click("Remove {name}")
    tab.click("Remove")
  }

  tab.click("Board")
  tab.click("+1 hour")
  expect days(tab) == ["8.9", "9.9"] and tab.is_disabled("Receive a lot")
}

test "a form or a question about a variety doesn't undo the rates that another tab has saved" {
  first = open_with(small_board())
  second = open_tab("/")
  (begin, finish) = each(("Edit Tulip", "Save"), ("Remove Tulip", "Remove"))
  click_all(first, ["Varieties", begin])
  click_all(second, ["Varieties", "Edit Tulip"])
  second.type("At 10 °C", "1.5")
  second.click("Save")
  first.click(finish)
  expect second.texts(css("#variety-2 .pace b")) == ["1.50×", "0.20×", "2.00×", "6.00×", "1.50×"]
  expect first.is_visible("That variety has been changed or removed meanwhile. Open it again.")
  expect first.is_visible("At 10 °C") == (finish == "Save")
}

test "rates follow a straight line between those that are entered, and on past 30 °C" {
  tab = open_with(small_board())
  enter_celsius(tab, "Intake", 40)
  enter_celsius(tab, "Dock", 25)
  tab.click("Varieties")
  expect tab.texts(css("#variety-1 .pace b")) == ["5.00×", "0.10×", "1.00×", "2.00×", "0.40×"]
  expect tab.texts(css("#variety-2 .pace b")) == ["10.00×", "0.20×", "2.00×", "4.00×", "1.00×"]
  tab.click("Board")
  pass_hours(tab, 6)
  expect days(tab) == ["7.7", "7.5"]
  expect losses(tab) == ["Loses Oslo in 1 h 40 min", "Loses Paris in 6 h"]
}
