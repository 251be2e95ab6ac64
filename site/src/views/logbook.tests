import test_tabs { BrowserTab, css }
import ../page_helpers { click_all, days, enter_celsius, open_with, pass_hours, split_off, story }
import ../rules/helpers { oslo, small_board }

with test_tabs

fn open_log() -> BrowserTab {
  var board = small_board()
  loaded = board.split(1, 120)
  board.move(loaded, :truck)
  board.ship(loaded, oslo.id)
  board.advance_to(1440)
  board.discard(2)
  board.advance_to(2 * 1440)
  tab = open_with(board)
  tab.click("Log")
  tab
}

test "the log accounts for every stem, with the latest departure first" {
  tab = open_log()
  expect tab.texts(css(".stats dd")) == ["380", "120", "300"]
  cells = tab.texts(css("tbody td"))
  expect cells[0] == "Tulip #102" and cells[2..5] == ["Discarded", "300", ""]
  expect cells[6] == "Rose #101.2" and cells[8..11] == ["Oslo", "120", "8.6"]
}

test "a card that's put back has aged while it was away" {
  tab = open_log()
  tab.click("Put back Tulip #102")
  tab.click("Board")
  expect days(tab) == ["8.2", "8.0"]
}

test "a lot still adds up once the log has been cleared" {
  tab = open_log()
  tab.click("Clear the log")
  tab.click("Clear it")
  expect tab.texts(css(".stats dd")) == ["380", "0", "0"]
  tab.click("Board")
  tab.click("Open Rose #101.1")
  expect tab.texts(css(".family b")) == ["380", "120"]
}

test "a discarded card follows its place's temperature, like the half that stayed" {
  set_time_limit(120s)
  var board = small_board()
  board.move(2, :cooler)
  tab = open_with(board)
  split_off(tab, "Tulip #102", 100)
  click_all(tab, ["Open Tulip #102.2", "Discard"])
  enter_celsius(tab, "Cooler", 20)
  pass_hours(tab, 48)
  click_all(tab, ["Log", "Put back Tulip #102.2", "Board"])
  expect tab.texts(css("#place-cooler .days")) == ["6.0", "6.0"]
  expect tab.texts(css("#place-cooler .open")) == ["Paris", "Paris"]
  expect tab.count(css("#place-cooler s")) == 2
}

test "a shipped card follows the truck up and down, and its entry stays as written" {
  set_time_limit(120s)
  var board = small_board()
  board.move(1, :truck)
  tab = open_with(board)
  split_off(tab, "Rose #101", 120)
  click_all(tab, ["Open Rose #101.2", "Ship to Oslo"])
  for (celsius, hours) in [(10, 24), (30, 12), (0, 24)] {
    enter_celsius(tab, "Truck", celsius)
    pass_hours(tab, hours)
  }

  tab.click("Log")
  expect tab.texts(css("tbody td"))[1..5] == ["Jan 1, 12:00 AM", "Oslo", "120", "8.6"]
  click_all(tab, ["Put back Rose #101.2", "Board"])
  expect tab.texts(css("#place-truck .days")) == ["7.0", "7.0"]
  for code in ["101.1", "101.2"] {
    tab.click("Open Rose #{code}")
    expect story(tab)
      == ["1 d in the truck at 10 °C", "12 h in the truck at 30 °C", "1 d in the truck at 0 °C"]
    expect tab.texts(css(".stay b")) == ["−0.40 days", "−1.50 days", "−0.10 days"]
    tab.press("escape")
  }
}

test "a discarded card follows its variety's new rate" {
  set_time_limit(120s)
  tab = open_with(small_board())
  split_off(tab, "Tulip #102", 100)
  click_all(tab, ["Open Tulip #102.2", "Discard", "Varieties", "Edit Tulip"])
  tab.type("At 10 °C", "1.50")
  tab.click("Save")
  pass_hours(tab, 48)
  click_all(tab, ["Log", "Put back Tulip #102.2", "Board"])
  expect days(tab) == ["8.2", "7.0", "7.0"]
}
