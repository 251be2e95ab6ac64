import test_tabs { css, open_tab, role }
import ../page_helpers { click_all, days, open_with, split_off, story, titles_in }
import ../rules/helpers { small_board }

with test_tabs

test "both halves of a split have the history, and add up to the lot" {
  var board = small_board()
  board.advance_to(1440)
  tab = open_with(board)
  split_off(tab, "Rose #101", 120)
  expect tab.texts(css(".amount")) == ["380 stems", "120 stems", "300 stems"]
  expect days(tab) == ["8.6", "8.6", "9.0"]
  tab.click("Open Rose #101.2")
  expect story(tab) == ["1 d at intake at 10 °C"]
  tab.click(role(:button, "Dock"))
  expect tab.texts(css(".family b")) == ["380", "120"]
  expect tab.texts(css(".family small")) == ["#101.1 at intake", "#101.2 on the dock"]
}

test "splitting off everything is refused" {
  tab = open_with(small_board())
  split_off(tab, "Rose #101", 500)
  expect tab.is_visible("A split has to leave something on each card.") and days(tab).size == 2
}

test "a loaded card ships only where it can reach, and that can be undone" {
  var board = small_board()
  board.advance_to(3 * 1440)
  tab = open_with(board)
  tab.click("Open Tulip #102")
  expect not tab.is_visible("Ship to Paris")
  tab.click(role(:button, "Truck"))
  expect tab.is_disabled("Ship to Oslo")
  tab.click("Ship to Paris")
  expect titles_in(tab, "truck") == []
  tab.click("Undo")
  expect titles_in(tab, "truck") == ["Tulip"] and not tab.is_visible("Ship to Paris")
}

test "Undo does nothing to the other board" {
  tab = open_with(small_board())
  tab.click("Open Rose #101")
  tab.click("Discard")
  expect titles_in(tab, "intake") == ["Tulip"]
  tab.click("My board")
  tab.click("Undo")
  expect tab.is_visible("Go back to Practice, and put it back from the log.")
}

test "Undo for a discard doesn't take back a shipment that another tab has made since" {
  var board = small_board()
  board.move(1, :truck)
  first = open_with(board)
  first.click("Open Rose #101")
  first.click("Discard")
  second = open_tab("/")
  click_all(second, ["Log", "Put back Rose #101", "Board", "Open Rose #101", "Ship to Paris"])

  first.click("Undo")
  expect titles_in(first, "truck") == []
  expect first.is_visible("That can’t be undone, since the card has changed.")
}
