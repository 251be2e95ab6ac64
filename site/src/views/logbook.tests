import test_tabs { BrowserTab, css }
import ../page_helpers { days, open_with }
import ../rules/helpers { oslo, small_board }

with test_tabs

fn open_log() -> BrowserTab {
  var board = small_board()
  loaded = board.split(1, 120)
  board.move(loaded, :truck)
  board.ship(loaded, oslo.id)
  board.advance_to(1440)
  board.discard(2)
  board.advance_to(2 * 1440)
  tab = open_with(board)
  tab.click("Log")
  tab
}

test "the log accounts for every stem, with the latest departure first" {
  tab = open_log()
  expect tab.texts(css(".stats dd")) == ["380", "120", "300"]
  cells = tab.texts(css("tbody td"))
  expect cells[0] == "Tulip #102" and cells[2..5] == ["Discarded", "300", ""]
  expect cells[6] == "Rose #101.2" and cells[8..11] == ["Oslo", "120", "8.6"]
}

test "a card that's put back has aged while it was away" {
  tab = open_log()
  tab.click("Put back Tulip #102")
  tab.click("Board")
  expect days(tab) == ["8.2", "8.0"]
}

test "a lot still adds up once the log has been cleared" {
  tab = open_log()
  tab.click("Clear the log")
  tab.click("Clear it")
  expect tab.texts(css(".stats dd")) == ["380", "0", "0"]
  tab.click("Board")
  tab.click("Open Rose #101.1")
  expect tab.texts(css(".family b")) == ["380", "120"]
}
