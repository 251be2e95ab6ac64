import test_tabs { css, role }
import ../page_helpers { open_with, store_board, story, titles_in }
import ../rules/helpers { small_board }

with test_tabs

test "a card's sheet gives each customer's verdict" {
  var board = small_board()
  board.advance_to(3 * 1440)
  tab = open_with(board)
  tab.click("Open Tulip #102")
  expect tab.texts(css(".summary")) == ["300 stems with 7.0 days of vase life left"]
  expect tab.texts(css(".arrival"))
    == ["Arrives with 7.0 days, needs 5.0", "Arrives with 6.0 days, needs 7.0"]
  expect tab.texts(css(".deadline")) == ["Leave within 2 d", "Out of reach"]

  // A full bar is 7.7 days.
  expect tab.attribute(css(".closed .arrives"), "style") == "width: 77%;"
  expect tab.attribute(css(".closed .minimum"), "style") == "left: 90%;"
}

test "an hour on the dock stays in the story after a return to the cooler" {
  tab = open_with(small_board())
  for place in ["Dock", "Cooler"] {
    tab.click("Open Tulip #102")
    tab.click(role(:button, place))
    tab.press("escape")
    tab.click("+1 hour")
  }

  expect titles_in(tab, "cooler") == ["Tulip"]
  tab.click("Open Tulip #102")
  expect tab.texts(css(".origin")) == ["Lot 102 came in from Smit as 300 stems with 10.0 days."]
  expect story(tab) == ["1 h on the dock at 30 °C", "1 h in the cooler at 0 °C"]
  expect tab.texts(css(".stay b")) == ["−0.25 days", "−0.01 days"]
  expect tab.has_text(css(".stay.hot"), "aging at 6.00×")
}

test "dragging a card doesn't open it, and clicking it does" {
  tab = open_with(small_board())
  tab.drag(css("#card-1 h3"), css("#place-dock .cards"))
  expect titles_in(tab, "dock") == ["Rose"] and not tab.is_visible("If it left now")
  tab.click(css("#card-1 .amount"))
  expect tab.is_visible("If it left now")
}

test "the sheet closes for good when another tab takes its card away" {
  var board = small_board()
  tab = open_with(board)
  tab.click("Open Tulip #102")
  board.discard(2)
  store_board(tab, board)
  expect not tab.is_visible("If it left now")
  board.put_back(2)
  store_board(tab, board)
  expect titles_in(tab, "intake") == ["Rose", "Tulip"] and not tab.is_visible("If it left now")
}

test "a stay never costs more life than there was" {
  var board = small_board()
  board.advance_to(1440)
  board.move(2, :dock)
  board.advance_to(5 * 1440)
  tab = open_with(board)
  tab.click("Open Tulip #102")
  expect tab.texts(css(".stay b")) == ["−1.00 days", "−9.00 days"]
}
