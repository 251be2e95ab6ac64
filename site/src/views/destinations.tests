import test_tabs { css }
import ../page_helpers { open_with }
import ../rules/helpers { order_stems, oslo, small_board, tulip }

test "each destination counts the stems that can go, and dims the cards that can't" with test_tabs {
  var board = small_board()
  board.advance_to(3 * 1440)
  tab = open_with(board)
  expect tab.texts(css(".reach")) == ["800 of 800 stems can go", "500 of 800 stems can go"]
  tab.click(css(".destination b", text: "Oslo"))
  expect tab.attribute(css("[aria-pressed=true] .share > span"), "style") == "width: 62%;"
  expect tab.texts(css(".lot.dimmed h3")) == ["Tulip"]
  tab.click(css(".destination b", text: "Oslo"))
  expect tab.count(css(".dimmed")) == 0
}

test "a destination leaves out the cards that are reserved for someone else" with test_tabs {
  var board = small_board()
  board.fill(order_stems(edit board, 100, tulip, oslo, 1))
  tab = open_with(board)
  expect tab.texts(css(".reach")) == ["700 of 800 stems can go", "800 of 800 stems can go"]
  tab.click(css(".destination b", text: "Paris"))
  expect tab.texts(css(".lot.dimmed .amount")) == ["100 stems"]
  tab.click(css(".destination b", text: "Oslo"))
  expect tab.count(css(".dimmed")) == 0
}
