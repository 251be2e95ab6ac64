import test_tabs { css }
import ../page_helpers { open_with }
import ../rules/helpers { small_board }

test "each destination counts the stems that can go, and dims the cards that can't" with test_tabs {
  var board = small_board()
  board.advance_to(3 * 1440)
  tab = open_with(board)
  expect tab.texts(css(".reach")) == ["800 of 800 stems can go", "500 of 800 stems can go"]
  tab.click(css(".destination b", text: "Oslo"))
  expect tab.attribute(css("[aria-pressed=true] .share > span"), "style") == "width: 62%;"
  expect tab.texts(css(".lot.dimmed h3")) == ["Tulip"]
  tab.click(css(".destination b", text: "Oslo"))
  expect tab.count(css(".dimmed")) == 0
}
