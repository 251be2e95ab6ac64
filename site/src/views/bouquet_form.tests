import random
import test_tabs { BrowserTab, css, role }
import ../page_helpers {
  at_time, click_all, days, logged, open_with, store_board, stored_board, titles_in,
}
import ../rules/helpers { make_spring, small_board }

with test_tabs

// The roses have 7.8 days and could reach Oslo alone. The tulips have 7.0, and can't.
fn start_bouquet() -> BrowserTab {
  var board = small_board()
  board.advance_to(3 * 1440)
  tab = open_with(board)
  tab.click("Make bouquets")
  tab.type("Stems of Rose #101", "3")
  tab.type("Stems of Tulip #102", "7")
  tab
}

test "a bouquet is judged by its shortest-lived flower, before it's made and after" {
  tab = start_bouquet()
  expect tab.texts(css(".lasts")) == ["It lasts 7.0 days, as long as its Tulip."]
  expect tab.texts(css(".preview .open")) == ["Paris"]
  tab.click("Bunch them")
  expect tab.texts(css(".amount")) == ["470 stems", "230 stems", "10 bouquets"]
  expect tab.texts(css(".weakest")) == ["Shortest-lived: Tulip"]
  expect tab.texts(css("#place-bunching .total")) == ["100 stems"]
  expect days(tab) == ["7.8", "7.0", "7.0"] and tab.texts(css("#card-3 .open")) == ["Paris"]
  tab.click("Open Mixed bouquet #101.2 #102.2")
  expect tab.texts(css(".closed .arrival")) == ["Tulip arrives with 6.0 days, needs 7.0"]
}

test "bouquets can't be made from too few stems, or from one card" {
  tab = start_bouquet()
  expect tab.texts(css(".enough")) == ["There are enough stems for 42 bouquets."]
  tab.type("Bouquets", "43")
  expect tab.is_disabled("Bunch them")
  tab.type("Bouquets", "42")
  expect not tab.is_disabled("Bunch them")
  tab.type("Stems of Rose #101", "")
  expect tab.is_disabled("Bunch them")
}

test "a card that another tab takes away drops out of the recipe" {
  tab = start_bouquet()
  var board = small_board()
  board.discard(1)
  store_board(tab, board)
  expect tab.is_disabled("Bunch them")
}

test "the preview goes when another tab takes all of its cards away at once" {
  tab = start_bouquet()
  var board = small_board()
  for id in [1, 2] { board.discard(id) }
  store_board(tab, board)
  expect tab.texts(css(".preview p")) == ["Take stems from at least two cards."]
}

test "a batch can be split by the bouquet, and taken apart" {
  tab = start_bouquet()
  tab.click("Bunch them")
  tab.click("Open Mixed bouquet #101.2 #102.2")
  tab.type("Bouquets to split off", "4")
  tab.click("Split")
  tab.click("Open Mixed bouquet #101.3 #102.3")
  tab.click("Take apart")
  expect titles_in(tab, "bunching") == ["Mixed bouquet", "Rose", "Tulip"]
  expect tab.texts(css("#place-bunching .amount")) == ["6 bouquets", "12 stems", "28 stems"]
}

test "bouquets are logged by the flower that's weakest on arrival, and every stem is counted" {
  set_time_limit(120s)
  var board = small_board(now: 9 * 60)
  board.move(make_spring(edit board, 50), :dock)
  tab = open_with(at_time(board, 15))
  expect tab.texts(css("#card-3 :is(.days, .weakest, .loss)"))
    == ["8.2", "Shortest-lived: Rose", "Loses Oslo in 2 h"]

  click_all(tab, ["Open Spring #101.2 #102.2", role(:button, "Truck")])
  tab.type("Bouquets to split off", "20")
  click_all(tab, ["Split", "Open Spring #101.3 #102.3", "Ship to Oslo"])
  click_all(tab, ["Open Spring #101.2 #102.2", "Take apart"])
  expect tab.texts(css("#place-truck :is(h3, .amount, .days)"))
    == ["Rose", "90 stems", "8.2", "Tulip", "60 stems", "8.5"]
  expect logged(tab) == ["Oslo; 100; 7.5"] and tab.texts(css(".stats dd")) == ["700", "100", "0"]
}

test "a card that another tab takes away and puts back shows the stems that it will give" {
  tab = start_bouquet()
  var board = small_board()
  board.discard(2)
  store_board(tab, board)
  board.put_back(2)
  store_board(tab, board)
  expect tab.value("Stems of Tulip #102") == "7"
  tab.click("Bunch them")
  expect tab.texts(css(".amount")) == ["470 stems", "230 stems", "10 bouquets"]
}

test "whatever another tab does meanwhile, bouquets take just what the fields show" {
  var rng = random.new(each(0..8))
  var board = small_board()
  _ = board.split(1, 100)
  fields = ["Stems of Rose #101.1", "Stems of Tulip #102", "Stems of Rose #101.2"]
  tab = open_with(board)
  tab.click("Make bouquets")
  for field in fields { tab.type(field, "1") }
  for _ in 0..12 {
    row = rng.below(3)
    if not tab.is_visible(fields[row]) {
      board.put_back(row + 1)
    } else if rng.below(3) == 0 {
      board.discard(row + 1)
    } else {
      tab.type(fields[row], "{rng.below(4)}")
    }

    store_board(tab, board)
  }

  // Here a blank field, or a card that has gone, gives nothing.
  shown =
    fields.map(field => if tab.is_visible(field) { tab.value(field).to_int() else 0 } else { 0 })
  expect tab.is_disabled("Bunch them") == (shown.count(stems => stems > 0) < 2)
  if tab.is_disabled("Bunch them") { return }

  tab.click("Bunch them")
  after = stored_board(tab)
  for row, stems in shown {
    expect after.flowers_on(row + 1)[0].stems == board.flowers_on(row + 1)[0].stems - 10 * stems
  }
}
