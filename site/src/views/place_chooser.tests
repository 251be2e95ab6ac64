// Moving a card from its sheet, now or at the time in "Moved at".
import test_tabs { BrowserTab, css, open_blank_tab, open_tab, role }
import ../page_helpers {
  at_time, click_all, days, expect_to_fit, open_in_zone, open_with, split_off, store_board,
  stored_text, story, titles_in,
}
import ../rules/board { Board }
import ../rules/helpers { make_spring, order_stems, oslo, small_board, tulip }

with test_tabs

const too_long_ago = "That’s longer ago than the card’s current stay has lasted."

fn morning_board() -> Board { small_board(now: 9 * 60) }

fn move_at(tab: BrowserTab, place: Str, time: Str) {
  tab.type("Moved at", "1970-01-01T{time}")
  tab.click(role(:button, place))
}

// The move is refused for this reason, and the field keeps its time.
fn expect_no_move_at(tab: BrowserTab, place: Str, time: Str, reason: Str) {
  saved = stored_text(tab)
  move_at(tab, place, time)
  expect tab.is_visible(reason) and stored_text(tab) == saved
  expect tab.value("Moved at") == "1970-01-01T{time}"
}

test "a late move changes a card's days, deadline, story and urgency, and outlasts a reload" {
  set_time_limit(120s)
  var board = morning_board()
  board.move(1, :cooler)
  tab = open_with(at_time(board, 15))
  expect days(tab) == ["9.7", "8.9"] and tab.is_visible("Cool first: Tulip #102")
  tab.click("Open Rose #101")
  move_at(tab, "Dock", "12:00")
  if each(false, true) {
    tab.reload()
    tab.click("Open Rose #101")
  }

  expect story(tab) == ["3 h in the cooler at 0 °C", "3 h on the dock at 30 °C"]
  expect tab.texts(css(".stay small"))[1] == "From Jan 1, 12:00 PM, aging at 3.00×"
  expect tab.count(css("figure rect.icy")) == 1 and tab.attribute(css("rect.hot"), "width") == "18"
  tab.click("Close")
  expect days(tab) == ["9.7", "8.6"] and titles_in(tab, "dock") == ["Rose"]
  expect tab.texts(css("#card-1 .loss")) == ["Loses Oslo in 9 h 42 min"]
  expect tab.is_visible("Cool first: Rose #101")
}

test "a split starts no new stay, and one that's left with no time drops out of the story" {
  tab = open_with(at_time(morning_board(), 13))
  split_off(tab, "Tulip #102", 100)
  tab.click("Open Tulip #102.2")
  expect_no_move_at(tab, "Dock", "08:59", too_long_ago)
  move_at(tab, "Dock", "09:00")
  expect story(tab) == ["4 h on the dock at 30 °C"]
  expect tab.texts(css("#place-dock :is(.days, .amount)")).sorted() == ["100 stems", "9.0"]
  expect tab.texts(css("#place-intake #card-2 :is(.days, .amount)")).sorted()
    == ["200 stems", "9.8"]
}

test "a reserved card's state follows a late move, and it stays reserved" {
  set_time_limit(120s)
  var board = morning_board()
  board.fill(order_stems(edit board, 300, tulip, oslo, 24))
  tab = open_with(at_time(board, 19))
  expect tab.texts(css("#card-2 .standing")) == ["On course"]
  (time, left, state) =
    each(("13:00", "8.3", "Cool within 53 min"), ("11:00", "7.9", "Won’t make it"))
  tab.click("Open Tulip #102")
  move_at(tab, "Dock", time)
  expect tab.texts(css("#card-2 :is(.days, .reserved, .standing)"))
    == [left, "Order 1 for Oslo", state]
}

test "a late move goes for each flower of a bouquet, and not for the rest of their lots" {
  var board = morning_board()
  _ = make_spring(edit board, 50)
  tab = open_with(at_time(board, 15))
  expect days(tab) == ["8.9", "9.7", "8.7"]
  tab.click("Open Spring #101.2 #102.2")
  move_at(tab, "Dock", "13:00")
  stays: List<Text> = ["4 h in bunching at 20 °C", "2 h on the dock at 30 °C"]
  expect story(tab) == stays + stays
  expect days(tab) == ["8.9", "9.7", "8.5"]
}

test "a new temperature starts a stay, and a late move uses its place's present one" {
  var board = morning_board()
  board.advance_to(12 * 60)
  board.set_celsius(:intake, 15)
  board.advance_to(14 * 60)
  board.set_celsius(:dock, 25)
  tab = open_with(board)
  tab.click("Open Tulip #102")
  expect_no_move_at(tab, "Dock", "11:59", too_long_ago)
  expect days(tab)[1] == "9.7"
  move_at(tab, "Dock", "12:00")
  expect days(tab)[1] == "9.5"
  expect story(tab) == ["3 h at intake at 10 °C", "2 h on the dock at 25 °C"]
}

test "a time to come and the card's own place are refused, and the field empties after a move" {
  tab = open_with(at_time(morning_board(), 14))
  tab.click("Open Tulip #102")
  expect_no_move_at(tab, "Truck", "14:01", "That time is later than now.")
  expect_no_move_at(tab, "Intake", "13:00", "That card is already at intake.")
  move_at(tab, "Truck", "13:00")
  stays: List<Text> = ["4 h at intake at 10 °C", "1 h in the truck at 10 °C"]
  expect story(tab) == stays and days(tab)[1] == "9.7" and tab.value("Moved at") == ""
  tab.click(role(:button, "Dock"))
  expect story(tab) == stays + ["0 min on the dock at 30 °C"] and days(tab)[1] == "9.7"
  expect tab.texts(css(".stay small"))[2] == "From Jan 1, 2:00 PM, aging at 6.00×"
}

test "a late move can leave a card spent" {
  tab = open_with(at_time(morning_board(), 9 + 48))
  expect days(tab)[1] == "8.0" and tab.texts(css("#card-2 .open")) == ["Paris", "Oslo"]
  tab.click("Open Tulip #102")
  move_at(tab, "Dock", "10:00")
  expect days(tab)[1] == "0.0" and tab.count(css("#card-2 .open")) == 0
  expect tab.texts(css(".deadline")) == ["Out of reach", "Out of reach"]
}

test "a late move to the cooler gives no life back, and the card can still be moved from now" {
  var board = morning_board()
  board.move(2, :dock)
  tab = open_with(at_time(board, 15))
  tab.click("Open Tulip #102")
  reason = "That would give vase life back. Empty “Moved at” to move it from now."
  expect_no_move_at(tab, "Cooler", "12:00", reason)
  tab.type("Moved at", "")
  tab.click(role(:button, "Cooler"))
  expect titles_in(tab, "cooler") == ["Tulip"] and days(tab) == ["8.9", "8.5"]
}

test "the field empties when the sheet closes" {
  tab = open_with(at_time(morning_board(), 14))
  tab.click("Open Tulip #102")
  tab.type("Moved at", "1970-01-01T13:00")
  click_all(tab, ["Close", "Open Tulip #102"])
  expect tab.value("Moved at") == ""
}

test "Enter in the field chooses no place" {
  var board = morning_board()
  board.move(2, :cooler)
  tab = open_with(at_time(board, 14))
  tab.click("Open Tulip #102")
  tab.type("Moved at", "1970-01-01T13:00")
  tab.press_in("Moved at", "enter")
  expect story(tab) == ["5 h in the cooler at 0 °C"] and tab.count(css(".toast")) == 0
  tab.press_in(role(:button, "Intake"), "enter")
  expect story(tab) == ["4 h in the cooler at 0 °C", "1 h at intake at 10 °C"]
}

test "a time that's half filled in, or out of range, isn't taken for an empty one" {
  tab = open_with(at_time(morning_board(), 14))
  tab.click("Open Tulip #102")
  if each(true, false) {
    tab.press_in("Moved at", "1")
  } else {
    tab.type("Moved at", "1969-12-31T13:00")
  }

  tab.click(role(:button, "Dock"))
  expect story(tab) == ["5 h at intake at 10 °C"]
  move_at(tab, "Dock", "13:00")
  expect story(tab) == ["4 h at intake at 10 °C", "1 h on the dock at 30 °C"]
}

test "the time of a late move is in her own zone" {
  var board = morning_board()
  board.advance_to(14 * 60)
  tab = open_in_zone("Europe/Amsterdam")
  store_board(tab, board)
  tab.click("Open Tulip #102")
  move_at(tab, "Dock", "13:00")
  expect story(tab) == ["3 h at intake at 10 °C", "2 h on the dock at 30 °C"]
}

test "a late move can't reach past a move that another tab has made meanwhile" {
  (first, second) = (open_with(at_time(morning_board(), 14)), open_tab("/"))
  for tab in [first, second] { tab.click("Open Tulip #102") }
  first.type("Moved at", "1970-01-01T11:00")
  move_at(second, "Bunching", "13:00")
  first.click(role(:button, "Dock"))
  expect first.is_visible(too_long_ago)
  for tab in [first, second] {
    expect story(tab) == ["4 h at intake at 10 °C", "1 h in bunching at 20 °C"]
  }
}

test "the field and the five places fit a phone" {
  tab = open_blank_tab()
  tab.add_touch_screen()
  tab.resize(each(320, 360, 390), 800)
  tab.visit("/")
  store_board(tab, morning_board())
  tab.click("Open Tulip #102")
  tab.type("Moved at", "1970-12-28T22:58")
  expect_to_fit(tab, ["html", ".card-sheet", ".card-sheet .segmented", "[type=datetime-local]"])

  field = tab.bounding_box("Moved at")
  expect tab.bounding_box(css("#moved-at-hint")).y >= field.y + field.height
}
