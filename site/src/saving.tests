// What the page does when the browser won't store a board.
import json
import test_tabs { BrowserTab, css, open_tab, role, wait }
import ./page_helpers {
  click_all, days, expect_to_fit, move_to, open_backup, open_own_board, open_with, receive_lot,
  save_backup, store_board, stored_board, stored_text, titles_in,
}
import ./rules/board { Board }
import ./rules/helpers { deliver, oslo, small_board, tulip }
import ./shop { Mode }

with test_tabs

const warning = "This board isn’t saved, so a reload will lose changes."

fn is_warned(tab: BrowserTab) -> Bool { tab.has_text(css("body"), warning) }

fn dismiss_all(tab: BrowserTab) {
  while tab.is_visible("Dismiss") { tab.click("Dismiss") }
}

// The stems on each card of a new backup, and whether that card is in the log.
fn backed_up(tab: BrowserTab) -> List<(Int, Bool)> {
  board = Board.read(save_backup(tab)) else panic("it isn't a backup")
  board.cards.map(
    card => (board.flowers_on(card.id).sum(flower => flower.stems), card.departure is not none)
  )
}

test "while storage is full every screen says so, until a save has all that she has changed" {
  set_time_limit(120s)
  tab = open_own_board()
  expect not is_warned(tab)
  tab.set_storage_full(true)
  receive_lot(tab, 777)
  expect is_warned(tab)

  dismiss_all(tab)
  wait(10m)
  click_all(tab, ["Open Tulip #102", "Discard"])
  dismiss_all(tab)
  tab.resize(320, 640)
  for screen in ["Orders", "Customers", "Varieties", "Log", "Board"] {
    tab.click(screen)
    expect tab.texts(css(".unsaved")) == ["{warning} Save a backup, and then clear the log."]
    expect tab.count(css(".unsaved button")) == 0
    expect_to_fit(tab, ["html", ".unsaved"])
  }

  expect backed_up(tab) == [(500, false), (300, true), (777, false)]

  tab.set_storage_full(false)
  click_all(tab, ["Open Rose #101", role(:button, "Cooler")])
  expect not is_warned(tab)
  tab.reload()
  expect tab.texts(css("#place-intake .amount")) == ["777 stems"]
  expect titles_in(tab, "cooler") == ["Rose"]
  tab.click("Log")
  expect tab.texts(css("tbody td:first-child")) == ["Tulip #102"]
}

// One of each way that the page writes a board.
type Write = change | skip_an_hour | start_over | let_time_pass | open_a_backup

fn write(tab: BrowserTab, kind: Write) {
  match kind {
    :change => receive_lot(tab, 777)
    :skip_an_hour => tab.click("+1 hour")
    :start_over => click_all(tab, ["Start over", "Reset it"])
    :let_time_pass => wait(1m + 5s)
    :open_a_backup => open_backup(tab, json.encode(Board([tulip], [oslo])))
  }
}

fn showing(tab: BrowserTab) -> List<Text> { tab.texts(css(".destination, .lot")) }

test "however a board is written, she's warned just while what it shows isn't stored" {
  set_time_limit(120s)
  (mode, kind) = each<(Mode, Write)>(
    (:own, :change),
    (:own, :let_time_pass),
    (:own, :open_a_backup),
    (:practice, :change),
    (:practice, :skip_an_hour),
    (:practice, :start_over),
  )
  tab = if mode == :own { open_own_board() } else { open_with(small_board()) }
  for is_full in [false, true, true, false] {
    // Each write has to make a difference.
    if kind is :start_over | :open_a_backup { receive_lot(tab, 1) }
    tab.set_storage_full(is_full)
    if kind == :start_over { wait(1m) }
    before = stored_text(tab, mode: mode)
    write(tab, kind)
    dismiss_all(tab)
    expect (stored_text(tab, mode: mode) == before) == is_full
    expect is_warned(tab) == is_full
  }

  saved = showing(tab)
  tab.reload()
  expect showing(tab) == saved
}

test "whatever was stored before, the backup that she's told to save has what she sees" {
  tab = open_tab("/")
  tab.store(
    :local,
    "board",
    each<Text?>(none, some("nonsense"), some(json.encode(Board([tulip], [])))),
  )
  tab.set_storage_full(true)
  tab.click("My board")
  receive_lot(tab, 777)
  expect backed_up(tab) == [(777, false)] and is_warned(tab)
}

test "on a phone the warning stays in view, down the page and on a card's sheet" {
  tab = open_own_board()
  tab.resize(390, 500)
  tab.set_storage_full(true)
  click_all(tab, ["Open Tulip #102", role(:button, "Dock")])
  expect tab.has_text(css(".card-sheet"), warning)
  tab.click("Close")
  tab.scroll_by(css("#card-1 .amount"), 0.0, 2000.0)
  expect tab.bounding_box(css("h1")).y < -200.0 and tab.bounding_box(css(".unsaved")).y == 0.0
}

test "the warning is about the board that's showing, whose changes outlast a visit to the other" {
  tab = open_own_board()
  tab.set_storage_full(true)
  receive_lot(tab, 777)
  tab.click("Practice")
  expect not is_warned(tab)
  tab.click("+1 hour")
  expect tab.texts(css(".unsaved"))
    == ["{warning} On My board, save a backup, and then clear the log."]
  tab.click("My board")
  expect is_warned(tab) and backed_up(tab) == [(500, false), (300, false), (777, false)]
}

// Each tab of My board saves once a minute, even if she's doing nothing there.
test "a tab that she isn't using doesn't keep her changes from being saved" {
  set_time_limit(120s)
  tabs = [open_own_board(), open_tab("/")]
  (busy, idle) = each((tabs[0], tabs[1]), (tabs[1], tabs[0]))
  busy.set_storage_full(true)
  receive_lot(busy, 777)
  wait(each(0m, 2m))
  busy.set_storage_full(false)
  wait(3m)
  for tab in tabs {
    expect tab.texts(css(".amount")) == ["500 stems", "300 stems", "777 stems"]
    expect not is_warned(tab)
  }

  busy.reload()
  receive_lot(idle, 5)
  expect busy.count(css(".lot")) == 4
}

test "two tabs that each have changes never drop the other's, and the unsaved one says so" {
  set_time_limit(120s)
  (first, second) = (open_own_board(), open_tab("/"))
  first.set_storage_full(true)
  receive_lot(first, 777)
  first.set_storage_full(false)
  receive_lot(second, 5)
  wait(3m)
  receive_lot(first, 888)
  expect is_warned(first) and not is_warned(second)
  expect backed_up(first)[2..] == [(777, false), (888, false)]
  second.reload()
  expect backed_up(second)[2..] == [(5, false)]
}

test "opening a backup ends the warning of a tab whose changes clash with another's" {
  set_time_limit(120s)
  (first, second) = (open_own_board(), open_tab("/"))
  first.set_storage_full(true)
  click_all(first, ["Open Tulip #102", "Discard"])
  first.set_storage_full(false)
  move_to(second, "Rose #101", "Cooler")
  wait(3m)
  expect is_warned(first) and not is_warned(second)
  open_backup(first, save_backup(first))
  for tab in [first, second] {
    expect not is_warned(tab) and titles_in(tab, "intake") == ["Rose"] and days(tab).size == 1
  }
}

test "a log that really fills Chromium's storage brings the warning, and clearing it saves all" {
  set_time_limit(120s)
  tab = open_own_board()

  // Asking about the layout moves the test to Chromium.
  expect_to_fit(tab, ["html"])
  var board = stored_board(tab, mode: :own)
  now = board.now
  board.advance_to(now - 1000)
  for _ in 0..300 {
    id = deliver(edit board, 10, tulip, 10.0)
    board.move(id, :truck)
    board.ship(id, oslo.id)
  }

  for i in 0..200 {
    board.advance_to(board.now + 1)
    board.set_celsius(:truck, 4 + i % 2)
  }

  board.advance_to(now)
  store_board(tab, board, mode: :own)
  other = open_tab("/")
  expect not is_warned(tab)
  for celsius in 10..20 {
    tab.type("Truck temperature", "{celsius}")
    tab.press("enter")
    wait(1m)
  }

  receive_lot(tab, 777)
  expect is_warned(tab) and backed_up(tab).size == 303
  click_all(tab, ["Log", "Clear the log", "Clear it"])
  expect not is_warned(tab)
  other.reload()
  expect other.value("Truck temperature") == "19"
  expect other.texts(css(".amount")) == ["500 stems", "300 stems", "777 stems"]
}
