// What the page tests share. A board that they're given begins on Jan 1, 1970, and the real clock
// begins on Mar 1, 2027 at 9:00 AM.
import json
import test_tabs { BrowserTab, css, open_blank_tab, open_tab, role }
import ./rules/board { Board }
import ./rules/helpers { small_board }
import ./shop { Mode }

// Opens the page with this as its practice board.
pub fn open_with(board: Board) -> BrowserTab {
  tab = open_tab("/")
  store_board(tab, board)
  tab
}

// Opens My board, with the roses and the tulips just received.
pub fn open_own_board(minutes_behind: Int = 0) -> BrowserTab {
  tab = open_tab("/")
  tab.click("My board")
  now = stored_board(tab, mode: :own).now
  store_board(tab, small_board(now: now - minutes_behind), mode: :own)
  tab
}

pub fn open_in_zone(zone: Str) -> BrowserTab {
  tab = open_blank_tab()
  tab.set_time_zone(zone)
  tab.visit("/")
  tab
}

// The board as it will be at this time, counted from midnight on its first day.
pub fn at_time(take board: Board, hour: Int, minute: Int = 0) -> Board {
  board.advance_to(hour * 60 + minute)
  board
}

table key_for(mode: Mode) -> Str {
  :practice => "practice"
  :own      => "board"
}

// The page hears this as another tab's save.
pub fn store_board(tab: BrowserTab, board: Board, mode: Mode = :practice) {
  tab.store(:local, key_for(mode), json.encode(board))
}

pub fn stored_text(tab: BrowserTab, mode: Mode = :practice) -> Text? {
  tab.stored(:local, key_for(mode))
}

pub fn stored_board(tab: BrowserTab, mode: Mode = :practice) -> Board {
  json.decode<Board>(stored_text(tab, mode: mode) else "")
}

pub fn click_all(tab: BrowserTab, targets: [Str]) {
  for target in targets { tab.click(target) }
}

pub fn pass_hours(tab: BrowserTab, hours: Int) {
  for _ in 0..hours { tab.click("+1 hour") }
}

// Receives a lot of the first variety, unless it's given another.
pub fn receive_lot(tab: BrowserTab, stems: Int, variety: Str? = none) {
  click_all(tab, ["Board", "Receive a lot"])
  if variety is some(name) { tab.type("Variety", name) }
  tab.type("Stems", "{stems}")
  tab.click("Add to intake")
}

// Moves a card from its sheet, and closes that.
pub fn move_to(tab: BrowserTab, card: Str, place: Str) {
  click_all(tab, ["Open {card}", role(:button, place), "Close"])
}

pub fn split_off(tab: BrowserTab, card: Str, stems: Int) {
  tab.click("Open {card}")
  tab.type("Stems to split off", "{stems}")
  tab.click("Split")
}

// Takes an order and fills it, and stays on the Orders screen. `hours` counts from midnight on
// Jan 1, 1970.
pub fn order_and_fill(
  tab: BrowserTab,
  number: Int,
  quantity: Int,
  product: Str,
  city: Str,
  hours: Int,
) {
  click_all(tab, ["Orders", "Add an order"])
  tab.type("Customer", city)
  if product is "Rose" | "Tulip" {
    tab.type("Variety", product)
  } else {
    tab.type("Product", "Bouquets")
    tab.type("Bouquet name", product)
  }

  tab.type("Quantity", "{quantity}")
  tab.type("Leaves", "1970-01-0{1 + hours / 24}T{(hours % 24).zero_pad(2)}:00")
  click_all(tab, ["Save", "Fill order {number}"])
}

pub fn enter_celsius(tab: BrowserTab, place: Str, celsius: Int) {
  tab.type("{place} temperature", "{celsius}")
  tab.press("tab")
}

// Returns the file's text.
pub fn save_backup(tab: BrowserTab) -> Text {
  tab.click("Save a backup")
  tab.downloads().last()?.text() else panic("nothing was downloaded")
}

// This stops at the page's question.
pub fn choose_backup(tab: BrowserTab, text: Str) {
  tab.add_file("board.json", "application/json", text)
  tab.type(css("input[type=file]"), "board.json")
}

pub fn open_backup(tab: BrowserTab, text: Str) {
  choose_backup(tab, text)
  tab.click("Replace it")
}

pub fn clock(tab: BrowserTab) -> List<Text> { tab.texts(css(".clock time")) }

pub fn titles_in(tab: BrowserTab, place: Str) -> List<Text> { tab.texts(css("#place-{place} h3")) }

pub fn days(tab: BrowserTab) -> List<Text> { tab.texts(css(".lot .days")) }

// An order's shortfall, and then each card's name, amount and state.
pub fn held(tab: BrowserTab, number: Int) -> List<Text> {
  cards = tab.texts(css("#order-{number} :is(.about > *, .standing)"))
  tab.texts(css("#order-{number} .shortfall")) + cards.chunks(3).map(card => card.join(", "))
}

pub fn free_amounts(tab: BrowserTab) -> List<Text> { tab.texts(css(".lot:has(.cities) .amount")) }

// What each reserved card says.
pub fn states(tab: BrowserTab) -> List<Text> { tab.texts(css(".standing")) }

// What each free card loses next.
pub fn losses(tab: BrowserTab) -> List<Text> { tab.texts(css(".loss")) }

// The stays on the sheet that's open.
pub fn story(tab: BrowserTab) -> List<Text> { tab.texts(css(".stay p")) }

// What Cool first says, line by line.
pub fn advice(tab: BrowserTab) -> List<Text> { tab.texts(css(".advice .words > *")) }

// Where each card in the log went, its stems, and its days on arrival.
pub fn logged(tab: BrowserTab) -> List<Text> {
  tab.click("Log")
  tab.texts(css("tbody td")).chunks(6).map(row => row[2..5].join("; "))
}

// Dismisses the message too, so that the next refusal has to bring its own.
pub fn expect_refusal(tab: BrowserTab, message: Str) {
  expect tab.is_visible(message)
  tab.click("Dismiss")
  expect not tab.is_visible(message)
}

// None of these is wider than the room that it has.
pub fn expect_to_fit(tab: BrowserTab, selectors: [Str]) {
  for selector in selectors { expect not tab.overflows_horizontally(css(selector)) }
}
