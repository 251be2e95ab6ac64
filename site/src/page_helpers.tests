// What the page tests share.
import json
import test_tabs { BrowserTab, css, open_tab }
import ./rules/board { Board }
import ./rules/helpers { small_board }

// Opens the page with this as its practice board.
pub fn open_with(board: Board) -> BrowserTab {
  tab = open_tab("/")
  tab.store(:local, "practice", json.encode(board))
  tab
}

// Opens My board, with the roses and the tulips just received.
pub fn open_own_board(minutes_behind: Int = 0) -> BrowserTab {
  tab = open_tab("/")
  tab.click("My board")
  saved = json.decode<Board>(tab.stored(:local, "board") else "")
  tab.store(:local, "board", json.encode(small_board(now: saved.now - minutes_behind)))
  tab
}

pub fn titles_in(tab: BrowserTab, place: Str) -> List<Text> { tab.texts(css("#place-{place} h3")) }

pub fn days(tab: BrowserTab) -> List<Text> { tab.texts(css(".lot .days")) }

pub fn click_all(tab: BrowserTab, targets: [Str]) {
  for target in targets { tab.click(target) }
}

pub fn pass_hours(tab: BrowserTab, hours: Int) {
  for _ in 0..hours { tab.click("+1 hour") }
}

pub fn split_off(tab: BrowserTab, card: Str, stems: Int) {
  tab.click("Open {card}")
  tab.type("Stems to split off", "{stems}")
  tab.click("Split")
}
