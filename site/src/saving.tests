// What the page does when the browser won't store a board.
import test_tabs { BrowserTab, css, role, wait }
import ./page_helpers { click_all, open_own_board, titles_in }
import ./rules/board { Board }

with test_tabs

const warning = "This board isn’t saved, so a reload will lose changes."

fn is_warned(tab: BrowserTab) -> Bool { tab.has_text(css("body"), warning) }

fn receive(tab: BrowserTab, stems: Int) {
  click_all(tab, ["Board", "Receive a lot"])
  tab.type("Stems", "{stems}")
  tab.click("Add to intake")
}

fn dismiss_all(tab: BrowserTab) {
  while tab.is_visible("Dismiss") { tab.click("Dismiss") }
}

// The stems on each card of a new backup, and whether that card is in the log.
fn backed_up(tab: BrowserTab) -> List<(Int, Bool)> {
  tab.click("Save a backup")
  board = Board.read(tab.downloads().last()?.text() else "") else panic("it isn't a backup")
  board.cards.map(
    card => (board.flowers_on(card.id).sum(flower => flower.stems), card.departure is not none)
  )
}

test "while storage is full every screen says so, until a save has all that she has changed" {
  set_time_limit(120s)
  tab = open_own_board()
  expect not is_warned(tab)
  tab.set_storage_full(true)
  receive(tab, 777)
  expect is_warned(tab)

  dismiss_all(tab)
  wait(10m)
  click_all(tab, ["Open Tulip #102", "Discard"])
  dismiss_all(tab)
  tab.resize(320, 640)
  for screen in ["Orders", "Customers", "Varieties", "Log", "Board"] {
    tab.click(screen)
    expect tab.texts(css(".unsaved")) == ["{warning} Save a backup, and then clear the log."]
    expect tab.count(css(".unsaved button")) == 0
    for selector in ["html", ".unsaved"] { expect not tab.overflows_horizontally(css(selector)) }
  }

  expect backed_up(tab) == [(500, false), (300, true), (777, false)]

  tab.set_storage_full(false)
  click_all(tab, ["Open Rose #101", role(:button, "Cooler")])
  expect not is_warned(tab)
  tab.reload()
  expect tab.texts(css("#place-intake .amount")) == ["777 stems"]
  expect titles_in(tab, "cooler") == ["Rose"]
  tab.click("Log")
  expect tab.texts(css("tbody td:first-child")) == ["Tulip #102"]
}
