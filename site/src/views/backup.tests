import json
import test_tabs { BrowserTab, css, open_tab, wait }
import ../page_helpers {
  choose_backup, click_all, days, open_backup, open_in_zone, receive_lot, save_backup, store_board,
  stored_text,
}
import ../rules/helpers { order_stems, paris, rose, small_board }
import ../rules/part { Place }

with test_tabs

// The page saved this on Mar 2, 2027 at 9:00, when a card in the log still kept the rate that it
// left with. The cooler had been at 20 °C for a day, so the 200 tulips there had 8.0 days, and the
// 100 in the log had 9.8.
const frozen_log: Str = embed "../rules/golden/frozen_log.json"

fn open_with_roses() -> BrowserTab {
  tab = open_tab("/")
  tab.click("My board")
  receive_lot(tab, 50)
  tab
}

test "a backup opens in another browser, older by the time that has passed" {
  tab = open_with_roses()
  backup = save_backup(tab)
  wait(2m)
  phone = open_tab("/", browser: "phone")
  phone.click("My board")
  choose_backup(phone, backup)
  phone.click("Cancel")
  expect days(phone) == []
  open_backup(phone, backup)
  expect days(phone) == ["10.9"]
}

test "any other file is turned down" {
  tab = open_with_roses()
  choose_backup(tab, `{}`)
  expect tab.is_visible("That file isn’t a backup of a board.") and days(tab) == ["11.0"]
}

test "a backup whose lots and cards don't match is turned down" {
  tab = open_with_roses()
  (was, now) = each((`"card":1,`, `"card":9,`), (`"card":2,`, `"card":1,`))
  choose_backup(tab, json.encode(small_board()).replace(was, now))
  expect tab.is_visible("That file isn’t a backup of a board.") and days(tab) == ["11.0"]
}

test "a backup with a stay that's too long to work out is turned down" {
  tab = open_with_roses()
  choose_backup(
    tab,
    json.encode(small_board()).replace(`"minutes":0`, `"minutes":72057594037927935`),
  )
  expect tab.is_visible("That file isn’t a backup of a board.") and days(tab) == ["11.0"]
}

test "Undo doesn't bring back a backup's card that happens to have the same id" {
  tab = open_with_roses()
  tab.click("Open Naomi rose #101")
  tab.click("Discard")
  var board = small_board(now: Clock.now().ms() / 60_000)
  board.move(1, :truck)
  board.ship(1, paris.id)
  open_backup(tab, json.encode(board))
  tab.click("Undo")
  expect tab.texts(css(".lot h3")) == ["Tulip"]
}

test "a backup that has no id left for a new card is turned down" {
  tab = open_with_roses()
  saved = json.encode(small_board())
  choose_backup(tab, saved.replace(`"last_card_id":2`, `"last_card_id":9223372036854775807`))
  expect tab.is_visible("That file isn’t a backup of a board.") and days(tab) == ["11.0"]
}

test "a board that can't be read can still be saved to a file, mended and opened" {
  tab = open_with_roses()
  damaged =
    (stored_text(tab, mode: :own) else "").replace(`"card":1,"stems":50`, `"card":1,"stems":51`)
  tab.store(:local, "board", damaged)
  tab.reload()
  expect days(tab) == [] and tab.is_enabled("Save a backup")
  open_backup(tab, save_backup(tab).replace(`"stems":51`, `"stems":50`))
  expect days(tab) == ["11.0"]
}

test "whatever is kept in the browser, a backup has every byte of it" {
  tab = open_with_roses()
  saved = stored_text(tab, mode: :own) else ""
  kept = each(
    saved,
    saved[..saved.size / 2],
    saved.replace(`"place":"intake"`, `"place":"greenhouse"`),
    saved.replace(`"card":1,`, `"card":9,`),
    saved.replace(`"minutes":0`, `"minutes":72057594037927935`),
  )
  tab.store(:local, "board", kept)
  if each(true, false) { tab.reload() }
  expect tab.is_enabled("Save a backup")
  expect save_backup(tab) == kept
}

test "an older board keeps its lives, and its log follows the places from when it was saved" {
  tab = open_tab("/")

  // A test begins on Mar 1 at 9:00.
  wait(48h)
  tab.click("My board")
  if each(true, false) {
    open_backup(tab, frozen_log)
  } else {
    tab.store(:local, "board", frozen_log)
    tab.reload()
  }

  click_all(tab, ["Log", "Put back Tulip #102.2", "Board"])
  expect days(tab) == ["8.2", "6.0", "7.8"]
}

test "the question says when the backup was saved, in her time zone, and what it forgets" {
  (zone, time) = each(("UTC", "9:00 AM"), ("Europe/Amsterdam", "10:00 AM"))
  tab = open_in_zone(zone)
  wait(48h)
  tab.click("My board")
  choose_backup(tab, frozen_log)
  for text in [
    "Replace your board?",
    "This backup was saved on Mar 2, 2027, {time}.",
    "Later moves and shipments are forgotten, so cards may look fresher than they are, and shipped ones may come back.",
  ] {
    expect tab.has_text(css("dialog[open]"), text)
  }
}

test "a backup that's saved just as the device wakes has the time of its saving" {
  tab = open_with_roses()
  store_board(tab, small_board(now: Clock.now().ms() / 60_000 - 1440), mode: :own)
  backup = save_backup(tab)
  wait(2m)
  choose_backup(tab, backup)
  expect tab.has_text(css("dialog[open]"), "saved on Mar 1, 2027, 9:00 AM.")
  tab.click("Replace it")
  expect days(tab) == ["8.5", "8.9"]
}

test "a backup keeps a late order and its cards, and is turned down if the order holds too much" {
  tab = open_with_roses()
  var board = small_board(now: Clock.now().ms() / 60_000 - 120)
  board.fill(order_stems(edit board, 500, rose, paris, 1))
  board.load(1)
  store_board(tab, board, mode: :own)
  backup = save_backup(tab)

  phone = open_tab("/", browser: "phone")
  phone.click("My board")
  choose_backup(phone, backup.replace(`"quantity":500`, `"quantity":499`))
  expect phone.is_visible("That file isn’t a backup of a board.")
  open_backup(phone, backup)
  phone.click("Orders")
  expect phone.texts(css(".order :is(h2, .badge, .about small, .standing)"))
    == ["Order 1 for Paris", "Late", "500 stems in the truck", "Leave within 9 d 22 h"]
}

test "a backup with only varieties and customers gets the first temperatures and lot number" {
  tab = open_with_roses()
  open_backup(tab, `{"varieties":` + json.encode(small_board().varieties) + `,"customers":[]}`)
  expect Place.all.map(place => tab.value("{place.label} temperature"))
    == ["14", "2", "16", "22", "5"]
  receive_lot(tab, 50)
  expect tab.texts(css(".lot :is(.codes, .days, .loss)")) == ["#101", "9.0", "Spent in 14 d 1 h"]
}
