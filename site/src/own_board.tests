import test_tabs { css, open_tab, role, wait }
import ./page_helpers {
  clock, days, open_own_board, save_backup, stored_board, stored_text, story, titles_in,
}
import ./rules/helpers { small_board }
import ./words { moment_of }

with test_tabs

test "her own board ages in real time, even while the page is closed" {
  tab = open_own_board()
  wait(10m + 5s)
  expect days(tab) == ["8.9", "9.9"]
  tab.close()
  wait(24h)
  expect days(open_tab("/")) == ["8.5", "8.9"]
}

test "two tabs that work on one board keep each other's changes, and don't age it twice" {
  first = open_own_board()
  second = open_tab("/")
  first.type("Intake temperature", "30")
  second.click("Cool it")
  first.press("enter")
  wait(10m + 5s)
  for tab in [first, second] {
    expect titles_in(tab, "cooler") == ["Tulip"]
    expect tab.texts(css("#card-1 .loss")) == ["Loses Oslo in 12 h 38 min"]
  }
}

test "a saved board whose stems don't add up is reported, and isn't written over" {
  tab = open_own_board()
  damaged = json.encode(small_board()).replace(`"card":1,"stems":500`, `"card":1,"stems":501`)
  tab.store(:local, "board", damaged)
  wait(2m)
  expect tab.has_text(css(".alert"), "couldn’t be read")
  expect stored_text(tab, mode: :own) == damaged
}

test "a card that's cooled just as the device wakes is charged for where it had been" {
  tab = open_own_board(minutes_behind: 1440)
  tab.click("Cool it")
  expect days(tab) == ["8.6", "9.0"]
}

test "a late move that's entered just as the device wakes counts up to the real time" {
  tab = open_own_board(minutes_behind: 1440)
  asleep = stored_board(tab, mode: :own)
  tab.click("Open Tulip #102")
  tab.type("Moved at", "{moment_of(asleep.now + 18 * 60)}".first_bytes(16))
  tab.click(role(:button, "Dock"))
  expect story(tab) == ["18 h at intake at 10 °C", "6 h on the dock at 30 °C"]
}

test "a clock that's been set back a day restores nothing, and her board goes on aging" {
  tab = open_own_board(minutes_behind: -1440)
  wait(5s)
  expect days(tab) == ["9.0", "10.0"]
  wait(10m)
  expect days(tab) == ["8.9", "9.9"]
}

test "a saved board with a stay that's too long to work out is reported" {
  tab = open_own_board()
  damaged = json.encode(small_board()).replace(`"minutes":0`, `"minutes":72057594037927935`)
  tab.store(:local, "board", damaged)
  tab.reload()
  expect tab.has_text(css(".alert"), "couldn’t be read")
}

test "the clock shows the present time after a reload with a board that can't be read" {
  tab = open_own_board()
  tab.store(:local, "board", "nonsense")
  tab.reload()
  expect clock(tab) == ["Mar 1, 9:00 AM"]
  wait(2m)
  expect clock(tab) == ["Mar 1, 9:02 AM"]
  expect save_backup(tab) == "nonsense" and stored_text(tab, mode: :own) == "nonsense"
}

test "whatever is stored, and however she comes to it, My board shows the present" {
  set_time_limit(120s)
  tab = open_own_board()
  sound = stored_text(tab, mode: :own) else ""
  (kept, is_damaged) = each<(Text?, Bool)>(
    (some(sound), false),
    (none, false),
    (some("nonsense"), true),
    (some(sound.replace(`"card":1,`, `"card":9,`)), true),
  )
  tab.store(:local, "board", kept)
  (is_reloaded, has_practiced) = (each(false, true), each(false, true))
  if is_reloaded { tab.reload() }
  if has_practiced { tab.click("Practice") }
  wait(10m + 5s)
  if has_practiced { tab.click("My board") }
  expect clock(tab) == ["Mar 1, 9:10 AM"]

  // An open page goes on showing the last board that it could read, and that has to age too.
  has_cards = if is_damaged { not is_reloaded } else { kept is not none }
  expect days(tab) == if has_cards { ["8.9", "9.9"] } else { [] }
  if is_damaged { expect stored_text(tab, mode: :own) == kept }
}
