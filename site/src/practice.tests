import json
import test_tabs { css, open_tab, wait }
import ./page_helpers { clock, days, open_in_zone, open_own_board, open_with, store_board, story }
import ./rules/helpers { small_board }

with test_tabs

test "the practice clock moves only when it's told to" {
  tab = open_with(small_board())
  wait(1h)
  expect days(tab) == ["9.0", "10.0"]
  tab.click("+1 hour")
  expect tab.texts(css("#card-2 .loss")) == ["Loses Oslo in 1 d 23 h"]
  tab.click("Let time run")
  wait(23s)
  tab.click("Pause")
  wait(10s)
  expect days(tab) == ["8.6", "9.0"]
  tab.click("Start over")
  tab.click("Reset it")
  expect days(tab).size == 11
}

test "practice never touches her own board" {
  tab = open_own_board()
  tab.click("Practice")
  tab.click("Start over")
  tab.click("Reset it")
  tab.click("Let time run")
  wait(2s)
  tab.click("My board")
  wait(2s)
  expect days(tab) == ["9.0", "10.0"]
}

test "a practice board that can't be worked with gives way to the sample" {
  tab = open_tab("/")
  damaged = json.encode(small_board()).replace(`"minutes":0`, `"minutes":72057594037927935`)
  tab.store(:local, "practice", damaged)
  tab.reload()
  expect days(tab).size == 11
}

const end_of_9999 = 4_223_371_679

test "the practice clock stays at the last minute of 9999" {
  tab = open_with(small_board(now: end_of_9999))
  tab.click("+1 hour")
  tab.click("Let time run")
  wait(2s)
  expect clock(tab) == ["Dec 31, 11:59 PM"] and days(tab) == ["9.0", "10.0"]
}

test "the practice clock runs up to its last minute, and charges only the minutes that were left" {
  set_time_limit(120s)
  (zone, time) = each(("UTC", "Dec 31, 11:59 PM"), ("Europe/Amsterdam", "Jan 1, 12:59 AM"))
  tab = open_in_zone(zone)
  minutes_left = each(1, 14, 59)
  store_board(tab, small_board(now: end_of_9999 - minutes_left))
  tab.click(each("+1 hour", "Let time run"))
  wait(2s)
  tab.reload()
  expect clock(tab) == [time]
  tab.click("Open Tulip #102")
  expect story(tab) == ["{minutes_left} min at intake at 10 °C"]
}
