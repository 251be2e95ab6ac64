import json
import test_tabs { css }
import ../page_helpers { days, open_with, receive_lot, titles_in }
import ../rules/aging { Variety }
import ../rules/helpers { rose, small_board, tulip }

with test_tabs

test "a new lot arrives at intake with its variety's vase life" {
  tab = open_with(small_board())
  receive_lot(tab, 1200, variety: "Tulip")
  expect titles_in(tab, "intake") == ["Rose", "Tulip", "Tulip"]
  expect tab.texts(css("#card-3 .names p")) == ["1,200 stems", "#103"]
  expect days(tab) == ["9.0", "10.0", "10.0"]
}

test "an empty board says how to begin, and takes a lot that came in tired" {
  tab = open_with(small_board())
  tab.click("My board")
  expect tab.is_visible("No flowers on the board")
  tab.click("Receive a lot")
  tab.type("Stems", "50")
  tab.type("Days of vase life", "6.5")
  tab.click("Add to intake")
  expect days(tab) == ["6.5"]
}

test "a lot without a proper count isn't received" {
  tab = open_with(small_board())
  tab.click("Receive a lot")
  for typed in ["", "0", "-5", "2.5", "many"] {
    tab.type("Stems", typed)
    tab.click("Add to intake")
  }

  tab.click("Cancel")
  expect days(tab).size == 2
}

test "a lot isn't received with rates that another tab has only just changed" {
  var board = small_board()
  tab = open_with(board)
  tab.click("Receive a lot")
  tab.type("Stems", "50")
  board.save_variety(rose, Variety { ..rose, curve: tulip.curve })
  tab.store(:local, "practice", json.encode(board), is_heard: false)
  tab.click("Add to intake")
  expect days(tab).size == 2 and tab.value("Stems") == "50"
}

const days_field = "Days of vase life"

test "the days that she has typed outlast a change of variety" {
  tab = open_with(small_board())
  tab.click("Receive a lot")
  tab.type(days_field, "4")
  tab.type("Variety", "Tulip")
  tab.type("Stems", "50")
  tab.click("Add to intake")
  expect days(tab) == ["9.0", "10.0", "4.0"] and titles_in(tab, "intake")[2] == "Tulip"

  tab.click("Receive a lot")
  expect tab.value("Variety") == "{rose.id}" and tab.value(days_field) == "9.0"
  tab.type("Variety", "Tulip")
  expect tab.value(days_field) == "10.0"
  tab.type(days_field, "6")
  tab.type("Variety", "Rose")
  expect tab.value(days_field) == "6"
  tab.type(days_field, "")
  tab.type("Variety", "Tulip")
  expect tab.value(days_field) == "10.0"
}

test "no other field changes what she has typed, even a mistake, and blank days follow the variety" {
  set_time_limit(120s)
  tab = open_with(small_board())
  tab.click("Receive a lot")
  for typed in [each("", "4", "99"), each("", " ", "4", "9.0", "10.0", "0", "four")] {
    tab.type(days_field, typed)
    tab.type("Stems", "50")
    tab.type("Grower (optional)", "Berg")
    for (name, fresh) in [("Tulip", "10.0"), ("Rose", "9.0")] {
      tab.type("Variety", name)
      expect tab.value(days_field) == if typed.is_blank() { fresh } else { typed }
      expect tab.value("Stems") == "50" and tab.value("Grower (optional)") == "Berg"
    }
  }
}
