import test_tabs { BrowserTab, css, open_tab, wait }
import ../page_helpers { days, open_own_board, open_with, stored_board, stored_text, story }
import ../rules/helpers { small_board }

with test_tabs

const field = "Intake temperature"

fn reminders(tab: BrowserTab) -> List<Text> { tab.texts(css(".still-counts")) }

test "a temperature counts once she has stopped typing, and its first digit never does" {
  set_time_limit(120s)
  tab = open_own_board()
  tab.type(field, "3")
  wait(2s)
  tab.press("0")
  wait(6h)
  expect days(tab) == ["8.2", "8.5"] and reminders(tab) == []

  tab.press("enter")
  for card in ["Rose #101", "Tulip #102"] {
    tab.click("Open {card}")
    expect story(tab) == ["6 h at intake at 30 °C"]
    tab.click("Close")
  }

  tab.reload()
  expect tab.value(field) == "30"
}

test "an entry that can't count changes nothing, and the page says what still does" {
  set_time_limit(120s)
  tab = open_own_board()
  tab.type(field, each("45", ""))
  wait(6h)
  expect days(tab) == ["8.9", "9.7"] and reminders(tab) == ["10 °C still counts at intake."]
  tab.type(field, "12")
  expect reminders(tab) == ["10 °C still counts at intake."]
  tab.press("enter")
  expect reminders(tab) == []
}

test "going back to the first temperature counts at once, after a pause has counted another" {
  tab = open_with(small_board())
  tab.type(field, "30")
  wait(6s)
  tab.type(field, "10")
  tab.press(each("enter", "tab"))
  expect_counted(tab, 10, false)
}

test "leaving an entry that isn't allowed says why, and brings back what counts" {
  tab = open_with(small_board())
  tab.type(field, each("45", "2.5", ""))
  tab.press("tab")
  expect tab.texts(css(".toast")).size == 1
  expect tab.is_visible("Intake stays at 10 °C. Enter whole degrees from 0 to 40.")
  expect tab.value(field) == "10"
}

test "another tab's temperature takes the place of what's typed, and isn't undone later" {
  (first, second) = (open_with(small_board()), open_tab("/"))
  (typed, pause) = each(("30", 2s), ("30", 6s), ("45", 6s))
  first.type(field, typed)
  wait(pause)
  second.type(field, "20")
  second.press("enter")
  wait(6s)
  expect first.value(field) == "20" and reminders(first) == []
  first.press("tab")
  expect_counted(first, 20, false)
}

test "a temperature stays with its own board, and passing through a field saves nothing" {
  tab = open_with(small_board())
  tab.store(:local, "board", "nonsense")
  tab.type(field, "30")
  tab.click("My board")
  tab.press_in(field, "enter")
  tab.press("tab")
  wait(6s)
  expect tab.value(field) == "14" and stored_text(tab, mode: :own) == "nonsense"
  expect_counted(tab, 30, false)
}

table Entry | text: Str | celsius: Int? {
  first     | "10"      | 10
  coldest   | "0"       | 0
  hottest   | "40"      | 40
  too_hot   | "41"      | none
  freezing  | "-1"      | none
  fraction  | "2.5"     | none
  nothing   | ""        | none
}

type Finish = go_on | pause | press_enter | leave

test "whatever she types, the field soon shows what counts, or else the page says what does" (
  steps: [(Entry, Finish); 5],
) {
  set_time_limit(120s)
  tab = open_with(small_board())
  var counted = 10, is_reminded = false
  for (entry, finish) in steps {
    // Emptying an empty field isn't typing.
    if entry.text == "" and tab.value(field) == "" { tab.type(field, "1") }
    tab.type(field, entry.text)
    if entry.celsius == counted { is_reminded = false }
    wait(4900ms)
    expect_counted(tab, counted, is_reminded)

    match finish {
      :go_on => continue
      :pause => wait(200ms)
      :press_enter => tab.press("enter")
      :leave => tab.press("tab")
    }

    counted = entry.celsius else counted
    is_shown = entry.celsius is not none or finish == :leave
    is_reminded = not is_shown and (is_reminded or finish == :pause)
    expect_counted(tab, counted, is_reminded)
    expect tab.value(field) == if is_shown { "{counted}" } else { entry.text }
  }
}

fn expect_counted(tab: BrowserTab, celsius: Int, is_reminded: Bool) {
  expect stored_board(tab).celsius(:intake) == celsius
  expect reminders(tab) == if is_reminded { ["{celsius} °C still counts at intake."] } else { [] }
}
