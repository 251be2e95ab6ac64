import test_tabs { BrowserTab, css, wait }
import ../page_helpers { days, open_own_board }

with test_tabs

const field = "Intake temperature"

fn reminders(tab: BrowserTab) -> List<Text> { tab.texts(css(".still-counts")) }

test "a temperature counts once she has stopped typing, and its first digit never does" {
  set_time_limit(120s)
  tab = open_own_board()
  tab.type(field, "3")
  wait(2s)
  tab.press("0")
  wait(6h)
  expect days(tab) == ["8.2", "8.5"] and reminders(tab) == []

  tab.press("enter")
  for card in ["Rose #101", "Tulip #102"] {
    tab.click("Open {card}")
    expect tab.texts(css(".stay p")) == ["6 h at intake at 30 °C"]
    tab.click("Close")
  }

  tab.reload()
  expect tab.value(field) == "30"
}

test "an entry that can't count changes nothing, and the page says what still does" {
  set_time_limit(120s)
  tab = open_own_board()
  tab.type(field, each("45", ""))
  wait(6h)
  expect days(tab) == ["8.9", "9.7"] and reminders(tab) == ["10 °C still counts at intake."]
  tab.type(field, "12")
  expect reminders(tab) == ["10 °C still counts at intake."]
  tab.press("enter")
  expect reminders(tab) == []
}
