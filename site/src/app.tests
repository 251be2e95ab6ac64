import test_tabs { css, open_tab, wait }
import ./page_helpers {
  advice, click_all, days, expect_to_fit, held, logged, losses, open_with, titles_in,
}
import ./rules/helpers { small_board }

with test_tabs

test "a first visit shows the practice board" { expect open_tab("/").count(css(".lot")) == 11 }

test "README.md's example runs as it's written" {
  set_time_limit(120s)
  tab = open_tab("/")
  if each(false, true) {
    wait(90m)
    click_all(tab, ["+1 hour", "Cool it", "Start over", "Reset it"])
    wait(1s)
  }

  roses = ".lot:has([aria-label='Open Naomi rose #104.2']) :is(.amount, .days, .loss)"
  expect advice(tab)[0] == "Cool first: Naomi rose #104.2"
  expect tab.texts(css("#place-dock {roses}")) == ["400 stems", "10.2", "Loses Tokyo in 4 h 42 min"]
  tab.click("Cool it")
  expect tab.texts(css("#place-cooler {roses}")) == ["400 stems", "10.2", "Loses Tokyo in 1 d 18 h"]

  click_all(tab, ["Orders", "Fill order 1"])
  expect tab.texts(css("#order-1 :is(h2, .goods)"))
    == ["Order 1 for Milan", "1,800 stems of Gold tulip"]
  expect held(tab, 1) == [
    "Gold tulip #106.1, 1,500 stems at intake, On course",
    "Gold tulip #106.3, 300 stems on the dock, Cool within 20 h 5 min",
  ]

  click_all(tab, ["Load order 1", "Ship order 1", "Ship it"])
  expect logged(tab)
    == ["Milan (Fiori Bellini), order 1; 1500; 7.6", "Milan (Fiori Bellini), order 1; 300; 7.5"]
  expect tab.texts(css(".stats dd")) == ["4,150", "1,800", "0"]
}

test "a card shows its life, the cities that it can reach and the next that it loses" {
  var board = small_board()
  board.advance_to(3 * 1440)
  tab = open_with(board)
  expect days(tab) == ["7.8", "7.0"]
  expect tab.texts(css("#card-1 .open")) == ["Paris", "Oslo"]
  expect tab.texts(css("#card-2 .open")) == ["Paris"]
  expect losses(tab) == ["Loses Oslo in 1 d", "Loses Paris in 2 d"]
  expect tab.texts(css(".total")) == ["800 stems", "0 stems", "0 stems", "0 stems", "0 stems"]
  expect tab.attribute(css("#card-2 .gauge > div"), "style") == "width: 70%;"
}

test "a card that's dragged to the dock ages at the dock's pace, and is there after a reload" {
  tab = open_with(small_board())
  tab.drag(css("#card-1 .amount"), css("#place-dock .cards"))
  tab.reload()
  expect titles_in(tab, "dock") == ["Rose"]
  expect tab.texts(css("#card-1 .loss")) == ["Loses Oslo in 12 h 48 min"]
}

test "a new temperature changes the outlook, and one that's out of range doesn't" {
  tab = open_with(small_board())
  for typed in ["20", "-3", "41", ""] {
    tab.type("Intake temperature", typed)
    tab.press("tab")
    expect tab.texts(css("#card-2 .loss")) == ["Loses Oslo in 1 d"]
  }
}

test "every screen fits a phone" {
  tab = open_tab("/")
  tab.resize(390, 800)
  for name in ["Orders", "Customers", "Varieties", "Log", "Board", "My board"] {
    tab.click(name)
    expect_to_fit(tab, ["html"])
  }
}

test "a drag outlasts the ticks of the clock, and Escape cancels one" {
  tab = open_with(small_board())
  tab.click("Let time run")
  for is_canceled in [true, false] {
    tab.point_at(css("#card-1 .amount"), 5.0, 5.0)
    tab.pointer_down()
    tab.point_at(css("#place-cooler .cards"), 40.0, 40.0)
    tab.point_at(css("#place-cooler .cards"), 90.0, 60.0)
    wait(1s)
    if is_canceled { tab.press("escape") }
    tab.pointer_up()
    wait(1s)
    expect titles_in(tab, "cooler").size == if is_canceled { 0 } else { 1 }
  }
}

test "clicking and typing at random never breaks the page" {
  set_time_limit(120s)
  open_tab("/").run_random_steps(120)
}

test "the keyboard puts a column's cards in order" {
  tab = open_with(small_board())
  tab.focus("Move Tulip #102")
  for key in ["space", "up", "space"] { tab.press(key) }
  expect titles_in(tab, "intake") == ["Tulip", "Rose"]
}
