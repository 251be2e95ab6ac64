import test_tabs { css }
import ../page_helpers { enter_celsius, open_with, pass_hours }
import ../rules/helpers { small_board }

with test_tabs

test "a column, a story and a chart change color at 4, 10, 18 and 25 °C" {
  set_time_limit(120s)
  tab = open_with(small_board())
  hours = [
    (3, "icy"), (4, "cold"), (9, "cold"), (10, "mild"), (17, "mild"), (18, "warm"), (24, "warm"),
    (25, "hot"),
  ]
  for (celsius, color) in hours {
    enter_celsius(tab, "Intake", celsius)
    expect tab.count(css("#place-intake.{color}")) == 1
    pass_hours(tab, 1)
  }

  tab.click("Open Rose #101")
  expect tab.count(css(".stay")) == 8 and tab.count(css("figure rect")) == 8
  for i, (_, color) in hours {
    for tag in [".stay", "figure rect"] {
      expect tab.count(css("{tag}.{color}:nth-of-type({i + 1})")) == 1
    }
  }
}
