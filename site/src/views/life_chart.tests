import test_tabs { css }
import ../page_helpers { expect_to_fit, open_with }
import ../rules/aging { Days }
import ../rules/board { unsaved }
import ../rules/card { Bouquet }
import ../rules/helpers { oslo, small_board }
import ../rules/part { Stems }
import ../rules/reach { Customer }

with test_tabs

test "the chart follows the card's past, and both of its futures" {
  var board = small_board()
  board.move(2, :cooler)
  board.advance_to(5 * 1440)
  board.move(2, :intake)
  board.advance_to(7 * 1440)
  tab = open_with(board)
  tab.click("Open Tulip #102")

  // Ten days are 46 units each, and the top is 12 days. The life went from 10 to 9 to 7 days.
  expect tab.attribute(css(".past"), "points") == "30,36.7 260,50.0 352,76.7"
  expect tab.attribute(css("rect.icy"), "width") == "230"
  expect tab.texts(css(".cooled .ends")) == ["6.4"] and tab.texts(css(".stays .ends")) == ["4.0"]
  expect tab.texts(css(".city")) == ["Paris"] and tab.attribute(css(".stays circle"), "cx") == "444"
}

test "the line of a spent card reaches zero when the life ran out" {
  var board = small_board()
  board.advance_to(20 * 1440)
  tab = open_with(board)
  tab.click("Open Tulip #102")
  expect tab.attribute(css(".past"), "points") == "30,36.7 230,170.0 430,170.0"
}

test "a bouquet's future follows whichever flower is shortest-lived by then" {
  var board = small_board()
  recipe: List<(Int, Stems)> = [(1, 5), (2, 3)]
  _ = board.make_bouquets(Bouquet { name: "Mix", count: 100 }, Map.of(recipe, pick => pick))
  tab = open_with(board)
  tab.click("Open Mix #101 #102")
  expect tab.count(css(".past")) == 2

  // In the cooler that's still the rose. In bunching, the tulip overtakes it.
  expect tab.texts(css(".ends")) == ["8.7", "4.0"]
}

test "each dot leads to its own number, and the key says whose that is" {
  var board = small_board()
  board.save_customer(oslo, Customer { ..oslo, name: "Nordlys" })
  for (name, minimum_days) in [("Fjord", Days.units(85)), ("Aurora", Days.units(81))] {
    other = Customer { ..oslo, id: unsaved, name, minimum_days }
    board.save_customer(other, other)
  }

  // The tulips lose them in 12, 21.6 and 48 hours. The first two dots are 61 units apart.
  tab = open_with(board)
  tab.click("Open Tulip #102")
  expect tab.texts(css(".key b")) == ["1", "2", "3"]
    and tab.texts(css(".tag text")) == ["1", "2", "3"]
  expect tab.texts(css(".key li > span"))
    == ["Oslo (Fjord) in 12 h", "Oslo (Aurora) in 21 h 36 min", "Oslo (Nordlys) in 2 d"]
  expect tab.count(css(".stays circle")) == 3
  expect tab.attribute(css(".tag + .tag + .tag .leader"), "points") == "336,63.3 336,10 336,-3"
}

test "however many dots share a spot, every customer is named and no tag touches another" {
  set_time_limit(120s)
  var board = small_board()
  (count, tag_count) = each((2, 2), (20, 20), (21, 11))

  // The tulips lose them all at the plot's right edge.
  board.remove_customer(oslo)
  for i in 0..count {
    other = Customer { ..oslo, id: unsaved, name: "Nordlys Blomster {i}", minimum_days: 6.0 }
    board.save_customer(other, other)
  }

  tab = open_with(board)
  tab.resize(320, 800)
  tab.click("Open Tulip #102")
  expect tab.count(css(".city")) == count and tab.count(css(".leader")) == count
  expect tab.count(css(".tag")) == tag_count
  expect_to_fit(tab, [".card-sheet"])

  (chart, plot) = (tab.bounding_box(css("figure svg")), tab.bounding_box(css("figure rect")))
  var edge = chart.x
  for number in 1..=tag_count {
    tag = tab.bounding_box(css(".tag:nth-of-type({number}) circle"))
    expect edge <= tag.x and chart.y <= tag.y and tag.y + tag.height < plot.y
    edge = tag.x + tag.width
  }

  expect edge <= chart.x + chart.width
  expect tab.bounding_box(css(".key")).y >= chart.y + chart.height
}
