import ./board { unsaved }
import ./card { Refusal }
import ./helpers { oslo, small_board }

// The spellings in a row differ only in capitals, or in spaces at their ends.
const cities = [
  ["Oslo", " oslo", "OSLO\u{a0}"],
  ["Århus", "århus ", "ÅRHUS"],
  ["Arhus", "arhus", "ARHUS"],
]

const names = [["", " ", "\u{a0}"], ["Røs", " RØS", "røs "], ["R øs", "r øs", "R ØS"]]

type Choice = Int where 0 <= it < 3

// This edits the customer at `place` in the order they were added, or adds one if there's none.
data Entry { place: u8, city: Choice, name: Choice, city_spelling: Choice, name_spelling: Choice }

test "a customer is refused exactly when another has that city and name" (entries: List<Entry>) {
  var board = small_board(), known = List<(Choice, Choice)>()
  for customer in copy board.customers { board.remove_customer(customer) }
  for entry in entries {
    at = entry.place % (known.size + 1)
    was = copy (board.customers.get(at) else Customer { ..oslo, id: unsaved })
    typed = Customer {
      ..was,
      city: cities[entry.city][entry.city_spelling],
      name: names[entry.name][entry.name_spelling],
    }

    if known.find((entry.city, entry.name)) is some(taken) and taken != at {
      expect board.save_customer(was, typed) fails Refusal.customer_exists
    } else {
      board.save_customer(was, typed)
      if at == known.size { known.push((0, 0)) }
      known[at] = (entry.city, entry.name)
    }

    expect board.customers.size == known.size
  }
}
