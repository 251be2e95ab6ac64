import json
import ./aging { Curve, life_of }
import ./helpers { lives, make_spring, oslo, paris, rose, small_board, tulip }

const day = 1440

test "going back to the cooler slows aging, and restores nothing" {
  var board = small_board()
  board.move(1, :dock)
  board.advance_to(day)
  board.move(1, :cooler)
  expect lives(board, 1) == [600]
  board.advance_to(2 * day)
  expect lives(board, 1) == [590] and lives(board, 2) == [800]
}

test "a new temperature or rate counts from when it was entered" {
  var board = small_board()
  board.advance_to(day)
  board.set_celsius(:intake, 20)
  board.advance_to(2 * day)
  expect lives(board, 1) == [760]
  board.save_variety(rose, Variety { ..rose, vase_days: 30.0, curve: tulip.curve })
  board.advance_to(3 * day)
  expect lives(board, 1) == [560]
}

test "a clock that's set back restores nothing, and doesn't stop the aging" {
  var board = small_board()
  board.advance_to(2 * day)
  board.advance_to(0)
  expect lives(board, 2) == [800]
  board.advance_to(day)
  expect lives(board, 2) == [700]
}

test "a clock that's set back and then put right costs the time that it jumps" {
  var board = small_board(now: 3 * day)
  board.advance_to(0)
  board.advance_to(3 * day)
  expect lives(board, 2) == [700]
}

// The stays of a card's first flower.
fn stays(board: Board, id: Int) -> List<(Place, Int, Int)> {
  history = board.part_of(board.flowers_on(id)[0]).history()
  history.map(stay => (stay.climate.place, Int(stay.since), Int(stay.minutes)))
}

test "a late move takes its minutes off the current stay, and leaves the other cards alone" {
  var board = small_board()
  board.advance_to(1440)
  half = board.split(2, 100)
  board.move_late(half, :dock, 1080)
  expect stays(board, half) == [(:intake, 0, 1080), (:dock, 1080, 360)]
  expect [1, 2, half].map(id => lives(board, id)) == [[860], [900], [775]]
}

test "a late move reaches back to the start of the current stay, and no further" {
  var board = small_board()
  board.advance_to(60)
  board.move(2, :cooler)
  board.advance_to(180)
  expect board.move_late(2, :dock, 181) fails Refusal.later_than_now
  expect board.move_late(2, :cooler, 120) fails Refusal.already_there(:cooler)
  expect board.move_late(2, :dock, 59) fails Refusal.before_stay
  board.move_late(2, :dock, 60)
  expect stays(board, 2) == [(:intake, 0, 60), (:dock, 60, 120)]
}

test "a bouquet's late move has to fit the current stay of each of its flowers" {
  var board = small_board()
  board.move(each(1, 2), :bunching)
  board.advance_to(60)
  id = make_spring(edit board, 50)
  board.advance_to(180)
  expect board.move_late(id, :dock, 59) fails Refusal.before_stay
  board.move_late(id, :dock, 60)
}

test "after the clock is set back, a late move goes by how long the stay has lasted" {
  var board = small_board(now: 1000)
  board.advance_to(1120)
  board.advance_to(500)
  expect board.move_late(2, :dock, 379) fails Refusal.before_stay
  board.move_late(2, :dock, 400)
  expect stays(board, 2) == [(:intake, 1000, 20), (:dock, 400, 100)]
}

test "a late move to a colder place is refused, unless it gives no life back" {
  var board = small_board()
  board.move(2, :dock)
  board.advance_to(60)
  colder = each(Place.intake, :cooler, :bunching, :truck)
  expect board.move_late(2, colder, 59) fails Refusal.restores_life
  board.move_late(2, colder, 60)
  expect lives(board, 2) == [975]
}

test "a late move never revives a spent flower, even in a bouquet whose other stays spent" {
  var board = small_board()
  id = make_spring(edit board, 50)
  board.move(id, :dock)

  // The tulips are spent after 40 hours, and the roses after 72.
  board.advance_to(100 * 60)
  expect board.move_late(id, :cooler, 70 * 60) fails Refusal.restores_life
  board.move_late(id, :cooler, 72 * 60)
  expect lives(board, id) == [0, 0]
}

test "a card that's in the log while its place warms up comes back like its other half" {
  var board = small_board()
  board.move(2, :cooler)
  half = board.split(2, 100)
  board.discard(half)
  board.set_celsius(:cooler, 20)
  board.advance_to(day)
  board.put_back(half)
  expect lives(board, 2) == [800] and lives(board, half) == [800]
}

test "a card ships once, from the truck, to a customer that it can reach" {
  var board = small_board()
  expect board.ship(2, paris.id) fails Refusal.not_loaded
  board.move(2, :truck)
  board.advance_to(2 * day + 1)
  expect board.ship(2, oslo.id) fails Refusal.below_minimum
  expect board.ship(2, 99) fails Refusal.customer_gone
  board.ship(2, paris.id)
  expect board.cards[1].departure?.outcome == Outcome.shipped("Paris", life_of(8.0) - 1000)
  expect board.ship(2, paris.id) fails Refusal.card_gone
}

test "a card that's put back has aged meanwhile, and goes on at today's temperature" {
  var board = small_board()
  board.discard(2)
  board.set_celsius(:intake, 20)
  board.advance_to(day)
  board.put_back(2)
  board.advance_to(2 * day)
  expect lives(board, 2) == [600]
}

test "clearing the log keeps what's on the board" {
  var board = small_board()
  board.discard(1)
  board.clear_log()
  expect board.lots.map(lot => lot.number) == [102]
  expect board.put_back(1) fails Refusal.card_gone
}

test "a removed variety's id isn't used again while a lot has it" {
  var board = small_board()
  board.remove_variety(tulip)
  expect board.unused_variety_id() == 3
}

fn stems_of(board: Board, id: Int) -> List<Int> { board.flowers_on(id).map(flower => flower.stems) }

fn bunch(edit board: Board, count: Stems, recipe: [(Int, Stems)]) -> Int {
  board.make_bouquets(Bouquet { name: "Mix", count }, Map.of(recipe, pick => pick))
}

test "a split has to leave stems on both cards" {
  var board = small_board()
  expect board.split(1, 500) fails Refusal.nothing_left
  id = board.split(1, 499)
  expect stems_of(board, 1) == [1] and stems_of(board, id) == [499]
}

test "bouquets take their stems from the cards, and can be split or taken apart" {
  var board = small_board()
  board.advance_to(day)
  id = bunch(edit board, 100, [(1, 2), (2, 3)])
  expect board.cards.map(card => card.id) == [id, 1]
  expect stems_of(board, 1) == [300] and stems_of(board, id) == [200, 300]
  expect lives(board, id) == [860, 900]

  other = board.split(id, 10)
  expect stems_of(board, id) == [180, 270] and stems_of(board, other) == [20, 30]
  expect board.cards.filter_map(card => card.bouquet?.count) == [90, 10]

  board.take_apart(other)
  board.advance_to(2 * day)
  expect board.cards.map(card => lives(board, card.id)) == [[760, 700], [760], [700], [820]]
}

test "bouquets that are refused take nothing" {
  var board = small_board()
  expect bunch(edit board, 101, [(1, 2), (2, 3)]) fails Refusal.too_few_stems
  expect bunch(edit board, 1, [(1, 2)]) fails Refusal.not_mixed
  expect bunch(edit board, 1, [(1, 2), (9, 1)]) fails Refusal.card_gone
  expect board == small_board()
}

type Few = Int where 1 <= it <= 300

type Step =
  | wait(Few)
  | move(u8, Place)
  | split(u8, Few)
  | bunch(u8, u8, Few)
  | untie(u8)
  | heat(Place, Celsius)
  | discard(u8)
  | put_back(u8)

fn pick(board: Board, choice: u8) -> Int { board.cards[choice % board.cards.size].id }

fn take_step(edit board: Board, step: Step) {
  match step {
    :wait(minutes) => board.advance_to(board.now + minutes)
    :move(card, place) => board.move(pick(board, card), place)
    :split(card, amount) => _ = board.split(pick(board, card), amount)
    :bunch(first, second, count) => {
      recipe: List<(Int, Stems)> = [(pick(board, first), 1), (pick(board, second), 2)]
      _ = bunch(edit board, count, recipe)
    }
    :untie(card) => board.take_apart(pick(board, card))
    :heat(place, celsius) => board.set_celsius(place, celsius)
    :discard(card) => board.discard(pick(board, card))
    :put_back(card) => board.put_back(pick(board, card))
  }
}

// The life of every single stem of a variety that's on some card, from the least to the most.
fn stem_lives(board: Board, variety: Variety) -> List<Int> {
  flowers = board.cards
    .flat_map(card => board.flowers_on(card.id))
    .filter(flower => flower.variety == variety)
  flowers
    .sorted_by(flower => flower.life)
    .flat_map(flower => List.filled(flower.stems, Int(flower.life)))
}

test "whatever is done, the cards hold every stem, and only time changes a stem's life" (
  steps: List<Step>,
) {
  var board = small_board()
  for step in steps {
    before = copy board
    take_step(edit board, step) catch _ { expect board == before }
    for (variety, stems) in [(rose, 500), (tulip, 300)] {
      (was, now) = (stem_lives(before, variety), stem_lives(board, variety))
      expect now.size == stems
      if step is :wait(_) {
        for i, life in now { expect life < was[i] or life == 0 }
      } else {
        expect now == was
      }
    }

    for card in board.cards {
      for flower in board.flowers_on(card.id) {
        expect flower.climate.place == card.place
        expect flower.climate.pace == flower.variety.curve.pace(board.celsius(card.place))
      }
    }
  }

  expect json.try_decode<Board>(json.encode(board)) == board
}

test "time in the log costs a card exactly what it would have cost on the board" (
  steps: List<(Few, Place, Celsius, Curve)>,
) {
  var kept = small_board()
  kept.move(1, :truck)
  var logged = copy kept
  logged.ship(1, oslo.id)
  logged.discard(2)
  for step in steps {
    weather(edit kept, step)
    weather(edit logged, step)
  }

  for id in [1, 2] { logged.put_back(id) }
  expect logged == kept
}

// Changes a temperature and one variety's rates, and then waits.
fn weather(edit board: Board, step: (Few, Place, Celsius, Curve)) {
  (minutes, place, celsius, curve) = step
  board.set_celsius(place, celsius)
  was = copy board.varieties[minutes % 2]
  board.save_variety(was, Variety { ..was, curve })
  board.advance_to(board.now + minutes)
}
