import json
import ./aging { Curve }
import ./helpers { bunch, day, lives, oslo, rose, small_board, tulip }

test "going back to the cooler slows aging, and restores nothing" {
  var board = small_board()
  board.move(1, :dock)
  board.advance_to(day)
  board.move(1, :cooler)
  expect lives(board, 1) == [600]
  board.advance_to(2 * day)
  expect lives(board, 1) == [590] and lives(board, 2) == [800]
}

test "a new temperature or rate counts from when it was entered" {
  var board = small_board()
  board.advance_to(day)
  board.set_celsius(:intake, 20)
  board.advance_to(2 * day)
  expect lives(board, 1) == [760]
  board.save_variety(rose, Variety { ..rose, vase_days: 30.0, curve: tulip.curve })
  board.advance_to(3 * day)
  expect lives(board, 1) == [560]
}

test "a clock that's set back restores nothing, and doesn't stop the aging" {
  var board = small_board()
  board.advance_to(2 * day)
  board.advance_to(0)
  expect lives(board, 2) == [800]
  board.advance_to(day)
  expect lives(board, 2) == [700]
}

test "a clock that's set back and then put right costs the time that it jumps" {
  var board = small_board(now: 3 * day)
  board.advance_to(0)
  board.advance_to(3 * day)
  expect lives(board, 2) == [700]
}

type Few = Int where 1 <= it <= 300

type Step =
  | wait(Few)
  | move(u8, Place)
  | split(u8, Few)
  | bunch(u8, u8, Few)
  | untie(u8)
  | heat(Place, Celsius)
  | discard(u8)
  | put_back(u8)

fn pick(board: Board, choice: u8) -> Int { board.cards[choice % board.cards.size].id }

fn take_step(edit board: Board, step: Step) {
  match step {
    :wait(minutes) => board.advance_to(board.now + minutes)
    :move(card, place) => board.move(pick(board, card), place)
    :split(card, amount) => _ = board.split(pick(board, card), amount)
    :bunch(first, second, count) => {
      recipe: List<(Int, Stems)> = [(pick(board, first), 1), (pick(board, second), 2)]
      _ = bunch(edit board, count, recipe)
    }
    :untie(card) => board.take_apart(pick(board, card))
    :heat(place, celsius) => board.set_celsius(place, celsius)
    :discard(card) => board.discard(pick(board, card))
    :put_back(card) => board.put_back(pick(board, card))
  }
}

// The life of every single stem of a variety that's on some card, from the least to the most.
fn stem_lives(board: Board, variety: Variety) -> List<Int> {
  flowers = board.cards
    .flat_map(card => board.flowers_on(card.id))
    .filter(flower => flower.variety == variety)
  flowers
    .sorted_by(flower => flower.life)
    .flat_map(flower => List.filled(flower.stems, Int(flower.life)))
}

test "whatever is done, the cards hold every stem, and only time changes a stem's life" (
  steps: List<Step>,
) {
  var board = small_board()
  for step in steps {
    before = copy board
    take_step(edit board, step) catch _ { expect board == before }
    for (variety, stems) in [(rose, 500), (tulip, 300)] {
      (was, now) = (stem_lives(before, variety), stem_lives(board, variety))
      expect now.size == stems
      if step is :wait(_) {
        for i, life in now { expect life < was[i] or life == 0 }
      } else {
        expect now == was
      }
    }

    for card in board.cards {
      for flower in board.flowers_on(card.id) {
        expect flower.climate.place == card.place
        expect flower.climate.pace == flower.variety.curve.pace(board.celsius(card.place))
      }
    }
  }

  expect json.try_decode<Board>(json.encode(board)) == board
}

test "time in the log costs a card exactly what it would have cost on the board" (
  steps: List<(Few, Place, Celsius, Curve)>,
) {
  var kept = small_board()
  kept.move(1, :truck)
  var logged = copy kept
  logged.ship(1, oslo.id)
  logged.discard(2)
  for step in steps {
    weather(edit kept, step)
    weather(edit logged, step)
  }

  for id in [1, 2] { logged.put_back(id) }
  expect logged == kept
}

// Changes a temperature and one variety's rates, and then waits.
fn weather(edit board: Board, step: (Few, Place, Celsius, Curve)) {
  (minutes, place, celsius, curve) = step
  board.set_celsius(place, celsius)
  was = copy board.varieties[minutes % 2]
  board.save_variety(was, Variety { ..was, curve })
  board.advance_to(board.now + minutes)
}
