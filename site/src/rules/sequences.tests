// Makes the same changes to a board and to its model, and compares the two after each.
import json
import random
import extra/sortable/moves { Move }
import ./aging { Celsius, Curve, Days, Variety }
import ./board { Board }
import ./card { Bouquet, Refusal }
import ./helpers { oslo, paris, rose, seen, tulip }
import ./lot { Delivery }
import ./model { Bundle, Holder, Model }
import ./order { Product }
import ./part { Place, Stay, Stems }
import ./reach { Customer }

type Few = Int where 1 <= it <= 300
type Hours = Int where 0 <= it <= 100

// Minutes before now, so one below zero is in the future.
type Ago = Int where -10 <= it <= 300

// A u8 chooses a card, an order or a product, and a Bool one of two varieties or customers.
type Step =
  | wait(Few)
  | set_clock_back(Few)
  | receive(Bool, Few, Days)
  | move(u8, Place)
  | move_late(u8, Place, Ago)
  | put_last(u8)
  | split(u8, Few)
  | bunch(List<(u8, Few)>, Few)
  | untie(u8)
  | heat(Place, Celsius)
  | change_rates(Bool, Curve)
  | ship(u8, Bool)
  | discard(u8)
  | put_back(u8)
  | clear_log
  | place_order(Bool, u8, Few, Hours)
  | save_order(u8, Few, Hours)
  | cancel_order(u8)
  | fill(u8)
  | reserve(u8, u8)
  | free(u8)
  | load(u8)
  | ship_order(u8)

// Now and then this is the id of no card.
fn pick(model: Model, choice: u8) -> Int {
  model.holders.get(choice % (model.holders.size + 1))?.card.id else Int(choice)
}

// With no orders, this is the number of none.
fn pick_order(model: Model, choice: u8) -> Int {
  model.orders.get(choice % max(1, model.orders.size))?.number else 0
}

const products: List<Product> = [
  :stems(rose.id),
  :stems(tulip.id),
  :stems(rose.id),
  :stems(tulip.id),
  :bouquets(" mIX"),
  :bouquets("Max"),
]

fn variety_for(is_rose: Bool) -> Variety {
  if is_rose { rose } else { tulip }
}

fn refusal_of(change: fn() fails Refusal) -> Refusal? {
  change() catch refusal { return refusal }
  none
}

const nordlys = Customer { ..oslo, name: "Nordlys" }

data Pair {
  board: Board = Board([rose, tulip], [paris, nordlys]),
  model: Model = Model { customers: [paris, nordlys] },
}

fn Pair.listed(self, is_rose: Bool) -> Variety {
  @board.varieties[if is_rose { 0 } else { 1 }]
}

// Both have to accept the change, or else refuse it for the same reason.
fn Pair.both(edit self, real: fn(edit Board) fails Refusal, plain: fn(edit Model) fails Refusal) {
  before = copy @board
  refusal = refusal_of(() => real(edit @board))
  expected = refusal_of(() => plain(edit @model))
  expect refusal == expected
  expect refusal is none or @board == before
  @model.settle()
  @compare()
}

fn Pair.take_step(edit self, step: Step) {
  match step {
    :wait(minutes) => @advance_to(@model.now + minutes)
    :set_clock_back(minutes) => @advance_to(max(0, @model.now - minutes))
    :receive(is_rose, stems, fresh_days) => {
      delivery = Delivery { variety: @listed(is_rose), grower: "", stems, fresh_days }
      @both(it => _ = it.receive(delivery), it => it.receive(delivery))
    }
    :move(card, place) => {
      id = pick(@model, card)
      @both(it => it.move(id, place), it => it.move(id, place))
    }
    :move_late(card, place, ago) => {
      (id, since) = (pick(@model, card), max(0, @model.now - ago))
      @both(it => it.move_late(id, place, since), it => it.move_late(id, place, since))
    }
    :put_last(card) => {
      id = pick(@model, card)
      end = moves.Place { list: 0, index: @model.holders.size }
      @both(it => it.reorder(Move { id, from: end, to: end, before: none }), it => it.put_last(id))
    }
    :split(card, amount) => {
      id = pick(@model, card)
      @both(it => _ = it.split(id, amount), it => it.split(id, amount))
    }
    :bunch(cards, count) => {
      bouquet = Bouquet { name: "Mix", count }
      var recipe = Map<Int, Stems>()
      for (card, stems) in cards { recipe[pick(@model, card)] = stems }
      @both(it => _ = it.make_bouquets(bouquet, recipe), it => it.make_bouquets(bouquet, recipe))
    }
    :untie(card) => {
      id = pick(@model, card)
      @both(it => it.take_apart(id), it => it.take_apart(id))
    }
    :heat(place, celsius) =>
      @both(it => it.set_celsius(place, celsius), it => it.temperatures[Int(place)] = celsius)
    :change_rates(is_rose, curve) => {
      was = @listed(is_rose)
      variety = Variety { ..was, curve }
      @both(it => it.save_variety(was, variety), it => it.save_variety(variety))
    }
    :ship(card, is_far) => {
      id = pick(@model, card)
      customer = if is_far { nordlys } else { paris }
      @both(it => it.ship(id, customer.id), it => it.ship(id, customer))
    }
    :discard(card) => {
      id = pick(@model, card)
      @both(it => it.discard(id), it => it.discard(id))
    }
    :put_back(card) => {
      id = pick(@model, card)
      @both(it => it.put_back(id), it => it.put_back(id))
    }
    :clear_log => @both(it => it.clear_log(), it => it.clear_log())
    :place_order(is_far, choice, quantity, hours) => {
      (id, product) = (if is_far { nordlys.id } else { paris.id }, products[choice % products.size])
      at = @model.now + hours * 60
      @both(
        it => _ = it.place_order(id, product, quantity, at),
        it => it.place_order(id, product, quantity, at),
      )
    }
    :save_order(order, quantity, hours) => {
      (number, at) = (pick_order(@model, order), @model.now + hours * 60)
      if number == 0 { return }
      @both(
        it => it.save_order(seen(it, number), quantity, at),
        it => it.save_order(number, quantity, at),
      )
    }
    :cancel_order(order) => {
      number = pick_order(@model, order)
      if number == 0 { return }
      @both(it => it.cancel_order(seen(it, number)), it => it.cancel_order(number))
    }
    :fill(order) => {
      number = pick_order(@model, order)
      @both(it => it.fill(number), it => it.fill(number))
    }
    :reserve(card, order) => {
      (id, number) = (pick(@model, card), pick_order(@model, order))
      @both(it => it.reserve(id, number), it => it.reserve(id, number))
    }
    :free(card) => {
      id = pick(@model, card)
      @both(it => it.free(id), it => it.free(id))
    }
    :load(order) => {
      number = pick_order(@model, order)
      @both(it => it.load(number), it => it.load(number))
    }
    :ship_order(order) => {
      number = pick_order(@model, order)
      if number == 0 { return }
      @both(it => it.ship_order(seen(it, number)), it => it.ship_order(number))
    }
  }
}

fn Pair.advance_to(edit self, now: Int) {
  @both(it => it.advance_to(now), it => it.advance_to(now))
}

// A board doesn't keep a stay that took no time, unless it's the current one.
fn worth_keeping(stays: [Stay]) -> List<Stay> {
  stays[..stays.size - 1].filter(stay => stay.minutes > 0) + [stays[stays.size - 1]]
}

fn bundles_on(board: Board, id: Int) -> List<Bundle> {
  board.flowers_on(id).map(flower => Bundle {
    lot: flower.lot_number,
    part: flower.part_index,
    variety: flower.variety,
    stems: flower.stems,
    life: flower.life,
    stays: board.part_of(flower).history(),
  })
}

fn Pair.compare(self) {
  expect @board.now == @model.now
  expect @board.cards == @model.holders.map(holder => holder.card)
  for Holder { card, bundles } in @model.holders {
    expect bundles_on(@board, card.id)
      == bundles.map(it => Bundle { ..it, stays: worth_keeping(it.stays) })
  }

  expect @board.orders == @model.orders
  for order in @model.orders {
    expect @board.booking(order).held == @model.held(order.number)
    for holder in @model.holders.filter(it => it.card.order == order.number) {
      expect @board.standing(holder.card.id, order) == @model.standing(holder, order)
    }
  }

  // A lot is kept for as long as any card has some of it.
  held = @model.holders.flat_map(holder => holder.bundles.map(it => it.lot))
  expect Set.of(@board.lots.map(lot => lot.number)) == Set.of(held)
}

fn play(steps: [Step]) {
  var pair = Pair {}
  for step in [Step.wait(300), :receive(true, 300, 9.0), :receive(false, 12, 10.0), :wait(60)] {
    pair.take_step(step)
  }

  for step in steps {
    pair.take_step(step)

    // Clearing the log leaves parts that are on no card, and such a board has to open too.
    if step is :clear_log { expect_to_reopen(pair.board) }
  }

  expect_to_reopen(pair.board)
}

fn expect_to_reopen(board: Board) { expect Board.read(json.encode(board)) == board }

test "a board agrees with its model on every card, stem, life and stay" (steps: List<Step>) {
  play(steps)
}

// Generated numbers are mostly refused. With these small ones, bouquets get made, use cards up, and
// are split and shipped.
fn likely_step(edit rng: random.Rng) -> Step {
  card = u8(rng.below(256))
  place = Place.all[rng.below(5)]
  choice = rng.below(2) == 0
  match rng.below(24) {
    0..=3 => :wait(1 + rng.below(300))
    4 => :set_clock_back(1 + rng.below(300))
    5 => :receive(choice, 1 + rng.below(24), Days.units(50 + rng.below(50)))
    6 => :move(card, place)
    7..=8 => :move(card, :truck)
    9 => :put_last(card)
    10..=12 => :split(card, 1 + rng.below(4))
    13..=15 => {
      var cards = List<(u8, Few)>()
      for _ in 0..2 + rng.below(2) { cards.push((u8(rng.below(256)), 1 + rng.below(2))) }
      :bunch(cards, 1 + rng.below(4))
    }
    16 => :untie(card)
    17 => :heat(place, rng.below(41))
    18 => :change_rates(choice, variety_for(rng.below(2) == 0).curve)
    19..=20 => :ship(card, choice)
    21 => :discard(card)
    22 => :put_back(card)
    else => :clear_log
  }
}

test "a board agrees with its model through a long and busy day" (seed: u32) {
  var rng = random.new(seed), steps = List<Step>()
  for _ in 0..100 { steps.push(likely_step(edit rng)) }
  play(steps)
}

// Small lots, some of them warm, for orders that take several of them.
fn likely_order_step(edit rng: random.Rng) -> Step {
  (card, order) = (u8(rng.below(256)), u8(rng.below(256)))
  choice = rng.below(2) == 0
  match rng.below(32) {
    0..=2 => :place_order(choice, card, 1 + rng.below(16), rng.below(60))
    3 => :save_order(order, 1 + rng.below(16), rng.below(60))
    4 => :cancel_order(order)
    5..=8 => :fill(order)
    9..=10 => :reserve(card, order)
    11 => :free(card)
    12..=13 => :load(order)
    14..=16 => :ship_order(order)
    17..=19 => :receive(choice, 1 + rng.below(8), Days.units(70 + 5 * rng.below(5)))
    20..=21 => :move(card, :dock)
    else => likely_step(edit rng)
  }
}

test "a board agrees with its model through a day of orders" (seed: u32) {
  var rng = random.new(seed), steps = List<Step>()
  for _ in 0..120 { steps.push(likely_order_step(edit rng)) }
  play(steps)
}

// With whole hours, a late move often takes all of a stay. Some lots are soon spent.
fn likely_late_step(edit rng: random.Rng) -> Step {
  match rng.below(12) {
    0..=3 => :move_late(u8(rng.below(256)), Place.all[rng.below(5)], 60 * rng.below(4))
    4 => :move_late(u8(rng.below(256)), Place.all[rng.below(5)], rng.below(70) - 5)
    5..=6 => :wait(60 + 60 * rng.below(3))
    7 => :receive(rng.below(2) == 0, 1 + rng.below(24), Days.units(1 + rng.below(3)))
    8..=9 => likely_order_step(edit rng)
    else => likely_step(edit rng)
  }
}

test "a board agrees with its model through a day of forgotten moves" (seed: u32) {
  var rng = random.new(seed), steps = List<Step>()
  for _ in 0..80 { steps.push(likely_late_step(edit rng)) }
  play(steps)
}
