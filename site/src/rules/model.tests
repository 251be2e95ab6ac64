// A slow, plain board to compare the real one with. It's written from README.md, and calls none of
// the rules. Here a card holds its flowers itself, and their life is counted down as time passes.
import ./aging { Celsius, Variety }
import ./card { Bouquet, Card, Departure, Refusal }
import ./lot { Delivery }
import ./order { Order, Product }
import ./part { Climate, Minute, Place, Stay, Stems }
import ./reach { Customer }
import ./standing { Standing }

// In thousandths of a minute, as all life is. The model has its own copy, apart from the rules'.
const tenth_of_a_day = 144_000

// One part of a lot. Its stays include those that took no time.
pub data Bundle { lot: Int, part: Int, variety: Variety, stems: Int, life: Int, stays: List<Stay> }
pub data Holder { card: Card, bundles: List<Bundle> }

pub data Model {
  now: Minute = 0,
  temperatures: [Celsius; 5] = [14, 2, 16, 22, 5],
  holders: List<Holder> = [],
  part_counts: Map<Int, Int> = Map(),
  fresh_lives: Map<Int, Int> = Map(),
  last_id: Int = 0,
  customers: List<Customer> = [],
  orders: List<Order> = [],
  orders_taken: Int = 0,
}

fn pace_at(variety: Variety, celsius: Int) -> Int {
  curve = variety.curve
  rates = [curve.at_0.units, curve.at_10.units, curve.at_20.units, curve.at_30.units]
  band = min(celsius / 10, 2)
  above = celsius - 10 * band
  rates[band] * (10 - above) + rates[band + 1] * above
}

fn Model.find(self, id: Int) -> Size {
  @holders.find_where(it => it.card.id == id and it.card.departure is none)
    else fail Refusal.card_gone
}

fn Model.find_free(self, id: Int) -> Size {
  at = @find(id)
  if @holders[at].card.order is some(number) { fail Refusal.card_reserved(number) }
  at
}

fn Model.add_card(edit self, at: Size, place: Place, bouquet: Bouquet?, bundles: [Bundle]) {
  @last_id += 1
  card = Card { id: @last_id, place, bouquet }
  @holders.insert(at, Holder { card, bundles: bundles.sorted_by(it => (it.lot, it.part)) })
}

// Takes stems out of a bundle. Unless that's all of them, they become a new part of the lot.
fn Model.draw(edit self, at: Size, index: Size, stems: Int) -> Bundle {
  var drawn = Bundle { ..@holders[at].bundles[index], stems }
  @holders[at].bundles[index].stems -= stems
  if @holders[at].bundles[index].stems > 0 {
    drawn.part = @part_counts[drawn.lot]
    @part_counts[drawn.lot] = drawn.part + 1
  }

  drawn
}

// Call this after each change. Every card takes on the climate of its place, even in the log.
pub fn Model.settle(edit self) {
  for edit holder in @holders {
    place = holder.card.place
    celsius = @temperatures[Int(place)]
    for edit bundle in holder.bundles {
      climate = Climate { place, celsius, pace: pace_at(bundle.variety, celsius) }
      if bundle.stays.last()?.climate != climate {
        bundle.stays.push(Stay { climate, since: @now })
      }
    }
  }
}

pub fn Model.advance_to(edit self, now: Minute) {
  minutes = now - @now
  @now = now
  if minutes < 0 { return }
  for edit holder in @holders {
    for edit bundle in holder.bundles {
      last = bundle.stays.size - 1
      bundle.stays[last].minutes += minutes
      bundle.life = max(0, bundle.life - minutes * bundle.stays[last].climate.pace)
    }
  }
}

pub fn Model.receive(edit self, delivery: Delivery) {
  lot = 101 + @part_counts.size
  @part_counts[lot] = 1
  life = delivery.fresh_days.units * tenth_of_a_day
  @fresh_lives[lot] = life
  (variety, stems) = (delivery.variety, delivery.stems)
  @add_card(@holders.size, :intake, none, [
    Bundle { lot, part: 0, variety, stems, life, stays: [] },
  ])
}

pub fn Model.move(edit self, id: Int, place: Place) {
  at = @find(id)
  @holders[at].card.place = place
}

// Rewrites the end of each flower's story, and then lives through all of it again.
pub fn Model.move_late(edit self, id: Int, place: Place, since: Minute) {
  at = @find(id)
  var holder = copy @holders[at]
  if since > @now { fail Refusal.later_than_now }
  if holder.card.place == place { fail Refusal.already_there(place) }
  (minutes, celsius) = (@now - since, @temperatures[Int(place)])
  if holder.bundles.any(it => minutes > it.stays[it.stays.size - 1].minutes) {
    fail Refusal.before_stay
  }

  holder.card.place = place
  for edit bundle in holder.bundles {
    last = bundle.stays.size - 1
    bundle.stays[last].minutes -= minutes
    climate = Climate { place, celsius, pace: pace_at(bundle.variety, celsius) }
    bundle.stays.push(Stay { climate, since, minutes })
    var life = @fresh_lives[bundle.lot]
    for stay in bundle.stays { life = max(0, life - stay.minutes * stay.climate.pace) }
    if life > bundle.life { fail Refusal.restores_life }
    bundle.life = life
  }

  @holders[at] = holder
}

pub fn Model.put_last(edit self, id: Int) { @holders.sort_by(it => it.card.id == id) }

pub fn Model.split(edit self, id: Int, amount: Stems) {
  at = @find(id)
  Holder { card, bundles } = copy @holders[at]
  whole = card.bouquet?.count else bundles[0].stems
  if amount >= whole { fail Refusal.nothing_left }

  var drawn = List<Bundle>()
  for index, bundle in bundles { drawn.push(@draw(at, index, bundle.stems * amount / whole)) }
  @holders[at].card.bouquet = card.bouquet.map(it => Bouquet { ..it, count: whole - amount })
  @add_card(at + 1, card.place, card.bouquet.map(it => Bouquet { ..it, count: amount }), drawn)
  @holders[at + 1].card.order = card.order
}

pub fn Model.make_bouquets(edit self, bouquet: Bouquet, recipe: Map<Int, Stems>) {
  if recipe.size < 2 { fail Refusal.not_mixed }
  for id, stems in recipe {
    holder = @holders[@find_free(id)]
    if holder.card.bouquet is not none { fail Refusal.not_mixed }
    if holder.bundles[0].stems < stems * bouquet.count { fail Refusal.too_few_stems }
  }

  var drawn = List<Bundle>()
  for id, stems in recipe { drawn.push(@draw(@find(id), 0, stems * bouquet.count)) }
  @holders.retain(it => it.bundles[0].stems > 0)
  @add_card(0, :bunching, bouquet, drawn)
}

pub fn Model.take_apart(edit self, id: Int) {
  at = @find_free(id)
  holder = @holders.remove(at)
  for bundle in reverse holder.bundles { @add_card(at, holder.card.place, none, [bundle]) }
}

pub fn Model.save_variety(edit self, variety: Variety) {
  for edit holder in @holders {
    for edit bundle in holder.bundles {
      if bundle.variety.id == variety.id { bundle.variety = variety }
    }
  }
}

pub fn Model.ship(edit self, id: Int, customer: Customer) {
  at = @find_free(id)
  if @holders[at].card.place != :truck { fail Refusal.not_loaded }
  var least = Int.max_value()
  for bundle in @holders[at].bundles {
    journey = customer.journey_hours * 60 * pace_at(bundle.variety, customer.journey_celsius)
    least = min(least, bundle.life - journey)
  }

  if least < customer.minimum_days.units * tenth_of_a_day { fail Refusal.below_minimum }
  sent_to = if customer.name == "" { customer.city } else { "{customer.city} ({customer.name})" }
  @holders[at].card.departure = Departure { at: @now, outcome: :shipped(sent_to, least) }
}

pub fn Model.discard(edit self, id: Int) {
  at = @find(id)
  @holders[at].card.departure = Departure { at: @now, outcome: :discarded }
  @holders[at].card.order = none
}

pub fn Model.put_back(edit self, id: Int) {
  at = @holders.find_where(it => it.card.id == id) else fail Refusal.card_gone
  @holders[at].card.departure = none
}

pub fn Model.clear_log(edit self) { @holders.retain(it => it.card.departure is none) }

pub fn Model.place_order(
  edit self,
  customer_id: Int,
  product: Product,
  quantity: Stems,
  leaves_at: Minute,
) {
  @orders_taken += 1
  @orders.push(Order { number: @orders_taken, customer_id, product, quantity, leaves_at })
}

pub fn Model.order(self, number: Int) -> Order {
  @orders.first_where(it => it.number == number) else fail Refusal.order_gone
}

fn Model.customer(self, order: Order) -> Customer {
  @customers.first_where(it => it.id == order.customer_id) else panic("there's no such customer")
}

fn Holder.amount(self) -> Int { @card.bouquet?.count else @bundles[0].stems }

fn Model.cards_of(self, number: Int) -> List<Holder> {
  @holders.filter(it => it.card.order == number)
}

pub fn Model.held(self, number: Int) -> Int { @cards_of(number).sum(it => it.amount()) }

// Whether the card arrives well enough, if it leaves after `wait` and is cooled after `delay`.
fn Model.arrives_well(self, holder: Holder, order: Order, wait: Int, delay: Int) -> Bool {
  customer = @customer(order)
  holder.bundles.all(bundle => {
    var life = bundle.life
    life -= delay * pace_at(bundle.variety, @temperatures[Int(holder.card.place)])
    life -= (wait - delay) * pace_at(bundle.variety, @temperatures[Int(Place.cooler)])
    life -= customer.journey_hours * 60 * pace_at(bundle.variety, customer.journey_celsius)
    life >= customer.minimum_days.units * tenth_of_a_day
  })
}

pub fn Model.standing(self, holder: Holder, order: Order) -> Standing {
  wait = max(0, order.leaves_at - @now)
  if @now > order.leaves_at and @arrives_well(holder, order, 0, 0) {
    var left = 0
    for stride in [100_000, 10_000, 1000, 100, 10, 1] {
      while @arrives_well(holder, order, left + stride, left + stride) { left += stride }
    }

    return :leave_within(left)
  }

  if @arrives_well(holder, order, wait, wait) { return :on_course }
  if not @arrives_well(holder, order, wait, 0) { return :wont_make_it }
  var delay = 0
  for stride in [100, 10, 1] {
    while @arrives_well(holder, order, wait, delay + stride) { delay += stride }
  }

  :cool_within(delay)
}

fn Model.could_use(self, holder: Holder, order: Order) -> Bool {
  is_product = match order.product {
    :stems(id) => holder.card.bouquet is none and holder.bundles[0].variety.id == id
    :bouquets(name) => holder.card.bouquet?.name.lower_ascii() == name.trim().lower_ascii()
  }

  is_free = holder.card.departure is none and holder.card.order is none
  is_free and is_product and @standing(holder, order) != :wont_make_it
}

pub fn Model.reserve(edit self, id: Int, number: Int) {
  order = @order(number)
  var at = @find_free(id)
  lacking = order.quantity - @held(number)
  if lacking == 0 or not @could_use(@holders[at], order) { fail Refusal.not_wanted(number) }
  if @holders[at].amount() > lacking {
    @split(id, lacking)
    at += 1
  }

  @holders[at].card.order = number
}

pub fn Model.free(edit self, id: Int) {
  at = @find(id)
  @holders[at].card.order = none
}

pub fn Model.fill(edit self, number: Int) {
  order = @order(number)
  for holder in @cards_of(number) {
    if @standing(holder, order) == :wont_make_it { @free(holder.card.id) }
  }

  for needs_cooling in [false, true] {
    while @held(number) < order.quantity {
      group = @holders.filter(
        it => @could_use(it, order) and (@standing(it, order) is :cool_within(_)) == needs_cooling
      )
      oldest = group.min_by(it => it.bundles.map(bundle => bundle.life).sorted()[0]) else break
      @reserve(oldest.card.id, number)
    }
  }
}

pub fn Model.save_order(edit self, number: Int, quantity: Stems, leaves_at: Minute) {
  if quantity < @held(number) { fail Refusal.holds_more(@held(number)) }
  @orders =
    @orders.map(it => if it.number == number { Order { ..it, quantity, leaves_at } } else { it })
}

pub fn Model.cancel_order(edit self, number: Int) {
  for holder in @cards_of(number) { @free(holder.card.id) }
  @orders.retain(it => it.number != number)
}

pub fn Model.load(edit self, number: Int) {
  for holder in @cards_of(@order(number).number) { @move(holder.card.id, :truck) }
}

pub fn Model.ship_order(edit self, number: Int) {
  (order, cards) = (@order(number), @cards_of(number))
  if @held(number) < order.quantity { fail Refusal.order_short(order.quantity - @held(number)) }
  if cards.any(it => it.card.place != :truck) { fail Refusal.order_not_loaded }
  if cards.any(it => not @arrives_well(it, order, 0, 0)) { fail Refusal.order_below_minimum }
  @cancel_order(number)
  for holder in cards {
    at = @find(holder.card.id)
    @ship(holder.card.id, @customer(order))
    if edit @holders[at].card.departure is some(departure) { departure.order = number }
  }
}
