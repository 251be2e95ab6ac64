// What a customer has asked for.
import json { Json }
import ./aging { Name, Variety }
import ./part { Minute, Stems }
import ./reach { Customer }

pub type Product = stems(variety_id: Int) | bouquets(name: Name)

// The quantity counts bouquets, if that's the product.
pub data Order {
  key number: Int,
  customer_id: Int,
  product: Product,
  quantity: Stems,
  leaves_at: Minute,
}

pub Product is Json
pub Order is Json

// An order as she sees it, with the ids of its cards, lowest first, and how much they hold.
pub data Booking { order: Order, cards: List<Int>, held: Int }

pub fn Booking.shortfall(self) -> Int { @order.quantity - @held }

pub fn Order.is_late(self, now: Minute) -> Bool { now > @leaves_at }

// No two orders share a number, and none has one that's yet to be given out.
pub spec fn have_sound_numbers(orders: [Order], last_number: Int) -> Bool {
  orders.all_distinct(order => order.number)
    and every order in orders { order.number <= last_number }
}

pub fn Product.is_listed(self, varieties: [Variety]) -> Bool {
  match self {
    :stems(id) => varieties.any(variety => variety.id == id)
    :bouquets(_) => true
  }
}

pub fn Order.is_listed(self, customers: [Customer], varieties: [Variety]) -> Bool {
  customers.any(customer => customer.id == @customer_id) and @product.is_listed(varieties)
}
