// The changes to a board that concern its orders.
part of board

// The orders as they're listed.
pub fn Board.timetable(self) -> List<Order> {
  claim is_permutation(result, @orders)
  claim every i in 1..result.size {
    (result[i - 1].leaves_at, result[i - 1].number) <= (result[i].leaves_at, result[i].number)
  }

  @orders.sorted_by(order => (order.leaves_at, order.number))
}

pub fn Board.customer_of(self, order: Order) -> Customer {
  claim @customers.has(result) and result.id == order.customer_id

  @customers.first_where(it => it.id == order.customer_id) else panic("an order has no customer")
}

// A late order is judged as leaving now.
pub fn Board.trip_for(self, order: Order) -> Trip {
  claim result.wait == if order.leaves_at > @now { order.leaves_at - @now } else { 0 }
  claim @customers.has(result.customer) and result.customer.id == order.customer_id
  claim result.cooler == @celsius(:cooler)

  wait = max(0, order.leaves_at - @now)
  Trip { wait, customer: @customer_of(order), cooler: @celsius(:cooler) }
}

// How a card stands for an order, whether or not it's reserved for it.
pub fn Board.standing(self, card_id: Int, order: Order) -> Standing {
  standing_for(@flowers_on(card_id), @trip_for(order))
}

// Returns the new order's number.
pub fn Board.place_order(
  edit self,
  customer_id: Int,
  product: Product,
  quantity: Stems,
  leaves_at: Minute,
) -> Int {
  claim succeeds
    == (@customers.any(customer => customer.id == customer_id) and product.is_listed(@varieties))
  claim if succeeds {
    result == old @last_order_number + 1 and result == @last_order_number
  }

  claim if succeeds {
    @orders == old @orders + [Order { number: result, customer_id, product, quantity, leaves_at }]
  }

  claim @cards == old @cards and @lots == old @lots

  if not @customers.any(customer => customer.id == customer_id) { fail Refusal.customer_gone }
  if not product.is_listed(@varieties) { fail Refusal.variety_gone }
  number = @last_order_number + 1
  @last_order_number = number
  @orders.push(Order { number, customer_id, product, quantity, leaves_at })
  number
}

// Changes the order that she saw as `was`.
pub fn Board.save_order(edit self, was: Order, quantity: Stems, leaves_at: Minute) {
  claim succeeds == (old @orders).has(was)
  claim if succeeds {
    @orders == (old @orders).map(order => if order == was {
      Order { ..order, quantity, leaves_at }
    } else {
      order
    })
  }

  claim @cards == old @cards and @lots == old @lots

  at = @orders.find(was) else fail Refusal.order_changed
  @orders[at] = Order { ..was, quantity, leaves_at }
}

pub fn Board.cancel_order(edit self, was: Order) {
  claim succeeds == (old @orders).has(was)
  claim if succeeds {
    @orders == (old @orders).filter(order => order.number != was.number)
  }

  if not @orders.has(was) { fail Refusal.order_changed }
  @orders.retain(order => order.number != was.number)
}
