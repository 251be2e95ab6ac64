// The changes to a board's list of customers.
part of board

// Replaces the customer that she saw as `was`, or adds one if that's `unsaved`. The nearest come
// first.
pub fn Board.save_customer(edit self, was: Customer, customer: Customer) {
  require customer.id == was.id
  spec is_taken = any other in old @customers {
    (was.id == unsaved or other != was) and are_namesakes(other, customer)
  }

  claim succeeds == ((was.id == unsaved or (old @customers).has(was)) and not is_taken)
  claim if succeeds {
    any saved in @customers { saved == Customer { ..customer, id: saved.id } }
  }

  claim fails or was.id == unsaved or @customers.has(customer)
  claim every other in old @customers { other == was or @customers.has(other) }

  if was.id != unsaved and not @customers.has(was) { fail Refusal.customer_changed }
  id = if was.id == unsaved { @unused_customer_id() } else { was.id }
  if @customers.any(other => other.id != id and are_namesakes(other, customer)) {
    fail Refusal.customer_exists
  }

  @customers.retain(other => other.id != id)
  @customers.push(Customer { ..customer, id })

  // Sorting keeps the ids distinct, but the search doesn't find that without this step.
  prove @customers.all_distinct(other => other.id)
  @customers.sort_by(other => (other.journey_hours, other.id))
}

pub fn Board.remove_customer(edit self, was: Customer) {
  spec is_ordered = any order in old @orders { order.customer_id == was.id }
  claim succeeds == ((old @customers).has(was) and not is_ordered)
  claim every other: Customer {
    fails or @customers.has(other) == (other != was and (old @customers).has(other))
  }

  if not @customers.has(was) { fail Refusal.customer_changed }
  if @orders.first_where(order => order.customer_id == was.id) is some(order) {
    fail Refusal.customer_ordered(order.number)
  }

  @customers.retain(customer => customer.id != was.id)
}

fn Board.unused_customer_id(self) -> Int {
  (@customers.map(customer => customer.id).max() else 0) + 1
}
