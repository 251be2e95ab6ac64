// The orders, with the first to leave on top.
import icons { Icon }
import widgets/dialog
import ../rules/order { Booking }
import ../shop
import ../words
import ./order_form { ChangeOrderForm, NewOrderForm }

pub view OrdersScreen() {
  var is_adding = false
  var editing: Booking? = none

  <header class="intro">
    <p>"An order keeps its cards for its customer, so that no stem is promised twice."</p>
    <button class="primary" disabled={shop.board.customers.is_empty()} on.click={@is_adding = true}>
      <Icon name={icons.plus}/>"Add an order"
    </button>
  </header>
  if shop.board.customers.is_empty() {
    <p class="empty">"Add a customer before you take an order."</p>
  } else if shop.board.orders.is_empty() {
    <p class="empty">"There are no orders."</p>
  }
  <div class="orders">
    for order in shop.board.timetable() {
      booking = shop.board.booking(order)
      <OrderCard booking={booking} on.choose={@editing = booking}/>
    }
  </div>
  if @is_adding { <NewOrderForm on.close={@is_adding = false}/> }
  if @editing is some(booking) {
    <ChangeOrderForm key={booking.order.number} first={booking} on.close={@editing = none}/>
  }
}

view OrderCard(booking: Booking, on.choose) {
  order = booking.order

  <article class="order" id="order-{order.number}">
    <header>
      <h2>{words.order_title(order)}</h2>
      <button class="ghost icon" aria-label="Edit order {order.number}" on.click={on.choose()}>
        <Icon name={icons.pencil}/>
      </button>
      <button class="ghost icon" aria-label="Cancel order {order.number}" on.click={cancel(booking)}>
        <Icon name={icons.trash_2}/>
      </button>
    </header>
    <p class="goods">{words.goods(order.product, order.quantity)}</p>
    <p class="due">
      <span class="muted">"Leaves {words.time(order.leaves_at, with_year: true)}"</span>
      if order.is_late(shop.board.now) { <b class="badge danger">"Late"</b> }
    </p>
  </article>
}

action cancel(booking: Booking) {
  skip if running

  if await dialog.confirm(
    "Cancel order {booking.order.number}?",
    "Any cards that it holds are freed.",
    accept: "Cancel it",
    decline: "Keep it",
    is_destructive: true,
  ) {
    shop.change(it => it.cancel_order(booking))
  }
}
