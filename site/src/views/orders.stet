// The orders, with the first to leave on top.
import icons { Icon }
import widgets/dialog
import ../departures
import ../rules/order { Booking }
import ../rules/outlook { Outlook }
import ../shop
import ../words
import ./card_sheet { CardSheet }
import ./order_form { ChangeOrderForm, NewOrderForm }
import ./posy { Posy }
import ./status_line { StandingLine }

pub view OrdersScreen() {
  var is_adding = false
  var editing: Booking? = none

  <header class="intro">
    <p>"An order keeps its cards for its customer, so that no stem is promised twice."</p>
    <button class="primary" disabled={shop.board.customers.is_empty()} on.click={@is_adding = true}>
      <Icon name={icons.plus}/>"Add an order"
    </button>
  </header>
  if shop.board.customers.is_empty() {
    <p class="empty">"Add a customer before you take an order."</p>
  } else if shop.board.orders.is_empty() {
    <p class="empty">"There are no orders."</p>
  }
  <div class="orders">
    for order in shop.board.timetable() {
      booking = shop.board.booking(order)
      <OrderCard booking={booking} on.choose={@editing = booking}/>
    }
  </div>
  <CardSheet/>
  if @is_adding { <NewOrderForm on.close={@is_adding = false}/> }
  if @editing is some(booking) {
    <ChangeOrderForm key={booking.order.number} first={booking} on.close={@editing = none}/>
  }
}

view OrderCard(booking: Booking, on.choose) {
  order = booking.order

  <article class="order" id="order-{order.number}">
    <header>
      <h2>{words.order_title(order)}</h2>
      <button class="ghost icon" aria-label="Edit order {order.number}" on.click={on.choose()}>
        <Icon name={icons.pencil}/>
      </button>
      <button
        class="ghost icon"
        aria-label="Cancel order {order.number}"
        on.click={cancel(booking)}
      >
        <Icon name={icons.trash_2}/>
      </button>
    </header>
    <p class="goods">{words.goods(order.product, order.quantity)}</p>
    <p class="due">
      <span class="muted">"Leaves {words.time(order.leaves_at, with_year: true)}"</span>
      if order.is_late(shop.board.now) { <b class="badge danger">"Late"</b> }
      if booking.shortfall() > 0 {
        <b class="badge warning shortfall">"Short by {booking.shortfall().with_commas()}"</b>
      }
    </p>
    for card in shop.cards.filter(it => it.card.order == order.number) key card.card.id {
      <HeldCard outlook={card}/>
    }
    <footer>
      <button aria-label="Fill order {order.number}" on.click={fill(order.number)}>"Fill"</button>
      <button aria-label="Load order {order.number}" on.click={load(order.number)}>"Load"</button>
      <button aria-label="Ship order {order.number}" on.click={ship(booking)}>"Ship"</button>
    </footer>
  </article>
}

view HeldCard(outlook: Outlook) {
  live name = words.full_name(outlook.card, outlook.flowers)

  <button class="plain held" aria-label="Open {@name}" on.click={card_sheet.open(outlook.card.id)}>
    <Posy flowers={outlook.flowers}/>
    <span class="about">
      <b>{@name}</b>
      <small>"{words.amount(outlook)} {outlook.card.place.whereabouts}"</small>
    </span>
    if outlook.reservation is some(kept) { <StandingLine standing={kept.standing}/> }
  </button>
}

fn fill(number: Int) { shop.change(it => it.fill(number)) }

fn load(number: Int) { shop.change(it => it.load(number)) }

// The rules test the order again after her answer, since time and other tabs go on meanwhile.
action ship(booking: Booking) {
  skip if running

  shop.board.check_shipment(booking) catch refusal { return shop.explain(refusal) }
  order = booking.order
  customer = words.label(shop.board.customer_of(order))
  detail = "It sends {words.goods(order.product, order.quantity)} to {customer}. There’s no Undo."
  if await dialog.confirm("Ship order {order.number}?", detail, accept: "Ship it") {
    departures.ship_order(booking)
  }
}

action cancel(booking: Booking) {
  skip if running

  if await dialog.confirm(
    "Cancel order {booking.order.number}?",
    "Any cards that it holds are freed.",
    accept: "Cancel it",
    decline: "Keep it",
    is_destructive: true,
  ) {
    shop.change(it => it.cancel_order(booking))
  }
}
