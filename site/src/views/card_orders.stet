// The order that a card is reserved for, or else those that it could be.
import ../rules/order { Order }
import ../rules/outlook { Outlook }
import ../rules/standing { Standing }
import ../shop
import ../words
import ./status_line { StandingLine }

pub view CardOrders(outlook: Outlook, on.done) {
  live wanting = shop.board.timetable().filter(order => shop.board.can_reserve(outlook.card, order))

  fn free(id: Int) {
    if shop.change(it => it.free(id)) { on.done() }
  }

  fn reserve(id: Int, number: Int) {
    if shop.change(it => it.reserve(id, number)) { on.done() }
  }

  if outlook.reservation is some(kept) {
    <section>
      <h3>"Reserved"</h3>
      <OrderLine order={kept.order} standing={kept.standing}>
        <button on.click={free(outlook.card.id)}>"Free it"</button>
      </OrderLine>
    </section>
  } else if not @wanting.is_empty() {
    <section>
      <h3>"Orders that could use it"</h3>
      for order in @wanting {
        <OrderLine order={order} standing={shop.board.standing(outlook.card.id, order)}>
          <button
            aria-label="Reserve for order {order.number}"
            on.click={reserve(outlook.card.id, order.number)}
          >
            "Reserve"
          </button>
        </OrderLine>
      }
    </section>
  }
}

view OrderLine(order: Order, standing: Standing, children: view()) {
  live shortfall = shop.board.booking(order).shortfall()

  <div class="order-line">
    <p>
      <b>{words.order_title(order)}</b>
      <small>
        "Leaves {words.time(order.leaves_at, with_year: true)}"
        if @shortfall > 0 { ", short by {@shortfall.with_commas()}" }
      </small>
      <StandingLine standing={standing}/>
    </p>
    children()
  </div>
}
