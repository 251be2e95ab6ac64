// Takes cards off the board, mostly with a chance to undo that.
import widgets/toasts
import ./rules/order { Booking }
import ./rules/reach { Customer }
import ./shop
import ./words

// Each of these returns false if the rules refused it.
pub fn ship(id: Int, customer: Customer) -> Bool {
  is_shipped = shop.change(it => it.ship(id, customer.id))
  if is_shipped { offer_undo(id, "Shipped to {words.label(customer)}.") }
  is_shipped
}

pub fn discard(id: Int) -> Bool {
  is_discarded = shop.change(it => it.discard(id))
  if is_discarded { offer_undo(id, "Discarded.") }
  is_discarded
}

// This has no Undo, so ask first.
pub fn ship_order(was: Booking) {
  if shop.change(it => it.ship_order(was)) { toasts.show("Shipped order {was.order.number}.") }
}

pub fn put_back(id: Int) { shop.change(it => it.put_back(id)) }

action offer_undo(id: Int, news: Text) {
  overlap if running

  mode = copy shop.mode
  card = copy (shop.board.cards.first_where(it => it.id == id) else panic("it has just left"))
  if not await toasts.show_with_button(news, "Undo") { return }

  // On the other board, this id would be some other card's.
  if shop.mode == mode {
    shop.change(it => it.undo_departure(card))
  } else {
    toasts.show("Go back to {mode.label}, and put it back from the log.")
  }
}
