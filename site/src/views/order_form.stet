// Takes an order, or changes its time and its quantity.
import text_search
import widgets/combobox
import ../rules/aging { Name }
import ../rules/order { Booking, Product }
import ../rules/part { Stems, minute_after }
import ../shop
import ../words
import ./form_dialog { FormDialog }
import ./time_field { minute_entered }

table Kind | label: Str {
  stems    | "Loose stems"
  bouquets | "Bouquets"
}

pub view NewOrderForm(on.close) {
  var customer_id: Int? = shop.board.customers.first()?.id
  var kind = Kind.stems
  var variety_id: Int? = shop.board.varieties.first()?.id
  var name = ""
  var quantity: Stems? = none
  var leaves: Moment? = words.moment_of(minute_after(shop.board.now, 24 * 60))

  fn product() -> Product? {
    match @kind {
      :stems => :stems(try @variety_id)
      :bouquets => :bouquets(try Name.of(@name.trim()))
    }
  }

  fn place() {
    (some(customer), some(wanted), some(count)) = (@customer_id, product(), @quantity) else return
    at = minute_entered(@leaves) else return
    if shop.change(it => _ = it.place_order(customer, wanted, count, at)) { on.close() }
  }

  <FormDialog
    title="New order"
    accept="Save"
    is_ready={@kind == :stems or not @name.is_blank()}
    on.accept={place()}
    on.close={on.close()}
  >
    <label>
      "Customer"
      <select required value={edit @customer_id}>
        for customer in shop.board.customers {
          <option value="{customer.id}">{words.label(customer)}</option>
        }
      </select>
    </label>
    <label>
      "Product"
      <select value={edit @kind}>
        for choice in Kind.all { <option value={choice.name}>{choice.label}</option> }
      </select>
    </label>
    if @kind == :stems {
      <label>
        "Variety"
        <select required value={edit @variety_id}>
          for variety in shop.board.varieties {
            <option value="{variety.id}">{variety.name}</option>
          }
        </select>
      </label>
    } else {
      <BouquetName name={edit @name}/>
    }
    <Terms quantity={edit @quantity} leaves={edit @leaves}/>
  </FormDialog>
}

pub view ChangeOrderForm(first: Booking, on.close) {
  var quantity: Stems? = first.order.quantity
  var leaves: Moment? = words.moment_of(first.order.leaves_at)

  fn save() {
    (was, some(count), some(at)) = (copy first, @quantity, minute_entered(@leaves)) else return
    if shop.change(it => it.save_order(was, count, at)) { on.close() }
  }

  <FormDialog
    title="Order {first.order.number}"
    accept="Save"
    on.accept={save()}
    on.close={on.close()}
  >
    <Terms quantity={edit @quantity} leaves={edit @leaves}/>
  </FormDialog>
}

// Suggests the names that are on the board, but the bouquets may be yet to be made.
view BouquetName(edit name: Text) {
  live known =
    Set.of(shop.cards.filter_map(it => it.card.bouquet.map(bouquet => Text(bouquet.name))))
  live matches = @known.keys().filter(it => text_search.contains(it, @name.trim()))

  <label>
    "Bouquet name"
    <combobox.Combobox
      text={@name}
      options={@matches}
      on.input={@name = value}
      on.pick={@name = value}
    >
      view row(choice) { {choice} }
    </combobox.Combobox>
  </label>
}

view Terms(edit quantity: Stems?, edit leaves: Moment?) {
  <label>"Quantity" <input required inputmode="numeric" value={edit @quantity}/></label>
  <label>"Leaves" <input required type="datetime-local" value={edit @leaves}/></label>
}
