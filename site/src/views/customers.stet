// The exporter's customers, each with a journey and a minimum.
import icons { Icon }
import extra/data_table
import widgets/dialog
import ../rules/aging { Celsius, Days, Name }
import ../rules/board { unsaved }
import ../rules/reach { Customer, Hours }
import ../shop
import ../words
import ./form_dialog { FormDialog }

const blank = Customer {
  id: unsaved,
  city: "New city",
  name: "",
  journey_hours: 24,
  journey_celsius: 5,
  minimum_days: 7.0,
}

const largest_page: data_table.PageSize = 0xffff_ffff

pub view CustomersScreen() {
  var editing: Customer? = none
  live columns = [
    data_table.column("city", "Destination"),
    data_table.column("name", "Customer"),
    data_table.column("journey_hours", "Journey (hours)", numeric: true),
    data_table.column("journey_celsius", "On the way (°C)", numeric: true),
    data_table.column("minimum_days", "Minimum (days)", numeric: true),
    data_table.actions_column("Actions", width: 110),
  ]

  // One page has them all. With `is_paged: false`, only the rows in view would be drawn.
  var query = data_table.Query { page_size: largest_page }
  live table = data_table.table(
    shop.board.customers,
    customer => "{customer.id}",
    @columns,
    query: @query,
    on.query: @query = value,
  )

  <header class="intro">
    <p>
      "A card can go to a customer if every flower on it still has their minimum vase life after the journey."
    </p>
    <button class="primary" on.click={@editing = blank}>
      <Icon name={icons.plus}/>"Add a customer"
    </button>
  </header>
  <div class="ledger">
    <data_table.Table table={@table} label="All customers" empty="There are no customers yet.">
      view cell(customer, field) {
        if field == "actions" {
          <button
            class="ghost icon"
            aria-label="Edit {words.label(customer)}"
            on.click={@editing = customer}
          >
            <Icon name={icons.pencil}/>
          </button>
          <button
            class="ghost icon"
            aria-label="Remove {words.label(customer)}"
            on.click={remove(customer)}
          >
            <Icon name={icons.trash_2}/>
          </button>
        } else {
          {@table.cell_text(customer, field)}
        }
      }
    </data_table.Table>
  </div>
  if @editing is some(customer) {
    <CustomerForm key={customer.id} first={customer} on.close={@editing = none}/>
  }
}

action remove(customer: Customer) {
  skip if running

  if await dialog.confirm(
    "Remove {words.label(customer)}?",
    accept: "Remove",
    is_destructive: true,
  ) {
    shop.change(it => it.remove_customer(customer))
  }
}

view CustomerForm(first: Customer, on.close) {
  var city: Name? = if first.id == unsaved { none } else { first.city }
  var name = first.name
  var hours: Hours? = first.journey_hours
  var celsius: Celsius? = first.journey_celsius
  var minimum: Days? = first.minimum_days

  fn entered() -> Customer? {
    Customer {
      id: first.id,
      city: try @city,
      name: @name.trim(),
      journey_hours: try @hours,
      journey_celsius: try @celsius,
      minimum_days: try @minimum,
    }
  }

  fn save() {
    customer = entered() else return
    was = copy first
    if shop.change(it => it.save_customer(was, customer)) { on.close() }
  }

  <FormDialog
    title={if first.id == unsaved { "New customer" } else { words.label(first) }}
    accept="Save"
    on.accept={save()}
    on.close={on.close()}
  >
    <div class="fields">
      <label>"City" <input required maxlength="24" value={edit @city}/></label>
      <label>"Name (optional)" <input maxlength="40" value={edit @name}/></label>
    </div>
    <div class="fields">
      <label>"Hours on the way" <input required inputmode="numeric" value={edit @hours}/></label>
      <label>"Average °C" <input required inputmode="numeric" value={edit @celsius}/></label>
      <label>"Minimum days" <input required inputmode="decimal" value={edit @minimum}/></label>
    </div>
  </FormDialog>
}
