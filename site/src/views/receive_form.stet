// Books a grower's delivery in at intake.
import browser
import ../rules/aging { Days }
import ../rules/lot { Delivery }
import ../rules/part { Stems }
import ../shop
import ./form_dialog { FormDialog }

pub view ReceiveForm(on.close) {
  var variety_id: Int? = shop.board.varieties.first()?.id
  var fresh_days: Days? = shop.board.varieties.first()?.vase_days
  var has_typed_days = false
  var stems: Stems? = none
  var grower = ""
  live chosen = shop.board.varieties.first_where(variety => @variety_id == variety.id)

  fn suggest_days() {
    if not @has_typed_days { @fresh_days = @chosen?.vase_days }
  }

  fn receive() {
    (some(variety), some(count), some(days)) = (@chosen, @stems, @fresh_days) else return
    delivery = Delivery { variety, grower: @grower.trim(), stems: count, fresh_days: days }
    if shop.change(it => _ = it.receive(delivery)) { on.close() }
  }

  <FormDialog title="New lot" accept="Add to intake" on.accept={receive()} on.close={on.close()}>
    <div class="fields">
      <label>
        "Variety"
        <select required value={edit @variety_id} on.change={suggest_days()}>
          for variety in shop.board.varieties {
            <option value="{variety.id}">{variety.name}</option>
          }
        </select>
      </label>
      <label>"Stems" <input required inputmode="numeric" value={edit @stems}/></label>
    </div>
    <div class="fields">
      <label>"Grower (optional)" <input maxlength="40" value={edit @grower}/></label>
      <label>
        "Days of vase life"
        <input
          required
          inputmode="decimal"
          value={edit @fresh_days}
          on.input={@has_typed_days = has_text(event)}
        />
      </label>
    </div>
    <p class="muted">"Lower the days if the lot was cut a while ago, or came in warm."</p>
  </FormDialog>
}

// A tied var is none for a mistake as well as for an empty field, so this asks the field itself.
fn has_text(typing: TextEvent) -> Bool {
  field = browser.event_of(typing.handle)?.target?.as<HTMLInputElement>()
    else panic("it isn't a field's event")
  not field.value.is_blank()
}
