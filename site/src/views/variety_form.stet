// Adds a variety, or changes one's rates.
import ../rules/aging { Color, Curve, Days, Name, Rate, Shape, Variety, life_of }
import ../rules/board { unsaved }
import ../shop
import ./bloom { Bloom }
import ./form_dialog { FormDialog }

pub const blank = Variety {
  id: unsaved,
  name: "New variety",
  shape: :tulip,
  color: :pink,
  vase_days: 10.0,
  curve: Curve { at_0: 0.10, at_10: 0.35, at_20: 1.00, at_30: 2.80 },
}

pub view VarietyForm(first: Variety, on.close) {
  var name: Name? = if first.id == unsaved { none } else { first.name }
  var shape = first.shape
  var color = first.color
  var vase_days: Days? = first.vase_days
  var rates: List<Rate?> = [
    first.curve.at_0,
    first.curve.at_10,
    first.curve.at_20,
    first.curve.at_30,
  ]
  live curve = rising_curve(@rates)

  fn entered() -> Variety? {
    Variety {
      id: first.id,
      name: try @name,
      shape: @shape,
      color: @color,
      vase_days: try @vase_days,
      curve: try @curve,
    }
  }

  fn save() {
    variety = entered() else return
    was = copy first
    if shop.change(it => it.save_variety(was, variety)) { on.close() }
  }

  <FormDialog title={first.name} accept="Save" on.accept={save()} on.close={on.close()}>
    <div class="fields">
      <label>"Name" <input required maxlength="40" value={edit @name}/></label>
      <label>
        "Vase days when fresh" <input required inputmode="decimal" value={edit @vase_days}/>
      </label>
    </div>
    <Looks shape={edit @shape} color={edit @color}/>
    <h3>"Days of vase life that one day uses up"</h3>
    <div class="fields">
      for i in 0..4 {
        <label>"At {i * 10} °C" <input required inputmode="decimal" value={edit @rates[i]}/></label>
      }
    </div>
    if @curve is none {
      <p class="danger" role="alert">
        "Enter four rates from 0.01 to 20, each higher than the one before."
      </p>
    } else {
      <p class="muted">"New rates count from now on. Life that’s already used stays used."</p>
    }
  </FormDialog>
}

view Looks(edit shape: Shape, edit color: Color) {
  <div class="fields">
    <label>
      "Shape"
      <select value={edit @shape}>
        for choice in Shape.all { <option value={choice.name}>{choice.name}</option> }
      </select>
    </label>
    <label>
      "Color"
      <select value={edit @color}>
        for choice in Color.all { <option value={choice.name}>{choice.name}</option> }
      </select>
    </label>
    <Bloom
      variety={Variety { ..blank, shape: @shape, color: @color }}
      life={life_of(blank.vase_days)}
    />
  </div>
}

fn rising_curve(rates: [Rate?]) -> Curve? {
  [some(at_0), some(at_10), some(at_20), some(at_30)] = rates else return none
  if at_0 < at_10 < at_20 < at_30 { Curve { at_0, at_10, at_20, at_30 } } else { none }
}
