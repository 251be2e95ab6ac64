// Makes mixed bouquets, and shows beforehand where they could go.
import ../rules/card { Bouquet }
import ../rules/outlook { Outlook, prospect_for }
import ../rules/part { Stems }
import ../rules/reach { Flower, shortest_lived }
import ../shop
import ../words
import ./cities { Cities }
import ./form_dialog { FormDialog }
import ./posy { Posy }

type StemsEach = Int where 0 <= it <= 999, "Enter a whole number from 0 to 999."

pub view BouquetForm(on.close) {
  var name = "Mixed bouquet"
  var count: Stems? = 10
  var stems_each = Map<Int, StemsEach>()
  live picked = shop.loose_cards.filter(it => @stems_each.has(it.card.id))
  live most = @picked.map(it => it.stems() / @stems_each[it.card.id]).min() else 0
  live is_ready =
    @picked.size >= 2 and not @name.is_blank() and @count is some(wanted) and wanted <= @most

  fn pick(id: Int, stems: StemsEach?) {
    if stems is some(each) and each > 0 {
      @stems_each[id] = each
    } else {
      _ = @stems_each.swap_remove(id)
    }
  }

  fn make() {
    bouquet = Bouquet { name: @name.trim(), count: @count else return }
    recipe = Map.of(@picked, it => (it.card.id, Stems(@stems_each[it.card.id])))
    if shop.change(it => _ = it.make_bouquets(bouquet, recipe)) { on.close() }
  }

  <FormDialog
    title="Mixed bouquets"
    accept="Bunch them"
    is_ready={@is_ready}
    on.accept={make()}
    on.close={on.close()}
  >
    <div class="fields">
      <label>"Name" <input required maxlength="40" value={edit @name}/></label>
      <label>"Bouquets" <input required inputmode="numeric" value={edit @count}/></label>
    </div>
    <h3>"Stems in each bouquet"</h3>
    <div class="ingredients">
      for card in shop.loose_cards key card.card.id {
        <Ingredient
          outlook={card}
          first={@stems_each.get(card.card.id)}
          on.pick={pick(card.card.id, value)}
        />
      }
    </div>
    <div class="preview" role="status">
      if @picked.size < 2 {
        <p>"Take stems from at least two cards."</p>
      } else {
        <Preview flowers={@picked.flat_map(it => it.flowers)}/>
        <p class="enough" class.danger={(@count else 0) > @most}>
          "There are enough stems for {@most.with_noun("bouquet", "bouquets")}."
        </p>
      }
    </div>
  </FormDialog>
}

// A card can leave the board and come back while the form is open, so its field starts from the
// recipe.
view Ingredient(outlook: Outlook, first: StemsEach?, on.pick: StemsEach?) {
  var stems = first
  live name = words.full_name(outlook.card, outlook.flowers)

  <div class="ingredient">
    <Posy flowers={outlook.flowers}/>
    <p>
      {@name}
      <small>
        "{words.days(outlook.weakest.life)} days, {words.stems(outlook.stems())} {outlook.card.place.whereabouts}"
        if outlook.card.order is some(number) { ", reserved for order {number}" }
      </small>
    </p>
    <input
      type="number"
      min="0"
      placeholder="0"
      aria-label="Stems of {@name}"
      value={edit @stems}
      on.input={on.pick(@stems)}
    />
  </div>
}

view Preview(flowers: [Flower]) {
  weakest = shortest_lived(flowers)

  <p class="lasts">
    "It lasts " <b>"{words.days(weakest.life)} days"</b> ", as long as its {weakest.variety.name}."
  </p>
  <Cities prospects={shop.board.customers.map(customer => prospect_for(flowers, customer))}/>
}
