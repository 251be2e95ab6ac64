// Splitting a card, taking its bouquets apart, and throwing it away.
import icons { Icon }
import ../departures
import ../rules/outlook { Outlook }
import ../rules/part { Stems }
import ../shop

pub view CardActions(outlook: Outlook, on.done) {
  var amount: Stems? = none
  live unit = if outlook.card.bouquet is none { "Stems" } else { "Bouquets" }

  fn split() {
    (id, some(count)) = (outlook.card.id, @amount) else return
    if shop.change(it => _ = it.split(id, count)) { on.done() }
  }

  fn take_apart(id: Int) {
    if shop.change(it => it.take_apart(id)) { on.done() }
  }

  <div class="tools">
    <form on.submit={split()}>
      <input
        required
        inputmode="numeric"
        aria-label="{@unit} to split off"
        placeholder="{@unit} to split off"
        value={edit @amount}
      />
      <button><Icon name={icons.split}/>"Split"</button>
    </form>
    if outlook.card.bouquet is not none {
      <button class="ghost" on.click={take_apart(outlook.card.id)}>"Take apart"</button>
    }
    <button class="ghost" on.click={if departures.discard(outlook.card.id) { on.done() }}>
      <Icon name={icons.trash_2}/>"Discard"
    </button>
  </div>
}
