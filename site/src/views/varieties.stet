// The exporter's varieties, and how fast each ages in each of her places.
import icons { Icon }
import widgets/dialog
import ../rules/aging { Variety, life_of }
import ../rules/part { Place }
import ../shop
import ../words
import ./bloom { Bloom }
import ./variety_form { VarietyForm, blank }
import ./warmth { warmth }

pub view VarietiesScreen() {
  var editing: Variety? = none
  live warmest = Place.all.map(place => shop.board.celsius(place)).max() else 0
  live top_pace = shop.board.varieties.map(variety => variety.curve.pace(@warmest)).max() else 1

  <header class="intro">
    <p>
      "A rate is the vase life that time uses up. At 2.00×, one day costs two days in the vase."
    </p>
    <button class="primary" on.click={@editing = blank}>
      <Icon name={icons.plus}/>"Add a variety"
    </button>
  </header>
  if shop.board.varieties.is_empty() {
    <p class="empty">"Add a variety before you receive a lot."</p>
  }
  <div class="varieties">
    for variety in shop.board.varieties {
      <VarietyCard variety={variety} top_pace={@top_pace} on.choose={@editing = variety}/>
    }
  </div>
  if @editing is some(variety) {
    <VarietyForm key={variety.id} first={variety} on.close={@editing = none}/>
  }
}

view VarietyCard(variety: Variety, top_pace: Int, on.choose) {
  <article class="variety" id="variety-{variety.id}">
    <header>
      <Bloom variety={variety} life={life_of(variety.vase_days)}/>
      <div>
        <h2>{variety.name}</h2>
        <p class="muted">"{variety.vase_days} days when fresh"</p>
      </div>
      <button class="ghost icon" aria-label="Edit {variety.name}" on.click={on.choose()}>
        <Icon name={icons.pencil}/>
      </button>
      <button class="ghost icon" aria-label="Remove {variety.name}" on.click={remove(variety)}>
        <Icon name={icons.trash_2}/>
      </button>
    </header>
    for place in Place.all {
      celsius = shop.board.celsius(place)
      pace = variety.curve.pace(celsius)
      <div class="pace {warmth(celsius)}">
        <span>"{place.label}, {celsius} °C"</span>
        <div style.width="{pace * 100 / top_pace}%"></div>
        <b>{words.rate(pace)}</b>
      </div>
    }
  </article>
}

action remove(variety: Variety) {
  skip if running

  detail = "Its lots stay on the board, and go on aging at its rates."
  if await dialog.confirm(
    "Remove {variety.name}?",
    detail,
    accept: "Remove",
    is_destructive: true,
  ) {
    shop.change(it => it.remove_variety(variety))
  }
}
