// The five places, with the cards that are dragged between them.
import icons { Icon }
import extra/sortable
import ../rules/aging { Celsius }
import ../rules/part { Place }
import ../shop
import ../words
import ./card_face { CardFace }

table icon_for(place: Place) -> icons.Drawing {
  :intake   => icons.inbox
  :cooler   => icons.snowflake
  :bunching => icons.scissors
  :dock     => icons.warehouse
  :truck    => icons.truck
}

// The class that gives something the color of a temperature.
pub table warmth(celsius: Celsius) -> Literal {
  0..=3   => "icy"
  4..=9   => "cold"
  10..=17 => "mild"
  18..=24 => "warm"
  else    => "hot"
}

fn drop_card(move: sortable.Move<Int>) {
  shop.change(it => {
    it.move(move.id, Place.all[move.to.list])
    it.reorder(move)
  })
}

pub view Columns() {
  live lists = Place.all.map(place => shop.cards.filter(it => it.card.place == place))
  live board = sortable.board(
    @lists,
    it => it.card.id,
    it => words.full_name(it.card, it.flowers),
    on.move: drop_card(value),
  )

  <div class="places">
    for at, place in Place.all key place {
      <section class="place {warmth(shop.board.celsius(place))}" id="place-{place.name}">
        <header>
          <div>
            <h2><Icon name={icon_for(place)}/>{place.label}</h2>
            <p class="total">{words.stems(@lists[at].sum(it => it.stems()))}</p>
          </div>
          <Thermostat place={place}/>
        </header>
        <sortable.Column board={@board} index={at} label={place.label} class="cards">
          view row(outlook) { <CardFace outlook={outlook}/> }
        </sortable.Column>
      </section>
    }
  </div>
}

view Thermostat(place: Place) {
  live celsius: Celsius = shop.board.celsius(place)

  <label class="thermostat">
    <input
      type="number"
      min="0"
      max="40"
      aria-label="{place.label} temperature"
      value={@celsius}
      on.change={set_celsius(place, value)}
    />
    "°C"
  </label>
}

fn set_celsius(place: Place, celsius: Celsius) { shop.change(it => it.set_celsius(place, celsius)) }
