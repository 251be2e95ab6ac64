// The five places, with the cards that are dragged between them.
import icons { Icon }
import extra/sortable
import widgets/toasts
import ../rules/aging { Celsius }
import ../rules/part { Place }
import ../shop
import ../words
import ./card_face { CardFace }
import ./warmth { warmth }

table icon_for(place: Place) -> icons.Drawing {
  :intake   => icons.inbox
  :cooler   => icons.snowflake
  :bunching => icons.scissors
  :dock     => icons.warehouse
  :truck    => icons.truck
}

fn drop_card(move: sortable.Move<Int>) {
  shop.change(it => {
    it.move(move.id, Place.all[move.to.list])
    it.reorder(move)
  })
}

pub view Columns() {
  live lists = Place.all.map(place => shop.cards.filter(it => it.card.place == place))
  live board = sortable.board(
    @lists,
    it => it.card.id,
    it => words.full_name(it.card, it.flowers),
    on.move: drop_card(value),
  )

  <div class="places">
    for at, place in Place.all key place {
      <section class="place {warmth(shop.board.celsius(place))}" id="place-{place.name}">
        <header>
          <div>
            <h2><Icon name={icon_for(place)}/>{place.label}</h2>
            <p class="total">{words.stems(@lists[at].sum(it => it.stems()))}</p>
          </div>
          <Thermostat place={place}/>
        </header>
        <sortable.Column board={@board} index={at} label={place.label} class="cards">
          view row(outlook) { <CardFace outlook={outlook}/> }
        </sortable.Column>
      </section>
    }
  </div>
}

const typing_pause = 5s

view Thermostat(place: Place) {
  live celsius: Celsius = shop.board.celsius(place)

  // This is none while the field is empty, or has something that isn't allowed.
  var entry: Celsius? = @celsius
  var is_reminding = false

  task follow_board {
    restart on @celsius, shop.mode

    show_what_counts()
  }

  fn show_what_counts() {
    count_after_pause.stop()
    @entry = @celsius
    @is_reminding = false
  }

  fn count() {
    if @entry is some(typed) and typed != @celsius { set_celsius(place, typed) }
  }

  action count_after_pause() {
    restart if running

    if @entry == @celsius { @is_reminding = false }
    await sleep(typing_pause)
    count()
    @is_reminding = @entry is none
  }

  fn leave() {
    if @entry is none {
      toasts.show(
        "{place.label} stays at {@celsius} °C. Enter whole degrees from 0 to 40.",
        kind: :error,
      )
    }

    count()
    show_what_counts()
  }

  <label class="thermostat">
    // The browser sends no change for going back to what the field had when she entered it, though
    // something else may have counted meanwhile. So Enter and leaving are heard too.
    <input
      type="number"
      min="0"
      max="40"
      aria-label="{place.label} temperature"
      value={edit @entry}
      on.input={count_after_pause()}
      on.change={count()}
      on.keydown.enter={count()}
      on.blur={leave()}
    />
    "°C"
  </label>
  if @is_reminding {
    <p class="still-counts" role="alert">"{@celsius} °C still counts {place.whereabouts}."</p>
  }
}

fn set_celsius(place: Place, celsius: Celsius) { shop.change(it => it.set_celsius(place, celsius)) }
