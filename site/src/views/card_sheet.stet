// The drawer that tells one card's whole story.
import icons { Icon }
import widgets/dialog
import ../departures
import ../rules/outlook { Outlook }
import ../shop
import ../words
import ./card_actions { CardActions }
import ./card_orders { CardOrders }
import ./history { History }
import ./life_chart { LifeChart }
import ./place_chooser { PlaceChooser }
import ./posy { Posy }
import ./prospects { Prospects }
import ./unsaved_warning { UnsavedWarning }

var open_id: Int? = none
live shown = shop.cards.first_where(it => @open_id == it.card.id)

// Without this, a card that another tab took away would spring open when it was put back.
task forget_missing_card {
  run while @shown is none and @open_id is not none

  close()
}

pub fn open(id: Int) { @open_id = id }

pub fn close() { @open_id = none }

pub view CardSheet() {
  if @shown is some(outlook) {
    <dialog.Sheet side={:right} class="card-sheet" aria-label="Card details" on.close={close()}>
      <Heading outlook={outlook}/>
      // On a phone the sheet covers the page, and it stays open after a move.
      <UnsavedWarning/>
      <PlaceChooser id={outlook.card.id} current={outlook.card.place}/>
      <CardActions outlook={outlook} on.done={close()}/>
      <CardOrders outlook={outlook} on.done={close()}/>
      <LifeChart outlook={outlook}/>
      <Prospects
        outlook={outlook}
        on.ship={if departures.ship(outlook.card.id, value) { close() }}
      />
      for flower in outlook.flowers key (flower.lot_number, flower.part_index) {
        <History flower={flower}/>
      }
    </dialog.Sheet>
  }
}

view Heading(outlook: Outlook) {
  <header>
    <Posy flowers={outlook.flowers}/>
    <div>
      <h2>{words.title(outlook.card, outlook.flowers)}</h2>
      <p class="summary">
        "{words.amount(outlook)} with "
        <b>"{words.days(outlook.weakest.life)} days"</b>
        " of vase life left"
      </p>
    </div>
    <button class="ghost icon" aria-label="Close" on.click={close()}><Icon name={icons.x}/></button>
  </header>
}
