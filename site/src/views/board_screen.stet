// The main screen, with the advice, the destinations and the five places.
import icons { Icon }
import ../shop
import ./bouquet_form { BouquetForm }
import ./card_sheet { CardSheet }
import ./columns { Columns }
import ./destinations { Destinations }
import ./receive_form { ReceiveForm }
import ./urgent { Urgent }

pub view BoardScreen() {
  var is_receiving = false
  var is_bunching = false

  <div class="board-top">
    if shop.cards.is_empty() { <Welcome/> } else { <Urgent/> }
    <div class="tools">
      <button disabled={shop.board.varieties.is_empty()} on.click={@is_receiving = true}>
        <Icon name={icons.plus}/>"Receive a lot"
      </button>
      <button disabled={shop.loose_cards.size < 2} on.click={@is_bunching = true}>
        <Icon name={icons.flower_2}/>"Make bouquets"
      </button>
    </div>
  </div>
  <Destinations/>
  <Columns/>
  <p class="muted">
    "Drag a card to another place, or click it to see its story, split it or ship it."
  </p>
  <CardSheet/>
  if @is_bunching { <BouquetForm on.close={@is_bunching = false}/> }
  if @is_receiving { <ReceiveForm on.close={@is_receiving = false}/> }
}

view Welcome() {
  <section class="welcome">
    <h2>"No flowers on the board"</h2>
    <p>
      "Set each place’s temperature, put in your own varieties and customers, and then receive a lot."
    </p>
  </section>
}
