// The main screen, with the advice, the destinations and the five places.
import icons { Icon }
import ../shop
import ./card_sheet { CardSheet }
import ./columns { Columns }
import ./destinations { Destinations }
import ./receive_form { ReceiveForm }
import ./urgent { Urgent }

pub view BoardScreen() {
  var is_receiving = false

  <div class="board-top">
    if shop.cards.is_empty() { <Welcome/> } else { <Urgent/> }
    <div class="tools">
      <button disabled={shop.board.varieties.is_empty()} on.click={@is_receiving = true}>
        <Icon name={icons.plus}/>"Receive a lot"
      </button>
    </div>
  </div>
  <Destinations/>
  <Columns/>
  <p class="muted">
    "Drag a card to another place, or click it to see its story, split it or ship it."
  </p>
  <CardSheet/>
  if @is_receiving { <ReceiveForm on.close={@is_receiving = false}/> }
}

view Welcome() {
  <section class="welcome">
    <h2>"No flowers on the board"</h2>
    <p>
      "Set each place’s temperature, put in your own varieties and customers, and then receive a lot."
    </p>
  </section>
}
