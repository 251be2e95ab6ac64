// Moves a card, from now or from the time that she really moved it.
import ../rules/part { Place }
import ../shop
import ./time_field { minute_entered }

// This is a form so that a time that's half filled in stops the move, and isn't taken for none.
pub view PlaceChooser(id: Int, current: Place) {
  var moved_at: Moment? = none
  var chosen = current

  fn move() {
    (card, place) = (id, copy @chosen)
    if @moved_at is none {
      shop.change(it => it.move(card, place))
    } else if minute_entered(@moved_at) is some(since) {
      if shop.change(it => it.move_late(card, place, since)) { @moved_at = none }
    }
  }

  <form on.submit={move()}>
    // Enter in the field presses a form's first button that isn't disabled, which mustn't be
    // Intake.
    <button hidden on.click={event.prevent_default()}>"Move"</button>
    <label>
      <span>"Moved at"</span>
      <input type="datetime-local" aria-describedby="moved-at-hint" value={edit @moved_at}/>
    </label>
    <small id="moved-at-hint">"Leave it empty to move the card from now."</small>
    <div class="segmented" role="group" aria-label="Where it is">
      for place in Place.all {
        <button aria-pressed={place == current} on.click={@chosen = place}>{place.label}</button>
      }
    </div>
  </form>
}
