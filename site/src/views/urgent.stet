// Says which card most needs cooling, and what cooling it would gain.
import icons { Icon }
import ../rules/outlook { Loss, Outlook }
import ../rules/part { Place }
import ../shop
import ../words
import ./card_face { Posy }

pub view Urgent() {
  <section class="advice" class.alarmed={shop.most_urgent is not none} aria-label="Cooling advice">
    if shop.most_urgent is some(first) and first.next_loss is some(loss) {
      <Posy flowers={first.flowers}/>
      <div class="words">
        <h2>"Cool first: {words.full_name(first.card, first.flowers)}"</h2>
        <p>{reason(first, loss)}</p>
        <WarmCoolerWarning/>
      </div>
      <button class="primary" disabled={cool.running} on.click={cool(first.card.id)}>
        <Icon name={icons.snowflake}/>"Cool it"
      </button>
    } else {
      <Icon name={icons.snowflake}/>
      <div class="words">
        <h2>"Nothing to cool"</h2>
        <p>"No card with vase life left is anywhere warmer than the cooler."</p>
        <WarmCoolerWarning/>
      </div>
    }
  </section>
}

view WarmCoolerWarning() {
  if Place.all.any(place => shop.board.celsius(place) < shop.board.celsius(:cooler)) {
    <p class="danger">"Check the cooler. It isn’t the coldest place."</p>
  }
}

fn reason(first: Outlook, loss: Loss) -> Text {
  "{words.loss(loss)} {first.card.place.whereabouts}. The cooler would stretch that to {words.span(loss.minutes_if_cooled)}."
}

// The button goes straight on to the next card, so it rests a moment, or a double click would move
// two.
action cool(id: Int) {
  skip if running

  shop.change(it => it.move(id, :cooler))
  await sleep(500ms)
}
