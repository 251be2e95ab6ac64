// Says which card most needs cooling, and what cooling it would gain.
import icons { Icon }
import ../rules/outlook { Outlook }
import ../rules/part { Place }
import ../shop
import ../words
import ./posy { Posy }

pub view Urgent() {
  <section class="advice" class.alarmed={shop.most_urgent is not none} aria-label="Cooling advice">
    if shop.most_urgent is some(first) {
      <Posy flowers={first.flowers}/>
      <div class="words">
        <h2>"Cool first: {words.full_name(first.card, first.flowers)}"</h2>
        <p>{reason(first)}</p>
        <WarmCoolerWarning/>
      </div>
      <button class="primary" disabled={cool.running} on.click={cool(first.card.id)}>
        <Icon name={icons.snowflake}/>"Cool it"
      </button>
    } else {
      <Icon name={icons.snowflake}/>
      <div class="words">
        <h2>"Nothing to cool"</h2>
        if shop.cards.any(it => it.is_warmer_than_cooler and it.is_on_course()) {
          <p>"Each card that’s warmer than the cooler is on course, or has no vase life left."</p>
        } else {
          <p>"No card with vase life left is anywhere warmer than the cooler."</p>
        }
        <WarmCoolerWarning/>
      </div>
    }
  </section>
}

view WarmCoolerWarning() {
  if Place.all.any(place => shop.board.celsius(place) < shop.board.celsius(:cooler)) {
    <p class="danger">"Check the cooler. It isn’t the coldest place."</p>
  }
}

fn reason(first: Outlook) -> Text {
  if first.reservation is some(kept) and kept.standing is :cool_within(minutes) {
    return "{words.order_title(kept.order)} needs it in the cooler within {words.span(minutes)}."
  }

  if first.reservation is some(kept) and kept.standing is :leave_within(minutes) {
    return "{words.order_title(kept.order)} is late, and needs it to leave within {words.span(minutes)}."
  }

  loss = first.next_loss else panic("a card with nothing to lose isn't urgent")
  "{words.loss(loss)} {first.card.place.whereabouts}. The cooler would stretch that to {words.span(loss.minutes_if_cooled)}."
}

// The button goes straight on to the next card, so it rests a moment, or a double click would move
// two.
action cool(id: Int) {
  skip if running

  shop.change(it => it.move(id, :cooler))
  await sleep(500ms)
}
