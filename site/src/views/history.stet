// Where a flower has been, what each stay cost it, and where the rest of its lot is.
import ../rules/aging { Life }
import ../rules/part { Stay }
import ../rules/reach { Flower }
import ../rules/trend
import ../shop
import ../words
import ./warmth { warmth }

pub view History(flower: Flower) {
  lot = shop.board.lot_of(flower)

  <section>
    <h3>"The story of {flower.variety.name} #{flower.code}"</h3>
    <p class="origin">
      "Lot {lot.number} came in"
      if not lot.grower.is_empty() { " from {lot.grower}" }
      " as {words.stems(lot.stems)} with {lot.fresh_days} days."
    </p>
    <ol>
      for i, (stay, cost) in trend.costs(lot, shop.board.part_of(flower)) key i {
        <StayLine stay={stay} cost={cost}/>
      }
    </ol>
    if lot.parts.size > 1 {
      <ul class="family" aria-label="The parts of lot {lot.number}">
        for i, part in lot.parts key i {
          <li class.own={i == flower.part_index} style.flex-grow="{part.stems}">
            <b>{part.stems.with_commas()}</b>
            <small>" #{lot.code(i)} {whereabouts(part.card)}"</small>
          </li>
        }
      </ul>
    }
  </section>
}

view StayLine(stay: Stay, cost: Life) {
  live climate = stay.climate

  <li class="stay {warmth(@climate.celsius)}">
    <div>
      <p>"{words.span(stay.minutes)} {@climate.place.whereabouts} at {@climate.celsius} °C"</p>
      <small>"From {words.time(stay.since)}, aging at {words.rate(@climate.pace)}"</small>
    </div>
    <b>"−{words.cost(cost)} days"</b>
  </li>
}

fn whereabouts(card_id: Int) -> Text {
  card = shop.board.cards.first_where(it => it.id == card_id) else return "has left"
  match card.departure?.outcome {
    some(:shipped(city, _)) => "sent to {city}"
    some(:discarded) => "discarded"
    none => card.place.whereabouts
  }
}
