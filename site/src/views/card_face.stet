// A card, as it's seen on the board.
import icons { Icon }
import ../rules/aging { life_of }
import ../rules/outlook { Loss, Outlook, Prospect }
import ../rules/reach { Flower }
import ../rules/standing { Standing }
import ../shop
import ./card_sheet
import ./destinations
import ../words
import ./bloom { Bloom }

// A loss that's this near is shown in red.
const soon_minutes = 6 * 60

pub view CardFace(outlook: Outlook) {
  live weakest = outlook.weakest
  live is_urgent = shop.most_urgent?.card.id == outlook.card.id
  live is_dimmed = destinations.chosen is some(customer) and not outlook.can_go_to(customer.id)

  <article
    class="lot"
    class.urgent={@is_urgent}
    class.dimmed={@is_dimmed}
    id="card-{outlook.card.id}"
    on.click={card_sheet.open(outlook.card.id)}
  >
    if @is_urgent { <p class="flag">"Cool first"</p> }
    <header>
      <Posy flowers={outlook.flowers}/>
      <div class="names">
        <h3>{words.title(outlook.card, outlook.flowers)}</h3>
        <p class="amount">{words.amount(outlook.card, outlook.flowers)}</p>
        <p class="codes">{words.lots(outlook.flowers)}</p>
      </div>
      <p class="life"><b class="days">{words.days(@weakest.life)}</b>" days"</p>
    </header>
    <div class="gauge">
      <div style.width="{min(100, @weakest.life * 100 / life_of(@weakest.variety.vase_days))}%"></div>
    </div>
    if outlook.flowers.size > 1 {
      <p class="weakest">"Shortest-lived: {@weakest.variety.name}"</p>
    }
    match outlook.reservation {
      some(kept) => <p class="reserved">{words.order_title(kept.order)}</p>
      none => <Cities prospects={outlook.prospects}/>
    }
    // This is the keyboard's way in. Its click bubbles up to the card.
    <button
      class="plain details"
      aria-label="Open {words.full_name(outlook.card, outlook.flowers)}"
    >
      match outlook.reservation {
        some(kept) => <StandingLine standing={kept.standing}/>
        none => <NextLoss loss={outlook.next_loss}/>
      }
    </button>
  </article>
}

pub view Cities(prospects: [Prospect]) {
  <p class="cities">
    for prospect in prospects key prospect.customer.id {
      if prospect.is_open() {
        <span class="open">{words.label(prospect.customer)}</span>
      } else {
        <s><span class="sr-only">"not "</span>{words.label(prospect.customer)}</s>
      }
    }
  </p>
}

view NextLoss(loss: Loss?) {
  match loss {
    some(next) => <span class="loss" class.soon={next.minutes < soon_minutes}>
      <Icon name={icons.hourglass}/>{words.loss(next)}
    </span>
    none => <span class="loss soon">"No vase life left"</span>
  }
}

pub view StandingLine(standing: Standing) {
  match standing {
    :on_course => <span class="standing on-course"><Icon name={icons.check}/>"On course"</span>
    :leave_within(minutes) => <span class="standing soon">
      <Icon name={icons.hourglass}/>"Leave within {words.span(minutes)}"
    </span>
    :cool_within(minutes) => <span class="standing needs-cooling">
      <Icon name={icons.snowflake}/>"Cool within {words.span(minutes)}"
    </span>
    :wont_make_it => <span class="standing soon"><Icon name={icons.x}/>"Won’t make it"</span>
  }
}

// The first few flowers of a card, fanned out as if they were tied together.
pub view Posy(flowers: [Flower]) {
  live count = min(3, flowers.size)

  <div class="posy" class.mixed={@count > 1}>
    for i, flower in flowers[..@count] key i {
      <div style.rotate="{(2 * i + 1 - @count) * 13}deg">
        <Bloom variety={flower.variety} life={flower.life}/>
      </div>
    }
  </div>
}
