// A card, as it's seen on the board.
import ../rules/aging { life_of }
import ../rules/outlook { Outlook }
import ../shop
import ../words
import ./card_sheet
import ./cities { Cities }
import ./destinations
import ./posy { Posy }
import ./status_line { NextLoss, StandingLine }

pub view CardFace(outlook: Outlook) {
  live weakest = outlook.weakest
  live is_urgent = shop.most_urgent?.card.id == outlook.card.id
  live is_dimmed = destinations.chosen is some(customer) and not outlook.can_go_to(customer.id)

  <article
    class="lot"
    class.urgent={@is_urgent}
    class.dimmed={@is_dimmed}
    id="card-{outlook.card.id}"
    on.click={card_sheet.open(outlook.card.id)}
  >
    if @is_urgent { <p class="flag">"Cool first"</p> }
    <header>
      <Posy flowers={outlook.flowers}/>
      <div class="names">
        <h3>{words.title(outlook.card, outlook.flowers)}</h3>
        <p class="amount">{words.amount(outlook)}</p>
        <p class="codes">{words.lots(outlook.flowers)}</p>
      </div>
      <p class="life"><b class="days">{words.days(@weakest.life)}</b>" days"</p>
    </header>
    <div class="gauge">
      <div style.width="{min(100, @weakest.life * 100 / life_of(@weakest.variety.vase_days))}%"></div>
    </div>
    if outlook.flowers.size > 1 {
      <p class="weakest">"Shortest-lived: {@weakest.variety.name}"</p>
    }
    match outlook.reservation {
      some(kept) => <p class="reserved">{words.order_title(kept.order)}</p>
      none => <Cities prospects={outlook.prospects}/>
    }
    // This is the keyboard's way in. Its click bubbles up to the card.
    <button
      class="plain details"
      aria-label="Open {words.full_name(outlook.card, outlook.flowers)}"
    >
      match outlook.reservation {
        some(kept) => <StandingLine standing={kept.standing}/>
        none => <NextLoss loss={outlook.next_loss}/>
      }
    </button>
  </article>
}
