// How much of the stock can still go to each customer. Choosing one picks out its cards.
import ../rules/reach { Customer }
import ../shop
import ../words

var chosen_id: Int? = none

pub live chosen = shop.board.customers.first_where(customer => @chosen_id == customer.id)

pub view Destinations() {
  <div class="destinations" role="group" aria-label="Highlight the cards that can reach a customer">
    for customer in shop.board.customers { <Destination customer={customer}/> }
  </div>
}

view Destination(customer: Customer) {
  live all_stems = shop.cards.sum(card => card.stems())
  live stems = shop.cards.filter(card => card.can_go_to(customer.id)).sum(card => card.stems())
  live is_chosen = @chosen_id == customer.id

  <button
    class="plain destination"
    aria-pressed={@is_chosen}
    on.click={@chosen_id = if @is_chosen { none } else { customer.id }}
  >
    <b>{words.label(customer)}</b>
    <small>"{customer.journey_hours} h away, needs {customer.minimum_days} days"</small>
    <span class="share"><span style.width="{@stems * 100 / max(1, @all_stems)}%"></span></span>
    <small class="reach">"{@stems.with_commas()} of {@all_stems.with_commas()} stems can go"</small>
  </button>
}
