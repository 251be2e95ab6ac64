// How a card would fare with each customer.
import ../rules/aging { life_of }
import ../rules/outlook { Outlook, Prospect }
import ../rules/reach { Customer }
import ../words

pub view Prospects(outlook: Outlook, on.ship: Customer) {
  live highest_minimum = outlook.prospects.map(it => life_of(it.customer.minimum_days)).max() else 0
  live full_bar = max(outlook.weakest.life, @highest_minimum * 11 / 10)

  <section>
    <h3>"If it left now"</h3>
    if outlook.prospects.is_empty() {
      <p class="muted">"Add a customer to see where it can go."</p>
    }
    <ul>
      for prospect in outlook.prospects key prospect.customer.id {
        <li class="prospect" class.closed={not prospect.is_open()}>
          <p class="customer">
            <b>{prospect.customer.city}</b><small>{prospect.customer.name}</small>
          </p>
          <div class="track">
            <div class="arrives" style.width="{prospect.life_on_arrival * 100 / @full_bar}%"></div>
            <div
              class="minimum"
              style.left="{life_of(prospect.customer.minimum_days) * 100 / @full_bar}%"
            ></div>
          </div>
          <small class="arrival">{arrival(prospect, outlook.flowers.size > 1)}</small>
          <small class="deadline">{deadline(prospect)}</small>
          if outlook.card.place == :truck {
            <button
              class="small"
              aria-label="Ship to {words.label(prospect.customer)}"
              disabled={not prospect.is_open()}
              on.click={on.ship(prospect.customer)}
            >
              "Ship"
            </button>
          }
        </li>
      }
    </ul>
    if outlook.card.order is some(number) {
      <p class="muted">"It ships with order {number}, from the Orders screen."</p>
    } else if outlook.card.place != :truck {
      <p class="muted">"To ship it, move it to the truck."</p>
    }
  </section>
}

fn arrival(prospect: Prospect, is_mixed: Bool) -> Text {
  subject = if is_mixed { "{prospect.judged_by} arrives" } else { "Arrives" }
  "{subject} with {words.days(prospect.life_on_arrival)} days, needs {prospect.customer.minimum_days}"
}

fn deadline(prospect: Prospect) -> Text {
  minutes = prospect.minutes_to_leave else return "Out of reach"
  "Leave within {words.span(minutes)}"
}
