// How the page writes its figures.
import locale
import ./rules/aging { Life, Pace, life_per_day, life_per_tenth }
import ./rules/card { Card }
import ./rules/naming
import ./rules/order { Order, Product }
import ./rules/outlook { Loss, Outlook }
import ./rules/part { Minute }
import ./rules/reach { Customer, Flower }
import ./shop

// This rounds down, so a figure never seems to meet a minimum that it misses.
pub fn days(life: Life) -> Text {
  tenths = life / life_per_tenth
  "{tenths / 10}.{tenths % 10}"
}

// What a stay has cost, which is often less than a tenth of a day.
pub fn cost(life: Life) -> Text { (F64(life) / F64(life_per_day)).to_fixed(2) }

pub fn rate(pace: Pace) -> Text { "{(F64(pace) / 1000.0).to_fixed(2)}×" }

pub fn span(minutes: Int) -> Text {
  hours = minutes / 60
  if hours == 0 { return "{minutes} min" }
  if hours < 24 {
    return if minutes % 60 == 0 { "{hours} h" } else { "{hours} h {minutes % 60} min" }
  }

  if hours % 24 == 0 { "{hours / 24} d" } else { "{hours / 24} d {hours % 24} h" }
}

pub fn moment_of(minute: Minute) -> Moment {
  Moment.checked_from_ms(minute * 60_000) else panic("every Minute is a Moment")
}

pub fn time(minute: Minute, with_year: Bool = false) -> Text {
  moment = moment_of(minute)
  date = locale.moment_date(moment, if with_year { :medium } else { :month_and_day })
  "{date}, {locale.moment_time(moment)}"
}

// Use this wherever the page names a customer, since the city alone may not say which.
pub fn label(customer: Customer) -> Text { naming.label(customer, shop.shared_cities) }

pub fn loss(next: Loss) -> Text {
  match next.customer {
    some(customer) => "Loses {label(customer)} in {span(next.minutes)}"
    none => "Spent in {span(next.minutes)}"
  }
}

pub fn stems(count: Int) -> Text { count.with_noun("stem", "stems") }

pub fn title(card: Card, flowers: [Flower]) -> Text {
  card.bouquet?.name else flowers.map(flower => flower.variety.name).join(", ")
}

pub fn amount(outlook: Outlook) -> Text {
  match outlook.card.bouquet {
    some(bouquet) => bouquet.count.with_noun("bouquet", "bouquets")
    none => stems(outlook.stems())
  }
}

pub fn lots(flowers: [Flower]) -> Text { flowers.map(flower => "#{flower.code}").join(" ") }

// Tells a card from the others of its variety.
pub fn full_name(card: Card, flowers: [Flower]) -> Text { "{title(card, flowers)} {lots(flowers)}" }

pub fn order_title(order: Order) -> Text {
  "Order {order.number} for {label(shop.board.customer_of(order))}"
}

pub fn goods(product: Product, count: Int) -> Text {
  match product {
    :stems(id) => {
      variety = shop.board.varieties.first_where(it => it.id == id) else panic("it isn't listed")
      "{stems(count)} of {variety.name}"
    }
    :bouquets(name) => "{count.with_noun("bouquet", "bouquets")} of {name}"
  }
}

expect days(7 * life_per_day - 1) == "6.9"

expect [0, 59, 60, 61, 1440, 1559].map(span)
  == ["0 min", "59 min", "1 h", "1 h 1 min", "1 d", "1 d 1 h"]

expect stems(1500) == "1,500 stems"
