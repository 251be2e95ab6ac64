// Every customer, with those that are out of reach struck out.
import ../rules/outlook { Prospect }
import ../words

pub view Cities(prospects: [Prospect]) {
  <p class="cities">
    for prospect in prospects key prospect.customer.id {
      if prospect.is_open() {
        <span class="open">{words.label(prospect.customer)}</span>
      } else {
        <s><span class="sr-only">"not "</span>{words.label(prospect.customer)}</s>
      }
    }
  </p>
}
