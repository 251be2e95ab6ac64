// How customers are told apart, since several may be in one city.
import unicode
import ./reach { Customer }

// Capitals don't count, and nor do spaces at either end.
fn city_key(customer: Customer) -> Text { unicode.name_key(customer.city) }

pub fn are_namesakes(one: Customer, other: Customer) -> Bool {
  city_key(one) == city_key(other) and unicode.name_key(one.name) == unicode.name_key(other.name)
}

pub spec fn has_no_namesakes(customers: [Customer]) -> Bool {
  every one in customers {
    every other in customers { one.id == other.id or not are_namesakes(one, other) }
  }
}

// The city, and the name too if there is one.
pub fn full_label(customer: Customer) -> Text {
  name = unicode.trim(customer.name)
  if name.is_empty() { customer.city } else { "{unicode.trim(customer.city)} ({name})" }
}
