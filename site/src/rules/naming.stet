// How customers are told apart, since several may be in one city.
import unicode
import ./reach { Customer }

// Capitals don't count, and nor do spaces at either end.
fn city_key(customer: Customer) -> Text { unicode.name_key(customer.city) }

pub fn are_namesakes(one: Customer, other: Customer) -> Bool {
  city_key(one) == city_key(other) and unicode.name_key(one.name) == unicode.name_key(other.name)
}

pub spec fn has_no_namesakes(customers: [Customer]) -> Bool {
  every one in customers {
    every other in customers { one.id == other.id or not are_namesakes(one, other) }
  }
}

// The city, and the name too if there is one.
pub fn full_label(customer: Customer) -> Text {
  name = unicode.trim(customer.name)
  if name.is_empty() { customer.city } else { "{unicode.trim(customer.city)} ({name})" }
}

// The keys of the cities that have more than one customer.
pub fn shared_cities(customers: [Customer]) -> Set<Text> {
  claim every city: Text {
    result.has(city) == (customers.count(it => city_key(it) == city) > 1)
  }

  var seen = Set<Text>(), shared = Set<Text>()
  for at, customer in customers {
    invariant every city: Text {
      count = customers[..at].count(it => city_key(it) == city)
      seen.has(city) == (count > 0) and shared.has(city) == (count > 1)
    }

    city = city_key(customer)
    if seen.has(city) { shared.add(city) } else { seen.add(city) }
  }

  shared
}

// The city alone will do, unless it's among those that are shared.
pub fn label(customer: Customer, shared: Set<Text>) -> Text {
  if shared.has(city_key(customer)) { full_label(customer) } else { customer.city }
}
