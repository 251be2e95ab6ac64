// Whether some flowers will still do for a customer, when their order leaves.
import ./aging { Celsius, Life, life_of }
import ./reach { Customer, Flower, are_fit_after, is_deadline, minimum_life, minutes_to_leave }

pub type Standing =
  | on_course
  | leave_within(minutes: Int)
  | cool_within(minutes: Int)
  | wont_make_it

// The minutes until an order leaves, who it's for, and how cold the cooler is meanwhile. A late
// order has none to wait.
pub data Trip { wait: Size, is_late: Bool, customer: Customer, cooler: Celsius }

// The flower stays where it is for `delay`, waits out the rest in the cooler, and then arrives with
// the customer's minimum.
spec fn is_fit_if_cooled(flower: Flower, delay: Int, trip: Trip) -> Bool {
  (curve, customer) = (flower.variety.curve, trip.customer)
  waiting = delay * flower.climate.pace + (trip.wait - delay) * curve.pace(trip.cooler)
  journey = customer.journey_hours * 60 * curve.pace(customer.journey_celsius)
  flower.life - waiting - journey >= minimum_life(customer)
}

pub spec fn are_fit_if_cooled(flowers: [Flower], delay: Int, trip: Trip) -> Bool {
  every flower in flowers { is_fit_if_cooled(flower, delay, trip) }
}

pub spec fn is_true_standing(standing: Standing, flowers: [Flower], trip: Trip) -> Bool {
  if are_fit_after(flowers, trip.wait, trip.customer) {
    if trip.is_late {
      standing is :leave_within(minutes) and is_deadline(minutes, flowers, trip.customer)
    } else {
      standing == :on_course
    }
  } else if are_fit_if_cooled(flowers, 0, trip) {
    standing is :cool_within(minutes)
      and 0 <= minutes < trip.wait
      and are_fit_if_cooled(flowers, minutes, trip)
      and not are_fit_if_cooled(flowers, minutes + 1, trip)
  } else {
    standing == :wont_make_it
  }
}

pub fn standing_for(flowers: [Flower], trip: Trip) -> Standing {
  claim is_true_standing(result, flowers, trip)

  // A card that can't reach the customer even now is never given hope.
  claim result == :wont_make_it or are_fit_after(flowers, 0, trip.customer)

  at_risk = flowers.filter(flower => spare_life(flower, flower.climate.pace, trip) < 0)
  if at_risk.is_empty() {
    if not trip.is_late { return :on_course }
    left = minutes_to_leave(flowers, trip.customer) else panic("a safe card has no deadline")
    return :leave_within(left)
  }

  if flowers.any(flower => spare_life(flower, cold_pace(flower, trip), trip) < 0) {
    return :wont_make_it
  }

  first = at_risk.min_by(flower => minutes_to_cool(flower, trip)) else panic("it's empty")
  minutes = minutes_to_cool(first, trip)
  prove every flower in flowers { is_fit_if_cooled(flower, minutes, trip) } by {
    is_at_risk = spare_life(flower, flower.climate.pace, trip) < 0
    sooner_will_do(
      flower,
      minutes,
      if is_at_risk { minutes_to_cool(flower, trip) } else { trip.wait },
      trip,
    )
  }

  :cool_within(minutes)
}

fn cold_pace(flower: Flower, trip: Trip) -> Int { flower.variety.curve.pace(trip.cooler) }

// What the flower would arrive with beyond the minimum, if it waited at this pace.
fn spare_life(flower: Flower, pace: Int, trip: Trip) -> Life {
  customer = trip.customer
  journey = customer.journey_hours * 60 * flower.variety.curve.pace(customer.journey_celsius)
  flower.life - trip.wait * pace - journey - life_of(customer.minimum_days)
}

// Each minute out of the cooler costs the difference between the two paces.
fn minutes_to_cool(flower: Flower, trip: Trip) -> Int {
  require spare_life(flower, flower.climate.pace, trip) < 0
  require spare_life(flower, cold_pace(flower, trip), trip) >= 0
  claim 0 <= result < trip.wait
  claim is_fit_if_cooled(flower, result, trip) and not is_fit_if_cooled(flower, result + 1, trip)

  cold = cold_pace(flower, trip)
  spare_life(flower, cold, trip) / (flower.climate.pace - cold)
}

// A flower that can be cooled now, or else after some time, can be cooled at any minute between.
proof fn sooner_will_do(flower: Flower, delay: Int, later: Int, trip: Trip) {
  require is_fit_if_cooled(flower, 0, trip) and is_fit_if_cooled(flower, later, trip)
  require 0 <= delay <= later
  claim is_fit_if_cooled(flower, delay, trip)
}
