// The input that `assess` is proved to accept. Nothing here runs.

import time { Date }
import ./exchange { ExchangeRate }
import ./itinerary { Stop, is_in_order }
import ./meals { DatedMeal }
import ./policy { Policy }
import ./receipts { Receipt }
import ./rules { has_begun }

pub spec fn has_rates(place: Str, policy: Policy) -> Bool {
  policy.places.has(place) or policy.elsewhere is not none
}

// Each night is spent in exactly one place, and that place has rates. A trip without a night needs
// those of its last stop.
pub spec fn is_itinerary(stops: [Stop], policy: Policy) -> Bool {
  if stops.is_empty() or not is_in_order(stops) { return false }
  last = stops[stops.size - 1]
  if stops[0].arrives == last.leaves { return has_rates(last.place, policy) }
  every stop in stops { stop.arrives == stop.leaves or has_rates(stop.place, policy) }
}

pub spec fn are_during_trip(hosted: [DatedMeal], stops: [Stop]) -> Bool {
  stops.size > 0 and every meal in hosted {
    stops[0].arrives.day_number()
      <= meal.date.day_number()
      <= stops[stops.size - 1].leaves.day_number()
  }
}

pub spec fn has_no_conflict(rates: [ExchangeRate]) -> Bool {
  every a in rates, b in rates {
    if a.currency == b.currency and a.since == b.since { a == b }
  }
}

pub spec fn has_exchange_rate(currency: Str, date: Date, home: Str, rates: [ExchangeRate]) -> Bool {
  currency == home or any rate in rates { has_begun(rate, currency, date) }
}

pub spec fn can_convert(receipts: [Receipt], home: Str, rates: [ExchangeRate]) -> Bool {
  every receipt in receipts {
    has_exchange_rate(receipt.currency, receipt.date, home, rates)
  }
}
