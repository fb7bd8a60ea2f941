// The input that `assess` is proved to accept. Nothing here runs.

part proofs/valid

import time { Date }
import ./exchange { ExchangeRate }
import ./itinerary { Stop, is_in_order }
import ./journeys { DirectFare }
import ./meals { DatedMeal }
import ./policy { Policy, Rates }
import ./receipts { Receipt }
import ./terms { converts_to, day_trip_stop, is_in_force, is_personal_stop, rates_of, worth }

pub spec fn has_rates(place: Str, policy: Policy) -> Bool { rates_of(place, policy) is not none }

// Each night is spent in exactly one place, and that place has rates. A trip without a night needs
// those of the stop that it goes by.
pub spec fn is_itinerary(stops: [Stop], policy: Policy) -> Bool {
  if stops.is_empty() or not is_in_order(stops) { return false }
  if stops[0].arrives == stops[stops.size - 1].leaves {
    return has_rates(stops[day_trip_stop(stops)].place, policy)
  }

  every stop in stops { stop.arrives == stop.leaves or has_rates(stop.place, policy) }
}

pub spec fn are_during_trip(hosted: [DatedMeal], stops: [Stop]) -> Bool {
  stops.size > 0 and every meal in hosted {
    stops[0].arrives.day_number()
      <= meal.date.day_number()
      <= stops[stops.size - 1].leaves.day_number()
  }
}

// Each ticket names some of the trip's journeys, once each.
pub spec fn name_journeys(receipts: [Receipt], journey_count: Int) -> Bool {
  every receipt in receipts {
    if receipt.expense is :ticket(named) { are_journeys(named, journey_count) }
  }
}

pub spec fn are_journeys(named: [Int], journey_count: Int) -> Bool {
  named.size > 0
    and (every journey in named { 0 <= journey < journey_count })
    and every later in 0..named.size, earlier in 0..later { named[earlier] != named[later] }
}

pub spec fn include_their_tips(receipts: [Receipt]) -> Bool {
  every receipt in receipts { receipt.tip <= receipt.amount }
}

// Each names the journey into a run of personal stops, and no two name the same one.
pub spec fn are_direct_fares(fares: [DirectFare], stops: [Stop]) -> Bool {
  (every fare in fares {
    is_personal_stop(fare.journey, stops) and not is_personal_stop(fare.journey - 1, stops)
  })
    and every later in 0..fares.size, earlier in 0..later {
      fares[earlier].journey != fares[later].journey
    }
}

pub spec fn has_conflict(currency: Str, since: Date, rates: [ExchangeRate]) -> Bool {
  any a in rates, b in rates {
    a.currency == currency
      and a.since == since
      and b.currency == currency
      and b.since == since
      and a.home * b.foreign != b.home * a.foreign
  }
}

// Only the rates that are in force on the date matter.
pub spec fn has_exchange_rate(currency: Str, date: Date, home: Str, rates: [ExchangeRate]) -> Bool {
  currency == home or any rate in rates {
    is_in_force(rate, currency, date, rates) and not has_conflict(currency, rate.since, rates)
  }
}

pub spec fn can_convert(receipts: [Receipt], home: Str, rates: [ExchangeRate]) -> Bool {
  every receipt in receipts {
    has_exchange_rate(receipt.currency, receipt.date, home, rates)
  }
}

spec fn agree_on(currency: Str, date: Date, rates: [ExchangeRate], others: [ExchangeRate]) -> Bool {
  every rate: ExchangeRate {
    (rates.has(rate) and is_in_force(rate, currency, date, rates))
      == (others.has(rate) and is_in_force(rate, currency, date, others))
  }
}

// Two lists of rates that differ only where a receipt doesn't need them treat it alike: both
// convert it or neither does, and to the same amount.
pub proof fn unneeded_rates_change_nothing(
  receipt: Receipt,
  home: Str,
  rates: [ExchangeRate],
  others: [ExchangeRate],
) {
  spec (currency, date) = (receipt.currency, receipt.date)

  require agree_on(currency, date, rates, others)

  claim has_exchange_rate(currency, date, home, rates)
    == has_exchange_rate(currency, date, home, others)
  claim if currency != home and has_exchange_rate(currency, date, home, rates) {
    every a: Int, b: Int {
      if converts_to(a, receipt.amount, currency, date, rates)
          and converts_to(b, receipt.amount, currency, date, others) {
        a == b
      }
    }
  }

  keeps_exchange_rate(currency, date, home, rates, others)
  keeps_exchange_rate(currency, date, home, others, rates)
  prove every a in rates, b in rates {
    if a.home * b.foreign == b.home * a.foreign {
      worth(receipt.amount, a) == worth(receipt.amount, b)
    }
  } by {
    equal_rates_agree(receipt.amount, a, b)
  }
}

// These aren't limits on the input. Within them the totals are sure to fit, on a trip of any
// length.
pub const safe_amount = 100_000_000_000
pub const safe_receipt_count = 10_000_000

pub spec fn are_safe(rates: Rates) -> Bool {
  max(max(rates.breakfast, rates.lunch), max(rates.dinner, rates.incidentals)) <= safe_amount
}

pub spec fn has_safe_rates(policy: Policy) -> Bool {
  (every _, rates in policy.places { are_safe(rates) })
    and if policy.elsewhere is some(rates) { are_safe(rates) } else { true }
}

pub spec fn is_safe(amount: Int, currency: Str, home: Str, rates: [ExchangeRate]) -> Bool {
  if currency == home { return amount <= safe_amount }
  every rate in rates {
    rate.currency != currency or amount * rate.home <= safe_amount * rate.foreign
  }
}

pub spec fn has_safe_amounts(receipts: [Receipt], home: Str, rates: [ExchangeRate]) -> Bool {
  receipts.size <= safe_receipt_count
    and every receipt in receipts { is_safe(receipt.amount, receipt.currency, home, rates) }
}
