// What can keep a trip from being assessed at all.

import time { Date }

// A fault in the input, which someone has to correct. An index counts from 0, in the list that was
// passed in.
pub type Problem =
  // The itinerary is empty.
  | no_stops
  // This stop is left before it's reached.
  | stop_runs_backward(index: Size)
  // This stop doesn't begin on the day that the one before it ends.
  | stops_do_not_join(index: Size)
  // This place isn't listed exactly. Either it matches several, or it matches none and the policy
  // has no rates for `elsewhere`.
  | unknown_place(place: Text)
  // This hosted meal isn't on a day of the trip.
  | hosted_meal_outside_trip(index: Size)
  // This currency has no rate from this date or before.
  | no_exchange_rate(currency: Text, date: Date)
  // A receipt needs this currency's rate from this date, and there are two of different value.
  | conflicting_exchange_rates(currency: Text, date: Date)
  // This receipt is a ticket that names no journey.
  | ticket_without_journey(index: Size)
  // This receipt is a ticket for a journey that the trip doesn't have.
  | unknown_journey(index: Size)
  // This receipt is a ticket that names one journey twice.
  | repeated_journey(index: Size)
  // This receipt's tip is larger than its amount.
  | tip_over_amount(index: Size)
  // This direct fare doesn't name the first journey of a detour.
  | direct_fare_without_detour(index: Size)
  // This direct fare is for the same detour as an earlier one.
  | second_direct_fare(index: Size)
  // An amount or a total doesn't fit in 64 bits.
  | too_large

Problem is Shown {
  fn text(self) -> Text {
    match self {
      :no_stops => "the itinerary has no stops"
      :stop_runs_backward(index) => "stop {index + 1} ends before it begins"
      :stops_do_not_join(index) =>
        "stop {index + 1} doesn't begin on the day that stop {index} ends"
      :unknown_place(place) => "{place} matches no place in the policy, or several"
      :hosted_meal_outside_trip(index) => "hosted meal {index + 1} isn't on a day of the trip"
      :no_exchange_rate(currency, date) => "there's no exchange rate for {currency} on {date}"
      :conflicting_exchange_rates(currency, date) => "{currency} has two exchange rates on {date}"
      :ticket_without_journey(index) => "receipt {index + 1} is a ticket that names no journey"
      :unknown_journey(index) => "receipt {index + 1} names a journey that doesn't exist"
      :repeated_journey(index) => "receipt {index + 1} names a journey twice"
      :tip_over_amount(index) => "receipt {index + 1} has a tip that's larger than its amount"
      :direct_fare_without_detour(index) =>
        "direct fare {index + 1} names no detour's first journey"
      :second_direct_fare(index) => "direct fare {index + 1} is the second for its detour"
      :too_large => "an amount is too large to work with"
    }
  }
}
