import ./samples { march }

fn wording(problem: Problem) -> Text { "{problem}" }

// People count stops, meals, receipts and direct fares from 1.
test wording {
  :no_stops                                    => "the itinerary has no stops"
  :stop_runs_backward(0)                       => "stop 1 ends before it begins"
  :stops_do_not_join(2)                        => "stop 3 doesn't begin on the day that stop 2 ends"
  :unknown_place("cordoba")                    => "cordoba matches no place in the policy, or several"
  :hosted_meal_outside_trip(1)                 => "hosted meal 2 isn't on a day of the trip"
  :no_exchange_rate("GBP", march(4))           => "there's no exchange rate for GBP on 2027-03-04"
  :conflicting_exchange_rates("GBP", march(4)) => "GBP has two exchange rates on 2027-03-04"
  :ticket_without_journey(0)                   => "receipt 1 is a ticket that names no journey"
  :unknown_journey(1)                          => "receipt 2 names a journey that doesn't exist"
  :repeated_journey(2)                         => "receipt 3 names a journey twice"
  :tip_over_amount(1)                          => "receipt 2 has a tip that's larger than its amount"
  :direct_fare_without_detour(0)               => "direct fare 1 names no detour's first journey"
  :second_direct_fare(2)                       => "direct fare 3 is the second for its detour"
  :too_large                                   => "an amount is too large to work with"
}
