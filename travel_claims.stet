// Works out the daily allowances and allowable receipts for a business trip, and gives a reason for
// every amount that it cuts.

must only panic explicitly

part src/proofs/assess

import ./src/allowances {
  Allowance, allowances_for, are_allowances_for, is_allowance_for, share_of,
}
import ./src/due
import ./src/duplicates
import ./src/exchange { Exchange, ExchangeRate }
import ./src/hotels
import ./src/itinerary { Stop, TravelDay, travel_days }
import ./src/journeys { DirectFare, DirectFares }
import ./src/meal_receipts
import ./src/meals { DatedMeal, Meal, PaidMeals }
import ./src/policy { Policy }
import ./src/problem { Problem }
import ./src/proofs/due_keeps_rules
import ./src/receipts { AssessedReceipt, Receipt }
import ./src/rules
import ./src/terms
import ./src/tickets
import ./src/tips
import ./src/trip_policy { TripPolicy }
import ./src/valid
import ./src/verdict { Amount, Verdict }

// What an employee comes home with.
pub data Trip {
  // The itinerary, in order. Each stop begins on the day that the one before it ends.
  stops: List<Stop>,
  receipts: List<Receipt> = [],
  // The meals that the host paid for.
  hosted_meals: List<DatedMeal> = [],
  // At most one for each detour.
  direct_fares: List<DirectFare> = [],
}

// The sums of all of an assessment's verdicts.
pub data Totals { claimed: Amount, approved: Amount, refused: Amount }
  where refused == claimed - approved

// The decisions on a trip. Every amount is in the policy's currency.
pub data Assessment {
  // One for each day of the trip, in order.
  allowances: List<Allowance>,
  // One for each receipt, in the order that they were handed in.
  receipts: List<AssessedReceipt>,
  totals: Totals,
}

// Decides how much of a trip the company pays for.
export fn assess(trip: Trip, policy: Policy, exchange_rates: [ExchangeRate]) -> Assessment
    fails Problem {
  claim never panics

  // Faulty input is never assessed, and any other is, unless an amount is too large.
  claim if succeeds { is_valid(trip, policy, exchange_rates) }
  claim if is_valid(trip, policy, exchange_rates) { succeeds or fails :too_large }
  claim if is_valid(trip, policy, exchange_rates) and is_safe(trip, policy, exchange_rates) {
    succeeds
  }

  // Nothing that's claimed is lost. Verdict and Totals say that their own parts add up.
  claim if succeeds {
    rules.lists_each_receipt(result.receipts, trip.receipts, policy.currency)
  }

  claim if succeeds {
    result.totals.claimed == rules.total_claimed(result.allowances, result.receipts)
      and result.totals.approved == rules.total_approved(result.allowances, result.receipts)
  }

  // A foreign receipt claims what it's worth at the rate for its date.
  claim if succeeds {
    rules.converts_each_receipt(result.receipts, policy.currency, exchange_rates)
  }

  // Each day uses the rate for the place slept, or last slept on the day home.
  claim if succeeds { rules.lists_each_day_once(result.allowances, trip.stops) }
  claim if succeeds { rules.goes_by_place_slept(result.allowances, trip.stops) }
  claim if succeeds {
    every day in result.allowances { rules.claims_rates_of_place(day, policy) }
  }

  // A personal stop without a night never sets a business day's rate.
  claim if succeeds { rules.ignores_personal_visits(result.allowances, trip.stops) }

  // A meal is never paid through both an allowance and a receipt.
  claim if succeeds { rules.pays_no_meal_twice(result.allowances, result.receipts) }

  // That holds for a breakfast on a hotel bill too.
  claim if succeeds {
    rules.pays_hotel_breakfasts_once(result.allowances, result.receipts, trip.stops)
  }

  // A meal that the host paid for is paid through neither.
  claim if succeeds {
    rules.pays_for_none_of(trip.hosted_meals, result.allowances, result.receipts)
  }

  // A day that's spent only at personal stops earns no allowance.
  claim if succeeds { rules.pays_no_side_trip(result.allowances, trip.stops) }

  // Meals and "other" expenses aren't paid on such a day, or on one outside the trip.
  claim if succeeds { rules.pays_no_stray_receipt(result.receipts, trip.stops) }

  // A personal night isn't paid, and nor is one outside the trip.
  claim if succeeds {
    rules.pays_only_business_nights(result.allowances, result.receipts, trip.stops)
  }

  // No night costs more than its cap, however many bills cover it.
  claim if succeeds {
    rules.keeps_hotel_caps(result.allowances, result.receipts, trip.stops, policy)
  }

  // A meal's receipts never cost more than its meal cap and its tip cap together.
  claim if succeeds {
    rules.keeps_meal_caps(result.allowances, result.receipts, policy)
  }

  // No meal loses by a tip that's stated, or gains more than its tips.
  claim if succeeds {
    dining = dining_of(result.receipts, trip, policy, exchange_rates)
    due.tips_only_add(result.allowances, result.receipts, dining)
  }

  // A detour's tickets never cost more than its direct fare, however many there are.
  claim if succeeds {
    rules.keeps_direct_fares(result.receipts, trip.stops, trip.direct_fares)
  }

  // No ticket is paid for a detour that ends where it began.
  claim if succeeds { rules.pays_no_excursion(result.receipts, trip.stops) }

  // A receipt that's handed in twice is paid at most once.
  claim if succeeds { rules.pays_no_copy(result.receipts) }
  claim if succeeds {
    due.refuses_copies(result.receipts, terms.filings(trip.receipts, trip.stops))
  }

  // So is a numbered bill, whatever dates its copies carry.
  claim if succeeds { rules.pays_each_bill_once(result.receipts) }

  // An unnumbered ticket isn't paid along with an equal one, numbered or not, for any of its
  // journeys.
  claim if succeeds { rules.pays_no_journey_twice(result.receipts) }

  // A stay isn't paid again through its card slip, on whichever of its days the card was charged.
  claim if succeeds { rules.pays_no_hotel_slip(result.receipts) }

  // A meal or a hotel bill isn't paid through a copy that hides what it's for.
  claim if succeeds { rules.pays_no_disguise(result.receipts, trip.receipts) }

  // All that's due is paid, and no more.
  claim if succeeds { due.pays_incidentals(result.allowances, trip.stops, policy) }
  claim if succeeds {
    charges = due.charges(result.receipts, trip.receipts, trip.stops)
    nights = due.nights(result.allowances, trip.stops, policy)
    due.pays_other_expenses(result.receipts, charges)
      and due.pays_hotels(result.receipts, charges, nights)
      and due.pays_tickets(result.receipts, charges, route_of(trip))
  }

  claim if succeeds {
    dining = dining_of(result.receipts, trip, policy, exchange_rates)
    due.pays_meals(result.allowances, result.receipts, dining)
  }

  // The order of these steps decides which problem is named, and which reason a cut gets. First the
  // trip is checked.
  days = travel_days(trip.stops)
  proof places_agree(days, trip.stops, policy)
  direct_fares = DirectFares(trip.direct_fares, trip.stops)
  tickets.check_journeys(trip.receipts, trip.stops.size + 1)
  tips.check_amounts(trip.receipts)

  // Each receipt is converted, and refused whole if it's from the wrong day or is a copy.
  exchange = Exchange(policy.currency, exchange_rates)
  var items = receipts.screen(trip.receipts, days, exchange)
  spec after_screening = items
  duplicates.refuse_copies(edit items, days)
  spec after_duplicates = items

  // Hotel bills are cut night by night, and tickets journey by journey.
  trip_policy = TripPolicy(policy, days)
  hotels.apply_caps(edit items, days, trip_policy)
  spec after_hotels = items
  tickets.cut_detours(edit items, trip.stops, direct_fares)
  spec after_tickets = items
  proof receipts_fit(items)

  // A meal is paid by the first that applies: the host, a hotel bill, its receipts or its
  // allowance.
  var paid_meals = meals.paid_by_host(trip.hosted_meals, days)
  spec paid_by_host = paid_meals
  hotels.add_breakfasts(edit paid_meals, items, days)
  spec paid_by_host_or_hotel = paid_meals
  meal_receipts.settle(edit items, edit paid_meals, days, trip_policy, exchange)
  allowances = allowances_for(days, trip_policy, paid_meals)

  // The rest is the proof that those steps keep the claims above.
  spec steps = Steps {
    trip,
    policy,
    exchange,
    days,
    after_screening,
    after_duplicates,
    after_hotels,
    after_tickets,
    after_meals: items,
    paid_by_host,
    paid_by_host_or_hotel,
    paid_meals,
    allowances,
  }

  proof days_keep_the_rules(steps)
  proof visits_set_no_rate(allowances, trip.stops)
  proof receipts_keep_the_rules(steps)
  proof travel_keeps_the_rules(steps)
  proof provided_meals_agree(steps)
  proof meals_keep_the_rules(steps)
  proof meals_get_their_due(steps)
  proof receipts_fit(items)
  proof allowances_fit(allowances, trip.stops, policy)

  Assessment { totals: add_up(allowances, items), allowances, receipts: items }
}

spec fn dining_of(
  items: [AssessedReceipt],
  trip: Trip,
  policy: Policy,
  exchange_rates: [ExchangeRate],
) -> due.Dining {
  charges = due.charges(items, trip.receipts, trip.stops)
  due.Dining {
    charges,
    tips: due.tips_within(charges, due.tips_of(trip.receipts, policy.currency, exchange_rates)),
    hosted: trip.hosted_meals,
    stops: trip.stops,
    policy,
  }
}

spec fn route_of(trip: Trip) -> due.Route {
  due.Route { stops: trip.stops, fares: trip.direct_fares }
}

spec fn is_valid(trip: Trip, policy: Policy, exchange_rates: [ExchangeRate]) -> Bool {
  valid.is_itinerary(trip.stops, policy)
    and valid.are_during_trip(trip.hosted_meals, trip.stops)
    and valid.are_direct_fares(trip.direct_fares, trip.stops)
    and valid.name_journeys(trip.receipts, trip.stops.size + 1)
    and valid.include_their_tips(trip.receipts)
    and valid.can_convert(trip.receipts, policy.currency, exchange_rates)
}

spec fn is_safe(trip: Trip, policy: Policy, exchange_rates: [ExchangeRate]) -> Bool {
  valid.has_safe_rates(policy)
    and valid.has_safe_amounts(trip.receipts, policy.currency, exchange_rates)
}

fn add_up(allowances: [Allowance], items: [AssessedReceipt]) -> Totals fails Problem {
  claim succeeds or fails :too_large
  claim succeeds == (rules.total_claimed(allowances, items) <= Int.max_value())
  claim if succeeds { result.claimed == rules.total_claimed(allowances, items) }
  claim if succeeds { result.approved == rules.total_approved(allowances, items) }

  var totals = Totals { claimed: 0, approved: 0, refused: 0 }
  for allowance in allowances {
    totals.add(allowance.breakfast)
    totals.add(allowance.lunch)
    totals.add(allowance.dinner)
    totals.add(allowance.incidentals)
  }

  for item in items { totals.add(item.verdict) }
  totals
}

fn Totals.add(edit self, verdict: Verdict) fails Problem {
  @claimed = @claimed.checked_add(verdict.claimed) else fail :too_large
  @approved += verdict.approved
  @refused += verdict.refused
}
