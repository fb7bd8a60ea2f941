// Each stage of `assess` says what it does in terms of the days that `travel_days` made, and of
// the stage before it. These lemmas put those together, in terms of the trip and the answer.

part of travel_claims

proof fn days_keep_the_rules(
  allowances: [Allowance],
  paid: PaidMeals,
  days: [TravelDay],
  stops: [Stop],
  policy: Policy,
) {
  require itinerary.are_days_of(days, stops), are_allowances_for(allowances, days, policy, paid)
  claim rules.lists_each_day_once(allowances, stops)
  claim rules.goes_by_place_slept(allowances, stops)
  claim every day in allowances { rules.claims_rates_of_place(day, policy) }
  claim rules.pays_no_side_trip(allowances, stops)
  claim due.pays_incidentals(allowances, stops, policy)
  claim due.nights(allowances, stops, policy) == hotels.nights_of(days, policy)

  itinerary.side_trips_are_not_business(stops)
  prove every day in allowances, kind: Meal {
    terms.is_business_day(day.date, stops) or day.part(kind).approved == 0
  }
}

proof fn visits_set_no_rate(allowances: [Allowance], stops: [Stop]) {
  require itinerary.is_in_order(stops), rules.lists_each_day_once(allowances, stops)
  require rules.goes_by_place_slept(allowances, stops)
  claim rules.ignores_personal_visits(allowances, stops)

  prove every i in 0..allowances.size - 1 {
    any stop in stops {
      stop.arrives != stop.leaves and stop.place == allowances[i].place
    }
  } by {
    itinerary.each_night_has_a_stop(stops, allowances[i].date.day_number())
  }
}

spec fn changes_only_travel(items: [AssessedReceipt], earlier: [AssessedReceipt]) -> Bool {
  items.size == earlier.size and every i, item in items {
    item.receipt.expense is :hotel(_, _) | :ticket(_) or item == earlier[i]
  }
}

// Hotel bills and tickets are cut one after the other, and neither stage affects the other.
proof fn caps_combine(
  capped: [AssessedReceipt],
  lodged: [AssessedReceipt],
  admitted: [AssessedReceipt],
  nights: [due.Night],
  route: due.Route,
) {
  require receipts.only_cut(lodged, admitted), hotels.changes_only_hotels(lodged, admitted)
  require due.pays_hotels(lodged, receipts.standing(admitted), nights)
  require receipts.only_cut(capped, lodged), tickets.changes_only_tickets(capped, lodged)
  require due.pays_tickets(capped, receipts.standing(lodged), route)
  claim receipts.only_cut(capped, admitted) and changes_only_travel(capped, admitted)
  claim due.pays_hotels(capped, receipts.standing(admitted), nights)
  claim due.pays_tickets(capped, receipts.standing(admitted), route)

  due.only_tickets_count(capped, receipts.standing(lodged), receipts.standing(admitted), route)
}

// The receipts are given as they are at the end, and then after each stage before that.
proof fn receipts_keep_the_rules(
  items: [AssessedReceipt],
  capped: [AssessedReceipt],
  admitted: [AssessedReceipt],
  screened: [AssessedReceipt],
  days: [TravelDay],
  trip: Trip,
  policy: Policy,
  rates: [ExchangeRate],
) {
  require itinerary.are_days_of(days, trip.stops)
  require rules.lists_each_receipt(screened, trip.receipts, policy.currency)
  require rules.converts_each_receipt(screened, policy.currency, rates)
  require receipts.keeps_business_days(screened, days)
  require receipts.only_cut(admitted, screened)
  require duplicates.refuses_just_copies(admitted, screened, days)
  require receipts.only_cut(capped, admitted), changes_only_travel(capped, admitted)
  require due.pays_hotels(capped, receipts.standing(admitted), hotels.nights_of(days, policy))
  require due.pays_tickets(capped, receipts.standing(admitted), route_of(trip))
  require receipts.only_cut(items, capped), meal_receipts.changes_only_meals(items, capped)

  spec charges = receipts.standing(admitted)

  claim rules.lists_each_receipt(items, trip.receipts, policy.currency)
  claim rules.converts_each_receipt(items, policy.currency, rates)
  claim rules.pays_no_copy(items) and rules.pays_each_bill_once(items)
  claim rules.pays_no_journey_twice(items)
  claim due.refuses_copies(items, terms.filings(trip.receipts, trip.stops))
  claim rules.pays_no_disguise(items, trip.receipts) and rules.pays_no_hotel_slip(items)
  claim rules.pays_no_stray_receipt(items, trip.stops)
  claim due.charges(items, trip.receipts, trip.stops) == charges
  claim due.pays_other_expenses(items, charges)
  claim due.pays_hotels(items, charges, hotels.nights_of(days, policy))
  claim due.pays_tickets(items, charges, route_of(trip))
  claim meals_ask_for(charges, capped) and have_same_meals(charges, receipts.standing(capped))

  itinerary.finds_business_days(days, trip.stops)
  itinerary.side_trips_are_not_business(trip.stops)
  prove screened.map(item => item.receipt) == trip.receipts
  filings_agree(trip.receipts, days, trip.stops)
  due_keeps_rules.copies_keep_the_rules(items, trip.receipts, trip.stops)
}

proof fn filings_agree(handed_in: [Receipt], days: [TravelDay], stops: [Stop]) {
  require itinerary.are_days_of(days, stops)
  claim duplicates.filings_of(handed_in, days) == terms.filings(handed_in, stops)

  itinerary.finds_business_days(days, stops)
  prove every i, receipt in handed_in {
    duplicates.filings_of(handed_in, days)[i].is_for_business
      == terms.is_for_business(receipt, stops)
  } by {
    if receipt.expense is :hotel(nights, _) {
      itinerary.finds_business_nights(days, stops, receipt.date, nights)
    }
  }
}

spec fn meals_ask_for(charges: [due.Charge], items: [AssessedReceipt]) -> Bool {
  opaque
  every meal: DatedMeal {
    due.spent_on(meal, charges) == terms.paid_by_receipts(meal, items)
  }
}

spec fn have_same_meals(charges: [due.Charge], others: [due.Charge]) -> Bool {
  charges.size == others.size and every i, charge in charges {
    charge.expense == others[i].expense and (charge.expense is not :meal(_) or charge == others[i])
  }
}

// Says that `provided` has the hosted meals and the hotel breakfasts, and no other meal of the
// trip.
spec fn are_provided(
  provided: PaidMeals,
  items: [AssessedReceipt],
  days: [TravelDay],
  trip: Trip,
) -> Bool {
  opaque
  (every meal in trip.hosted_meals { provided.has(meal) }) and every day in days, kind: Meal {
    meal = DatedMeal { date: day.date, meal: kind }
    provided.has(meal) == due.is_provided(meal, trip.hosted_meals, items, trip.stops)
  }
}

proof fn provided_meals_agree(
  provided: PaidMeals,
  by_host: PaidMeals,
  items: [AssessedReceipt],
  capped: [AssessedReceipt],
  days: [TravelDay],
  trip: Trip,
) {
  require itinerary.are_days_of(days, trip.stops)
  require receipts.only_cut(items, capped), meal_receipts.changes_only_meals(items, capped)
  require every meal: DatedMeal { by_host.has(meal) == trip.hosted_meals.has(meal) }
  require every meal, _ in by_host { provided.has(meal) }
  require every item in capped { hotels.has_breakfasts(provided, item, days, days.size) }
  require hotels.adds_only_breakfasts(provided, by_host, capped, days)
  claim are_provided(provided, items, days, trip)

  itinerary.never_overlap(trip.stops)
}

proof fn meals_keep_the_rules(
  allowances: [Allowance],
  items: [AssessedReceipt],
  paid: PaidMeals,
  provided: PaidMeals,
  days: [TravelDay],
  trip: Trip,
  policy: Policy,
) {
  require itinerary.are_days_of(days, trip.stops), are_provided(provided, items, days, trip)
  require are_allowances_for(allowances, days, policy, paid)
  require meal_receipts.marks_what_it_pays(items, paid, provided)
  claim rules.pays_no_meal_twice(allowances, items)
  claim rules.pays_hotel_breakfasts_once(allowances, items, trip.stops)
  claim rules.pays_for_none_of(trip.hosted_meals, allowances, items)

  prove every day in allowances, meal: DatedMeal {
    if rules.pays_for(day, meal) { not paid.has(meal) and day.part(meal.meal).approved > 0 }
  }

  prove every i in 1..days.size, item in items {
    if terms.is_spent_on(:business, days[i - 1].date.day_number(), trip.stops)
        and terms.hotel_pays_for_breakfast(item, days[i].date) {
      provided.has(DatedMeal { date: days[i].date, meal: :breakfast })
    }
  }
}

proof fn meals_get_their_due(
  allowances: [Allowance],
  items: [AssessedReceipt],
  capped: [AssessedReceipt],
  charges: [due.Charge],
  exchange: Exchange,
  paid: PaidMeals,
  provided: PaidMeals,
  days: [TravelDay],
  trip: Trip,
  policy: Policy,
) {
  require itinerary.are_days_of(days, trip.stops), are_provided(provided, items, days, trip)
  require are_allowances_for(allowances, days, policy, paid), meals_ask_for(charges, capped)
  require meal_receipts.settles(items, paid, capped, provided, days, policy, exchange)
  require have_same_meals(charges, receipts.standing(capped))
  require rules.lists_each_receipt(capped, trip.receipts, policy.currency)

  spec tipped = due.tips_of(trip.receipts, exchange.home_currency, exchange.given)

  claim due.pays_meals(
    allowances,
    items,
    charges,
    due.tips_within(charges, tipped),
    trip.hosted_meals,
    trip.stops,
    policy,
  )

  prove every day in days { itinerary.day_on(days, day.date) == day }
  prove every meal: DatedMeal {
    due.spent_on(meal, due.tips_within(charges, tipped))
      == meal_receipts.tips_on(meal, capped, exchange)
  }
}

proof fn places_agree(days: [TravelDay], stops: [Stop], policy: Policy) {
  require itinerary.are_days_of(days, stops)
  claim valid.is_itinerary(stops, policy)
    == every day in days { valid.has_rates(day.place, policy) }

  itinerary.never_overlap(stops)
  prove every i in 0..days.size - 1 {
    any stop in stops { stop.has_night(days[i].date) }
  } by {
    itinerary.each_night_has_a_stop(stops, days[i].date.day_number())
  }

  prove every stop in stops {
    stop.arrives == stop.leaves
      or days[stop.arrives.day_number() - days[0].date.day_number()].place == stop.place
  }
}

proof fn receipts_fit(items: [AssessedReceipt]) {
  claim if items.all(item => item.verdict.claimed <= valid.safe_amount) {
    items.sum(item => item.verdict.claimed) <= valid.safe_amount * items.size
  }
}

proof fn allowances_fit(allowances: [Allowance], stops: [Stop], policy: Policy) {
  require rules.lists_each_day_once(allowances, stops)
  require every day in allowances { rules.claims_rates_of_place(day, policy) }
  claim if valid.has_safe_rates(policy) {
    allowances.sum(day => day.claimed()) <= 4 * valid.safe_amount * 4_000_000
  }

  if valid.has_safe_rates(policy) { prove allowances.size <= 4_000_000 }
}
