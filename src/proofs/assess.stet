// Each step of `assess` says what it does in terms of the days that `travel_days` made, and of the
// step before it. These lemmas put those together, in terms of the trip and the answer.

part of travel_claims

// One call of `assess`, with what each of its steps left.
spec data Steps {
  trip: Trip,
  policy: Policy,
  exchange: Exchange,
  days: [TravelDay],
  after_screening: [AssessedReceipt],
  after_duplicates: [AssessedReceipt],
  after_hotels: [AssessedReceipt],
  after_tickets: [AssessedReceipt],
  after_meals: [AssessedReceipt],
  paid_by_host: PaidMeals,
  paid_by_host_or_hotel: PaidMeals,
  paid_meals: PaidMeals,
  allowances: [Allowance],
}

// Each of the following says what some of the steps claim.
spec fn Steps.list_days(self) -> Bool {
  itinerary.are_days_of(@days, @trip.stops)
    and are_allowances_for(@allowances, @days, @policy, @paid_meals)
}

spec fn Steps.screen_and_refuse_copies(self) -> Bool {
  @exchange.home_currency == @policy.currency
    and rules.lists_each_receipt(@after_screening, @trip.receipts, @policy.currency)
    and rules.converts_each_receipt(@after_screening, @policy.currency, @exchange.given)
    and receipts.keeps_business_days(@after_screening, @days)
    and receipts.only_cut(@after_duplicates, @after_screening)
    and duplicates.refuses_just_copies(@after_duplicates, @after_screening, @days)
}

spec fn Steps.cut_hotels_and_tickets(self) -> Bool {
  receipts.only_cut(@after_hotels, @after_duplicates)
    and hotels.changes_only_hotels(@after_hotels, @after_duplicates)
    and due.pays_hotels(@after_hotels, @charges(), hotels.nights_of(@days, @policy))
    and valid.are_direct_fares(@trip.direct_fares, @trip.stops)
    and receipts.only_cut(@after_tickets, @after_hotels)
    and tickets.changes_only_tickets(@after_tickets, @after_hotels)
    and due.pays_tickets(@after_tickets, receipts.standing(@after_hotels), route_of(@trip))
}

spec fn Steps.find_provided_meals(self) -> Bool {
  (every meal: DatedMeal { @paid_by_host.has(meal) == @trip.hosted_meals.has(meal) })
    and (every meal, _ in @paid_by_host { @paid_by_host_or_hotel.has(meal) })
    and hotels.adds_only_breakfasts(@paid_by_host_or_hotel, @paid_by_host, @after_tickets, @days)
    and every item in @after_tickets {
      hotels.has_breakfasts(@paid_by_host_or_hotel, item, @days, @days.size)
    }
}

spec fn Steps.cut_only_meals(self) -> Bool {
  receipts.only_cut(@after_meals, @after_tickets)
    and meal_receipts.changes_only_meals(@after_meals, @after_tickets)
}

spec fn Steps.settle_meals(self) -> Bool {
  meal_receipts.settles(
    @after_meals, @paid_meals, @after_tickets, @paid_by_host_or_hotel, @days, @policy, @exchange,
  )
}

// What each receipt asks for before any cap.
spec fn Steps.charges(self) -> [due.Charge] { receipts.standing(@after_duplicates) }

spec fn Steps.dining(self) -> due.Dining {
  dining_of(@after_meals, @trip, @policy, @exchange.given)
}

proof fn days_keep_the_rules(steps: Steps) {
  spec (allowances, stops, policy) = (steps.allowances, steps.trip.stops, steps.policy)

  require steps.list_days()

  claim rules.lists_each_day_once(allowances, stops)
  claim rules.goes_by_place_slept(allowances, stops)
  claim every day in allowances { rules.claims_rates_of_place(day, policy) }
  claim rules.pays_no_side_trip(allowances, stops)
  claim due.pays_incidentals(allowances, stops, policy)
  claim due.nights(allowances, stops, policy) == hotels.nights_of(steps.days, policy)

  prove allowances.size == steps.days.size and every i, day in steps.days {
    is_allowance_for(allowances[i], day, policy, steps.paid_meals)
  }

  prove every day in allowances, kind: Meal {
    terms.is_business_day(day.date, stops) or day.part(kind).approved == 0
  }
}

proof fn visits_set_no_rate(allowances: [Allowance], stops: [Stop]) {
  require itinerary.is_in_order(stops), rules.lists_each_day_once(allowances, stops)
  require rules.goes_by_place_slept(allowances, stops)
  claim rules.ignores_personal_visits(allowances, stops)

  prove every i in 0..allowances.size - 1 {
    any stop in stops {
      stop.arrives != stop.leaves and stop.place == allowances[i].place
    }
  } by {
    itinerary.each_night_has_a_stop(stops, allowances[i].date.day_number())
  }
}

spec fn changes_only_travel(items: [AssessedReceipt], earlier: [AssessedReceipt]) -> Bool {
  items.size == earlier.size and every i, item in items {
    item.receipt.expense is :hotel(_, _) | :ticket(_) or item == earlier[i]
  }
}

// Hotel bills and tickets are cut one after the other, and neither step affects the other.
proof fn caps_combine(steps: Steps) {
  spec (items, route) = (steps.after_tickets, route_of(steps.trip))

  require steps.cut_hotels_and_tickets()

  claim receipts.only_cut(items, steps.after_duplicates)
  claim changes_only_travel(items, steps.after_duplicates)
  claim due.pays_hotels(items, steps.charges(), hotels.nights_of(steps.days, steps.policy))
  claim due.pays_tickets(items, steps.charges(), route)

  due.only_tickets_count(items, receipts.standing(steps.after_hotels), steps.charges(), route)
}

proof fn receipts_keep_the_rules(steps: Steps) {
  spec (items, trip, policy, days) = (steps.after_meals, steps.trip, steps.policy, steps.days)
  spec charges = steps.charges()

  require itinerary.are_days_of(days, trip.stops), steps.screen_and_refuse_copies()
  require steps.cut_hotels_and_tickets(), steps.cut_only_meals()

  claim rules.lists_each_receipt(items, trip.receipts, policy.currency)
  claim rules.converts_each_receipt(items, policy.currency, steps.exchange.given)
  claim rules.pays_no_copy(items) and rules.pays_each_bill_once(items)
  claim rules.pays_no_journey_twice(items)
  claim due.refuses_copies(items, terms.filings(trip.receipts, trip.stops))
  claim rules.pays_no_disguise(items, trip.receipts) and rules.pays_no_hotel_slip(items)
  claim rules.pays_no_stray_receipt(items, trip.stops)
  claim due.charges(items, trip.receipts, trip.stops) == charges
  claim due.pays_other_expenses(items, charges)
  claim due.pays_hotels(items, charges, hotels.nights_of(days, policy))
  claim due.pays_tickets(items, charges, route_of(trip))
  claim meals_ask_for(steps.dining(), steps.after_tickets, steps.exchange)

  caps_combine(steps)
  itinerary.finds_business_days(days, trip.stops)
  itinerary.side_trips_are_not_business(trip.stops)
  prove steps.after_screening.map(item => item.receipt) == trip.receipts
  filings_agree(trip.receipts, days, trip.stops)
  due_keeps_rules.copies_keep_the_rules(items, trip.receipts, trip.stops)
  prove due.charges(items, trip.receipts, trip.stops) == charges
  meal_charges_agree(steps.dining(), steps.after_tickets, trip.receipts, steps.exchange)
}

proof fn filings_agree(handed_in: [Receipt], days: [TravelDay], stops: [Stop]) {
  require itinerary.are_days_of(days, stops)
  claim duplicates.filings_of(handed_in, days) == terms.filings(handed_in, stops)

  itinerary.finds_business_days(days, stops)
  prove every i, receipt in handed_in {
    duplicates.filings_of(handed_in, days)[i].is_for_business
      == terms.is_for_business(receipt, stops)
  } by {
    if receipt.expense is :hotel(nights, _) {
      itinerary.finds_business_nights(days, stops, receipt.date, nights)
    }
  }
}

// Says that what's still approved of `items` comes to each meal's charges and tips.
spec fn meals_ask_for(dining: due.Dining, items: [AssessedReceipt], exchange: Exchange) -> Bool {
  opaque
  every meal: DatedMeal {
    due.spent_on(meal, dining.charges) == terms.paid_by_receipts(meal, items)
      and due.spent_on(meal, dining.tips) == meal_receipts.tips_on(meal, items, exchange)
  }
}

proof fn meal_charges_agree(
  dining: due.Dining,
  items: [AssessedReceipt],
  handed_in: [Receipt],
  exchange: Exchange,
) {
  spec stated = due.tips_of(handed_in, exchange.home_currency, exchange.given)

  require dining.charges.size == items.size, handed_in.size == items.size
  require dining.tips == due.tips_within(dining.charges, stated)
  require every i, charge in dining.charges {
    items[i].receipt == handed_in[i]
      and charge.expense == handed_in[i].expense
      and charge.date == handed_in[i].date
      and if charge.expense is :meal(_) { charge.amount == items[i].verdict.approved }
  }

  claim meals_ask_for(dining, items, exchange)

  prove every meal: DatedMeal {
    due.spent_on(meal, dining.tips) == meal_receipts.tips_on(meal, items, exchange)
  }
}

// Paying what is due keeps the rules on hotels and on detours.
proof fn travel_keeps_the_rules(steps: Steps) {
  spec (allowances, items, trip) = (steps.allowances, steps.after_meals, steps.trip)
  spec charges = due.charges(items, trip.receipts, trip.stops)

  require due.pays_hotels(items, charges, due.nights(allowances, trip.stops, steps.policy))
  require due.pays_tickets(items, charges, route_of(trip))
  require valid.are_direct_fares(trip.direct_fares, trip.stops)

  claim rules.keeps_hotel_caps(allowances, items, trip.stops, steps.policy)
  claim rules.pays_only_business_nights(allowances, items, trip.stops)
  claim rules.keeps_direct_fares(items, trip.stops, trip.direct_fares)
  claim rules.pays_no_excursion(items, trip.stops)

  due_keeps_rules.hotels_keep_the_rules(allowances, items, trip.receipts, trip.stops, steps.policy)
  due_keeps_rules.tickets_keep_the_rules(items, trip.receipts, route_of(trip))
}

// Says that the meals which were paid before any receipt are the hosted ones and the hotel
// breakfasts, and no others of the trip.
spec fn Steps.provide_just_those_meals(self) -> Bool {
  opaque
  (every meal in @trip.hosted_meals { @paid_by_host_or_hotel.has(meal) })
    and every day in @days, kind: Meal {
      meal = DatedMeal { date: day.date, meal: kind }
      @paid_by_host_or_hotel.has(meal)
        == due.is_provided(meal, @trip.hosted_meals, @after_meals, @trip.stops)
    }
}

proof fn provided_meals_agree(steps: Steps) {
  require itinerary.are_days_of(steps.days, steps.trip.stops)
  require steps.find_provided_meals(), steps.cut_only_meals()
  claim steps.provide_just_those_meals()

  (days, stops) = (steps.days, steps.trip.stops)
  itinerary.never_overlap(stops)
  prove every i, day in days {
    terms.is_spent_on(:business, day.date.day_number() - 1, stops)
      == (i > 0 and days[i - 1].night == :business)
  }

  prove every day in days {
    (any item in steps.after_meals { terms.hotel_pays_for_breakfast(item, day.date) })
      == any item in steps.after_tickets { terms.hotel_pays_for_breakfast(item, day.date) }
  }
}

proof fn meals_keep_the_rules(steps: Steps) {
  spec (allowances, items, trip, days) =
    (steps.allowances, steps.after_meals, steps.trip, steps.days)

  require steps.list_days(), steps.provide_just_those_meals()
  require meal_receipts.marks_what_it_pays(items, steps.paid_meals, steps.paid_by_host_or_hotel)

  claim rules.pays_no_meal_twice(allowances, items)
  claim rules.pays_hotel_breakfasts_once(allowances, items, trip.stops)
  claim rules.pays_for_none_of(trip.hosted_meals, allowances, items)

  prove every day in allowances, meal: DatedMeal {
    if rules.pays_for(day, meal) {
      not steps.paid_meals.has(meal) and day.part(meal.meal).approved > 0
    }
  }

  prove every i in 1..days.size, item in items {
    if terms.is_spent_on(:business, days[i - 1].date.day_number(), trip.stops)
        and terms.hotel_pays_for_breakfast(item, days[i].date) {
      steps.paid_by_host_or_hotel.has(DatedMeal { date: days[i].date, meal: :breakfast })
    }
  }
}

proof fn meals_get_their_due(steps: Steps) {
  spec (allowances, items, dining) = (steps.allowances, steps.after_meals, steps.dining())

  require steps.list_days(), steps.provide_just_those_meals(), steps.settle_meals()
  require meals_ask_for(dining, steps.after_tickets, steps.exchange)

  claim due.pays_meals(allowances, items, dining) and due.tips_only_add(allowances, items, dining)
  claim rules.keeps_meal_caps(allowances, items, steps.policy)

  prove every at, day in allowances, kind: Meal { due.pays_meal(day, kind, items, dining) } by {
    meal_gets_its_due(at, kind, dining, steps)
  }

  due_keeps_rules.meals_keep_their_caps(allowances, items, dining)
}

proof fn meal_gets_its_due(at: Int, kind: Meal, dining: due.Dining, steps: Steps) {
  spec (trip, policy) = (steps.trip, steps.policy)

  require steps.list_days(), steps.provide_just_those_meals(), steps.settle_meals()
  require 0 <= at < steps.allowances.size,
    meals_ask_for(dining, steps.after_tickets, steps.exchange)
  require dining.hosted == trip.hosted_meals, dining.stops == trip.stops
  require identical(dining.policy, policy)

  claim due.pays_meal(steps.allowances[at], kind, steps.after_meals, dining)

  (day, allowance) = (steps.days[at], steps.allowances[at])
  meal = DatedMeal { date: day.date, meal: kind }
  rate = allowance.part(kind).claimed
  prove is_allowance_for(allowance, day, policy, steps.paid_meals)
  prove itinerary.day_on(steps.days, day.date) == day
  prove share_of(rate, day, policy.partial_day_percent)
    == due.earned(rate, day.date, trip.stops, policy)
  prove steps.paid_by_host_or_hotel.has(meal)
    == due.is_provided(meal, trip.hosted_meals, steps.after_meals, trip.stops)
  prove due.spent_on(meal, dining.charges) == terms.paid_by_receipts(meal, steps.after_tickets)
  prove due.spent_on(meal, dining.tips)
    == meal_receipts.tips_on(meal, steps.after_tickets, steps.exchange)
}

proof fn places_agree(days: [TravelDay], stops: [Stop], policy: Policy) {
  require itinerary.are_days_of(days, stops)
  claim valid.is_itinerary(stops, policy)
    == every day in days { valid.has_rates(day.place, policy) }

  itinerary.never_overlap(stops)
  prove every i in 0..days.size - 1 {
    any stop in stops { stop.has_night(days[i].date) }
  } by {
    itinerary.each_night_has_a_stop(stops, days[i].date.day_number())
  }

  prove every stop in stops {
    stop.arrives == stop.leaves
      or days[stop.arrives.day_number() - days[0].date.day_number()].place == stop.place
  }
}

proof fn receipts_fit(items: [AssessedReceipt]) {
  claim if items.all(item => item.verdict.claimed <= valid.safe_amount) {
    items.sum(item => item.verdict.claimed) <= valid.safe_amount * items.size
  }
}

proof fn allowances_fit(allowances: [Allowance], stops: [Stop], policy: Policy) {
  require rules.lists_each_day_once(allowances, stops)
  require every day in allowances { rules.claims_rates_of_place(day, policy) }
  claim if valid.has_safe_rates(policy) {
    allowances.sum(day => day.claimed()) <= 4 * valid.safe_amount * 4_000_000
  }

  if valid.has_safe_rates(policy) { prove allowances.size <= 4_000_000 }
}
