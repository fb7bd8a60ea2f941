// Each stage of `assess` says what it does in terms of the days that `travel_days` made. These
// lemmas restate that in terms of the itinerary.

part of travel_claims

proof fn nights_agree(allowances: [Allowance], days: [TravelDay], stops: [Stop], policy: Policy) {
  require itinerary.are_days_of(days, stops), allowances.size == days.size
  require every i, day in days {
    allowances[i].date == day.date and allowances[i].place == day.place
  }

  claim due.nights(allowances, stops, policy) == hotels.nights_of(days, policy)
}

// `asked` is the receipts once the hotel bills are decided, and `items` is the same at the end.
proof fn provided_meals_agree(
  provided: PaidMeals,
  by_host: PaidMeals,
  hosted: [DatedMeal],
  items: [AssessedReceipt],
  asked: [AssessedReceipt],
  days: [TravelDay],
  stops: [Stop],
) {
  require itinerary.are_days_of(days, stops), receipts.only_cut(items, asked)
  require every i, item in items { item.receipt.expense is :meal(_) or item == asked[i] }
  require every meal: DatedMeal { by_host.has(meal) == hosted.has(meal) }
  require every meal, _ in by_host { provided.has(meal) }
  require every item in asked { hotels.has_breakfasts(provided, item, days, days.size) }
  require hotels.adds_only_breakfasts(provided, by_host, asked, days)
  claim every day in days, kind: Meal {
    meal = DatedMeal { date: day.date, meal: kind }
    provided.has(meal) == due.is_provided(meal, hosted, items, stops)
  }

  itinerary.never_overlap(stops)
}

proof fn meals_get_their_due(
  allowances: [Allowance],
  items: [AssessedReceipt],
  asked: [AssessedReceipt],
  charges: [due.Charge],
  paid: PaidMeals,
  provided: PaidMeals,
  hosted: [DatedMeal],
  days: [TravelDay],
  stops: [Stop],
  policy: Policy,
) {
  require itinerary.are_days_of(days, stops), allowances.size == days.size
  require every i, day in days { is_allowance_for(allowances[i], day, policy, paid) }
  require meal_receipts.settles(items, paid, asked, provided, days, policy)
  require every day in days, kind: Meal {
    meal = DatedMeal { date: day.date, meal: kind }
    provided.has(meal) == due.is_provided(meal, hosted, items, stops)
  }

  require asked.size == charges.size
  require every i, item in asked {
    charges[i].expense == item.receipt.expense
      and charges[i].date == item.receipt.date
      and (item.receipt.expense is :hotel(_, _) or charges[i].amount == item.verdict.approved)
  }

  claim due.pays_meals(allowances, items, charges, hosted, stops, policy)

  prove every meal: DatedMeal {
    due.spent_on(meal, charges) == due.paid_by_receipts(meal, asked)
  }

  prove every day in days { itinerary.day_on(days, day.date) == day }
}
