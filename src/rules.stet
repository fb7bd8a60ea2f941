// What must never happen, stated on the input of `assess` and its answer. It's proved to keep each
// of these rules. They're worded without due.stet, which says what is owed. Nothing here runs.

import time { Date }
import ./allowances { Allowance }
import ./exchange { ExchangeRate }
import ./itinerary { Stop }
import ./journeys { DirectFare }
import ./meals { DatedMeal, Meal }
import ./policy { Policy }
import ./receipts { AssessedReceipt, Expense, Receipt }
import ./terms {
  Share, Stretch, are_overlapping_tickets, converts_to, day_trip_stop, goes_somewhere, has_number,
  hotel_cap_in, hotel_pays_for_breakfast, is_business_day, is_partial_day, is_slip_for_stay,
  is_spent_on, match_by_date, match_by_number, meal_cap_in, paid_by_receipts, rates_of,
  share_a_journey, shows_more, spelling, spread, tip_cap_in,
}

pub spec fn lists_each_day_once(allowances: [Allowance], stops: [Stop]) -> Bool {
  stops.size > 0
    and allowances.size > 0
    and allowances[allowances.size - 1].date == stops[stops.size - 1].leaves
    and every i, day in allowances { day.date.day_number() == stops[0].arrives.day_number() + i }
}

pub spec fn goes_by_place_slept(allowances: [Allowance], stops: [Stop]) -> Bool {
  home = allowances.size - 1
  stops.size > 0
    and home >= 0
    and allowances[home].place
      == (if home > 0 { allowances[home - 1].place } else { stops[day_trip_stop(stops)].place })
    and every day in allowances, stop in stops {
      if stop.has_night(day.date) { day.place == stop.place }
    }
}

// The company's rates come from where the traveler worked or slept, and never from a private call.
pub spec fn ignores_personal_visits(allowances: [Allowance], stops: [Stop]) -> Bool {
  every day in allowances {
    if is_business_day(day.date, stops) {
      any stop in stops {
        stop.place == day.place and (stop.purpose == :business or stop.arrives != stop.leaves)
      }
    }
  }
}

// Personal stops before or after a trip never change which days are business days, or which are
// partial.
pub proof fn side_trips_move_no_day(before: [Stop], stops: [Stop], after: [Stop], date: Date) {
  require every stop in before + after { stop.purpose == :personal }
  claim is_business_day(date, before + stops + after) == is_business_day(date, stops)
  claim is_partial_day(date, before + stops + after) == is_partial_day(date, stops)
}

pub spec fn claims_rates_of_place(day: Allowance, policy: Policy) -> Bool {
  rates_of(day.place, policy) is some(rates)
    and day.breakfast.claimed == rates.breakfast
    and day.lunch.claimed == rates.lunch
    and day.dinner.claimed == rates.dinner
    and day.incidentals.claimed == rates.incidentals
}

pub spec fn keeps_meal_caps(
  allowances: [Allowance],
  items: [AssessedReceipt],
  policy: Policy,
) -> Bool {
  every day in allowances, kind: Meal {
    paid_by_receipts(DatedMeal { date: day.date, meal: kind }, items)
      <= meal_cap_in(day.place, policy) + tip_cap_in(day.place, policy)
  }
}

pub spec fn pays_for(day: Allowance, meal: DatedMeal) -> Bool {
  day.date == meal.date and match meal.meal {
    :breakfast => day.breakfast.approved > 0
    :lunch => day.lunch.approved > 0
    :dinner => day.dinner.approved > 0
  }
}

pub spec fn allowance_pays(allowances: [Allowance], meal: DatedMeal) -> Bool {
  any day in allowances { pays_for(day, meal) }
}

pub spec fn receipt_pays(items: [AssessedReceipt], meal: DatedMeal) -> Bool {
  any item in items {
    item.receipt.expense == :meal(meal.meal)
      and item.receipt.date == meal.date
      and item.verdict.approved > 0
  }
}

pub spec fn pays_no_meal_twice(allowances: [Allowance], items: [AssessedReceipt]) -> Bool {
  every meal: DatedMeal {
    not (allowance_pays(allowances, meal) and receipt_pays(items, meal))
  }
}

pub spec fn pays_for_none_of(
  meals: [DatedMeal],
  allowances: [Allowance],
  items: [AssessedReceipt],
) -> Bool {
  every meal in meals {
    not allowance_pays(allowances, meal) and not receipt_pays(items, meal)
  }
}

pub spec fn pays_hotel_breakfasts_once(
  allowances: [Allowance],
  items: [AssessedReceipt],
  stops: [Stop],
) -> Bool {
  every i in 1..allowances.size, stop in stops, item in items {
    if stop.purpose == :business
        and stop.has_night(allowances[i - 1].date)
        and hotel_pays_for_breakfast(item, allowances[i].date) {
      allowances[i].breakfast.approved == 0
        and not receipt_pays(items, DatedMeal { date: allowances[i].date, meal: :breakfast })
    }
  }
}

pub spec fn is_on_side_trip(date: Date, stops: [Stop]) -> Bool {
  (any stop in stops { stop.has_day(date) })
    and every stop in stops { stop.purpose == :personal or not stop.has_day(date) }
}

pub spec fn is_outside_trip(date: Date, stops: [Stop]) -> Bool {
  (every stop in stops { date.day_number() < stop.arrives.day_number() })
    or every stop in stops { date.day_number() > stop.leaves.day_number() }
}

pub spec fn pays_no_side_trip(allowances: [Allowance], stops: [Stop]) -> Bool {
  every day in allowances {
    if is_on_side_trip(day.date, stops) { day.approved() == 0 }
  }
}

// A hotel bill is judged by its nights and a ticket by its journeys, and neither by its date.
pub spec fn pays_no_stray_receipt(items: [AssessedReceipt], stops: [Stop]) -> Bool {
  every item in items {
    if is_on_side_trip(item.receipt.date, stops) or is_outside_trip(item.receipt.date, stops) {
      item.receipt.expense is :hotel(_, _) | :ticket(_) or item.verdict.approved == 0
    }
  }
}

// The nights from `from` up to `to`, which may reach beyond the trip.
pub spec data Span { from: Int, to: Int }

pub spec fn Span.has(self, night: Int) -> Bool { @from <= night < @to }

pub spec fn Span.has_stay(self, bill: Receipt) -> Bool {
  bill.expense is :hotel(nights, _)
    and @from <= bill.date.day_number()
    and bill.date.day_number() + nights <= @to
}

// What is paid for the hotel bills that lie wholly in the span.
pub spec fn Span.paid(self, items: [AssessedReceipt]) -> Int {
  items.sum(item => if @has_stay(item.receipt) { item.verdict.approved } else { 0 })
}

pub spec fn Span.has_business_night(self, day: Allowance, stops: [Stop]) -> Bool {
  @has(day.date.day_number()) and is_spent_on(:business, day.date.day_number(), stops)
}

pub spec fn Span.caps(self, allowances: [Allowance], stops: [Stop], policy: Policy) -> Int {
  allowances.sum(day => if @has_business_night(day, stops) {
    hotel_cap_in(day.place, policy)
  } else {
    0
  })
}

// An answer doesn't say which night each unit is for. But what the bills are paid can be dealt out
// to their business nights, with none over its cap, just when this holds.
pub spec fn keeps_hotel_caps(
  allowances: [Allowance],
  items: [AssessedReceipt],
  stops: [Stop],
  policy: Policy,
) -> Bool {
  every span: Span { span.paid(items) <= span.caps(allowances, stops, policy) }
}

// A hotel bill's price for one night, rounded up, times the number of its business nights.
pub spec fn price_of_business_nights(
  item: AssessedReceipt,
  allowances: [Allowance],
  stops: [Stop],
) -> Int {
  :hotel(nights, _) = item.receipt.expense else return 0
  check_in = item.receipt.date.day_number()
  stay = Span { from: check_in, to: check_in + nights }
  allowances.count(day => stay.has_business_night(day, stops))
    * ((item.verdict.claimed + nights - 1) / nights)
}

pub spec fn pays_only_business_nights(
  allowances: [Allowance],
  items: [AssessedReceipt],
  stops: [Stop],
) -> Bool {
  every item in items {
    if item.receipt.expense is :hotel(_, _) {
      item.verdict.approved <= price_of_business_nights(item, allowances, stops)
    }
  }
}

// Also naming a journey that goes nowhere never changes a ticket's shares, if any of its other
// journeys goes somewhere.
pub proof fn staying_put_moves_no_share(
  short: Expense,
  long: Expense,
  at: Int,
  amount: Int,
  stops: [Stop],
) {
  require short is :ticket(others)
    and long is :ticket(named)
    and 0 <= at < named.size
    and others == named[..at] + named[at + 1..]
    and not goes_somewhere(named[at], stops)
    and any journey in others { goes_somewhere(journey, stops) }
  claim spread(long, amount, stops) == spread(short, amount, stops)
}

pub spec fn keeps_direct_fares(
  items: [AssessedReceipt],
  stops: [Stop],
  fares: [DirectFare],
) -> Bool {
  every fare in fares, detour: Stretch {
    if detour.is_detour(stops) and detour.first == fare.journey {
      items.sum(item => detour.paid(item, stops)) <= fare.amount
    }
  }
}

// An excursion is a detour that ends where it began.
pub spec fn is_on_excursion(journey: Int, stops: [Stop]) -> Bool {
  opaque
  any detour: Stretch {
    detour.is_detour(stops) and detour.ends_where_it_began(stops) and detour.has(journey)
  }
}

pub spec fn price_without_excursions(shares: [Share], stops: [Stop]) -> Int {
  shares.sum(each => if is_on_excursion(each.journey, stops) { 0 } else { each.amount })
}

pub spec fn pays_no_excursion(items: [AssessedReceipt], stops: [Stop]) -> Bool {
  every item in items {
    if item.receipt.expense is :ticket(_) {
      item.verdict.approved <= price_without_excursions(
        spread(item.receipt.expense, item.verdict.claimed, stops),
        stops,
      )
    }
  }
}

// Two tickets without numbers are told apart by their journeys.
spec fn are_separate_tickets(a: Receipt, b: Receipt) -> Bool {
  a.expense is :ticket(_)
    and b.expense is :ticket(_)
    and not has_number(a)
    and not has_number(b)
    and not share_a_journey(a.expense, b.expense)
}

// They have the same date, payment and number, character for character, and aren't separate
// tickets.
pub spec fn match_exactly(a: Receipt, b: Receipt) -> Bool {
  a.merchant == b.merchant
    and a.number == b.number
    and a.date == b.date
    and a.currency == b.currency
    and a.amount == b.amount
    and not are_separate_tickets(a, b)
}

pub spec fn pays_no_copy(items: [AssessedReceipt]) -> Bool {
  every later in 0..items.size, earlier in 0..later {
    if match_exactly(items[earlier].receipt, items[later].receipt) {
      items[earlier].verdict.approved == 0 or items[later].verdict.approved == 0
    }
  }
}

pub spec fn pays_no_journey_twice(items: [AssessedReceipt]) -> Bool {
  every i, one in items, j, other in items {
    if i != j
        and not has_number(one.receipt)
        and are_overlapping_tickets(one.receipt, other.receipt) {
      one.verdict.approved == 0 or other.verdict.approved == 0
    }
  }
}

pub spec fn pays_each_bill_once(items: [AssessedReceipt]) -> Bool {
  every later in 0..items.size, earlier in 0..later {
    if match_by_number(items[earlier].receipt, items[later].receipt) {
      items[earlier].verdict.approved == 0 or items[later].verdict.approved == 0
    }
  }
}

pub spec fn pays_no_hotel_slip(items: [AssessedReceipt]) -> Bool {
  every slip in items, bill in items {
    if is_slip_for_stay(slip.receipt, bill.receipt) { slip.verdict.approved == 0 }
  }
}

// Two receipts that match by date can be for different purchases only if two printed numbers say
// so.
pub spec fn may_be_apart(paid: Receipt, twin: Receipt, receipts: [Receipt]) -> Bool {
  opaque
  number = spelling(paid.number)
  has_number(paid) and spelling(twin.number) != number and any bill in receipts {
    match_by_date(bill, paid) and has_number(bill) and spelling(bill.number) != number
  }
}

// The rules on meals and hotels go by a receipt's kind, so a copy that's filed as less would get
// past them all.
pub spec fn pays_no_disguise(items: [AssessedReceipt], receipts: [Receipt]) -> Bool {
  every item in items, twin in receipts {
    if item.verdict.approved > 0
        and (match_by_date(twin, item.receipt) or match_by_number(twin, item.receipt))
        and shows_more(twin, item.receipt) {
      may_be_apart(item.receipt, twin, receipts)
    }
  }
}

pub spec fn total_claimed(allowances: [Allowance], items: [AssessedReceipt]) -> Int {
  allowances.sum(day => day.claimed()) + items.sum(item => item.verdict.claimed)
}

pub spec fn total_approved(allowances: [Allowance], items: [AssessedReceipt]) -> Int {
  allowances.sum(day => day.approved()) + items.sum(item => item.verdict.approved)
}

pub spec fn lists_each_receipt(
  items: [AssessedReceipt],
  receipts: [Receipt],
  currency: Str,
) -> Bool {
  items.size == receipts.size and every i, item in items {
    item.receipt == receipts[i]
      and (item.receipt.currency != currency or item.verdict.claimed == item.receipt.amount)
  }
}

pub spec fn converts_each_receipt(
  items: [AssessedReceipt],
  currency: Str,
  rates: [ExchangeRate],
) -> Bool {
  every item in items {
    receipt = item.receipt
    receipt.currency == currency
      or converts_to(item.verdict.claimed, receipt.amount, receipt.currency, receipt.date, rates)
  }
}
