// The rules that `assess` is proved to keep, stated on its input and its answer. Nothing here runs.

import time { Date }
import ./allowances { Allowance }
import ./due { Share, looks_like, paid_by_receipts, spelling, spread }
import ./exchange { ExchangeRate }
import ./itinerary { Purpose, Stop }
import ./journeys { DirectFare }
import ./meals { DatedMeal, Meal }
import ./policy { Policy, Rates }
import ./receipts { AssessedReceipt, Expense, Receipt }

pub spec fn lists_each_day_once(allowances: [Allowance], stops: [Stop]) -> Bool {
  stops.size > 0
    and allowances.size > 0
    and allowances[allowances.size - 1].date == stops[stops.size - 1].leaves
    and every i, day in allowances { day.date.day_number() == stops[0].arrives.day_number() + i }
}

// A trip without a night goes by its last business stop, or by its last stop if all are personal.
pub spec fn day_trip_stop(stops: [Stop]) -> Int {
  stops.find_last_where(stop => stop.purpose == :business) else stops.size - 1
}

pub spec fn goes_by_place_slept(allowances: [Allowance], stops: [Stop]) -> Bool {
  home = allowances.size - 1
  stops.size > 0
    and home >= 0
    and allowances[home].place
      == (if home > 0 { allowances[home - 1].place } else { stops[day_trip_stop(stops)].place })
    and every day in allowances, stop in stops {
      if stop.has_night(day.date) { day.place == stop.place }
    }
}

// The company's rates come from where the traveler worked or slept, and never from a private call.
pub spec fn ignores_personal_visits(allowances: [Allowance], stops: [Stop]) -> Bool {
  every day in allowances {
    if is_business_day(day.date, stops) {
      any stop in stops {
        stop.place == day.place and (stop.purpose == :business or stop.arrives != stop.leaves)
      }
    }
  }
}

pub spec fn is_day_home(date: Date, stops: [Stop]) -> Bool {
  stops.size > 0 and date.day_number() == stops[stops.size - 1].leaves.day_number()
}

// A night has the number of the day that it follows.
pub spec fn is_spent_on(purpose: Purpose, night: Int, stops: [Stop]) -> Bool {
  any stop in stops {
    stop.purpose == purpose and stop.arrives.day_number() <= night < stop.leaves.day_number()
  }
}

pub spec fn is_business_day(date: Date, stops: [Stop]) -> Bool {
  any stop in stops { stop.purpose == :business and stop.has_day(date) }
}

// A business day that has no business before it, or none after it.
pub spec fn is_partial_day(date: Date, stops: [Stop]) -> Bool {
  opaque
  day = date.day_number()
  has_earlier = any stop in stops {
    stop.purpose == :business and stop.arrives.day_number() < day
  }

  has_later = any stop in stops { stop.purpose == :business and stop.leaves.day_number() > day }
  is_business_day(date, stops) and not (has_earlier and has_later)
}

// Personal stops before or after a trip never change which days are business days, or which are
// partial.
pub proof fn side_trips_move_no_day(before: [Stop], stops: [Stop], after: [Stop], date: Date) {
  require every stop in before + after { stop.purpose == :personal }
  claim is_business_day(date, before + stops + after) == is_business_day(date, stops)
  claim is_partial_day(date, before + stops + after) == is_partial_day(date, stops)
}

// The listed places that have the same spelling as this one.
pub spec fn namesakes(place: Str, policy: Policy) -> [Text] {
  policy.places.keys().filter(name => spelling(name) == spelling(place))
}

// A place has its own rates, or else those of its one namesake. Only a place without any gets the
// rates for elsewhere.
pub spec fn rates_of(place: Str, policy: Policy) -> Rates? {
  opaque
  if policy.places.has(place) { return policy.places.get(place) }
  names = namesakes(place, policy)
  if names.size == 0 { return policy.elsewhere }
  if names.size == 1 { policy.places.get(names[0]) } else { none }
}

pub spec fn claims_rates_of_place(day: Allowance, policy: Policy) -> Bool {
  rates_of(day.place, policy) is some(rates)
    and day.breakfast.claimed == rates.breakfast
    and day.lunch.claimed == rates.lunch
    and day.dinner.claimed == rates.dinner
    and day.incidentals.claimed == rates.incidentals
}

pub spec fn hotel_cap_in(place: Str, policy: Policy) -> Int {
  rates_of(place, policy)?.hotel_cap else 0
}

pub spec fn meal_cap_in(place: Str, policy: Policy) -> Int {
  rates_of(place, policy)?.meal_cap else 0
}

pub spec fn tip_cap_in(place: Str, policy: Policy) -> Int {
  rates_of(place, policy)?.tip_cap else 0
}

pub spec fn keeps_meal_caps(
  allowances: [Allowance],
  items: [AssessedReceipt],
  policy: Policy,
) -> Bool {
  every day in allowances, kind: Meal {
    paid_by_receipts(DatedMeal { date: day.date, meal: kind }, items)
      <= meal_cap_in(day.place, policy) + tip_cap_in(day.place, policy)
  }
}

pub spec fn pays_for(day: Allowance, meal: DatedMeal) -> Bool {
  day.date == meal.date and match meal.meal {
    :breakfast => day.breakfast.approved > 0
    :lunch => day.lunch.approved > 0
    :dinner => day.dinner.approved > 0
  }
}

pub spec fn allowance_pays(allowances: [Allowance], meal: DatedMeal) -> Bool {
  any day in allowances { pays_for(day, meal) }
}

pub spec fn receipt_pays(items: [AssessedReceipt], meal: DatedMeal) -> Bool {
  any item in items {
    item.receipt.expense == :meal(meal.meal)
      and item.receipt.date == meal.date
      and item.verdict.approved > 0
  }
}

pub spec fn pays_no_meal_twice(allowances: [Allowance], items: [AssessedReceipt]) -> Bool {
  every meal: DatedMeal {
    not (allowance_pays(allowances, meal) and receipt_pays(items, meal))
  }
}

pub spec fn pays_for_none_of(
  meals: [DatedMeal],
  allowances: [Allowance],
  items: [AssessedReceipt],
) -> Bool {
  every meal in meals {
    not allowance_pays(allowances, meal) and not receipt_pays(items, meal)
  }
}

pub spec fn hotel_pays_for_breakfast(item: AssessedReceipt, morning: Date) -> Bool {
  item.receipt.expense is :hotel(nights, true)
    and item.verdict.approved > 0
    and 1 <= morning.day_number() - item.receipt.date.day_number() <= nights
}

pub spec fn pays_hotel_breakfasts_once(
  allowances: [Allowance],
  items: [AssessedReceipt],
  stops: [Stop],
) -> Bool {
  every i in 1..allowances.size, stop in stops, item in items {
    if stop.purpose == :business
        and stop.has_night(allowances[i - 1].date)
        and hotel_pays_for_breakfast(item, allowances[i].date) {
      allowances[i].breakfast.approved == 0
        and not receipt_pays(items, DatedMeal { date: allowances[i].date, meal: :breakfast })
    }
  }
}

pub spec fn is_on_side_trip(date: Date, stops: [Stop]) -> Bool {
  (any stop in stops { stop.has_day(date) })
    and every stop in stops { stop.purpose == :personal or not stop.has_day(date) }
}

pub spec fn is_outside_trip(date: Date, stops: [Stop]) -> Bool {
  (every stop in stops { date.day_number() < stop.arrives.day_number() })
    or every stop in stops { date.day_number() > stop.leaves.day_number() }
}

pub spec fn pays_no_side_trip(allowances: [Allowance], stops: [Stop]) -> Bool {
  every day in allowances {
    if is_on_side_trip(day.date, stops) { day.approved() == 0 }
  }
}

// A hotel bill is judged by its nights and a ticket by its journeys, and neither by its date.
pub spec fn pays_no_stray_receipt(items: [AssessedReceipt], stops: [Stop]) -> Bool {
  every item in items {
    if is_on_side_trip(item.receipt.date, stops) or is_outside_trip(item.receipt.date, stops) {
      item.receipt.expense is :hotel(_, _) | :ticket(_) or item.verdict.approved == 0
    }
  }
}

// The nights from `from` up to `to`, which may reach beyond the trip.
pub spec data Span { from: Int, to: Int }

pub spec fn Span.has(self, night: Int) -> Bool { @from <= night < @to }

pub spec fn Span.has_stay(self, bill: Receipt) -> Bool {
  bill.expense is :hotel(nights, _)
    and @from <= bill.date.day_number()
    and bill.date.day_number() + nights <= @to
}

// What is paid for the hotel bills that lie wholly in the span.
pub spec fn Span.paid(self, items: [AssessedReceipt]) -> Int {
  items.sum(item => if @has_stay(item.receipt) { item.verdict.approved } else { 0 })
}

pub spec fn Span.has_business_night(self, day: Allowance, stops: [Stop]) -> Bool {
  @has(day.date.day_number()) and is_spent_on(:business, day.date.day_number(), stops)
}

pub spec fn Span.caps(self, allowances: [Allowance], stops: [Stop], policy: Policy) -> Int {
  allowances.sum(day => if @has_business_night(day, stops) {
    hotel_cap_in(day.place, policy)
  } else {
    0
  })
}

// An answer doesn't say which night each unit is for. But what the bills are paid can be dealt out
// to their business nights, with none over its cap, just when this holds.
pub spec fn keeps_hotel_caps(
  allowances: [Allowance],
  items: [AssessedReceipt],
  stops: [Stop],
  policy: Policy,
) -> Bool {
  every span: Span { span.paid(items) <= span.caps(allowances, stops, policy) }
}

// A hotel bill's price for one night, rounded up, times the number of its business nights.
pub spec fn price_of_business_nights(
  item: AssessedReceipt,
  allowances: [Allowance],
  stops: [Stop],
) -> Int {
  :hotel(nights, _) = item.receipt.expense else return 0
  check_in = item.receipt.date.day_number()
  stay = Span { from: check_in, to: check_in + nights }
  allowances.count(day => stay.has_business_night(day, stops))
    * ((item.verdict.claimed + nights - 1) / nights)
}

pub spec fn pays_only_business_nights(
  allowances: [Allowance],
  items: [AssessedReceipt],
  stops: [Stop],
) -> Bool {
  every item in items {
    if item.receipt.expense is :hotel(_, _) {
      item.verdict.approved <= price_of_business_nights(item, allowances, stops)
    }
  }
}

// Journey n leads from stop n - 1 to stop n. An index that isn't a stop's stands for home.
pub spec fn is_personal_stop(index: Int, stops: [Stop]) -> Bool {
  0 <= index < stops.size and stops[index].purpose == :personal
}

pub spec fn is_same_place(a: Int, b: Int, stops: [Stop]) -> Bool {
  if 0 <= a < stops.size and 0 <= b < stops.size {
    spelling(stops[a].place) == spelling(stops[b].place)
  } else {
    not (0 <= a < stops.size or 0 <= b < stops.size)
  }
}

pub spec fn goes_somewhere(journey: Int, stops: [Stop]) -> Bool {
  not is_same_place(journey - 1, journey, stops)
}

// Also naming a journey that goes nowhere never changes a ticket's shares, if any of its other
// journeys goes somewhere.
pub proof fn staying_put_moves_no_share(
  short: Expense,
  long: Expense,
  at: Int,
  amount: Int,
  stops: [Stop],
) {
  require short is :ticket(others)
    and long is :ticket(named)
    and 0 <= at < named.size
    and others == named[..at] + named[at + 1..]
    and not goes_somewhere(named[at], stops)
    and any journey in others { goes_somewhere(journey, stops) }
  claim spread(long, amount, stops) == spread(short, amount, stops)
}

// The journeys from `first` to `last`, both counted.
pub spec data Stretch { first: Int, last: Int }

pub spec fn Stretch.has(self, journey: Int) -> Bool { @first <= journey <= @last }

pub spec fn Stretch.is_detour(self, stops: [Stop]) -> Bool {
  @first < @last
    and not is_personal_stop(@first - 1, stops)
    and not is_personal_stop(@last, stops)
    and every i in @first..@last { is_personal_stop(i, stops) }
}

pub spec fn Stretch.ends_where_it_began(self, stops: [Stop]) -> Bool {
  is_same_place(@first - 1, @last, stops)
}

// An answer doesn't say which journey each unit is for. But whatever a ticket is paid beyond the
// price of its other journeys has to be for these.
pub spec fn Stretch.paid(self, item: AssessedReceipt, stops: [Stop]) -> Int {
  if item.receipt.expense is not :ticket(_) { return 0 }
  max(
    item.verdict.approved
      - @price_of_others(spread(item.receipt.expense, item.verdict.claimed, stops)),
    0,
  )
}

pub spec fn Stretch.price_of_others(self, shares: [Share]) -> Int {
  shares.sum(each => if @has(each.journey) { 0 } else { each.amount })
}

pub spec fn keeps_direct_fares(
  items: [AssessedReceipt],
  stops: [Stop],
  fares: [DirectFare],
) -> Bool {
  every fare in fares, detour: Stretch {
    if detour.is_detour(stops) and detour.first == fare.journey {
      items.sum(item => detour.paid(item, stops)) <= fare.amount
    }
  }
}

// An excursion is a detour that ends where it began.
pub spec fn is_on_excursion(journey: Int, stops: [Stop]) -> Bool {
  opaque
  any detour: Stretch {
    detour.is_detour(stops) and detour.ends_where_it_began(stops) and detour.has(journey)
  }
}

pub spec fn price_without_excursions(shares: [Share], stops: [Stop]) -> Int {
  shares.sum(each => if is_on_excursion(each.journey, stops) { 0 } else { each.amount })
}

pub spec fn pays_no_excursion(items: [AssessedReceipt], stops: [Stop]) -> Bool {
  every item in items {
    if item.receipt.expense is :ticket(_) {
      item.verdict.approved <= price_without_excursions(
        spread(item.receipt.expense, item.verdict.claimed, stops),
        stops,
      )
    }
  }
}

pub spec fn share_a_journey(a: Expense, b: Expense) -> Bool {
  a is :ticket(named) and b is :ticket(others) and any journey in named { others.has(journey) }
}

// Two tickets without numbers are told apart by their journeys.
spec fn are_separate_tickets(a: Receipt, b: Receipt) -> Bool {
  a.expense is :ticket(_)
    and b.expense is :ticket(_)
    and spelling(a.number) == ""
    and spelling(b.number) == ""
    and not share_a_journey(a.expense, b.expense)
}

pub spec fn is_same_purchase(a: Receipt, b: Receipt) -> Bool {
  a.merchant == b.merchant
    and a.number == b.number
    and a.date == b.date
    and a.currency == b.currency
    and a.amount == b.amount
    and not are_separate_tickets(a, b)
}

pub spec fn pays_no_copy(items: [AssessedReceipt]) -> Bool {
  every later in 0..items.size, earlier in 0..later {
    if is_same_purchase(items[earlier].receipt, items[later].receipt) {
      items[earlier].verdict.approved == 0 or items[later].verdict.approved == 0
    }
  }
}

pub spec fn are_overlapping_tickets(a: Receipt, b: Receipt) -> Bool {
  looks_like(a, b) and share_a_journey(a.expense, b.expense)
}

pub spec fn pays_no_journey_twice(items: [AssessedReceipt]) -> Bool {
  every i, one in items, j, other in items {
    if i != j
        and spelling(one.receipt.number) == ""
        and are_overlapping_tickets(one.receipt, other.receipt) {
      one.verdict.approved == 0 or other.verdict.approved == 0
    }
  }
}

// A printed number names a bill, whichever day it's entered for and whatever it's filed as.
pub spec fn is_same_bill(a: Receipt, b: Receipt) -> Bool {
  spelling(a.number) != ""
    and spelling(a.number) == spelling(b.number)
    and spelling(a.merchant) == spelling(b.merchant)
    and a.currency == b.currency
    and a.amount == b.amount
}

pub spec fn pays_each_bill_once(items: [AssessedReceipt]) -> Bool {
  every later in 0..items.size, earlier in 0..later {
    if is_same_bill(items[earlier].receipt, items[later].receipt) {
      items[earlier].verdict.approved == 0 or items[later].verdict.approved == 0
    }
  }
}

// An "other" receipt without a number, for a hotel bill's amount, from check-in to check-out.
pub spec fn is_slip_for_stay(slip: Receipt, bill: Receipt) -> Bool {
  slip.expense == :other
    and spelling(slip.number) == ""
    and spelling(slip.merchant) == spelling(bill.merchant)
    and slip.currency == bill.currency
    and slip.amount == bill.amount
    and bill.expense is :hotel(nights, _)
    and 0 <= slip.date.day_number() - bill.date.day_number() <= nights
}

pub spec fn pays_no_hotel_slip(items: [AssessedReceipt]) -> Bool {
  every slip in items, bill in items {
    if is_slip_for_stay(slip.receipt, bill.receipt) { slip.verdict.approved == 0 }
  }
}

// Says that `twin` shows a journey, a meal, a stay or a hotel's breakfast that `paid` doesn't.
pub spec fn shows_more(twin: Receipt, paid: Receipt) -> Bool {
  (twin.expense != :other and paid.expense == :other)
    or (twin.expense is :meal(_) | :hotel(_, _) and paid.expense is :ticket(_))
    or (twin.expense is :hotel(_, true) and paid.expense is not :hotel(_, true))
}

// Two receipts that look alike can be for different purchases only if two printed numbers say so.
pub spec fn may_be_apart(paid: Receipt, twin: Receipt, receipts: [Receipt]) -> Bool {
  opaque
  number = spelling(paid.number)
  number != "" and spelling(twin.number) != number and any bill in receipts {
    looks_like(bill, paid) and spelling(bill.number) != "" and spelling(bill.number) != number
  }
}

// The rules on meals and hotels go by a receipt's kind, so a copy that's filed as less would get
// past them all.
pub spec fn pays_no_disguise(items: [AssessedReceipt], receipts: [Receipt]) -> Bool {
  every item in items, twin in receipts {
    if item.verdict.approved > 0
        and (looks_like(twin, item.receipt) or is_same_bill(twin, item.receipt))
        and shows_more(twin, item.receipt) {
      may_be_apart(item.receipt, twin, receipts)
    }
  }
}

pub spec fn total_claimed(allowances: [Allowance], items: [AssessedReceipt]) -> Int {
  allowances.sum(day => day.claimed()) + items.sum(item => item.verdict.claimed)
}

pub spec fn total_approved(allowances: [Allowance], items: [AssessedReceipt]) -> Int {
  allowances.sum(day => day.approved()) + items.sum(item => item.verdict.approved)
}

pub spec fn lists_each_receipt(
  items: [AssessedReceipt],
  receipts: [Receipt],
  currency: Str,
) -> Bool {
  items.size == receipts.size and every i, item in items {
    item.receipt == receipts[i]
      and (item.receipt.currency != currency or item.verdict.claimed == item.receipt.amount)
  }
}

pub spec fn has_begun(rate: ExchangeRate, currency: Str, date: Date) -> Bool {
  rate.currency == currency and rate.since <= date
}

// Says that `rate` is the currency's latest on or before `date`, or is tied for that.
pub spec fn is_in_force(
  rate: ExchangeRate,
  currency: Str,
  date: Date,
  rates: [ExchangeRate],
) -> Bool {
  has_begun(rate, currency, date) and every other in rates {
    if has_begun(other, currency, date) { other.since <= rate.since }
  }
}

// This is rounded, and a half goes up.
pub spec fn worth(amount: Int, rate: ExchangeRate) -> Int {
  (2 * amount * rate.home + rate.foreign) / (2 * rate.foreign)
}

// Says that `amount` is worth `converted` at the latest rate on or before its date.
pub spec fn converts_to(
  converted: Int,
  amount: Int,
  currency: Str,
  date: Date,
  rates: [ExchangeRate],
) -> Bool {
  opaque
  any rate in rates {
    is_in_force(rate, currency, date, rates) and converted == worth(amount, rate)
  }
}

pub spec fn converts_each_receipt(
  items: [AssessedReceipt],
  currency: Str,
  rates: [ExchangeRate],
) -> Bool {
  every item in items {
    receipt = item.receipt
    receipt.currency == currency
      or converts_to(item.verdict.claimed, receipt.amount, receipt.currency, receipt.date, rates)
  }
}
