// What the company owes for a trip, as README.md and NOTES.md define it. `assess` is proved to pay
// exactly this. Nothing here runs.

part proofs/due

import time { Date }
import ./allowances { Allowance }
import ./exchange { ExchangeRate }
import ./itinerary { Stop }
import ./journeys { DirectFare }
import ./meals { DatedMeal, Meal }
import ./policy { Policy }
import ./receipts { AssessedReceipt, Expense, Receipt }
import ./terms {
  Filing, Share, Stretch, filings, goes_straight, hotel_cap_in, hotel_pays_for_breakfast,
  is_business_day, is_copy, is_in_force, is_partial_day, is_spent_on, meal_cap_in, paid_by_receipts,
  spread, stretch_around, tip_cap_in, worth,
}

pub spec fn refuses_copies(items: [AssessedReceipt], filings: [Filing]) -> Bool {
  every i, item in items {
    if is_copy(i, filings) { item.verdict.approved == 0 }
  }
}

// What a receipt asks for before any cap.
pub spec data Charge { expense: Expense, date: Date, amount: Int }

// A copy asks for nothing. Nor does a meal or an "other" expense that isn't from a business day.
pub spec fn charges(items: [AssessedReceipt], receipts: [Receipt], stops: [Stop]) -> [Charge] {
  range_list(0, items.size).map(i => {
    item = items[i]
    is_for_trip =
      item.receipt.expense is :hotel(_, _) | :ticket(_) or is_business_day(item.receipt.date, stops)
    Charge {
      expense: item.receipt.expense,
      date: item.receipt.date,
      amount: if is_for_trip and not is_copy(i, filings(receipts, stops)) {
        item.verdict.claimed
      } else {
        0
      },
    }
  })
}

pub spec fn pays_other_expenses(items: [AssessedReceipt], charges: [Charge]) -> Bool {
  items.size == charges.size and every i, item in items {
    if item.receipt.expense == :other { item.verdict.approved == charges[i].amount }
  }
}

// A night, by the number of the day that it follows, and the most that the company pays for it.
pub spec data Night { number: Int, cap: Int }

pub spec fn nights(allowances: [Allowance], stops: [Stop], policy: Policy) -> [Night] {
  allowances.map(day => {
    number = day.date.day_number()
    Night {
      number,
      cap: if is_spent_on(:business, number, stops) { hotel_cap_in(day.place, policy) } else { 0 },
    }
  })
}

// Deals a hotel bill out to its nights, a unit at a time.
pub spec fn share(bill: Charge, night: Int) -> Int {
  opaque

  claim result >= 0

  :hotel(nights, _) = bill.expense else return 0
  earlier = night - bill.date.day_number()
  if bill.amount > 0 and 0 <= earlier < nights {
    (bill.amount + nights - 1 - earlier) / nights
  } else {
    0
  }
}

pub spec fn cap_left(night: Night, earlier: [Charge]) -> Int {
  max(night.cap - earlier.sum(bill => share(bill, night.number)), 0)
}

// Each night's share is paid, as far as the earlier bills have left any of that night's cap.
pub spec fn for_stay(bill: Charge, earlier: [Charge], nights: [Night]) -> Int {
  nights.sum(night => min(share(bill, night.number), cap_left(night, earlier)))
}

pub spec fn pays_hotels(items: [AssessedReceipt], charges: [Charge], nights: [Night]) -> Bool {
  items.size == charges.size and every i, item in items {
    if item.receipt.expense is :hotel(_, _) {
      item.verdict.approved == for_stay(charges[i], charges[..i], nights)
    }
  }
}

// What tickets are judged by.
pub spec data Route { stops: [Stop], fares: [DirectFare] }

pub spec fn direct_fare(first: Int, fares: [DirectFare]) -> Int? {
  fares.first_where(fare => fare.journey == first)?.amount
}

// How much of a share is owed. A capped one names its detour's first journey.
pub spec type Owed = whole | nothing | capped(Int)

pub spec fn Route.owed(self, journey: Int) -> Owed {
  opaque
  around = stretch_around(journey, @stops)
  if around.is_detour(@stops) { @owed_within(around, journey) } else { :whole }
}

pub spec fn Route.owed_within(self, detour: Stretch, journey: Int) -> Owed {
  if detour.ends_where_it_began(@stops) { return :nothing }
  if direct_fare(detour.first, @fares) is not none { return :capped(detour.first) }
  is_earliest = every other in detour.first..journey { not goes_straight(other, detour, @stops) }
  if goes_straight(journey, detour, @stops) and is_earliest { :whole } else { :nothing }
}

// What these shares ask of one detour's direct fare.
pub spec fn Route.asked(self, first: Int, shares: [Share]) -> Int {
  shares.sum(each => if @owed(each.journey) == :capped(first) { each.amount } else { 0 })
}

// What's left of a direct fare after the earlier receipts, and then these shares of the next.
pub spec fn Route.fare_left(self, first: Int, earlier: [Charge], shares: [Share]) -> Int {
  by_earlier = earlier.sum(bill => @asked(first, spread(bill.expense, bill.amount, @stops)))
  max((direct_fare(first, @fares) else 0) - by_earlier - @asked(first, shares), 0)
}

pub spec fn Route.for_shares(self, shares: [Share], earlier: [Charge]) -> Int {
  last = shares.last() else return 0
  before = shares[..shares.size - 1]
  @for_shares(before, earlier) + match @owed(last.journey) {
    :whole => last.amount
    :nothing => 0
    :capped(first) => min(last.amount, @fare_left(first, earlier, before))
  }
}

pub spec fn pays_tickets(items: [AssessedReceipt], charges: [Charge], route: Route) -> Bool {
  items.size == charges.size and every i, item in items {
    if item.receipt.expense is :ticket(_) {
      item.verdict.approved == route.for_shares(
        spread(charges[i].expense, charges[i].amount, route.stops),
        charges[..i],
      )
    }
  }
}

// How much of a full day's rate a day earns. A part of it is rounded, and a half goes up.
pub spec fn earned(rate: Int, date: Date, stops: [Stop], policy: Policy) -> Int {
  if not is_business_day(date, stops) { return 0 }
  if is_partial_day(date, stops) { (rate * policy.partial_day_percent + 50) / 100 } else { rate }
}

pub spec fn pays_incidentals(allowances: [Allowance], stops: [Stop], policy: Policy) -> Bool {
  every day in allowances {
    day.incidentals.approved == earned(day.incidentals.claimed, day.date, stops, policy)
  }
}

// Says that the host pays for a meal, or that the company does through a hotel bill.
pub spec fn is_provided(
  meal: DatedMeal,
  hosted: [DatedMeal],
  items: [AssessedReceipt],
  stops: [Stop],
) -> Bool {
  opaque
  hosted.has(meal)
    or (meal.meal == :breakfast
      and is_spent_on(:business, meal.date.day_number() - 1, stops)
      and any item in items { hotel_pays_for_breakfast(item, meal.date) })
}

pub spec fn spent_on(meal: DatedMeal, charges: [Charge]) -> Int {
  charges.sum(charge => if charge.expense == :meal(meal.meal) and charge.date == meal.date {
    charge.amount
  } else {
    0
  })
}

// A receipt's tip, in the policy's currency.
pub spec fn tip_of(receipt: Receipt, home: Str, rates: [ExchangeRate]) -> Int {
  opaque

  claim result >= 0

  if receipt.currency == home { return receipt.tip }
  in_force = rates.first_where(rate => is_in_force(rate, receipt.currency, receipt.date, rates))
  if in_force is some(rate) { worth(receipt.tip, rate) } else { 0 }
}

pub spec fn tips_of(receipts: [Receipt], home: Str, rates: [ExchangeRate]) -> [Int] {
  receipts.map(receipt => tip_of(receipt, home, rates))
}

// How much of each charge is a tip. One that asks for nothing, such as a copy, has none.
pub spec fn tips_within(charges: [Charge], tips: [Int]) -> [Charge] {
  range_list(0, charges.size).map(i => Charge {
    ..charges[i],
    amount: if charges[i].amount > 0 { tips.get(i) else 0 } else { 0 },
  })
}

// What meals are judged by. `tips` has the part of each charge that's a tip.
pub spec data Dining {
  charges: [Charge],
  tips: [Charge],
  hosted: [DatedMeal],
  stops: [Stop],
  policy: Policy,
}

// Tips are covered up to the tip cap, and all the rest up to the meal cap.
pub spec fn within_caps(spent: Int, tips: Int, meal_cap: Int, tip_cap: Int) -> Int {
  covered = min(tips, tip_cap)
  covered + min(spent - covered, meal_cap)
}

// A meal that isn't provided is paid by its receipts, up to the caps, if that gives more than its
// allowance. Otherwise it's paid by the allowance.
pub spec fn pays_meal(
  day: Allowance,
  kind: Meal,
  items: [AssessedReceipt],
  dining: Dining,
) -> Bool {
  Dining { charges, tips, hosted, stops, policy } = dining
  meal = DatedMeal { date: day.date, meal: kind }
  allowance = earned(day.part(kind).claimed, day.date, stops, policy)
  receipts = within_caps(
    spent_on(meal, charges),
    spent_on(meal, tips),
    meal_cap_in(day.place, policy),
    tip_cap_in(day.place, policy),
  )
  is_due = not is_provided(meal, hosted, items, stops)
  day.part(kind).approved == (if is_due and receipts <= allowance { allowance } else { 0 })
    and paid_by_receipts(meal, items) == if is_due and receipts > allowance { receipts } else { 0 }
}

pub spec fn pays_meals(allowances: [Allowance], items: [AssessedReceipt], dining: Dining) -> Bool {
  every day in allowances, kind: Meal { pays_meal(day, kind, items, dining) }
}

// Each meal that isn't provided gets at least what it would if no tip were stated, and gains no
// more than its tips. So one without tips owes nothing to the tip cap.
pub spec fn tips_only_add(
  allowances: [Allowance],
  items: [AssessedReceipt],
  dining: Dining,
) -> Bool {
  Dining { charges, tips, hosted, stops, policy } = dining
  every day in allowances, kind: Meal {
    meal = DatedMeal { date: day.date, meal: kind }
    untipped = max(
      earned(day.part(kind).claimed, day.date, stops, policy),
      min(spent_on(meal, charges), meal_cap_in(day.place, policy)),
    )
    gain = day.part(kind).approved + paid_by_receipts(meal, items) - untipped
    is_provided(meal, hosted, items, stops) or 0 <= gain <= spent_on(meal, tips)
  }
}
