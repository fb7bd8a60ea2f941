// What the company owes for a trip, as README.md and NOTES.md define it. `assess` is proved to pay
// exactly this. Nothing here runs.

part proofs/due, proofs/detours

import text_search
import time { Date }
import unicode
import ./allowances { Allowance }
import ./exchange { ExchangeRate }
import ./itinerary { Stop }
import ./journeys { DirectFare }
import ./meals { DatedMeal, Meal }
import ./policy { Policy }
import ./receipts { AssessedReceipt, Expense, Receipt }
import ./rules {
  Span, Stretch, hotel_cap_in, is_business_day, is_partial_day, is_personal_stop, is_same_bill,
  is_same_place, is_spent_on, shows_more,
}
import ./valid
import ./verdict { Amount }

// A name or a number, without its invisible characters, case, accents or spaces at either end.
// The Armenian "և" is written one way.
pub spec fn spelling(name: Str) -> Text {
  opaque
  visible = Text.from_chars(name.char_list().filter(c => not unicode.is_default_ignorable(c)))
  text_search.fold(unicode.name_key(visible)).replace("եւ", "եվ")
}

pub spec fn looks_like(a: Receipt, b: Receipt) -> Bool {
  spelling(a.merchant) == spelling(b.merchant)
    and a.date == b.date
    and a.currency == b.currency
    and a.amount == b.amount
}

pub spec fn has_number(receipt: Receipt) -> Bool { spelling(receipt.number) != "" }

// A receipt, and whether it's from a business day, or is a hotel bill that covers a business night.
// Business days play no part for a ticket.
pub spec data Filing { receipt: Receipt, is_for_business: Bool }

pub spec fn filings(receipts: [Receipt], stops: [Stop]) -> [Filing] {
  receipts.map(receipt => Filing { receipt, is_for_business: is_for_business(receipt, stops) })
}

pub spec fn is_for_business(receipt: Receipt, stops: [Stop]) -> Bool {
  if receipt.expense is :ticket(_) { return false }
  :hotel(nights, _) = receipt.expense else return is_business_day(receipt.date, stops)
  check_in = receipt.date.day_number()
  any night in check_in..check_in + nights { is_spent_on(:business, night, stops) }
}

// Says which of two copies is assessed: the one that shows more of what it's for, or else the one
// that's for business, the earlier dated, the one with a number, or the first.
pub spec fn outranks(a: Int, b: Int, filings: [Filing]) -> Bool {
  if not (0 <= a < filings.size and 0 <= b < filings.size) { return false }
  (one, other) = (filings[a].receipt, filings[b].receipt)
  if shows_more(one, other) { return true }
  if shows_more(other, one) { return false }
  if filings[a].is_for_business != filings[b].is_for_business { return filings[a].is_for_business }
  if one.date != other.date { return one.date.day_number() < other.date.day_number() }
  if has_number(one) == has_number(other) { a < b } else { has_number(one) }
}

// A numbered receipt goes with itself. A slip, which has no number, goes with the numbered one of
// its own date that no other outranks.
pub spec fn goes_with(at: Int, bill: Int, filings: [Filing]) -> Bool {
  opaque
  if not (0 <= at < filings.size and 0 <= bill < filings.size) { return false }
  receipt = filings[at].receipt
  if has_number(receipt) { return bill == at }
  is_bill_for(filings[bill].receipt, receipt) and every i, other in filings {
    if is_bill_for(other.receipt, receipt) { not outranks(i, bill, filings) }
  }
}

spec fn is_bill_for(bill: Receipt, slip: Receipt) -> Bool {
  has_number(bill) and looks_like(bill, slip)
}

// Two receipts are for one purchase if they go with copies of one bill, or are slips that look
// alike.
pub spec fn are_one_purchase(a: Int, b: Int, filings: [Filing]) -> Bool {
  opaque
  if not (0 <= a < filings.size and 0 <= b < filings.size) { return false }
  (one, other) = (filings[a].receipt, filings[b].receipt)
  (not has_number(one) and not has_number(other) and looks_like(one, other))
    or any x in 0..filings.size, y in 0..filings.size {
      goes_with(a, x, filings)
        and goes_with(b, y, filings)
        and is_same_bill(filings[x].receipt, filings[y].receipt)
    }
}

pub spec fn is_outranked(at: Int, filings: [Filing]) -> Bool {
  opaque
  any i in 0..filings.size {
    are_one_purchase(i, at, filings) and outranks(i, at, filings)
  }
}

pub spec fn is_hotel_slip(at: Int, filings: [Filing]) -> Bool {
  opaque
  0 <= at < filings.size
    and any bill in filings { rules.is_slip_for_stay(filings[at].receipt, bill.receipt) }
}

// A ticket goes by its journeys if nothing that looks like it has a number, or shows more.
pub spec fn goes_by_journeys(at: Int, filings: [Filing]) -> Bool {
  opaque
  if not (0 <= at < filings.size) { return false }
  ticket = filings[at].receipt
  ticket.expense is :ticket(_) and every other in filings {
    if looks_like(other.receipt, ticket) {
      not has_number(other.receipt) and not shows_more(other.receipt, ticket)
    }
  }
}

// Says that an earlier ticket looks like this one, shares a journey with it, and isn't itself such
// a repeat.
pub spec fn repeats_a_ticket(at: Int, filings: [Filing]) -> Bool {
  decreases at

  0 <= at < filings.size and any i in 0..at {
    rules.are_overlapping_tickets(filings[i].receipt, filings[at].receipt)
      and not repeats_a_ticket(i, filings)
  }
}

pub spec fn is_copy(at: Int, filings: [Filing]) -> Bool {
  opaque
  if goes_by_journeys(at, filings) { return repeats_a_ticket(at, filings) }
  is_outranked(at, filings) or is_hotel_slip(at, filings)
}

pub spec fn refuses_copies(items: [AssessedReceipt], filings: [Filing]) -> Bool {
  every i, item in items {
    if is_copy(i, filings) { item.verdict.approved == 0 }
  }
}

// What a receipt asks for before any cap.
pub spec data Charge { expense: Expense, date: Date, amount: Int }

// A copy asks for nothing. Nor does a meal or a fare that isn't from a business day.
pub spec fn charges(items: [AssessedReceipt], receipts: [Receipt], stops: [Stop]) -> [Charge] {
  range_list(0, items.size).map(i => {
    item = items[i]
    is_for_trip =
      item.receipt.expense is :hotel(_, _) | :ticket(_) or is_business_day(item.receipt.date, stops)
    Charge {
      expense: item.receipt.expense,
      date: item.receipt.date,
      amount: if is_for_trip and not is_copy(i, filings(receipts, stops)) {
        item.verdict.claimed
      } else {
        0
      },
    }
  })
}

pub spec fn pays_fares(items: [AssessedReceipt], charges: [Charge]) -> Bool {
  items.size == charges.size and every i, item in items {
    if item.receipt.expense == :other { item.verdict.approved == charges[i].amount }
  }
}

// A night, by the number of the day that it follows, and the most that the company pays for it.
pub spec data Night { number: Int, cap: Int }

pub spec fn nights(allowances: [Allowance], stops: [Stop], policy: Policy) -> [Night] {
  allowances.map(day => {
    number = day.date.day_number()
    Night {
      number,
      cap: if is_spent_on(:business, number, stops) { hotel_cap_in(day.place, policy) } else { 0 },
    }
  })
}

// Deals a hotel bill out to its nights, a unit at a time.
pub spec fn share(bill: Charge, night: Int) -> Int {
  opaque

  claim result >= 0

  :hotel(nights, _) = bill.expense else return 0
  earlier = night - bill.date.day_number()
  if bill.amount > 0 and 0 <= earlier < nights {
    (bill.amount + nights - 1 - earlier) / nights
  } else {
    0
  }
}

pub spec fn cap_left(night: Night, earlier: [Charge]) -> Int {
  max(night.cap - earlier.sum(bill => share(bill, night.number)), 0)
}

// Each night's share is paid, as far as the earlier bills have left any of that night's cap.
pub spec fn for_stay(bill: Charge, earlier: [Charge], nights: [Night]) -> Int {
  nights.sum(night => min(share(bill, night.number), cap_left(night, earlier)))
}

pub spec fn pays_hotels(items: [AssessedReceipt], charges: [Charge], nights: [Night]) -> Bool {
  items.size == charges.size and every i, item in items {
    if item.receipt.expense is :hotel(_, _) {
      item.verdict.approved == for_stay(charges[i], charges[..i], nights)
    }
  }
}

// A ticket's price for one of its journeys.
pub spec data Share { journey: Int, amount: Int }

// A journey that goes nowhere has no price, unless the ticket names no other kind.
pub spec fn priced_journeys(named: [Int], stops: [Stop]) -> [Int] {
  moving = named.filter(journey => rules.goes_somewhere(journey, stops))
  if moving.is_empty() { named } else { moving }
}

// Deals a ticket out to those journeys, a unit at a time, beginning with the earliest.
pub spec fn spread(expense: Expense, amount: Int, stops: [Stop]) -> [Share] {
  opaque
  :ticket(named) = expense else return []
  in_order = priced_journeys(named, stops).sorted()
  range_list(0, in_order.size).map(i => Share {
    journey: in_order[i],
    amount: (amount + in_order.size - 1 - i) / in_order.size,
  })
}

// The journeys from the business stop, or home, before this journey to the one after it.
pub spec fn stretch_around(journey: Int, stops: [Stop]) -> Stretch {
  Stretch { first: first_of_stretch(journey, stops), last: last_of_stretch(journey, stops) }
}

spec fn first_of_stretch(journey: Int, stops: [Stop]) -> Int {
  decreases journey
  claim result <= journey and not is_personal_stop(result - 1, stops)
  claim every i in result..journey { is_personal_stop(i, stops) }

  if is_personal_stop(journey - 1, stops) { first_of_stretch(journey - 1, stops) } else { journey }
}

spec fn last_of_stretch(journey: Int, stops: [Stop]) -> Int {
  decreases stops.size - journey
  claim result >= journey and not is_personal_stop(result, stops)
  claim every i in journey..result { is_personal_stop(i, stops) }

  if is_personal_stop(journey, stops) { last_of_stretch(journey + 1, stops) } else { journey }
}

// What tickets are judged by.
pub spec data Route { stops: [Stop], fares: [DirectFare] }

pub spec fn direct_fare(first: Int, fares: [DirectFare]) -> Int? {
  fares.first_where(fare => fare.journey == first)?.amount
}

pub spec fn goes_straight(journey: Int, detour: Stretch, stops: [Stop]) -> Bool {
  is_same_place(journey - 1, detour.first - 1, stops) and is_same_place(journey, detour.last, stops)
}

// How much of a share is owed. A capped one names its detour's first journey.
pub spec type Owed = whole | nothing | capped(Int)

pub spec fn Route.owed(self, journey: Int) -> Owed {
  opaque
  around = stretch_around(journey, @stops)
  if around.is_detour(@stops) { @owed_within(around, journey) } else { :whole }
}

pub spec fn Route.owed_within(self, detour: Stretch, journey: Int) -> Owed {
  if detour.ends_where_it_began(@stops) { return :nothing }
  if direct_fare(detour.first, @fares) is not none { return :capped(detour.first) }
  is_earliest = every other in detour.first..journey { not goes_straight(other, detour, @stops) }
  if goes_straight(journey, detour, @stops) and is_earliest { :whole } else { :nothing }
}

// What these shares ask of one detour's direct fare.
pub spec fn Route.asked(self, first: Int, shares: [Share]) -> Int {
  shares.sum(each => if @owed(each.journey) == :capped(first) { each.amount } else { 0 })
}

// What's left of a direct fare after the earlier receipts, and then these shares of the next.
pub spec fn Route.fare_left(self, first: Int, earlier: [Charge], shares: [Share]) -> Int {
  by_earlier = earlier.sum(bill => @asked(first, spread(bill.expense, bill.amount, @stops)))
  max((direct_fare(first, @fares) else 0) - by_earlier - @asked(first, shares), 0)
}

pub spec fn Route.for_shares(self, shares: [Share], earlier: [Charge]) -> Int {
  last = shares.last() else return 0
  before = shares[..shares.size - 1]
  @for_shares(before, earlier) + match @owed(last.journey) {
    :whole => last.amount
    :nothing => 0
    :capped(first) => min(last.amount, @fare_left(first, earlier, before))
  }
}

pub spec fn pays_tickets(items: [AssessedReceipt], charges: [Charge], route: Route) -> Bool {
  items.size == charges.size and every i, item in items {
    if item.receipt.expense is :ticket(_) {
      item.verdict.approved == route.for_shares(
        spread(charges[i].expense, charges[i].amount, route.stops),
        charges[..i],
      )
    }
  }
}

// How much of a full day's rate a day earns. A part of it is rounded, and a half goes up.
pub spec fn earned(rate: Int, date: Date, stops: [Stop], policy: Policy) -> Int {
  if not is_business_day(date, stops) { return 0 }
  if is_partial_day(date, stops) { (rate * policy.partial_day_percent + 50) / 100 } else { rate }
}

pub spec fn pays_incidentals(allowances: [Allowance], stops: [Stop], policy: Policy) -> Bool {
  every day in allowances {
    day.incidentals.approved == earned(day.incidentals.claimed, day.date, stops, policy)
  }
}

// Says that the host pays for a meal, or that the company does through a hotel bill.
pub spec fn is_provided(
  meal: DatedMeal,
  hosted: [DatedMeal],
  items: [AssessedReceipt],
  stops: [Stop],
) -> Bool {
  opaque
  hosted.has(meal)
    or (meal.meal == :breakfast
      and is_spent_on(:business, meal.date.day_number() - 1, stops)
      and any item in items { rules.hotel_pays_for_breakfast(item, meal.date) })
}

pub spec fn spent_on(meal: DatedMeal, charges: [Charge]) -> Int {
  charges.sum(charge => if charge.expense == :meal(meal.meal) and charge.date == meal.date {
    charge.amount
  } else {
    0
  })
}

pub spec fn paid_by_receipts(meal: DatedMeal, items: [AssessedReceipt]) -> Int {
  items.sum(item => if item.receipt.expense == :meal(meal.meal) and item.receipt.date == meal.date {
    item.verdict.approved
  } else {
    0
  })
}

// A receipt's tip, in the policy's currency.
pub spec fn tip_of(receipt: Receipt, home: Str, rates: [ExchangeRate]) -> Int {
  opaque
  if receipt.currency == home { return receipt.tip }
  in_force =
    rates.first_where(rate => rules.is_in_force(rate, receipt.currency, receipt.date, rates))
  if in_force is some(rate) { rules.worth(receipt.tip, rate) } else { 0 }
}

pub spec fn tips_of(receipts: [Receipt], home: Str, rates: [ExchangeRate]) -> [Int] {
  receipts.map(receipt => tip_of(receipt, home, rates))
}

// How much of each charge is a tip. One that asks for nothing, such as a copy, has none.
pub spec fn tips_within(charges: [Charge], tips: [Int]) -> [Charge] {
  range_list(0, charges.size).map(i => Charge {
    ..charges[i],
    amount: if charges[i].amount > 0 { tips.get(i) else 0 } else { 0 },
  })
}

// Tips are covered up to the tip cap, and all the rest up to the meal cap.
pub spec fn within_caps(spent: Int, tips: Int, meal_cap: Int, tip_cap: Int) -> Int {
  covered = min(tips, tip_cap)
  covered + min(spent - covered, meal_cap)
}

// A meal that isn't provided is paid by its receipts, up to the caps, if that gives more than its
// allowance. Otherwise it's paid by the allowance.
pub spec fn pays_meals(
  allowances: [Allowance],
  items: [AssessedReceipt],
  charges: [Charge],
  tips: [Charge],
  hosted: [DatedMeal],
  stops: [Stop],
  policy: Policy,
) -> Bool {
  every day in allowances, kind: Meal {
    meal = DatedMeal { date: day.date, meal: kind }
    allowance = earned(day.part(kind).claimed, day.date, stops, policy)
    receipts = within_caps(
      spent_on(meal, charges),
      spent_on(meal, tips),
      rules.meal_cap_in(day.place, policy),
      rules.tip_cap_in(day.place, policy),
    )
    is_due = not is_provided(meal, hosted, items, stops)
    day.part(kind).approved == (if is_due and receipts <= allowance { allowance } else { 0 })
      and paid_by_receipts(meal, items)
        == if is_due and receipts > allowance { receipts } else { 0 }
  }
}

// Each meal that isn't provided gets at least what it would if no tip were stated, and gains no
// more than its tips. So one without tips owes nothing to the tip cap.
pub spec fn tips_only_add(
  allowances: [Allowance],
  items: [AssessedReceipt],
  charges: [Charge],
  tips: [Charge],
  hosted: [DatedMeal],
  stops: [Stop],
  policy: Policy,
) -> Bool {
  every day in allowances, kind: Meal {
    meal = DatedMeal { date: day.date, meal: kind }
    untipped = max(
      earned(day.part(kind).claimed, day.date, stops, policy),
      min(spent_on(meal, charges), rules.meal_cap_in(day.place, policy)),
    )
    gain = day.part(kind).approved + paid_by_receipts(meal, items) - untipped
    is_provided(meal, hosted, items, stops) or 0 <= gain <= spent_on(meal, tips)
  }
}
