// Checks hotel bills night by night.

must only panic explicitly

part proofs/hotels

import time { Date }
import ./due { Charge, Night, cap_left, for_stay, pays_hotels, share }
import ./itinerary { TravelDay, ends_at_home, stay_on }
import ./meals { DatedMeal, PaidMeals }
import ./policy { Policy }
import ./receipts { AssessedReceipt, Nights, only_cut, standing }
import ./terms { hotel_cap_in, hotel_pays_for_breakfast }
import ./trip_policy { TripPolicy }
import ./verdict { Amount, Verdict, even_share, first_shares }

// Limits the hotel bills to the business nights of the trip, and each night to its cap. Bills for
// the same night share its cap, in the order that they were handed in.
pub fn apply_caps(edit items: [AssessedReceipt], days: [TravelDay], policy: TripPolicy) {
  proved require ends_at_home(days) and policy.covers(days)
  proved require every item in items { item.verdict.approved == 0 or item.verdict.refused == 0 }
  spec bills = standing(old items)
  spec all_nights = nights_of(days, policy.given)

  claim pays_hotels(items, bills, all_nights)
  claim only_cut(items, old items) and changes_only_hotels(items, old items)

  var caps_left = days.map(day => policy.rates_in(day.place).hotel_cap)
  for at, edit item in items {
    invariant items.size == bills.size and every i in at..items.size { items[i] == (old items)[i] }
    invariant pays_hotels(items[..at], bills[..at], all_nights)

    // Each cap is down by the shares of the bills so far.
    invariant are_left(caps_left, days, all_nights, bills[..at])

    spec before = caps_left
    prove item == (old items)[at]
    proof only_stays_take_a_cap(caps_left, days, all_nights, bills, at)
    :hotel(nights, _) = item.receipt.expense else continue

    // A duplicate mustn't use up the cap.
    if item.verdict.approved == 0 { continue }
    cap_bill(edit item.verdict, item.receipt.date, nights, days, edit caps_left)
    prove every day in days {
      share(bills[at], day.date.day_number())
        == share(Charge { ..bills[at], expense: :hotel(nights, false) }, day.date.day_number())
    }

    proof takes_what_is_due(caps_left, before, days, policy.given, bills, at)
  }
}

pub spec fn changes_only_hotels(items: [AssessedReceipt], earlier: [AssessedReceipt]) -> Bool {
  items.size == earlier.size
    and every i, item in items { item.receipt.expense is :hotel(_, _) or item == earlier[i] }
}

pub spec fn nights_of(days: [TravelDay], policy: Policy) -> [Night] {
  days.map(day => Night {
    number: day.date.day_number(),
    cap: if day.night == :business { hotel_cap_in(day.place, policy) } else { 0 },
  })
}

fn cap_bill(
  edit verdict: Verdict,
  check_in: Date,
  nights: Nights,
  days: [TravelDay],
  edit caps_left: [Amount],
) {
  require caps_left.size == days.size
  proved require ends_at_home(days) and verdict.refused == 0
  spec bill = Charge { expense: :hotel(nights, false), date: check_in, amount: old verdict.claimed }

  claim verdict.claimed == old verdict.claimed and verdict.approved <= old verdict.approved
  claim verdict.approved == (old caps_left).sum() - caps_left.sum()
  claim takes_shares(caps_left, old caps_left, bill, days, days.size)

  var on_trip: Amount = 0, on_business: Amount = 0, within_cap: Amount = 0
  stay = stay_on(days, check_in, nights)
  for index in stay.from..stay.to {
    invariant within_cap
      <= on_business
      <= on_trip
      <= first_shares(verdict.claimed, nights, index - stay.check_in)
    invariant within_cap == (old caps_left).sum() - caps_left.sum()

    // What's paid comes out of the caps of the business nights so far.
    invariant takes_shares(caps_left, old caps_left, bill, days, index)

    price = even_share(verdict.claimed, nights, index - stay.check_in)
    prove price == share(bill, days[index].date.day_number())
    on_trip = on_trip.checked_add(price) else panic("a bill's nights add up to the bill")
    if days[index].night == :personal { continue }

    paid = min(price, caps_left[index])
    caps_left[index] -= paid
    on_business += price
    within_cap += paid
  }

  verdict.limit_to(on_trip, :outside_trip)
  verdict.limit_to(on_business, :personal)
  verdict.limit_to(within_cap, :over_hotel_cap)
}

// Adds the breakfasts that the company pays for through a hotel bill to `paid`. The traveler pays
// for a personal night, so the breakfast after it doesn't count.
pub fn add_breakfasts(edit paid: PaidMeals, items: [AssessedReceipt], days: [TravelDay]) {
  proved require ends_at_home(days)
  claim every meal, _ in old paid { paid.has(meal) }
  claim every item in items { has_breakfasts(paid, item, days, days.size) }
  claim adds_only_breakfasts(paid, old paid, items, days)

  for at, item in items {
    :hotel(nights, true) = item.receipt.expense else continue
    if item.verdict.approved == 0 { continue }

    stay = stay_on(days, item.receipt.date, nights)
    for index in stay.from..stay.to {
      invariant every done in items[..at] { has_breakfasts(paid, done, days, days.size) }
      invariant has_breakfasts(paid, item, days, index + 1)

      if days[index].night == :personal { continue }
      breakfast = DatedMeal { date: days[index + 1].date, meal: :breakfast }
      _ = paid.get_or_insert(breakfast, :included_in_hotel)
    }
  }
}

// Says that `paid` has the bill's breakfasts on the first `count` days.
pub spec fn has_breakfasts(
  paid: PaidMeals,
  bill: AssessedReceipt,
  days: [TravelDay],
  count: Int,
) -> Bool {
  every i in 1..min(count, days.size) {
    if days[i - 1].night == :business and hotel_pays_for_breakfast(bill, days[i].date) {
      paid.has(DatedMeal { date: days[i].date, meal: :breakfast })
    }
  }
}

pub spec fn adds_only_breakfasts(
  paid: PaidMeals,
  before: PaidMeals,
  items: [AssessedReceipt],
  days: [TravelDay],
) -> Bool {
  days.size > 0 and every meal: DatedMeal {
    if paid.has(meal) and not before.has(meal) {
      index = meal.date.day_number() - days[0].date.day_number()
      meal.meal == :breakfast
        and 1 <= index < days.size
        and days[index - 1].night == :business
        and any item in items { hotel_pays_for_breakfast(item, meal.date) }
    }
  }
}
