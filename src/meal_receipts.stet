// Chooses between a meal's receipts and its allowance.

must only panic explicitly

import ./allowances { earned, share_of }
import ./due { paid_by_receipts }
import ./itinerary { TravelDay, day_on }
import ./meals { DatedMeal, PaidMeals }
import ./policy { Policy }
import ./problem { Problem }
import ./receipts { AssessedReceipt, only_cut }
import ./rules { rates_of, receipt_pays }
import ./trip_policy { TripPolicy }
import ./verdict { Amount, Verdict }

// What a meal's receipts come to, and how much of that was tips.
data Spending { total: Amount, tips: Amount }

// How much more can be paid of a meal's tips, and of the rest of its receipts.
data Caps { tips: Amount, rest: Amount }

// Decides each meal receipt, and adds the meals that receipts pay for to `paid`. `tips` says how
// much of each receipt's claim was a tip.
pub fn settle(
  edit items: [AssessedReceipt],
  edit paid: PaidMeals,
  tips: [Amount],
  days: [TravelDay],
  policy: TripPolicy,
) fails Problem {
  proved require are_from_trip(items, days) and policy.covers(days)
  claim succeeds or fails :too_large
  claim if fails :too_large {
    (old items).sum(item => item.verdict.claimed) > Int.max_value()
  }

  claim only_cut(items, old items) and changes_only_meals(items, old items)
  claim if succeeds { marks_what_it_pays(items, paid, old paid) }
  claim if succeeds {
    settles(items, paid, old items, old paid, days, policy.given)
  }

  for at, edit item in items {
    invariant every done in items[..at] {
      if done.receipt.meal() is some(meal) and paid.has(meal) { done.verdict.approved == 0 }
    }

    invariant only_cut(items, old items) and every i, each in items {
      (i < at and each.receipt.meal() is some(meal) and paid.has(meal)) or each == (old items)[i]
    }

    meal = item.receipt.meal() else continue
    if paid.get(meal) is some(reason) { item.verdict.refuse(reason) }
  }

  spec asked = items
  prove every meal: DatedMeal {
    paid_by_receipts(meal, asked)
      == if paid.has(meal) { 0 } else { paid_by_receipts(meal, old items) }
  }

  var caps_left = caps_where_receipts_win(spent_on_each_meal(items, tips), days, policy)
  spec caps = caps_left

  for at, edit item in items {
    invariant items.size == asked.size and every i in at..items.size { items[i] == asked[i] }
    invariant every meal: DatedMeal { caps_left.has(meal) == caps.has(meal) }
    invariant every meal: DatedMeal {
      paid_by_receipts(meal, items[..at])
          == min(caps.get(meal)?.rest else 0, paid_by_receipts(meal, asked[..at]))
        and (caps_left.get(meal)?.rest else 0)
          == (caps.get(meal)?.rest else 0) - paid_by_receipts(meal, items[..at])
    }

    invariant every meal: DatedMeal {
      if paid.has(meal) {
        (old paid).has(meal) or caps.has(meal)
      } else {
        not (old paid).has(meal) and paid_by_receipts(meal, items[..at]) == 0
      }
    }

    // Each meal that a receipt pays for is marked, so that its allowance isn't paid too.
    invariant every done in items[..at] {
      if done.receipt.meal() is some(meal) and done.verdict.approved > 0 { paid.has(meal) }
    }

    meal = item.receipt.meal() else continue

    // A duplicate mustn't use up the tip cap.
    if item.verdict.approved == 0 { continue }
    if edit caps_left.get(meal) is some(left) {
      left.pay(edit item.verdict, tips[at])
      paid[meal] = :paid_by_receipt
    } else {
      item.verdict.refuse(:covered_by_allowance)
    }
  }
}

// Whatever of the tip is beyond the tip cap goes with the rest of the receipt.
fn Caps.pay(edit self, edit verdict: Verdict, tip: Amount) {
  for_tip = min(tip, @tips)
  for_rest = min(verdict.approved - for_tip, @rest)
  verdict.limit_to(for_tip + for_rest, :over_meal_cap)
  @tips -= for_tip
  @rest -= for_rest
}

spec fn are_from_trip(items: [AssessedReceipt], days: [TravelDay]) -> Bool {
  every item in items {
    if item.receipt.expense is :meal(_) and item.verdict.approved > 0 {
      day_on(days, item.receipt.date) is not none
    }
  }
}

pub spec fn changes_only_meals(items: [AssessedReceipt], earlier: [AssessedReceipt]) -> Bool {
  items.size == earlier.size
    and every i, item in items { item.receipt.expense is :meal(_) or item == earlier[i] }
}

// Says that `paid` has what was `provided`, and each meal that a receipt pays for, which wasn't.
pub spec fn marks_what_it_pays(
  items: [AssessedReceipt],
  paid: PaidMeals,
  provided: PaidMeals,
) -> Bool {
  (every meal, _ in provided { paid.has(meal) }) and every meal: DatedMeal {
    if receipt_pays(items, meal) { paid.has(meal) and not provided.has(meal) }
  }
}

// The cap on a meal's receipts, if they come to `spent` and that pays more than its allowance.
pub spec fn winning_cap(meal: DatedMeal, spent: Int, days: [TravelDay], policy: Policy) -> Amount? {
  day = try day_on(days, meal.date)
  rates = try rates_of(day.place, policy)
  allowance = share_of(rates.for_meal(meal.meal), day, policy.partial_day_percent)
  if min(spent, rates.meal_cap) > allowance { rates.meal_cap } else { none }
}

pub spec fn settles(
  items: [AssessedReceipt],
  paid: PaidMeals,
  asked: [AssessedReceipt],
  provided: PaidMeals,
  days: [TravelDay],
  policy: Policy,
) -> Bool {
  every meal: DatedMeal {
    spent = if provided.has(meal) { 0 } else { paid_by_receipts(meal, asked) }
    cap = winning_cap(meal, spent, days, policy)
    paid.has(meal) == (provided.has(meal) or cap is not none)
      and paid_by_receipts(meal, items) == min(spent, cap else 0)
  }
}

// Adds up the receipts that are still standing.
fn spent_on_each_meal(items: [AssessedReceipt], tips: [Amount]) -> Map<DatedMeal, Spending>
    fails Problem {
  claim succeeds or fails :too_large
  claim if succeeds {
    every meal, _ in result { receipt_pays(items, meal) }
  }

  claim if fails { items.sum(item => item.verdict.claimed) > Int.max_value() }
  claim if succeeds {
    every meal: DatedMeal {
      (result.get(meal)?.total else 0) == paid_by_receipts(meal, items)
    }
  }

  var spent = Map<DatedMeal, Spending>()
  for at, item in items {
    invariant every meal: DatedMeal {
      (spent.get(meal)?.total else 0) <= items[..at].sum(done => done.verdict.claimed)
    }

    invariant every meal: DatedMeal {
      (spent.get(meal)?.total else 0) == paid_by_receipts(meal, items[..at])
    }

    meal = item.receipt.meal() else continue
    if item.verdict.approved == 0 { continue }
    edit spending = spent.get_or_insert(meal, Spending { total: 0, tips: 0 })
    spending.total = spending.total.checked_add(item.verdict.approved) else fail :too_large
    spending.tips += tips[at]
  }

  spent
}

// Returns the caps of each meal whose receipts pay more than its allowance. The allowance stays for
// the others, so that a receipt for a coffee doesn't cost the traveler a dinner. Tips count here,
// since they can't be paid beside the allowance.
fn caps_where_receipts_win(
  spent: Map<DatedMeal, Spending>,
  days: [TravelDay],
  policy: TripPolicy,
) -> Map<DatedMeal, Caps> {
  proved require policy.covers(days)
  proved require every meal, _ in spent { day_on(days, meal.date) is not none }
  claim every meal: DatedMeal {
    result.get(meal)?.rest == winning_cap(meal, spent.get(meal)?.total else 0, days, policy.given)
  }

  var caps = Map<DatedMeal, Caps>()
  for meal, spending in spent {
    day = day_on(days, meal.date) else panic("receipts from outside the trip were refused")
    rates = policy.rates_in(day.place)
    allowance = earned(rates.for_meal(meal.meal), day, policy.partial_day_percent)
    for_tips = min(spending.tips, rates.tip_cap)
    if for_tips + min(spending.total - for_tips, rates.meal_cap) > allowance.approved {
      caps[meal] = Caps { tips: rates.tip_cap, rest: rates.meal_cap }
    }
  }

  caps
}
