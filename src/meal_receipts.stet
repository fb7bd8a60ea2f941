// Chooses between a meal's receipts and its allowance.

must only panic explicitly

import ./allowances { earned }
import ./itinerary { TravelDay, day_on }
import ./meals { DatedMeal, PaidMeals }
import ./policy { Policy }
import ./problem { Problem }
import ./receipts { AssessedReceipt, only_cut }
import ./rules { receipt_pays }
import ./verdict { Amount }

// Decides each meal receipt, and adds the meals that receipts pay for to `paid`.
pub fn settle(
  edit items: [AssessedReceipt],
  edit paid: PaidMeals,
  days: [TravelDay],
  policy: Policy,
) fails Problem {
  claim only_cut(items, old items)
  claim every i, item in items { item.receipt.expense is :meal(_) or item == (old items)[i] }
  claim every meal, _ in old paid { paid.has(meal) }
  claim if succeeds {
    every meal: DatedMeal {
      if receipt_pays(items, meal) { paid.has(meal) and not (old paid).has(meal) }
    }
  }

  for at, edit item in items {
    invariant every done in items[..at] {
      if done.receipt.meal() is some(meal) and paid.has(meal) { done.verdict.approved == 0 }
    }

    meal = item.receipt.meal() else continue
    if paid.get(meal) is some(reason) { item.verdict.refuse(reason) }
  }

  var caps_left = caps_where_receipts_win(spent_on_each_meal(items), days, policy)
  for at, edit item in items {
    invariant every done in items[..at] {
      if done.receipt.meal() is some(meal) and done.verdict.approved > 0 { paid.has(meal) }
    }

    meal = item.receipt.meal() else continue
    if edit caps_left.get(meal) is some(left) {
      item.verdict.limit_to(left, :over_meal_cap)
      left -= item.verdict.approved
      paid[meal] = :paid_by_receipt
    } else {
      item.verdict.refuse(:covered_by_allowance)
    }
  }
}

// Adds up the receipts that are still standing.
fn spent_on_each_meal(items: [AssessedReceipt]) -> Map<DatedMeal, Amount> fails Problem {
  var spent = Map<DatedMeal, Amount>()
  for item in items {
    meal = item.receipt.meal() else continue
    if item.verdict.approved == 0 { continue }
    edit total = spent.get_or_insert(meal, 0)
    total = total.checked_add(item.verdict.approved) else fail :too_large
  }

  spent
}

// Returns the cap of each meal whose receipts pay more than its allowance. The allowance stays for
// the others, so that a receipt for a coffee doesn't cost the traveler a dinner.
fn caps_where_receipts_win(
  spent: Map<DatedMeal, Amount>,
  days: [TravelDay],
  policy: Policy,
) -> Map<DatedMeal, Amount> fails Problem {
  var caps = Map<DatedMeal, Amount>()
  for meal, total in spent {
    day = day_on(days, meal.date) else panic("receipts from outside the trip were refused")
    rates = policy.rates_in(day.place)
    allowance = earned(rates.for_meal(meal.meal), day, policy.partial_day_percent)
    if min(total, rates.meal_cap) > allowance.approved { caps[meal] = rates.meal_cap }
  }

  caps
}
