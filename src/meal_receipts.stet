// Chooses between a meal's receipts and its allowance.

must only panic explicitly

part proofs/meal_receipts

import ./allowances { earned, share_of }
import ./due { spent_on, tips_within, within_caps }
import ./itinerary { TravelDay, day_on }
import ./meals { DatedMeal, PaidMeals }
import ./policy { Policy }
import ./problem { Problem }
import ./receipts { AssessedReceipt, only_cut, standing }
import ./rules { receipt_pays }
import ./terms { paid_by_receipts, rates_of }
import ./trip_policy { TripPolicy }
import ./verdict { Amount, Verdict }

// What a meal's receipts come to, and how much of that was tips.
data Spending { total: Amount, tips: Amount } where tips <= total

// How much more can be paid of a meal's tips, and of the rest of its receipts.
data Caps { tips: Amount, rest: Amount }

// Decides each meal receipt, and adds the meals that receipts pay for to `paid`. `tips` says how
// much of each receipt's claim was a tip.
pub fn settle(
  edit items: [AssessedReceipt],
  edit paid: PaidMeals,
  tips: [Amount],
  days: [TravelDay],
  policy: TripPolicy,
) fails Problem {
  proved require are_from_trip(items, days) and policy.covers(days) and include_tips(items, tips)
  claim succeeds or fails :too_large
  claim if fails :too_large {
    (old items).sum(item => item.verdict.claimed) > Int.max_value()
  }

  claim only_cut(items, old items) and changes_only_meals(items, old items)
  claim if succeeds { marks_what_it_pays(items, paid, old paid) }
  claim if succeeds {
    settles(items, paid, old items, tips, old paid, days, policy.given)
  }

  for at, edit item in items {
    invariant every done in items[..at] {
      if done.receipt.meal() is some(meal) and paid.has(meal) { done.verdict.approved == 0 }
    }

    invariant only_cut(items, old items) and every i, each in items {
      (i < at and each.receipt.meal() is some(meal) and paid.has(meal)) or each == (old items)[i]
    }

    meal = item.receipt.meal() else continue
    if paid.get(meal) is some(reason) { item.verdict.refuse(reason) }
  }

  spec asked = items
  prove every meal: DatedMeal {
    paid_by_receipts(meal, asked)
      == if paid.has(meal) { 0 } else { paid_by_receipts(meal, old items) }
  }

  prove every meal: DatedMeal {
    tipped_on(meal, asked, tips)
      == if paid.has(meal) { 0 } else { tipped_on(meal, old items, tips) }
  }

  var caps = caps_where_receipts_win(spent_on_each_meal(items, tips), days, policy)
  apply_caps(edit items, edit paid, tips, edit caps)
}

// Pays the receipts for each meal that has caps, in the order handed in, and refuses the others.
fn apply_caps(
  edit items: [AssessedReceipt],
  edit paid: PaidMeals,
  tips: [Amount],
  edit caps_left: Map<DatedMeal, Caps>,
) {
  proved require include_tips(items, tips)
  spec asked = old items
  spec caps = old caps_left
  spec asked_tips = tips_within(standing(asked), tips)

  claim only_cut(items, asked) and changes_only_meals(items, asked)
  claim every meal: DatedMeal {
    paid.has(meal)
      == ((old paid).has(meal) or (caps.has(meal) and paid_by_receipts(meal, asked) > 0))
  }

  claim every meal: DatedMeal {
    paid_by_receipts(meal, items)
      == if caps.get(meal) is some(full) {
        within_caps(
          paid_by_receipts(meal, asked),
          tipped_on(meal, asked, tips),
          full.rest,
          full.tips,
        )
      } else {
        0
      }
  }

  for at, edit item in items {
    invariant items.size == asked.size and every i in at..items.size { items[i] == asked[i] }
    invariant every meal: DatedMeal { caps_left.has(meal) == caps.has(meal) }
    invariant every meal: DatedMeal {
      paid_by_receipts(meal, items[..at]) == room(caps.get(meal)) - room(caps_left.get(meal))
    }

    // Each meal's caps are down by its receipts so far.
    invariant every meal: DatedMeal {
      are_left(
        caps_left.get(meal),
        caps.get(meal),
        paid_by_receipts(meal, asked[..at]),
        spent_on(meal, asked_tips[..at]),
      )
    }

    invariant every meal: DatedMeal {
      paid.has(meal)
        == ((old paid).has(meal) or (caps.has(meal) and paid_by_receipts(meal, asked[..at]) > 0))
    }

    prove item == asked[at]
    proof adds_to_its_meal(asked, tips, at)
    meal = item.receipt.meal() else continue

    // A duplicate mustn't use up the tip cap.
    if item.verdict.approved == 0 { continue }
    if edit caps_left.get(meal) is some(left) {
      left.pay(edit item.verdict, tips[at])
      prove are_left(
        left,
        caps.get(meal),
        paid_by_receipts(meal, asked[..at + 1]),
        spent_on(meal, asked_tips[..at + 1]),
      )

      // The meal is marked, so that its allowance isn't paid too.
      paid[meal] = :paid_by_receipt
    } else {
      item.verdict.refuse(:covered_by_allowance)
    }
  }
}

// Whatever of the tip is beyond the tip cap goes with the rest of the receipt.
fn Caps.pay(edit self, edit verdict: Verdict, tip: Amount) {
  proved require tip <= verdict.approved
  claim verdict.claimed == old verdict.claimed and verdict.approved <= old verdict.approved
  claim verdict.approved == old @tips - @tips + old @rest - @rest
  claim @tips == max(old @tips - tip, 0)
  claim @rest == max(old @rest - (old verdict.approved - min(tip, old @tips)), 0)

  for_tip = min(tip, @tips)
  for_rest = min(verdict.approved - for_tip, @rest)
  verdict.limit_to(for_tip + for_rest, :over_meal_cap)
  @tips -= for_tip
  @rest -= for_rest
}

// Says that each meal receipt that's still standing is approved for its tip at least.
spec fn include_tips(items: [AssessedReceipt], tips: [Amount]) -> Bool {
  tips.size == items.size and every i, item in items {
    if item.receipt.expense is :meal(_) and item.verdict.approved > 0 {
      tips[i] <= item.verdict.approved
    }
  }
}

pub spec fn tipped_on(meal: DatedMeal, items: [AssessedReceipt], tips: [Amount]) -> Int {
  spent_on(meal, tips_within(standing(items), tips))
}

spec fn are_from_trip(items: [AssessedReceipt], days: [TravelDay]) -> Bool {
  every item in items {
    if item.receipt.expense is :meal(_) and item.verdict.approved > 0 {
      day_on(days, item.receipt.date) is not none
    }
  }
}

pub spec fn changes_only_meals(items: [AssessedReceipt], earlier: [AssessedReceipt]) -> Bool {
  items.size == earlier.size
    and every i, item in items { item.receipt.expense is :meal(_) or item == earlier[i] }
}

// Says that `paid` has what was `provided`, and each meal that a receipt pays for, which wasn't.
pub spec fn marks_what_it_pays(
  items: [AssessedReceipt],
  paid: PaidMeals,
  provided: PaidMeals,
) -> Bool {
  (every meal, _ in provided { paid.has(meal) }) and every meal: DatedMeal {
    if receipt_pays(items, meal) { paid.has(meal) and not provided.has(meal) }
  }
}

// The caps on a meal's receipts, if they come to `spent` with these tips and that pays more than
// its allowance.
spec fn winning_caps(
  meal: DatedMeal,
  spent: Int,
  tips: Int,
  days: [TravelDay],
  policy: Policy,
) -> Caps? {
  day = try day_on(days, meal.date)
  rates = try rates_of(day.place, policy)
  allowance = share_of(rates.for_meal(meal.meal), day, policy.partial_day_percent)
  if within_caps(spent, tips, rates.meal_cap, rates.tip_cap) <= allowance { return none }
  Caps { tips: rates.tip_cap, rest: rates.meal_cap }
}

pub spec fn settles(
  items: [AssessedReceipt],
  paid: PaidMeals,
  asked: [AssessedReceipt],
  tips: [Amount],
  provided: PaidMeals,
  days: [TravelDay],
  policy: Policy,
) -> Bool {
  every meal: DatedMeal {
    spent = if provided.has(meal) { 0 } else { paid_by_receipts(meal, asked) }
    tipped = if provided.has(meal) { 0 } else { tipped_on(meal, asked, tips) }
    caps = winning_caps(meal, spent, tipped, days, policy)
    paid.has(meal) == (provided.has(meal) or caps is not none)
      and paid_by_receipts(meal, items)
        == within_caps(spent, tipped, caps?.rest else 0, caps?.tips else 0)
  }
}

// Adds up the receipts that are still standing.
fn spent_on_each_meal(items: [AssessedReceipt], tips: [Amount]) -> Map<DatedMeal, Spending>
    fails Problem {
  proved require include_tips(items, tips)
  claim succeeds or fails :too_large
  claim if succeeds {
    every meal, _ in result { receipt_pays(items, meal) }
  }

  claim if fails { items.sum(item => item.verdict.claimed) > Int.max_value() }
  claim if succeeds {
    every meal: DatedMeal {
      (result.get(meal)?.total else 0) == paid_by_receipts(meal, items)
        and (result.get(meal)?.tips else 0) == tipped_on(meal, items, tips)
    }
  }

  var spent = Map<DatedMeal, Spending>()
  for at, item in items {
    invariant every meal: DatedMeal {
      (spent.get(meal)?.total else 0) <= items[..at].sum(done => done.verdict.claimed)
    }

    invariant every meal: DatedMeal {
      (spent.get(meal)?.total else 0) == paid_by_receipts(meal, items[..at])
        and (spent.get(meal)?.tips else 0)
          == spent_on(meal, tips_within(standing(items), tips)[..at])
    }

    meal = item.receipt.meal() else continue
    if item.verdict.approved == 0 { continue }
    edit spending = spent.get_or_insert(meal, Spending { total: 0, tips: 0 })
    spending.total = spending.total.checked_add(item.verdict.approved) else fail :too_large
    spending.tips += tips[at]
  }

  spent
}

// Returns the caps of each meal whose receipts pay more than its allowance. The allowance stays for
// the others, so that a receipt for a coffee doesn't cost the traveler a dinner. Tips count here,
// since they can't be paid beside the allowance.
fn caps_where_receipts_win(
  spent: Map<DatedMeal, Spending>,
  days: [TravelDay],
  policy: TripPolicy,
) -> Map<DatedMeal, Caps> {
  proved require policy.covers(days)
  proved require every meal, _ in spent { day_on(days, meal.date) is not none }
  claim every meal: DatedMeal {
    result.get(meal) == winning_caps(
      meal,
      spent.get(meal)?.total else 0,
      spent.get(meal)?.tips else 0,
      days,
      policy.given,
    )
  }

  var caps = Map<DatedMeal, Caps>()
  for meal, spending in spent {
    day = day_on(days, meal.date) else panic("receipts from outside the trip were refused")
    rates = policy.rates_in(day.place)
    allowance = earned(rates.for_meal(meal.meal), day, policy.partial_day_percent)
    for_tips = min(spending.tips, rates.tip_cap)
    if for_tips + min(spending.total - for_tips, rates.meal_cap) > allowance.approved {
      caps[meal] = Caps { tips: rates.tip_cap, rest: rates.meal_cap }
    }
  }

  caps
}
