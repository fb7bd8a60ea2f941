// Chooses between a meal's receipts and its allowance.

must only panic explicitly

part proofs/meal_receipts

import ./allowances { earned, share_of }
import ./due { tip_of, within_caps }
import ./exchange { Exchange }
import ./itinerary { TravelDay, day_on }
import ./meals { DatedMeal, PaidMeals }
import ./policy { Policy }
import ./problem { Problem }
import ./receipts { AssessedReceipt, only_cut }
import ./rules { receipt_pays }
import ./terms { paid_by_receipts, rates_of }
import ./tips
import ./trip_policy { TripPolicy }
import ./verdict { Amount, Verdict }

// What one or more of a meal's receipts come to, and how much of that was tips.
data Spending { total: Amount, tips: Amount } where tips <= total

// How much more can be paid of a meal's tips, and of the rest of its receipts.
data Caps { tips: Amount, rest: Amount }

// Returns the part of `spending` that's within these caps. Any tips beyond the tip cap go with the
// rest.
fn Caps.cover(self, spending: Spending) -> Spending {
  claim result.total == within_caps(spending.total, spending.tips, @rest, @tips)

  for_tips = min(spending.tips, @tips)
  Spending { total: for_tips + min(spending.total - for_tips, @rest), tips: for_tips }
}

// Cuts a receipt to what these caps cover of it, and takes that out of them.
fn Caps.pay(edit self, edit verdict: Verdict, spending: Spending) {
  proved require spending.total == verdict.approved
  claim verdict.claimed == old verdict.claimed and verdict.approved <= old verdict.approved
  claim verdict.approved == old @tips - @tips + old @rest - @rest
  claim @tips == max(old @tips - spending.tips, 0)
  claim @rest == max(old @rest - (spending.total - min(spending.tips, old @tips)), 0)

  covered = @cover(spending)
  verdict.limit_to(covered.total, :over_meal_cap)
  @tips -= covered.tips
  @rest -= covered.total - covered.tips
}

// Decides each meal receipt, and adds the meals that receipts pay for to `paid`.
pub fn settle(
  edit items: [AssessedReceipt],
  edit paid: PaidMeals,
  days: [TravelDay],
  policy: TripPolicy,
  exchange: Exchange,
) fails Problem {
  proved require are_from_trip(items, days) and policy.covers(days) and are_ready(items, exchange)
  claim succeeds or fails :too_large
  claim if fails :too_large {
    (old items).sum(item => item.verdict.claimed) > Int.max_value()
  }

  claim only_cut(items, old items) and changes_only_meals(items, old items)
  claim if succeeds { marks_what_it_pays(items, paid, old paid) }
  claim if succeeds {
    settles(items, paid, old items, old paid, days, policy.given, exchange)
  }

  refuse_paid_meals(edit items, paid)
  prove every meal: DatedMeal {
    paid_by_receipts(meal, items)
      == if paid.has(meal) { 0 } else { paid_by_receipts(meal, old items) }
  }

  prove every meal: DatedMeal {
    tips_on(meal, items, exchange)
      == if paid.has(meal) { 0 } else { tips_on(meal, old items, exchange) }
  }

  var caps = caps_where_receipts_win(spent_on_each_meal(items, exchange), days, policy)
  apply_caps(edit items, edit paid, edit caps, exchange)
}

// Refuses the receipts for the meals that the host or a hotel bill pays for.
fn refuse_paid_meals(edit items: [AssessedReceipt], paid: PaidMeals) {
  claim only_cut(items, old items) and every i, item in items {
    if item.receipt.meal() is some(meal) and paid.has(meal) {
      item.verdict.approved == 0
    } else {
      item == (old items)[i]
    }
  }

  for edit item in items {
    meal = item.receipt.meal() else continue
    if paid.get(meal) is some(reason) { item.verdict.refuse(reason) }
  }
}

fn spending_on(item: AssessedReceipt, exchange: Exchange) -> Spending {
  proved require tips.is_convertible(item, exchange)
  claim result.total == item.verdict.claimed
  claim result.tips == tip_of(item.receipt, exchange.home_currency, exchange.given)

  Spending { total: item.verdict.claimed, tips: tips.convert(item, exchange) }
}

// Adds up the receipts that are still standing.
fn spent_on_each_meal(items: [AssessedReceipt], exchange: Exchange) -> Map<DatedMeal, Spending>
    fails Problem {
  proved require are_ready(items, exchange)
  claim succeeds or fails :too_large
  claim if succeeds {
    every meal, _ in result { receipt_pays(items, meal) }
  }

  claim if fails { items.sum(item => item.verdict.claimed) > Int.max_value() }
  claim if succeeds {
    every meal: DatedMeal {
      (result.get(meal)?.total else 0) == paid_by_receipts(meal, items)
        and (result.get(meal)?.tips else 0) == tips_on(meal, items, exchange)
    }
  }

  var spent = Map<DatedMeal, Spending>()
  for at, item in items {
    invariant every meal: DatedMeal {
      (spent.get(meal)?.total else 0) <= items[..at].sum(done => done.verdict.claimed)
    }

    invariant every meal: DatedMeal {
      (spent.get(meal)?.total else 0) == paid_by_receipts(meal, items[..at])
        and (spent.get(meal)?.tips else 0) == tips_on(meal, items[..at], exchange)
    }

    meal = item.receipt.meal() else continue
    if item.verdict.approved == 0 { continue }
    more = spending_on(item, exchange)
    edit spending = spent.get_or_insert(meal, Spending { total: 0, tips: 0 })
    spending.total = spending.total.checked_add(more.total) else fail :too_large
    spending.tips += more.tips
  }

  spent
}

// Returns the caps of each meal whose receipts pay more than its allowance. The allowance stays for
// the others, so that a receipt for a coffee doesn't cost the traveler a dinner. Tips count here,
// since they can't be paid beside the allowance.
fn caps_where_receipts_win(
  spent: Map<DatedMeal, Spending>,
  days: [TravelDay],
  policy: TripPolicy,
) -> Map<DatedMeal, Caps> {
  proved require policy.covers(days)
  proved require every meal, _ in spent { day_on(days, meal.date) is not none }
  claim every meal: DatedMeal {
    result.get(meal) == winning_caps(
      meal,
      spent.get(meal)?.total else 0,
      spent.get(meal)?.tips else 0,
      days,
      policy.given,
    )
  }

  var caps = Map<DatedMeal, Caps>()
  for meal, spending in spent {
    day = day_on(days, meal.date) else panic("receipts from outside the trip were refused")
    rates = policy.rates_in(day.place)
    allowance = earned(rates.for_meal(meal.meal), day, policy.partial_day_percent)
    full = Caps { tips: rates.tip_cap, rest: rates.meal_cap }
    if full.cover(spending).total > allowance.approved { caps[meal] = full }
  }

  caps
}

// Pays the receipts for each meal that has caps, in the order handed in, and refuses the others.
fn apply_caps(
  edit items: [AssessedReceipt],
  edit paid: PaidMeals,
  edit caps_left: Map<DatedMeal, Caps>,
  exchange: Exchange,
) {
  proved require are_ready(items, exchange)
  spec asked = old items
  spec caps = old caps_left

  claim only_cut(items, asked) and changes_only_meals(items, asked)
  claim every meal: DatedMeal {
    paid.has(meal)
      == ((old paid).has(meal) or (caps.has(meal) and paid_by_receipts(meal, asked) > 0))
  }

  claim every meal: DatedMeal {
    paid_by_receipts(meal, items)
      == if caps.get(meal) is some(full) {
        within_caps(
          paid_by_receipts(meal, asked),
          tips_on(meal, asked, exchange),
          full.rest,
          full.tips,
        )
      } else {
        0
      }
  }

  for at, edit item in items {
    invariant items.size == asked.size and every i in at..items.size { items[i] == asked[i] }
    invariant every meal: DatedMeal { caps_left.has(meal) == caps.has(meal) }
    invariant every meal: DatedMeal {
      paid_by_receipts(meal, items[..at]) == room(caps.get(meal)) - room(caps_left.get(meal))
    }

    // Each meal's caps are down by its receipts so far.
    invariant every meal: DatedMeal {
      are_left(
        caps_left.get(meal),
        caps.get(meal),
        paid_by_receipts(meal, asked[..at]),
        tips_on(meal, asked[..at], exchange),
      )
    }

    invariant every meal: DatedMeal {
      paid.has(meal)
        == ((old paid).has(meal) or (caps.has(meal) and paid_by_receipts(meal, asked[..at]) > 0))
    }

    prove item == asked[at]
    proof adds_to_its_meal(asked, exchange, at)
    meal = item.receipt.meal() else continue

    // A duplicate mustn't use up the tip cap.
    if item.verdict.approved == 0 { continue }
    if edit caps_left.get(meal) is some(left) {
      spending = spending_on(item, exchange)
      left.pay(edit item.verdict, spending)
      prove are_left(
        left,
        caps.get(meal),
        paid_by_receipts(meal, asked[..at + 1]),
        tips_on(meal, asked[..at + 1], exchange),
      )

      // The meal is marked, so that its allowance isn't paid too.
      paid[meal] = :paid_by_receipt
    } else {
      item.verdict.refuse(:covered_by_allowance)
    }
  }
}

// Says that each meal receipt is still approved whole or not at all, and that its tip can be
// converted.
spec fn are_ready(items: [AssessedReceipt], exchange: Exchange) -> Bool {
  every item in items {
    if item.receipt.expense is :meal(_) and item.verdict.approved > 0 {
      item.verdict.refused == 0 and tips.is_convertible(item, exchange)
    }
  }
}

// The tips on a meal's receipts that are still standing.
pub spec fn tips_on(meal: DatedMeal, items: [AssessedReceipt], exchange: Exchange) -> Int {
  items.sum(item => if item.receipt.meal() == meal and item.verdict.approved > 0 {
    tip_of(item.receipt, exchange.home_currency, exchange.given)
  } else {
    0
  })
}

spec fn are_from_trip(items: [AssessedReceipt], days: [TravelDay]) -> Bool {
  every item in items {
    if item.receipt.expense is :meal(_) and item.verdict.approved > 0 {
      day_on(days, item.receipt.date) is not none
    }
  }
}

pub spec fn changes_only_meals(items: [AssessedReceipt], earlier: [AssessedReceipt]) -> Bool {
  items.size == earlier.size
    and every i, item in items { item.receipt.expense is :meal(_) or item == earlier[i] }
}

// Says that `paid` has what was `provided`, and each meal that a receipt pays for, which wasn't.
pub spec fn marks_what_it_pays(
  items: [AssessedReceipt],
  paid: PaidMeals,
  provided: PaidMeals,
) -> Bool {
  (every meal, _ in provided { paid.has(meal) }) and every meal: DatedMeal {
    if receipt_pays(items, meal) { paid.has(meal) and not provided.has(meal) }
  }
}

// The caps on a meal's receipts, if they come to `spent` with these tips and that pays more than
// its allowance.
spec fn winning_caps(
  meal: DatedMeal,
  spent: Int,
  tips: Int,
  days: [TravelDay],
  policy: Policy,
) -> Caps? {
  day = try day_on(days, meal.date)
  rates = try rates_of(day.place, policy)
  allowance = share_of(rates.for_meal(meal.meal), day, policy.partial_day_percent)
  if within_caps(spent, tips, rates.meal_cap, rates.tip_cap) <= allowance { return none }
  Caps { tips: rates.tip_cap, rest: rates.meal_cap }
}

pub spec fn settles(
  items: [AssessedReceipt],
  paid: PaidMeals,
  asked: [AssessedReceipt],
  provided: PaidMeals,
  days: [TravelDay],
  policy: Policy,
  exchange: Exchange,
) -> Bool {
  every meal: DatedMeal {
    spent = if provided.has(meal) { 0 } else { paid_by_receipts(meal, asked) }
    in_tips = if provided.has(meal) { 0 } else { tips_on(meal, asked, exchange) }
    caps = winning_caps(meal, spent, in_tips, days, policy)
    paid.has(meal) == (provided.has(meal) or caps is not none)
      and paid_by_receipts(meal, items)
        == within_caps(spent, in_tips, caps?.rest else 0, caps?.tips else 0)
  }
}
