// Shows that paying what is due keeps the rules on copies, hotels and meals. Its part does the same
// for detours.

part detours

import /src/allowances { Allowance }
import /src/due {
  Charge, Dining, Night, Route, cap_left, charges, direct_fare, for_stay, nights, pays_hotels,
  pays_meals, pays_tickets, refuses_copies, share, tips_only_add,
}
import /src/itinerary { Stop }
import /src/policy { Policy }
import /src/receipts { AssessedReceipt, Receipt }
import /src/rules { Span }
import /src/terms {
  Filing, Share, Stretch, filings, goes_with, has_number, is_copy, lends_its_number, match_by_date,
  match_by_number, outranks, shows_more, spread,
}
import /src/valid

pub proof fn copies_keep_the_rules(items: [AssessedReceipt], receipts: [Receipt], stops: [Stop]) {
  require items.size == receipts.size, every i, item in items { item.receipt == receipts[i] }
  require refuses_copies(items, filings(receipts, stops))
  claim rules.pays_no_copy(items) and rules.pays_each_bill_once(items)
  claim rules.pays_no_disguise(items, receipts) and rules.pays_no_hotel_slip(items)
  claim rules.pays_no_journey_twice(items)

  spec all = filings(receipts, stops)
  prove every later in 0..items.size, earlier in 0..later {
    if match_by_number(items[earlier].receipt, items[later].receipt)
        or rules.match_exactly(items[earlier].receipt, items[later].receipt) {
      items[earlier].verdict.approved == 0 or items[later].verdict.approved == 0
    }
  } by {
    one_is_a_copy(earlier, later, all)
  }

  no_disguise_is_paid(items, receipts, all)
  prove every i, one in items, j, other in items {
    if i != j
        and not has_number(one.receipt)
        and terms.are_overlapping_tickets(one.receipt, other.receipt) {
      one.verdict.approved == 0 or other.verdict.approved == 0
    }
  } by {
    one_ticket_is_a_copy(i, j, all)
  }
}

proof fn no_disguise_is_paid(items: [AssessedReceipt], receipts: [Receipt], all: [Filing]) {
  require items.size == receipts.size, all.size == receipts.size, refuses_copies(items, all)
  require every i, receipt in receipts { items[i].receipt == receipt and all[i].receipt == receipt }
  claim rules.pays_no_disguise(items, receipts)

  prove every paid, item in items, i, twin in receipts {
    if item.verdict.approved > 0
        and (match_by_date(twin, item.receipt) or match_by_number(twin, item.receipt))
        and shows_more(twin, item.receipt) {
      rules.may_be_apart(item.receipt, twin, receipts)
    }
  } by {
    disguise_is_a_copy(paid, i, receipts, all)
  }
}

proof fn one_is_a_copy(a: Int, b: Int, all: [Filing]) {
  require 0 <= a < all.size, 0 <= b < all.size, a != b

  spec (one, other) = (all[a].receipt, all[b].receipt)
  claim if match_by_number(one, other) or rules.match_exactly(one, other) {
    is_copy(a, all) or is_copy(b, all)
  }
}

proof fn one_ticket_is_a_copy(unnumbered: Int, twin: Int, all: [Filing]) {
  require 0 <= unnumbered < all.size, 0 <= twin < all.size, unnumbered != twin
  require not has_number(all[unnumbered].receipt), not all[unnumbered].is_for_business
  require terms.are_overlapping_tickets(all[unnumbered].receipt, all[twin].receipt)
  claim is_copy(unnumbered, all) or is_copy(twin, all)

  if not has_number(all[twin].receipt) { return }
  best = best_bill(all[unnumbered].receipt, twin, all, all.size)
  prove goes_with(unnumbered, best, all) and goes_with(best, best, all)
}

proof fn disguise_is_a_copy(paid: Int, twin: Int, receipts: [Receipt], all: [Filing]) {
  require 0 <= paid < all.size, 0 <= twin < all.size, all.size == receipts.size
  require every i, receipt in receipts { all[i].receipt == receipt }

  spec (plain, full) = (receipts[paid], receipts[twin])

  require match_by_date(full, plain) or match_by_number(full, plain), shows_more(full, plain)

  claim is_copy(paid, all) or rules.may_be_apart(plain, full, receipts)

  // Two unnumbered receipts, or two with one number, are in one group. Two numbers tell them apart.
  if has_number(plain) == has_number(full) { return }

  // Just one of the two has no number, and there's a best bill for it to go with.
  unnumbered = if has_number(plain) { twin } else { paid }
  bill = if has_number(plain) { paid } else { twin }
  best = best_bill(receipts[unnumbered], bill, all, all.size)
  prove goes_with(unnumbered, best, all)
    and goes_with(best, best, all)
    and goes_with(bill, bill, all)
}

// Finds the best bill for an unnumbered receipt, among `known` and the first `count` receipts.
spec fn best_bill(unnumbered: Receipt, known: Int, all: [Filing], count: Int) -> Int {
  require 0 <= count <= all.size,
    0 <= known < all.size,
    lends_its_number(all[known].receipt, unnumbered)
  claim 0 <= result < all.size and lends_its_number(all[result].receipt, unnumbered)
  claim every i in 0..count {
    if lends_its_number(all[i].receipt, unnumbered) { not outranks(i, result, all) }
  }

  if count == 0 { return known }
  best = best_bill(unnumbered, known, all, count - 1)
  at = count - 1
  if lends_its_number(all[at].receipt, unnumbered) and outranks(at, best, all) { at } else { best }
}

pub proof fn hotels_keep_the_rules(
  allowances: [Allowance],
  items: [AssessedReceipt],
  receipts: [Receipt],
  stops: [Stop],
  policy: Policy,
) {
  require pays_hotels(items, charges(items, receipts, stops), nights(allowances, stops, policy))

  spec bills = charges(items, receipts, stops)
  spec all_nights = nights(allowances, stops, policy)

  claim rules.keeps_hotel_caps(allowances, items, stops, policy)
  claim rules.pays_only_business_nights(allowances, items, stops)

  prove every span: Span { span.paid(items) <= span.caps(allowances, stops, policy) } by {
    paid_within(span, items, bills, all_nights, items.size)
  }

  prove every i, item in items {
    for_stay(bills[i], bills[..i], all_nights)
      <= rules.price_of_business_nights(item, allowances, stops)
  } by {
    paid_by_the_night(item, bills[i], bills[..i], allowances, stops, policy)
  }
}

// How much of a night's cap the bills use, if it's in the span.
spec fn used(span: Span, night: Night, bills: [Charge]) -> Int {
  if span.has(night.number) { night.cap - cap_left(night, bills) } else { 0 }
}

proof fn paid_within(
  span: Span,
  items: [AssessedReceipt],
  bills: [Charge],
  nights: [Night],
  count: Int,
) {
  require 0 <= count <= items.size, pays_hotels(items, bills, nights)
  require every night in nights { night.cap >= 0 }
  require every i, item in items {
    bills[i].expense == item.receipt.expense and bills[i].date == item.receipt.date
  }

  claim span.paid(items[..count]) <= nights.sum(night => used(span, night, bills[..count]))

  if count == 0 { return }
  at = count - 1
  paid_within(span, items, bills, nights, at)
  prove every night in nights {
    used(span, night, bills[..count])
      == used(span, night, bills[..at])
        + if span.has(night.number) {
          min(share(bills[at], night.number), cap_left(night, bills[..at]))
        } else {
          0
        }
  }

  if span.has_stay(items[at].receipt) {
    prove every night in nights {
      span.has(night.number) or share(bills[at], night.number) == 0
    }

    prove nights.sum(night => used(span, night, bills[..count]))
      == nights.sum(night => used(span, night, bills[..at]))
        + for_stay(bills[at], bills[..at], nights)
  } else {
    sum_le(
      nights,
      night => used(span, night, bills[..at]),
      night => used(span, night, bills[..count]),
    )
  }
}

proof fn paid_by_the_night(
  item: AssessedReceipt,
  bill: Charge,
  earlier: [Charge],
  allowances: [Allowance],
  stops: [Stop],
  policy: Policy,
) {
  require bill.expense == item.receipt.expense, bill.date == item.receipt.date
  require bill.amount <= item.verdict.claimed
  claim for_stay(bill, earlier, nights(allowances, stops, policy))
    <= rules.price_of_business_nights(item, allowances, stops)

  last = allowances.last() else return
  paid_by_the_night(item, bill, earlier, allowances[..allowances.size - 1], stops, policy)
  :hotel(count, _) = bill.expense else return
  prove share(bill, last.date.day_number()) <= (item.verdict.claimed + count - 1) / count
}

pub proof fn meals_keep_their_caps(
  allowances: [Allowance],
  items: [AssessedReceipt],
  dining: Dining,
) {
  require pays_meals(allowances, items, dining), every tip in dining.tips { tip.amount >= 0 }
  claim rules.keeps_meal_caps(allowances, items, dining.policy)
  claim tips_only_add(allowances, items, dining)
}
