// Shows that paying what is due keeps the rules on copies and on hotels.

part of due

pub proof fn copies_keep_the_rules(items: [AssessedReceipt], receipts: [Receipt], stops: [Stop]) {
  require items.size == receipts.size, every i, item in items { item.receipt == receipts[i] }
  require refuses_copies(items, filings(receipts, stops))
  claim rules.pays_no_copy(items) and rules.pays_each_bill_once(items)
  claim rules.pays_no_disguise(items, receipts)
}

pub proof fn hotels_keep_the_rules(
  allowances: [Allowance],
  items: [AssessedReceipt],
  receipts: [Receipt],
  stops: [Stop],
  policy: Policy,
) {
  require pays_hotels(items, charges(items, receipts, stops), nights(allowances, stops, policy))

  spec bills = charges(items, receipts, stops)
  spec all_nights = nights(allowances, stops, policy)

  claim rules.keeps_hotel_caps(allowances, items, stops, policy)
  claim rules.pays_only_business_nights(allowances, items, stops)

  prove every span: Span { span.paid(items) <= span.caps(allowances, stops, policy) } by {
    paid_within(span, items, bills, all_nights, items.size)
  }

  prove every i, item in items {
    for_stay(bills[i], bills[..i], all_nights)
      <= rules.price_of_business_nights(item, allowances, stops)
  } by {
    paid_by_the_night(item, bills[i], bills[..i], allowances, stops, policy)
  }
}

// How much of a night's cap the bills use, if it's in the span.
spec fn used(span: Span, night: Night, bills: [Charge]) -> Int {
  if span.has(night.number) { night.cap - cap_left(night, bills) } else { 0 }
}

proof fn paid_within(
  span: Span,
  items: [AssessedReceipt],
  bills: [Charge],
  nights: [Night],
  count: Int,
) {
  require 0 <= count <= items.size, pays_hotels(items, bills, nights)
  require every night in nights { night.cap >= 0 }
  require every i, item in items {
    bills[i].expense == item.receipt.expense and bills[i].date == item.receipt.date
  }

  claim span.paid(items[..count]) <= nights.sum(night => used(span, night, bills[..count]))

  if count == 0 { return }
  at = count - 1
  paid_within(span, items, bills, nights, at)
  prove every night in nights {
    used(span, night, bills[..count])
      == used(span, night, bills[..at])
        + if span.has(night.number) {
          min(share(bills[at], night.number), cap_left(night, bills[..at]))
        } else {
          0
        }
  }

  if span.has_stay(items[at].receipt) {
    prove every night in nights {
      span.has(night.number) or share(bills[at], night.number) == 0
    }

    prove nights.sum(night => used(span, night, bills[..count]))
      == nights.sum(night => used(span, night, bills[..at]))
        + for_stay(bills[at], bills[..at], nights)
  } else {
    sum_le(
      nights,
      night => used(span, night, bills[..at]),
      night => used(span, night, bills[..count]),
    )
  }
}

proof fn paid_by_the_night(
  item: AssessedReceipt,
  bill: Charge,
  earlier: [Charge],
  allowances: [Allowance],
  stops: [Stop],
  policy: Policy,
) {
  require bill.expense == item.receipt.expense, bill.date == item.receipt.date
  require bill.amount <= item.verdict.claimed
  claim for_stay(bill, earlier, nights(allowances, stops, policy))
    <= rules.price_of_business_nights(item, allowances, stops)

  last = allowances.last() else return
  paid_by_the_night(item, bill, earlier, allowances[..allowances.size - 1], stops, policy)
  :hotel(count, _) = bill.expense else return
  prove share(bill, last.date.day_number()) <= (item.verdict.claimed + count - 1) / count
}
