// Which receipts are copies of each other, and which of them is assessed.

part of terms

pub spec fn has_number(receipt: Receipt) -> Bool { spelling(receipt.number) != "" }

spec fn is_same_payment(a: Receipt, b: Receipt) -> Bool {
  spelling(a.merchant) == spelling(b.merchant) and a.currency == b.currency and a.amount == b.amount
}

// They're for the same payment on one date, whatever their numbers.
pub spec fn match_by_date(a: Receipt, b: Receipt) -> Bool {
  is_same_payment(a, b) and a.date == b.date
}

// They're for the same payment under one printed number, whatever their dates.
pub spec fn match_by_number(a: Receipt, b: Receipt) -> Bool {
  is_same_payment(a, b) and has_number(a) and spelling(a.number) == spelling(b.number)
}

// A slip is an "other" receipt without a number. It's for a stay if it has the hotel bill's
// payment, and is dated from check-in to check-out.
pub spec fn is_slip_for_stay(slip: Receipt, bill: Receipt) -> Bool {
  slip.expense == :other
    and not has_number(slip)
    and is_same_payment(slip, bill)
    and bill.expense is :hotel(nights, _)
    and 0 <= slip.date.day_number() - bill.date.day_number() <= nights
}

pub spec fn share_a_journey(a: Expense, b: Expense) -> Bool {
  a is :ticket(named) and b is :ticket(others) and any journey in named { others.has(journey) }
}

pub spec fn are_overlapping_tickets(a: Receipt, b: Receipt) -> Bool {
  match_by_date(a, b) and share_a_journey(a.expense, b.expense)
}

// Says that `twin` shows a journey, a meal, a stay or a hotel's breakfast that `paid` doesn't.
pub spec fn shows_more(twin: Receipt, paid: Receipt) -> Bool {
  (twin.expense != :other and paid.expense == :other)
    or (twin.expense is :meal(_) | :hotel(_, _) and paid.expense is :ticket(_))
    or (twin.expense is :hotel(_, true) and paid.expense is not :hotel(_, true))
}

// A receipt, and whether it's from a business day, or is a hotel bill that covers a business night.
// Business days play no part for a ticket.
pub spec data Filing { receipt: Receipt, is_for_business: Bool }

pub spec fn filings(receipts: [Receipt], stops: [Stop]) -> [Filing] {
  receipts.map(receipt => Filing { receipt, is_for_business: is_for_business(receipt, stops) })
}

pub spec fn is_for_business(receipt: Receipt, stops: [Stop]) -> Bool {
  if receipt.expense is :ticket(_) { return false }
  :hotel(nights, _) = receipt.expense else return is_business_day(receipt.date, stops)
  check_in = receipt.date.day_number()
  any night in check_in..check_in + nights { is_spent_on(:business, night, stops) }
}

// Says which of two copies is assessed: the one that shows more of what it's for, or else the one
// that's for business, the earlier dated, the one with a number, or the first.
pub spec fn outranks(a: Int, b: Int, filings: [Filing]) -> Bool {
  if not (0 <= a < filings.size and 0 <= b < filings.size) { return false }
  (one, other) = (filings[a].receipt, filings[b].receipt)
  if shows_more(one, other) { return true }
  if shows_more(other, one) { return false }
  if filings[a].is_for_business != filings[b].is_for_business { return filings[a].is_for_business }
  if one.date != other.date { return one.date.day_number() < other.date.day_number() }
  if has_number(one) == has_number(other) { a < b } else { has_number(one) }
}

// A numbered receipt goes with itself. Any other goes with the numbered one of its own date that no
// other outranks.
pub spec fn goes_with(at: Int, bill: Int, filings: [Filing]) -> Bool {
  opaque
  if not (0 <= at < filings.size and 0 <= bill < filings.size) { return false }
  receipt = filings[at].receipt
  if has_number(receipt) { return bill == at }
  lends_its_number(filings[bill].receipt, receipt) and every i, other in filings {
    if lends_its_number(other.receipt, receipt) { not outranks(i, bill, filings) }
  }
}

// Says that `bill` has a number, which an unnumbered receipt of its date could go by.
pub spec fn lends_its_number(bill: Receipt, unnumbered: Receipt) -> Bool {
  has_number(bill) and match_by_date(bill, unnumbered)
}

// Two receipts are in one group if they go with bills that match by number, or have no numbers and
// match by date. So two that don't match each other can be linked through a third.
pub spec fn are_in_one_group(a: Int, b: Int, filings: [Filing]) -> Bool {
  opaque
  if not (0 <= a < filings.size and 0 <= b < filings.size) { return false }
  (one, other) = (filings[a].receipt, filings[b].receipt)
  (not has_number(one) and not has_number(other) and match_by_date(one, other))
    or any x in 0..filings.size, y in 0..filings.size {
      goes_with(a, x, filings)
        and goes_with(b, y, filings)
        and match_by_number(filings[x].receipt, filings[y].receipt)
    }
}

pub spec fn is_outranked(at: Int, filings: [Filing]) -> Bool {
  opaque
  any i in 0..filings.size {
    are_in_one_group(i, at, filings) and outranks(i, at, filings)
  }
}

pub spec fn is_hotel_slip(at: Int, filings: [Filing]) -> Bool {
  opaque
  0 <= at < filings.size
    and any bill in filings { is_slip_for_stay(filings[at].receipt, bill.receipt) }
}

// A ticket goes by its journeys if nothing that matches it by date has a number, or shows more.
pub spec fn goes_by_journeys(at: Int, filings: [Filing]) -> Bool {
  opaque
  if not (0 <= at < filings.size) { return false }
  ticket = filings[at].receipt
  ticket.expense is :ticket(_) and every other in filings {
    if match_by_date(other.receipt, ticket) {
      not has_number(other.receipt) and not shows_more(other.receipt, ticket)
    }
  }
}

// Says that an earlier ticket matches this one by date, shares a journey with it, and isn't itself
// such a repeat.
pub spec fn repeats_a_ticket(at: Int, filings: [Filing]) -> Bool {
  decreases at

  0 <= at < filings.size and any i in 0..at {
    are_overlapping_tickets(filings[i].receipt, filings[at].receipt)
      and not repeats_a_ticket(i, filings)
  }
}

// Says that a receipt is refused as a duplicate.
pub spec fn is_copy(at: Int, filings: [Filing]) -> Bool {
  opaque
  if goes_by_journeys(at, filings) { return repeats_a_ticket(at, filings) }
  is_outranked(at, filings) or is_hotel_slip(at, filings)
}
