// Lemmas about what a ticket is owed.

part of due

pub proof fn finds_its_detour(detour: Stretch, route: Route) {
  require detour.is_detour(route.stops)
  claim every journey: Int {
    if detour.has(journey) { route.owed(journey) == route.owed_within(detour, journey) }
  }

  // Detours never overlap.
  prove every journey: Int {
    if detour.has(journey) { stretch_around(journey, route.stops) == detour }
  }
}

spec fn have_same_tickets(bills: [Charge], others: [Charge]) -> Bool {
  bills.size == others.size and every i, bill in bills {
    bill.expense == others[i].expense and (bill.expense is not :ticket(_) or bill == others[i])
  }
}

// What a ticket is owed doesn't depend on receipts of any other kind.
pub proof fn only_tickets_count(
  items: [AssessedReceipt],
  bills: [Charge],
  others: [Charge],
  route: Route,
) {
  require pays_tickets(items, bills, route), have_same_tickets(bills, others)
  claim pays_tickets(items, others, route)

  prove every i, bill in bills {
    spread(bill.expense, bill.amount, route.stops)
      == spread(others[i].expense, others[i].amount, route.stops)
  }

  prove every i, bill in bills {
    route.for_shares(spread(bill.expense, bill.amount, route.stops), bills[..i])
      == route.for_shares(spread(bill.expense, bill.amount, route.stops), others[..i])
  } by {
    same_fares_pay_the_same(
      spread(bill.expense, bill.amount, route.stops),
      bills[..i],
      others[..i],
      route,
    )
  }
}

spec fn ask_the_same(bills: [Charge], others: [Charge], route: Route) -> Bool {
  every first: Int {
    bills.sum(bill => route.asked(first, spread(bill.expense, bill.amount, route.stops)))
      == others.sum(bill => route.asked(first, spread(bill.expense, bill.amount, route.stops)))
  }
}

proof fn same_fares_pay_the_same(shares: [Share], bills: [Charge], others: [Charge], route: Route) {
  require ask_the_same(bills, others, route)
  claim route.for_shares(shares, bills) == route.for_shares(shares, others)

  if shares.size > 0 {
    same_fares_pay_the_same(shares[..shares.size - 1], bills, others, route)
  }
}
