// Shows that paying what is due keeps the rules on detours.

part of due_keeps_rules

// Says that each ticket asks for what it claims, or for nothing.
spec fn are_charges_for(bills: [Charge], items: [AssessedReceipt]) -> Bool {
  bills.size == items.size and every i, item in items {
    bills[i].expense == item.receipt.expense
      and (bills[i].amount == 0 or bills[i].amount == item.verdict.claimed)
  }
}

spec fn are_within(shares: [Share], prices: [Share]) -> Bool {
  shares.size == prices.size and every i, each in shares {
    each.journey == prices[i].journey and 0 <= each.amount <= prices[i].amount
  }
}

pub proof fn tickets_keep_the_rules(items: [AssessedReceipt], receipts: [Receipt], route: Route) {
  require pays_tickets(items, charges(items, receipts, route.stops), route)
  require valid.are_direct_fares(route.fares, route.stops)
  claim rules.keeps_direct_fares(items, route.stops, route.fares)
  claim rules.pays_no_excursion(items, route.stops)

  spec bills = charges(items, receipts, route.stops)
  no_excursion_is_paid(items, bills, route)
  prove every fare in route.fares, detour: Stretch {
    if detour.is_detour(route.stops) and detour.first == fare.journey {
      items.sum(item => detour.paid(item, route.stops)) <= fare.amount
    }
  } by {
    tickets_use_up_the_fare(detour, items, bills, route, items.size)
  }
}

proof fn no_excursion_is_paid(items: [AssessedReceipt], bills: [Charge], route: Route) {
  require pays_tickets(items, bills, route), are_charges_for(bills, items)
  claim rules.pays_no_excursion(items, route.stops)

  prove every i, item in items {
    route.for_shares(spread(bills[i].expense, bills[i].amount, route.stops), bills[..i])
      <= rules.price_without_excursions(
        spread(item.receipt.expense, item.verdict.claimed, route.stops),
        route.stops,
      )
  } by {
    shares_skip_excursions(
      spread(bills[i].expense, bills[i].amount, route.stops),
      spread(bills[i].expense, item.verdict.claimed, route.stops),
      bills[..i],
      route,
    )
  }
}

proof fn excursion_is_owed_nothing(journey: Int, route: Route) {
  claim if rules.is_on_excursion(journey, route.stops) { route.owed(journey) == :nothing }
}

proof fn shares_skip_excursions(shares: [Share], prices: [Share], earlier: [Charge], route: Route) {
  require are_within(shares, prices)
  claim route.for_shares(shares, earlier) <= rules.price_without_excursions(prices, route.stops)

  last = shares.last() else return
  shares_skip_excursions(shares[..shares.size - 1], prices[..prices.size - 1], earlier, route)
  excursion_is_owed_nothing(last.journey, route)
}

// What the first `count` receipts are paid for a detour has come out of its direct fare.
proof fn tickets_use_up_the_fare(
  detour: Stretch,
  items: [AssessedReceipt],
  bills: [Charge],
  route: Route,
  count: Int,
) {
  require 0 <= count <= items.size, pays_tickets(items, bills, route), are_charges_for(bills, items)
  require detour.is_detour(route.stops),
    direct_fare(detour.first, route.fares) is some(fare) and fare >= 0
  claim items[..count].sum(item => detour.paid(item, route.stops))
    <= (direct_fare(detour.first, route.fares) else 0)
      - route.fare_left(detour.first, bills[..count], [])

  if count == 0 { return }
  at = count - 1
  tickets_use_up_the_fare(detour, items, bills, route, at)
  (bill, claimed) = (bills[at], items[at].verdict.claimed)
  shares_use_up_the_fare(
    detour,
    spread(bill.expense, bill.amount, route.stops),
    spread(bill.expense, claimed, route.stops),
    bills[..at],
    route,
  )
}

proof fn shares_use_up_the_fare(
  detour: Stretch,
  shares: [Share],
  prices: [Share],
  earlier: [Charge],
  route: Route,
) {
  require are_within(shares, prices)
  require detour.is_detour(route.stops), direct_fare(detour.first, route.fares) is not none

  spec used_up =
    route.fare_left(detour.first, earlier, []) - route.fare_left(detour.first, earlier, shares)
  claim used_up >= 0
    and route.for_shares(shares, earlier) <= detour.price_of_others(prices) + used_up

  if shares.is_empty() { return }
  shares_use_up_the_fare(
    detour,
    shares[..shares.size - 1],
    prices[..prices.size - 1],
    earlier,
    route,
  )
}
