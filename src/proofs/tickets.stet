// The terms and lemmas that show how tickets use up the direct fares.

part of tickets

// One ticket, and all that it's judged by.
spec data Turn { route: Route, earlier: [Charge], bill: Charge }

// Says that `fares` has what the earlier receipts, and then these shares, left of each direct fare.
spec fn are_left(
  fares: Map<Int, Amount>,
  route: Route,
  earlier: [Charge],
  shares: [Share],
) -> Bool {
  every first: Int {
    if direct_fare(first, route.fares) is not none {
      fares.get(first) == route.fare_left(first, earlier, shares)
    }
  }
}

spec fn have_fares(coverage: [Coverage], route: Route) -> Bool {
  every each in coverage {
    if each is :up_to_direct_fare(first) { direct_fare(first, route.fares) is not none }
  }
}

proof fn capped_have_fares(coverage: [Coverage], route: Route) {
  require covers(coverage, 0, route)
  claim have_fares(coverage, route)
}

proof fn shares_are_even(bill: Charge, journeys: [Int], stops: [Stop]) {
  require bill.amount >= 0,
    bill.expense is :ticket(named) and journeys == terms.priced_journeys(named, stops).sorted()

  spec (shares, count) = (spread(bill.expense, bill.amount, stops), journeys.size)

  claim shares.size == count and every i, each in shares {
    each.journey == journeys[i]
      and each.amount == bill.amount / count + if i < bill.amount % count { 1 } else { 0 }
  }
}

proof fn takes_its_share(shares: [Share], at: Int, earlier: [Charge], route: Route) {
  require 0 <= at < shares.size, shares[at].amount >= 0

  spec next = shares[at]

  claim every first: Int {
    left = route.fare_left(first, earlier, shares[..at])
    route.fare_left(first, earlier, shares[..at + 1])
      == if route.owed(next.journey) == :capped(first) { max(left - next.amount, 0) } else { left }
  }
}

proof fn asks_for_nothing(bill: Charge, earlier: [Charge], route: Route) {
  spec shares = spread(bill.expense, bill.amount, route.stops)
  spec asks_nothing = bill.amount == 0 or bill.expense is not :ticket(_)

  claim if asks_nothing { route.for_shares(shares, earlier) == 0 }
  claim if asks_nothing {
    every first: Int { route.asked(first, shares) == 0 }
  }

  if asks_nothing {
    prove every each in shares { each.amount == 0 }
  }
}
