// Checks tickets journey by journey.

must only panic explicitly

part proofs/tickets

import ./due { Charge, Route, direct_fare, pays_tickets }
import ./itinerary { Stop }
import ./journeys { Coverage, DirectFares, are_moves_of, coverage_of, covers, moves_of }
import ./problem { Problem }
import ./receipts { AssessedReceipt, Receipt, only_cut, standing }
import ./terms { Share, spread }
import ./valid { are_journeys, name_journeys }
import ./verdict { Amount, Verdict, even_share, first_shares }

// Fails unless each ticket names some of the trip's journeys, once each.
pub fn check_journeys(receipts: [Receipt], journey_count: Int) fails Problem {
  claim succeeds == name_journeys(receipts, journey_count)

  for index, receipt in receipts {
    :ticket(journeys) = receipt.expense else continue
    if journeys.is_empty() { fail :ticket_without_journey(index) }

    var seen = Set<Int>()
    for at, journey in journeys {
      invariant at == 0 or are_journeys(journeys[..at], journey_count)
      invariant every other: Int { seen.has(other) == journeys[..at].has(other) }

      if not (0 <= journey < journey_count) { fail :unknown_journey(index) }
      if seen.has(journey) { fail :repeated_journey(index) }
      seen.add(journey)
    }
  }
}

// Cuts each ticket by its shares for the journeys that the company doesn't cover. Tickets for the
// same detour share its direct fare, in the order that they were handed in.
pub fn cut_detours(edit items: [AssessedReceipt], stops: [Stop], fares: DirectFares) {
  proved require are_ready(items, stops.size + 1)
  spec bills = standing(old items)
  spec route = Route { stops, fares: fares.given }

  claim pays_tickets(items, bills, route)
  claim only_cut(items, old items) and changes_only_tickets(items, old items)

  // Comparing places is slow, and a trip without tickets doesn't need it.
  if not items.any(item => item.receipt.expense is :ticket(_)) { return }

  coverage = coverage_of(stops, fares)
  proof capped_have_fares(coverage, route)
  moves = moves_of(stops)
  var fares_left = copy fares.by_detour
  for at, edit item in items {
    invariant items.size == bills.size and every i in at..items.size { items[i] == (old items)[i] }
    invariant pays_tickets(items[..at], bills[..at], route)

    // Each direct fare is down by the shares of the tickets so far.
    invariant are_left(fares_left, route, bills[..at], [])

    prove item == (old items)[at]
    proof asks_for_nothing(bills[at], bills[..at], route)
    :ticket(journeys) = item.receipt.expense else continue

    // A duplicate mustn't use up a direct fare.
    if item.verdict.approved == 0 { continue }
    cut_ticket(
      edit item.verdict,
      journeys,
      moves,
      coverage,
      edit fares_left,
      proof_only(Turn { route, earlier: bills[..at], bill: bills[at] }),
    )
  }
}

// Says that each ticket is for journeys of the trip, and is still approved whole or not at all.
pub spec fn are_ready(items: [AssessedReceipt], journey_count: Int) -> Bool {
  every item in items {
    if item.receipt.expense is :ticket(named) {
      are_journeys(named, journey_count)
        and (item.verdict.approved == 0 or item.verdict.refused == 0)
    }
  }
}

pub spec fn changes_only_tickets(items: [AssessedReceipt], earlier: [AssessedReceipt]) -> Bool {
  items.size == earlier.size
    and every i, item in items { item.receipt.expense is :ticket(_) or item == earlier[i] }
}

fn cut_ticket(
  edit verdict: Verdict,
  named: [Int],
  moves: [Bool],
  coverage: [Coverage],
  edit fares_left: Map<Int, Amount>,
  turn: ProofOnly<Turn>,
) {
  spec route = turn.route
  spec earlier = turn.earlier
  spec shares = spread(turn.bill.expense, turn.bill.amount, route.stops)

  proved require turn.bill.expense is :ticket(listed) and listed == named
  proved require turn.bill.amount == verdict.claimed and verdict.refused == 0
  proved require are_journeys(named, coverage.size),
    covers(coverage, 0, route),
    have_fares(coverage, route)
  proved require are_moves_of(moves, route.stops), moves.size == coverage.size
  proved require are_left(fares_left, route, earlier, [])
  claim verdict.claimed == old verdict.claimed
    and verdict.approved == route.for_shares(shares, earlier)
  claim are_left(fares_left, route, earlier, shares)

  // A journey that goes nowhere takes no share, unless the ticket names no other kind.
  moving = named.filter(journey => moves[journey])
  journeys = if moving.is_empty() { named.sorted() } else { moving.sorted() }
  proof shares_are_even(turn.bill, journeys, route.stops)
  var personal: Amount = 0, without_fare: Amount = 0, paid: Amount = 0
  for at, journey in journeys {
    invariant personal + without_fare + paid <= first_shares(verdict.claimed, journeys.size, at)
    invariant paid == route.for_shares(shares[..at], earlier)
    invariant are_left(fares_left, route, earlier, shares[..at])

    share = even_share(verdict.claimed, journeys.size, at)
    prove shares[at] == Share { journey, amount: share }
    prove first_shares(verdict.claimed, journeys.size, at + 1)
      == first_shares(verdict.claimed, journeys.size, at) + share
    prove first_shares(verdict.claimed, journeys.size, at + 1) <= verdict.claimed
    proof takes_its_share(shares, at, earlier, route)
    match coverage[journey] {
      :in_full => paid += share
      :personal => personal += share
      :no_direct_fare => without_fare += share
      :up_to_direct_fare(first) => {
        within_fare = min(share, fares_left[first])
        fares_left[first] -= within_fare
        paid += within_fare
      }
    }
  }

  verdict.limit_to(verdict.claimed - personal, :personal)
  verdict.limit_to(verdict.claimed - personal - without_fare, :no_direct_fare)
  verdict.limit_to(paid, :over_direct_fare)
}
