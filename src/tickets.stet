// Checks tickets journey by journey.

must only panic explicitly

import ./itinerary { Stop }
import ./journeys { Coverage, FaresByDetour, coverage_of }
import ./problem { Problem }
import ./receipts { AssessedReceipt, Receipt }
import ./verdict { Amount, Verdict, even_share }

// Fails unless each ticket names some of the trip's journeys, once each.
pub fn check_journeys(receipts: [Receipt], journey_count: Int) fails Problem {
  for index, receipt in receipts {
    :ticket(journeys) = receipt.expense else continue
    if journeys.is_empty() { fail :ticket_without_journey(index) }

    var seen = Set<Int>()
    for journey in journeys {
      if not (0 <= journey < journey_count) { fail :unknown_journey(index) }
      if seen.has(journey) { fail :repeated_journey(index) }
      seen.add(journey)
    }
  }
}

// Cuts each ticket by its shares for the journeys that the company doesn't cover. Tickets for the
// same detour share its direct fare, in the order that they were handed in.
pub fn cut_detours(edit items: [AssessedReceipt], stops: [Stop], fares: FaresByDetour) {
  // Comparing places is slow, and a trip without tickets doesn't need it.
  if not items.any(item => item.receipt.expense is :ticket(_)) { return }

  coverage = coverage_of(stops, fares)
  var fares_left = copy fares
  for edit item in items {
    :ticket(journeys) = item.receipt.expense else continue

    // A duplicate mustn't use up a direct fare.
    if item.verdict.approved == 0 { continue }
    cut_ticket(edit item.verdict, journeys.sorted(), coverage, edit fares_left)
  }
}

fn cut_ticket(
  edit verdict: Verdict,
  journeys: [Int],
  coverage: [Coverage],
  edit fares_left: FaresByDetour,
) {
  var personal: Amount = 0, without_fare: Amount = 0, paid: Amount = 0
  for at, journey in journeys {
    share = even_share(verdict.claimed, journeys.size, at)
    match coverage[journey] {
      :in_full => paid += share
      :personal => personal += share
      :no_direct_fare => without_fare += share
      :up_to_direct_fare(first) => {
        within_fare = min(share, fares_left[first])
        fares_left[first] -= within_fare
        paid += within_fare
      }
    }
  }

  verdict.limit_to(verdict.claimed - personal, :personal)
  verdict.limit_to(verdict.claimed - personal - without_fare, :no_direct_fare)
  verdict.limit_to(paid, :over_direct_fare)
}
