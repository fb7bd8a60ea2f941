// Checks tickets journey by journey.

must only panic explicitly

import ./problem { Problem }
import ./receipts { Receipt }

// Fails unless each ticket names some of the trip's journeys, once each.
pub fn check_journeys(receipts: [Receipt], journey_count: Int) fails Problem {
  for index, receipt in receipts {
    :ticket(journeys) = receipt.expense else continue
    if journeys.is_empty() { fail :ticket_without_journey(index) }

    var seen = Set<Int>()
    for journey in journeys {
      if not (0 <= journey < journey_count) { fail :unknown_journey(index) }
      if seen.has(journey) { fail :repeated_journey(index) }
      seen.add(journey)
    }
  }
}
