// Worked examples of tickets, detours and direct fares.

import /travel_claims { Assessment, Trip, assess }
import /src/exchange { ExchangeRate }
import /src/itinerary { Stop }
import /src/policy { Policy }
import /src/receipts { Receipt }
import /src/samples { february, march, outcome, receipt, sample_policy, stop, ticket }
import /src/verdict { Amount, Reason, Verdict }

fn assessed(trip: Trip, rates: [ExchangeRate] = []) -> Assessment {
  assess(trip, Policy { ..sample_policy(), elsewhere: sample_policy().places["Nice"] }, rates)
}

fn outcomes(trip: Trip) -> List<(Int, List<(Reason, Int)>)> {
  assessed(trip).receipts.map(item => outcome(item.verdict))
}

fn home_by_nice() -> List<Stop> { [stop("Paris", 1, 3), stop("Nice", 3, 5, :personal)] }

test "a ticket is converted by its purchase" {
  flight = Receipt { ..ticket(30_000, [0, 1]), currency: "GBP" }
  trip = Trip { stops: [stop("Paris", 1, 3)], receipts: [flight] }
  earlier = ExchangeRate { currency: "GBP", since: february(1), foreign: 100, home: 118 }
  later = ExchangeRate { ..earlier, since: march(1), home: 120 }
  expect assessed(trip, [earlier, later]).receipts[0].verdict == Verdict.in_full(35_400)
  expect assessed(trip, [later]) fails :no_exchange_rate("GBP", february(8))
}

test "a ticket is never cut for its date" {
  flight = Receipt { ..ticket(9000, [0]), date: each(february(8), march(2), march(4), march(9)) }
  expect outcomes(Trip { stops: home_by_nice(), receipts: [flight] }) == [(9000, [])]
}

fn with_third_receipt(take third: Receipt) -> Assessment {
  assessed(Trip { stops: home_by_nice(), receipts: [receipt(1, 900), ticket(9000, [2]), third] })
}

test "a ticket has to name journeys of the trip once each, even if it's free or a copy" {
  cents: Amount = each(500, 0, 9000)
  expect with_third_receipt(ticket(cents, [])) fails :ticket_without_journey(2)
  expect with_third_receipt(ticket(cents, [3])) fails :unknown_journey(2)
  expect with_third_receipt(ticket(cents, [0, -1])) fails :unknown_journey(2)
  expect with_third_receipt(ticket(cents, [Int.max_value()])) fails :unknown_journey(2)
  expect with_third_receipt(ticket(cents, [1, 1])) fails :repeated_journey(2)
  expect with_third_receipt(ticket(cents, [1, 2, 1])) fails :repeated_journey(2)
}
