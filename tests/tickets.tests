// Worked examples of tickets, detours and direct fares.

import /travel_claims { Assessment, Trip, assess }
import /src/exchange { ExchangeRate }
import /src/itinerary { Purpose, Stop }
import /src/policy { Policy }
import /src/receipts { Receipt }
import /src/samples { february, march, outcome, receipt, sample_policy, stop, ticket }
import /src/verdict { Amount, Reason, Verdict }

fn assessed(trip: Trip, rates: [ExchangeRate] = []) -> Assessment {
  assess(trip, Policy { ..sample_policy(), elsewhere: sample_policy().places["Nice"] }, rates)
}

fn outcomes(trip: Trip) -> List<(Int, List<(Reason, Int)>)> {
  assessed(trip).receipts.map(item => outcome(item.verdict))
}

fn paid_each_day(trip: Trip) -> List<Int> {
  assessed(trip).allowances
    .map(day => [day.breakfast, day.lunch, day.dinner, day.incidentals].sum(part => part.approved))
}

fn home_by_nice() -> List<Stop> { [stop("Paris", 1, 3), stop("Nice", 3, 5, :personal)] }

test "a ticket is converted by its purchase" {
  flight = Receipt { ..ticket(30_000, [0, 1]), currency: "GBP" }
  trip = Trip { stops: [stop("Paris", 1, 3)], receipts: [flight] }
  earlier = ExchangeRate { currency: "GBP", since: february(1), foreign: 100, home: 118 }
  later = ExchangeRate { ..earlier, since: march(1), home: 120 }
  expect assessed(trip, [earlier, later]).receipts[0].verdict == Verdict.in_full(35_400)
  expect assessed(trip, [later]) fails :no_exchange_rate("GBP", february(8))
}

test "a ticket is never cut for its date" {
  flight = Receipt { ..ticket(9000, [0]), date: each(february(8), march(2), march(4), march(9)) }
  expect outcomes(Trip { stops: home_by_nice(), receipts: [flight] }) == [(9000, [])]
}

fn with_third_receipt(take third: Receipt) -> Assessment {
  assessed(Trip { stops: home_by_nice(), receipts: [receipt(1, 900), ticket(9000, [2]), third] })
}

test "a ticket has to name journeys of the trip once each, even if it's free or a copy" {
  cents: Amount = each(500, 0, 9000)
  expect with_third_receipt(ticket(cents, [])) fails :ticket_without_journey(2)
  expect with_third_receipt(ticket(cents, [3])) fails :unknown_journey(2)
  expect with_third_receipt(ticket(cents, [0, -1])) fails :unknown_journey(2)
  expect with_third_receipt(ticket(cents, [Int.max_value()])) fails :unknown_journey(2)
  expect with_third_receipt(ticket(cents, [1, 1])) fails :repeated_journey(2)
  expect with_third_receipt(ticket(cents, [1, 2, 1])) fails :repeated_journey(2)
}

test "whoever stays the weekend keeps the flight home, and nothing else of those days" {
  trip = Trip {
    stops: [stop("Paris", 1, 5), stop("paris", 5, 7, :personal)],
    receipts: [ticket(40_001, [2, 0]), receipt(7, 3000)],
  }

  expect outcomes(trip) == [(40_001, []), (0, [(:personal, 3000)])]
  expect paid_each_day(trip) == [6000, 8000, 8000, 8000, 6000, 0, 0]
}

test "no ticket is paid for a detour that ends where it began" {
  (purpose, paid) = each((Purpose.business, 30_000), (Purpose.personal, 0))
  stops = [
    stop("Paris", 1, 3, purpose),
    stop("Nice", 3, 5, :personal),
    stop("Paris", 5, 7, purpose),
  ]
  expect outcomes(Trip { stops, receipts: [ticket(60_000, [0, 1, 2, 3])] })
    == [(paid, [(:personal, 60_000 - paid)])]
}

fn by_nice_and_rome() -> Trip {
  Trip {
    stops: [
      stop("Paris", 1, 3),
      stop("Nice", 3, 5, :personal),
      stop("Rome", 5, 5, :personal),
      stop("London", 5, 7),
    ],
    receipts: [ticket(9000, [3]), ticket(20_000, [0, 1], "T-2"), ticket(4000, [2], "T-3")],
  }
}

test "a detour with neither a direct fare nor a straight journey isn't paid" {
  expect outcomes(by_nice_and_rome()) == [
    (0, [(:no_direct_fare, 9000)]),
    (10_000, [(:no_direct_fare, 10_000)]),
    (0, [(:no_direct_fare, 4000)]),
  ]
}

test "only the earliest straight journey of a detour is paid" {
  stops = [
    stop("Paris", 1, 3),
    stop("London", 3, 4, :personal),
    stop("Paris", 4, 5, :personal),
    stop("London", 5, 7),
  ]
  receipts = [ticket(6000, [3]), ticket(7000, [2], "T-2"), ticket(8000, [1], "T-3")]
  expect outcomes(Trip { stops, receipts })
    == [(0, [(:personal, 6000)]), (0, [(:personal, 7000)]), (8000, [])]
}

test "the earliest journeys take the odd units, in whatever order they're named" {
  expect outcomes(Trip { stops: home_by_nice(), receipts: [ticket(301, [2, 1, 0])] })
    == [(101, [(:no_direct_fare, 200)])]
}
