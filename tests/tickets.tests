// Worked examples of tickets, detours and direct fares.

import /travel_claims { Assessment, Trip }
import /src/exchange { ExchangeRate }
import /src/itinerary { Purpose, Stop }
import /src/journeys { DirectFare }
import /src/receipts { Receipt }
import /src/samples { Outcome, february, march, rate, receipt, stop, ticket, with_elsewhere }
import /src/verdict { Amount, Verdict }
import ./helpers { assessed, in_paris, outcomes, paid_each_day }

fn direct(journey: Int, amount: Amount) -> DirectFare { DirectFare { journey, amount } }

fn home_by_nice() -> List<Stop> { [stop("Paris", 1, 3), stop("Nice", 3, 5, :personal)] }

test "a ticket is converted by its purchase" {
  flight = Receipt { ..ticket(30_000, [0, 1]), currency: "GBP" }
  later = rate("GBP", 1, 100, 120)
  earlier = ExchangeRate { ..later, since: february(1), home: 118 }
  expect in_paris([flight], [earlier, later]).receipts[0].verdict == Verdict.in_full(35_400)
  expect in_paris([flight], [later]) fails :no_exchange_rate("GBP", february(8))
}

test "a ticket is never cut for its date" {
  flight = Receipt { ..ticket(9000, [0]), date: each(february(8), march(2), march(4), march(9)) }
  expect outcomes(assessed(Trip { stops: home_by_nice(), receipts: [flight] })) == [(9000, [])]
}

fn with_third_receipt(take third: Receipt) -> Assessment {
  assessed(Trip { stops: home_by_nice(), receipts: [receipt(1, 900), ticket(9000, [2]), third] })
}

test "a ticket has to name journeys of the trip once each, even if it's free or a copy" {
  cents: Amount = each(500, 0, 9000)
  expect with_third_receipt(ticket(cents, [])) fails :ticket_without_journey(2)
  expect with_third_receipt(ticket(cents, [3])) fails :unknown_journey(2)
  expect with_third_receipt(ticket(cents, [0, -1])) fails :unknown_journey(2)
  expect with_third_receipt(ticket(cents, [Int.max_value()])) fails :unknown_journey(2)
  expect with_third_receipt(ticket(cents, [1, 1])) fails :repeated_journey(2)
  expect with_third_receipt(ticket(cents, [1, 2, 1])) fails :repeated_journey(2)
}

test "whoever stays the weekend keeps the flight home, up to any direct fare" {
  trip = Trip {
    stops: [stop("Paris", 1, 5), stop("paris", 5, 7, :personal)],
    receipts: [ticket(40_001, [2, 0]), receipt(7, 3000)],
  }

  capped = Trip { ..trip, direct_fares: [direct(1, 15_000)] }
  expect outcomes(assessed(trip, with_elsewhere())) == [(40_001, []), (0, [(:personal, 3000)])]
  expect outcomes(assessed(capped, with_elsewhere()))
    == [(35_001, [(:over_direct_fare, 5000)]), (0, [(:personal, 3000)])]
  expect paid_each_day(assessed(each(trip, capped), with_elsewhere()))
    == [6000, 8000, 8000, 8000, 6000, 0, 0]
}

test "no ticket is paid for a detour that ends where it began, even with a direct fare" {
  var trip = Trip {
    stops: [stop("Paris", 1, 3), stop("Nice", 3, 5, :personal), stop("Paris", 5, 7)],
    receipts: [ticket(60_000, [0, 1, 2, 3])],
  }

  expect outcomes(assessed(each(trip, Trip { ..trip, direct_fares: [direct(1, 10_000)] })))
    == [(30_000, [(:personal, 30_000)])]

  for edit visit in trip.stops { visit.purpose = :personal }
  expect outcomes(assessed(trip)) == [(0, [(:personal, 60_000)])]
}

fn by_nice_and_rome() -> Trip {
  Trip {
    stops: [
      stop("Paris", 1, 3),
      stop("Nice", 3, 5, :personal),
      stop("Rome", 5, 5, :personal),
      stop("London", 5, 7),
    ],
    receipts: [ticket(9000, [3]), ticket(20_000, [0, 1], "T-2"), ticket(4000, [2], "T-3")],
  }
}

test "a detour with neither a direct fare nor a straight journey isn't paid" {
  expect outcomes(assessed(by_nice_and_rome())) == [
    (0, [(:no_direct_fare, 9000)]),
    (10_000, [(:no_direct_fare, 10_000)]),
    (0, [(:no_direct_fare, 4000)]),
  ]
}

test "only the earliest straight journey of a detour is paid" {
  stops = [
    stop("Paris", 1, 3),
    stop("London", 3, 4, :personal),
    stop("Paris", 4, 5, :personal),
    stop("London", 5, 7),
  ]
  receipts = [ticket(6000, [3]), ticket(7000, [2], "T-2"), ticket(8000, [1], "T-3")]
  expect outcomes(assessed(Trip { stops, receipts }))
    == [(0, [(:personal, 6000)]), (0, [(:personal, 7000)]), (8000, [])]
}

test "the earliest journeys take the odd units, in whatever order they're named" {
  expect outcomes(assessed(Trip { stops: home_by_nice(), receipts: [ticket(301, [2, 1, 0])] }))
    == [(101, [(:no_direct_fare, 200)])]
}

test "a detour's tickets use up its direct fare in the order that they were handed in" {
  expect outcomes(assessed(Trip { ..by_nice_and_rome(), direct_fares: [direct(1, 15_000)] }))
    == [(9000, []), (16_000, [(:over_direct_fare, 4000)]), (0, [(:over_direct_fare, 4000)])]
}

test "a ticket for two detours has one cut for each reason" {
  var trip = Trip {
    stops: [
      stop("Paris", 1, 2, :personal),
      stop("Rome", 2, 3, :personal),
      stop("Paris", 3, 5),
      stop("Nice", 5, 7, :personal),
    ],
    receipts: [ticket(40_003, [0, 1, 3, 4])],
    direct_fares: [direct(3, 12_000)],
  }

  expect outcomes(assessed(trip, with_elsewhere()))
    == [(22_001, [(:personal, 10_001), (:over_direct_fare, 8001)])]
  trip.direct_fares.push(direct(0, 0))
  expect outcomes(assessed(trip, with_elsewhere())) == [(12_000, [(:over_direct_fare, 28_003)])]
}

test "a ticket's cuts are in the order of their reasons, and not of their journeys" {
  stops = [
    stop("Nice", 1, 2, :personal),
    stop("Paris", 2, 3),
    stop("Rome", 3, 4, :personal),
    stop("London", 4, 5),
    stop("Bath", 5, 6, :personal),
    stop("London", 6, 7),
  ]
  trip = Trip { stops, receipts: [ticket(3002, [0, 2, 4])], direct_fares: [direct(0, 300)] }
  expect outcomes(assessed(trip, with_elsewhere()))
    == [(300, [(:personal, 1000), (:no_direct_fare, 1001), (:over_direct_fare, 701)])]
}

test "a ticket's copies are refused whole, and use up no direct fare" {
  rail = ticket(10_000, [1])
  receipts = [
    Receipt { ..rail, expense: :other, date: march(3) },
    Receipt { ..rail, date: march(2) },
    rail,
    ticket(8000, [2], "T-2"),
  ]
  trip = Trip { stops: home_by_nice(), receipts, direct_fares: [direct(1, 15_000)] }
  expect outcomes(assessed(trip)) == [
    (0, [(:duplicate(2), 10_000)]),
    (0, [(:duplicate(2), 10_000)]),
    (10_000, []),
    (5000, [(:over_direct_fare, 3000)]),
  ]
}

fn with_fares(take direct_fares: List<DirectFare>) -> Assessment {
  assessed(Trip { stops: home_by_nice(), direct_fares })
}

test "a direct fare isn't itself claimed" (amount: Amount) {
  expect with_fares([direct(1, amount)]) == with_fares([])
}

test "a direct fare has to name the first journey of a detour" {
  journey = each(0, 2, 3, -1, Int.min_value(), Int.max_value())
  expect with_fares([direct(journey, 900)]) fails :direct_fare_without_detour(0)
  expect with_fares([direct(1, 900), direct(journey, 900)]) fails :direct_fare_without_detour(1)
  expect assessed(Trip {
    ..by_nice_and_rome(),
    direct_fares: [direct(2, 900)],
  }) fails :direct_fare_without_detour(0)
}

test "a second direct fare for a detour is named, even if it's equal" {
  expect with_fares([direct(1, 900), direct(1, each(900, 800))]) fails :second_direct_fare(1)
}

test "staying on at the same place takes no share of a return ticket" {
  stops = [stop("Paris", 1, 3), stop("Paris", 3, 5, :personal)]
  both_ways = ticket(60_000, [0, 1, 2], "")
  expect outcomes(assessed(Trip { stops, receipts: [both_ways, ticket(2000, [1], "")] }))
    == [(60_000, []), (0, [(:personal, 2000)])]
  capped = Trip { stops, receipts: [both_ways], direct_fares: [direct(1, 25_000)] }
  expect outcomes(assessed(capped)) == [(55_000, [(:over_direct_fare, 5000)])]
}

test "arriving early at the same place takes no share either" {
  var trip = Trip {
    stops: [stop("Paris", 1, 3, :personal), stop("Paris", 3, 5), stop("Nice", 5, 7, :personal)],
    receipts: [ticket(40_003, [0, 1, 2, 3])],
    direct_fares: [direct(2, 12_000)],
  }

  expect outcomes(assessed(trip)) == [(25_335, [(:over_direct_fare, 14_668)])]
  trip.direct_fares.push(direct(0, 0))
  expect outcomes(assessed(trip)) == [(12_000, [(:over_direct_fare, 28_003)])]
}

test "a journey between business stops at one place takes no share, however it's spelled" {
  trip = Trip {
    stops: [stop("Paris", 1, 2), stop("PARIS", 2, 3), stop("Nice", 3, 5, :personal)],
    receipts: [ticket(60_001, [0, 1, 2, 3], "")],
    direct_fares: [direct(2, 15_000)],
  }

  expect outcomes(assessed(trip, with_elsewhere())) == [(35_001, [(:over_direct_fare, 25_000)])]
}

test "a ticket whose journeys all go nowhere is spread over them all" {
  stops = [stop("Paris", 1, 2), stop("Paris", 2, 3), stop("Paris", 3, 5, :personal)]
  expect outcomes(assessed(Trip { stops, receipts: [ticket(2001, [2, 1], "")] }))
    == [(1001, [(:personal, 1000)])]
}

test "also naming a journey that goes nowhere changes nothing for a ticket that goes somewhere" {
  var stops = List<Stop>()
  for _ in 0..3 {
    stops.push(stop(each("Paris", "Nice"), 1, 1, each(Purpose.all)))
  }

  nowhere = each(1, 2, 3)
  stops.insert(nowhere, stop(stops[nowhere - 1].place, 1, 1, each(Purpose.all)))

  detour = stops.find_where(visit => visit.purpose == :personal)
  var trip = Trip { stops }
  if detour is some(first) and each(true, false) { trip.direct_fares.push(direct(first, 25_000)) }

  choices: List<List<Int>> = [[0], [4], [4, 0], [0, 1, 2, 3, 4]]
  for choice in choices {
    others = choice.filter(journey => journey != nowhere)
    expect outcomes(assessed(Trip { ..trip, receipts: [ticket(60_001, [nowhere] + others)] }))
      == outcomes(assessed(Trip { ..trip, receipts: [ticket(60_001, others)] }))
  }
}

// Each ticket is for 89.00, and has its journeys and its number.
fn bought_together(tickets: [(List<Int>, Str)]) -> List<Outcome> {
  outcomes(in_paris(tickets.map(((journeys, number)) => ticket(8900, journeys, number))))
}

fn copy_of(original: Size) -> Outcome { (0, [(:duplicate(original), 8900)]) }

test "equal tickets without numbers are copies only if they share a journey" {
  expect bought_together([([0], ""), ([1], ""), ([1], ""), ([1, 0], "")])
    == [(8900, []), (8900, []), copy_of(1), copy_of(0)]
  expect bought_together([([0, 1], ""), ([0], ""), ([1], "")])
    == [(8900, []), copy_of(0), copy_of(0)]
}

test "equal tickets are copies even if the journey that they share goes nowhere" {
  stops = [stop("Paris", 1, 3), stop("Paris", 3, 5, :personal)]
  receipts = [ticket(8900, [0, 1], ""), ticket(8900, [1, 2], "")]
  expect outcomes(assessed(Trip { stops, receipts })) == [(8900, []), copy_of(0)]
}

test "a ticket that's refused as a copy doesn't make a copy of a later one" {
  expect bought_together([([0], ""), ([0, 1], ""), ([1], "")])
    == [(8900, []), copy_of(0), (8900, [])]
}

test "journeys don't tell equal tickets apart if any of them has a number" {
  expect bought_together([([0], "QX7"), ([1], each("QX7", ""))]) == [(8900, []), copy_of(0)]
  expect bought_together([([0], "A"), ([1], "B"), ([1], "")])
    == [(8900, []), (8900, []), copy_of(0)]
}

test "journeys don't tell a ticket apart from an equal receipt of another kind" {
  (out, home) = (receipt(2, 8900, :ticket([0])), receipt(2, 8900, :ticket([1])))
  expect outcomes(in_paris([receipt(2, 8900), out, home, receipt(2, 8900)]))
    == [copy_of(1), (8900, []), (8900, []), copy_of(1)]
  expect outcomes(in_paris([out, home, receipt(2, 8900, :hotel(1, false))]))
    == [copy_of(2), copy_of(2), (8900, [])]
  expect outcomes(in_paris([out, home, Receipt { ..receipt(2, 8900), number: "7" }]))
    == [(8900, []), copy_of(0), copy_of(0)]
}
