// Worked examples of hotel bills and their caps.

import /travel_claims { Trip }
import /src/samples { hotel, receipt, stop }
import ./helpers { assessed, outcomes }

test "each night is held to the cap of the place slept" {
  stops = [stop("Paris", 1, 3), stop("London", 3, 4)]
  assessment = assessed(Trip { stops, receipts: [hotel(1, 2, 36_001), hotel(3, 1, 22_000)] })
  expect outcomes(assessment) == [(36_000, [(:over_hotel_cap, 1)]), (22_000, [])]
}

test "one bill can be cut for nights outside the trip, personal nights and the cap" {
  stops = [stop("Paris", 2, 4), stop("Paris", 4, 5, :personal)]
  expect outcomes(assessed(Trip { stops, receipts: [hotel(1, 5, 100_002)] }))
    == [(36_000, [(:outside_trip, 40_001), (:personal, 20_000), (:over_hotel_cap, 4001)])]
}

test "bills for the same night share its cap, and a duplicate takes none of it" {
  bills = [hotel(1, 1, 10_000), hotel(1, 1, 10_000), hotel(1, 2, 18_000)]
  expect outcomes(assessed(Trip { stops: [stop("Paris", 1, 3)], receipts: bills }))
    == [(10_000, []), (0, [(:duplicate(0), 10_000)]), (17_000, [(:over_hotel_cap, 1000)])]
}

test "a business visit doesn't make the company pay for a personal night" {
  stops = [stop("Paris", 1, 1), stop("Nice", 1, 2, :personal)]
  expect outcomes(assessed(Trip { stops, receipts: [hotel(1, 1, 9000), receipt(1, 500)] }))
    == [(0, [(:personal, 9000)]), (500, [])]
}

test "a bill may have any number of nights" {
  bill = hotel(1, Int.max_value(), 5)
  expect outcomes(assessed(Trip { stops: [stop("Paris", 2, 4)], receipts: [bill] }))
    == [(2, [(:outside_trip, 3)])]
}
