// Worked examples of receipts that are handed in more than once.

import time { Date }
import /travel_claims { Assessment, Trip }
import /src/receipts { Receipt }
import /src/samples { hotel, march, outcome, receipt, stop }
import ./helpers { assessed, in_paris, outcomes }

test "one bill isn't paid as two meals, or counted twice toward one" {
  bills = [receipt(2, 2000, :meal(:dinner)), receipt(2, 2000, :meal(each(:breakfast, :dinner)))]
  expect outcomes(in_paris(bills))
    == [(0, [(:covered_by_allowance, 2000)]), (0, [(:duplicate(0), 2000)])]
}

test "a dinner that's also handed in as another expense isn't paid beside its allowance" {
  vaguer = Receipt { ..receipt(2, 9000), number: each("", "A7") }
  assessment = in_paris([vaguer, receipt(2, 9000, :meal(:dinner))])
  expect outcomes(assessment) == [(0, [(:duplicate(1), 9000)]), (5000, [(:over_meal_cap, 4000)])]
  expect outcome(assessment.allowances[1].dinner) == (0, [(:paid_by_receipt, 3600)])
}

test "a copy that says less doesn't hide a hotel bill's cap or its breakfasts" {
  vaguer = each(receipt(1, 90_000), hotel(1, 2, 90_000))
  assessment = in_paris([vaguer, hotel(1, 2, 90_000, includes_breakfast: true)])
  expect outcomes(assessment)
    == [(0, [(:duplicate(1), 90_000)]), (36_000, [(:over_hotel_cap, 54_000)])]
  expect assessment.allowances.map(day => day.breakfast.approved) == [900, 0, 0]
}

// A flight that's filed as another expense, and not as a ticket.
fn air_fare(date: Date, number: Str = "T-1") -> Receipt {
  Receipt { ..receipt(1, 40_000), date, merchant: "Air", number }
}

test "a numbered bill that's handed in with two dates is paid once, for the earlier" {
  expect outcomes(in_paris([air_fare(march(3)), air_fare(march(1))]))
    == [(0, [(:duplicate(1), 40_000)]), (40_000, [])]
}

test "a fare is paid for its day of travel, though a copy is dated by its purchase" {
  bought = Date.of(2027, 2, 8) else panic("that's a date")
  expect outcomes(in_paris([air_fare(bought), air_fare(march(3))]))
    == [(0, [(:outside_trip, 40_000)]), (40_000, [])]
}

test "fares without numbers on two dates are both paid" {
  expect outcomes(in_paris([air_fare(march(3), ""), air_fare(march(1), "")]))
    == [(40_000, []), (40_000, [])]
}

fn on_each_day(number: Str) -> Assessment {
  in_paris([1, 2, 3].map(day => Receipt { ..receipt(day, 4000), number }))
}

test "a mark that stands for no number still counts as one" {
  expect outcomes(on_each_day(each("n/a", "-")))
    == [(4000, []), (0, [(:duplicate(0), 4000)]), (0, [(:duplicate(0), 4000)])]
  expect outcomes(on_each_day("")) == [(4000, []), (4000, []), (4000, [])]
}

test "a hotel bill is paid once for its two dates, and another amount under its number is paid too" {
  bills = [hotel(4, 3, 45_000), hotel(1, 3, 45_000), receipt(4, 2200)]
  receipts = bills.map(bill => Receipt { ..bill, number: "1042" })
  expect outcomes(assessed(Trip { stops: [stop("Paris", 1, 6)], receipts }))
    == [(0, [(:duplicate(1), 45_000)]), (45_000, []), (2200, [])]
}

test "a hotel bill isn't paid at all if the copy that says the most is outside the trip" {
  bills = [hotel(1, 2, 30_000), hotel(3, 2, 30_000, includes_breakfast: true)]
  assessment = in_paris(bills.map(bill => Receipt { ..bill, number: "1042" }))
  expect outcomes(assessment) == [(0, [(:duplicate(1), 30_000)]), (0, [(:outside_trip, 30_000)])]
  expect assessment.totals.approved == 20_000
}

fn four_nights_in_paris(take receipts: List<Receipt>) -> Assessment {
  assessed(Trip { stops: [stop("Paris", 1, 5)], receipts })
}

test "a card slip from any day of a stay is a copy of the hotel bill" {
  bill = Receipt { ..hotel(1, 2, 39_000), number: each("1042", "") }
  expect outcomes(four_nights_in_paris([receipt(each(1, 2, 3), 39_000), bill]))
    == [(0, [(:duplicate(1), 39_000)]), (36_000, [(:over_hotel_cap, 3000)])]
}

test "a card slip from after check-out, or with its own number, isn't a copy of the hotel bill" {
  slip = each(receipt(4, 39_000), Receipt { ..receipt(3, 39_000), number: "77" })
  expect outcomes(four_nights_in_paris([slip, Receipt { ..hotel(1, 2, 39_000), number: "1042" }]))
    == [(39_000, []), (36_000, [(:over_hotel_cap, 3000)])]
}

test "a card slip from the day between two stays goes with the earlier" {
  bills = [hotel(1, 1, 15_000), hotel(2, 1, 15_000), receipt(2, 15_000), receipt(3, 15_000)]
  expect outcomes(in_paris(bills))
    == [(15_000, []), (15_000, []), (0, [(:duplicate(0), 15_000)]), (0, [(:duplicate(1), 15_000)])]
}

fn taxi_bill(merchant: Str, number: Str = "7") -> Receipt {
  Receipt { ..receipt(2, 4000), merchant, number }
}

test "invisible characters, and the outer spaces next to them, don't hide a copy" {
  pasted = each(
    taxi_bill("Taxi \u{200e}"),
    taxi_bill("\u{200f} Taxi"),
    taxi_bill("\u{feff}Ta\u{200b}xi"),
    taxi_bill("Taxi", "7 \u{200e}"),
    taxi_bill("Taxi", "\u{feff} \u{200b}"),
  )
  expect outcomes(in_paris([taxi_bill("Taxi"), pasted]))
    == [(4000, []), (0, [(:duplicate(0), 4000)])]
}

test "Armenian capitals don't hide a copy, in the usual spelling or the older" {
  bills = [taxi_bill("Երևան Տաքսի"), taxi_bill("ԵՐԵՎԱՆ ՏԱՔՍԻ"), taxi_bill("ԵՐԵՒԱՆ ՏԱՔՍԻ")]
  expect outcomes(in_paris(bills))
    == [(4000, []), (0, [(:duplicate(0), 4000)]), (0, [(:duplicate(0), 4000)])]
}
