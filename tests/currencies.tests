// Worked examples of foreign receipts and exchange rates.

import sim
import time { Date }
import /travel_claims { Totals, Trip }
import /src/exchange { ExchangeRate, PositiveAmount }
import /src/receipts { AssessedReceipt, Receipt }
import /src/samples { march, rate, receipt, stop }
import /src/verdict { Verdict }
import ./helpers { assessed, in_paris, outcomes }

test "a foreign receipt claims its converted amount, which counts in the totals" {
  fare = Receipt { ..receipt(1, 2500), currency: "GBP" }
  trip = Trip { stops: [stop("London", 1, 1)], receipts: [fare] }
  assessment = assessed(trip, rates: [rate("GBP", 1, 100, 118)])
  expect assessment.receipts == [AssessedReceipt { receipt: fare, verdict: Verdict.in_full(2950) }]
  expect assessment.totals == Totals { claimed: 12_950, approved: 10_450, refused: 2500 }
  expect assessed(trip) fails :no_exchange_rate("GBP", march(1))
}

test "a foreign receipt needs an exchange rate even if nothing of it could be paid" {
  fare = Receipt { ..each(receipt(1, 0), receipt(9, 900)), currency: "GBP" }
  trip = Trip { stops: [stop("London", 1, 1)], receipts: [fare] }
  expect assessed(trip) fails :no_exchange_rate("GBP", _)
}

test "a rate never expires, and its currency has to match exactly" {
  since = Date.of(2000, 1, 1) else panic("that's a date")
  (ancient, lower_case) =
    (ExchangeRate { ..rate("GBP", 1, 100, 118), since }, rate("gbp", 1, 100, 130))
  fare = Receipt { ..receipt(2, 10_000), currency: "GBP" }
  expect outcomes(in_paris([fare], [ancient, lower_case])) == [(11_800, [])]
  expect in_paris([fare], [lower_case]) fails :no_exchange_rate("GBP", march(2))
}

fn taxi_in_pounds(day: Int) -> Trip {
  Trip {
    stops: [stop("Paris", 1, 3)],
    receipts: [Receipt { ..receipt(day, 4000), currency: "GBP" }],
  }
}

test "equal rates don't conflict, and a conflict in an unused currency doesn't matter" {
  rates = [
    rate("GBP", 1, 100, 118),
    rate("GBP", 1, 1000, 1180),
    rate("JPY", 1, 100, 61),
    rate("JPY", 1, 100, 62),
  ]
  expect outcomes(assessed(taxi_in_pounds(2), rates: rates)) == [(4720, [])]
}

test "a conflict fails the call only if a receipt, paid or not, needs that rate" {
  rates = [rate("GBP", 1, 100, 118), rate("GBP", 1, 100, 119), rate("GBP", 3, 100, 120)]
  expect outcomes(assessed(taxi_in_pounds(3), rates: rates)) == [(4800, [])]
  trip = each(taxi_in_pounds(2), Trip { ..taxi_in_pounds(2), stops: [stop("Paris", 5, 6)] })
  expect assessed(trip, rates: rates) fails :conflicting_exchange_rates("GBP", march(1))
}

test "rates that no receipt needs never change the answer" (drawn: List<(u8, u8, PositiveAmount)>) {
  needed = rate("GBP", 2, 100, 118)
  unneeded = drawn
    .map(
      ((currency, day, home)) => rate(["GBP", "JPY", "EUR"][currency % 3], 1 + day % 5, 100, home)
    )
    .filter(other => other.currency != "GBP" or other.since < march(2) or other.since > march(3))
  at = Sim.below(unneeded.size + 1)

  var trip = taxi_in_pounds(3)
  trip.receipts.push(receipt(2, 900))
  expect assessed(trip, rates: unneeded[..at] + [needed] + unneeded[at..])
    == assessed(trip, rates: [needed])
}
