// Worked examples of tips and tip caps.

import /travel_claims { Assessment, Trip, assess }
import /src/exchange { ExchangeRate, PositiveAmount }
import /src/receipts { Receipt }
import /src/samples { hotel, march, outcome, receipt, sample_policy, stop, ticket }
import /src/verdict { Amount, Reason }

fn dinner(cents: Amount, tip: Amount, number: Str = "7") -> Receipt {
  Receipt { ..receipt(2, cents, :meal(:dinner)), tip, number }
}

fn in_paris(take receipts: List<Receipt>, rates: [ExchangeRate] = []) -> Assessment {
  assess(Trip { stops: [stop("Paris", 1, 3)], receipts }, sample_policy(), rates)
}

fn outcomes(assessment: Assessment) -> List<(Int, List<(Reason, Int)>)> {
  assessment.receipts.map(item => outcome(item.verdict))
}

fn pounds(since: Int, home: PositiveAmount) -> ExchangeRate {
  ExchangeRate { currency: "GBP", since: march(since), foreign: 100, home }
}

test "a tip can't be larger than its amount, even on a copy or a receipt that isn't paid" {
  second = Receipt { ..dinner(5800, 5801, each("7", "8")), date: march(each(2, 9)) }
  expect in_paris([dinner(5800, 0), second]) fails :tip_over_amount(1)
}

test "a tip is compared with its amount before they're rounded" {
  bill = Receipt { ..dinner(5800, 5801), currency: "GBP" }
  expect in_paris([bill], [pounds(1, 1)]) fails :tip_over_amount(0)
}

test "a tip may be the whole amount" {
  expect outcomes(in_paris([dinner(4000, 4000)])) == [(4000, [])]
}

test "a tip on another kind of expense changes nothing, but has to be within its amount" {
  bill = each(hotel(1, 1, 20_000), ticket(20_000, [0]), receipt(2, 20_000))
  expect outcomes(in_paris([Receipt { ..bill, tip: 600 }])) == outcomes(in_paris([bill]))
  expect in_paris([Receipt { ..bill, tip: 20_001 }]) fails :tip_over_amount(0)
}
