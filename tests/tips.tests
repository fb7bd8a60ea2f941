// Worked examples of tips and tip caps.

import /travel_claims { Trip }
import /src/policy { Policy, Rates }
import /src/receipts { Receipt }
import /src/samples { hotel, march, meal_on, outcome, rate, receipt, sample_policy, stop, ticket }
import /src/verdict { Amount }
import ./helpers { assessed, in_paris, outcomes }

fn dinner(cents: Amount, tip: Amount, number: Str = "7") -> Receipt {
  Receipt { ..receipt(2, cents, :meal(:dinner)), tip, number }
}

test "a tip can't be larger than its amount, even on a copy or a receipt that isn't paid" {
  second = Receipt { ..dinner(5800, 5801, each("7", "8")), date: march(each(2, 9)) }
  expect in_paris([dinner(5800, 0), second]) fails :tip_over_amount(1)
}

test "a tip is compared with its amount before they're rounded" {
  bill = Receipt { ..dinner(5800, 5801), currency: "GBP" }
  expect in_paris([bill], [rate("GBP", 1, 100, 1)]) fails :tip_over_amount(0)
}

test "a tip may be the whole amount" {
  expect outcomes(in_paris([dinner(4000, 4000)])) == [(4000, [])]
}

test "a tip on another kind of expense changes nothing, but has to be within its amount" {
  bill = each(hotel(1, 1, 20_000), ticket(20_000, [0]), receipt(2, 20_000))
  expect outcomes(in_paris([Receipt { ..bill, tip: 600 }])) == outcomes(in_paris([bill]))
  expect in_paris([Receipt { ..bill, tip: 20_001 }]) fails :tip_over_amount(0)
}

test "a tip is paid on top of the meal cap" {
  expect outcomes(in_paris([dinner(5600, 600)])) == [(5600, [])]
  expect outcomes(in_paris([dinner(5800, 600)])) == [(5600, [(:over_meal_cap, 200)])]
  expect outcomes(in_paris([receipt(2, 5800, :meal(:dinner))])) == [(5000, [(:over_meal_cap, 800)])]
}

test "a tip beyond the tip cap counts toward the meal cap" {
  expect outcomes(in_paris([dinner(7000, 1500)])) == [(5800, [(:over_meal_cap, 1200)])]
  expect outcomes(in_paris([dinner(5600, 1200)])) == [(5600, [])]
}

test "receipts for one meal share its tip cap, and another meal has its own" {
  lunch = Receipt { ..dinner(6000, 800, "9"), expense: :meal(:lunch) }
  expect outcomes(in_paris([dinner(4500, 500), dinner(3000, 600, "8"), lunch]))
    == [(4500, []), (1300, [(:over_meal_cap, 1700)]), (5800, [(:over_meal_cap, 200)])]
}

test "a later receipt's tip is paid though the meal cap is used up" {
  expect outcomes(in_paris([dinner(7000, 0), dinner(3000, 600, "8")]))
    == [(5000, [(:over_meal_cap, 2000)]), (600, [(:over_meal_cap, 2400)])]
}

test "a foreign tip is converted at its receipt's rate, and a half goes up" {
  bill = Receipt { ..dinner(5555, 525), currency: "GBP" }
  assessment = in_paris([bill], [rate("GBP", 1, 100, 118), rate("GBP", 3, 100, 150)])
  expect assessment.receipts[0].verdict.claimed == 6555
  expect outcomes(assessment) == [(5620, [(:over_meal_cap, 935)])]
}

fn with_caps(place: Str, meal_cap: Amount, tip_cap: Amount) -> Policy {
  var policy = sample_policy()
  policy.places[place] = Rates { ..policy.places[place], meal_cap, tip_cap }
  policy
}

test "the tip cap is that of the place slept" {
  trip = Trip { stops: [stop("Paris", 1, 2), stop("London", 2, 4)], receipts: [dinner(8000, 1400)] }
  expect outcomes(assessed(trip)) == [(7200, [(:over_meal_cap, 800)])]
  expect outcomes(assessed(trip, with_caps("London", 6000, 0)))
    == [(6000, [(:over_meal_cap, 2000)])]
}

test "the rates for elsewhere have a tip cap, which is 0 unless said" {
  trip = Trip { stops: [stop("Oslo", 1, 3)], receipts: [dinner(5600, 600)] }
  rates = Rates {
    breakfast: 0,
    lunch: 0,
    dinner: 3600,
    incidentals: 0,
    hotel_cap: 0,
    meal_cap: 5000,
  }

  var policy = Policy { ..sample_policy(), elsewhere: rates }
  expect outcomes(assessed(trip, policy)) == [(5000, [(:over_meal_cap, 600)])]

  policy.elsewhere = Rates { ..rates, tip_cap: 500 }
  expect outcomes(assessed(trip, policy)) == [(5500, [(:over_meal_cap, 100)])]
}

test "a partial day has the whole tip cap" {
  bill = Receipt { ..dinner(5800, 800), date: march(each(1, 3)) }
  expect outcomes(in_paris([bill])) == [(5800, [])]
}

test "a duplicate uses up none of the tip cap" {
  expect outcomes(in_paris([dinner(4500, 500), dinner(4500, 500), dinner(3000, 300, "8")]))
    == [(4500, []), (0, [(:duplicate(0), 4500)]), (1300, [(:over_meal_cap, 1700)])]
}

test "only the tip on the copy that's assessed counts" {
  expect outcomes(in_paris([dinner(5800, 0), dinner(5800, 600)]))
    == [(5000, [(:over_meal_cap, 800)]), (0, [(:duplicate(0), 5800)])]
}

test "a bill that's handed in with and without its tip is paid twice" {
  assessment = in_paris([dinner(2500, 0), dinner(2800, 300)])
  expect outcomes(assessment) == [(2500, []), (2800, [])]
  expect outcome(assessment.allowances[1].dinner) == (0, [(:paid_by_receipt, 3600)])
  expect assessment.totals.approved == 21_700
}

test "a tip counts toward beating the allowance" {
  assessment = in_paris([dinner(4000, 600)])
  expect outcomes(assessment) == [(4000, [])]
  expect outcome(assessment.allowances[1].dinner) == (0, [(:paid_by_receipt, 3600)])
}

test "a tip isn't paid beside the allowance" {
  cents: Amount = each(3000, 3600)
  assessment = in_paris([dinner(cents, 400)])
  expect outcomes(assessment) == [(0, [(:covered_by_allowance, cents)])]
  expect outcome(assessment.allowances[1].dinner) == (3600, [])
}

test "under a low meal cap, receipts are paid only if their tips take them past the allowance" {
  (meal_cap, tip) = each((3000, 600), (0, 3600))
  policy = with_caps("Paris", meal_cap, 4000)
  var trip = Trip { stops: [stop("Paris", 1, 3)], receipts: [dinner(9000, tip)] }
  expect outcomes(assessed(trip, policy)) == [(0, [(:covered_by_allowance, 9000)])]

  trip.receipts[0].tip += 1
  expect outcomes(assessed(trip, policy)) == [(3601, [(:over_meal_cap, 5399)])]
}

test "no tip is paid for a hosted meal, a hotel's breakfast or a day without business" {
  bill = dinner(5600, 600, "")
  trip = Trip {
    stops: [stop("Paris", 1, 3), stop("Paris", 3, 5, :personal)],
    receipts: [
      bill,
      Receipt { ..bill, expense: :meal(:breakfast), merchant: "Le Matin" },
      Receipt { ..bill, date: march(4) },
      Receipt { ..bill, date: march(6) },
      hotel(1, 1, 15_000, includes_breakfast: true),
    ],
    hosted_meals: [meal_on(2, :dinner)],
  }

  expect outcomes(assessed(trip)) == [
    (0, [(:paid_by_host, 5600)]),
    (0, [(:included_in_hotel, 5600)]),
    (0, [(:personal, 5600)]),
    (0, [(:outside_trip, 5600)]),
    (15_000, []),
  ]
}

test "both caps may be as large as any amount" {
  trip = Trip { stops: [stop("Paris", 1, 3)], receipts: [dinner(9000, 900)] }
  expect outcomes(assessed(trip, with_caps("Paris", Int.max_value(), Int.max_value())))
    == [(9000, [])]
}
