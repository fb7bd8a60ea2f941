// Worked examples of a trip's days, and of the call as a whole. Each other subject has a file in
// tests/.

import ./src/samples {
  hotel, march, meal_on, modest_rates, outcome, rate, receipt, sample_policy, stop, ticket,
  with_elsewhere,
}
import ./tests/helpers { assessed, outcomes, paid_each_day }

test "each day earns the rate of the place slept, and the first and last a part of it" {
  assessment = assessed(Trip { stops: [stop("Paris", 1, 3), stop("London", 3, 4)] })
  expect paid_each_day(assessment) == [6000, 8000, 10_000, 7500]
  expect outcome(assessment.allowances[0].dinner) == (2700, [(:partial_day, 900)])
  expect assessment.totals == Totals { claimed: 36_000, approved: 31_500, refused: 4500 }
}

test "a trip of one day is reduced once" {
  expect paid_each_day(assessed(Trip { stops: [stop("Paris", 1, 1)] })) == [6000]
}

test "a personal stop doesn't change what a day trip earns, or need any rates" {
  stops = [stop("Nice", 1, 1), stop(each("London", "Home"), 1, 1, :personal)]
  expect paid_each_day(assessed(Trip { stops })) == [4500]
}

test "each part of a partial day is rounded to the nearest unit, and a half goes up" {
  var policy = sample_policy()
  edit rates = policy.places.get("Paris") else panic("Paris has rates")
  (rates.breakfast, rates.lunch, rates.dinner) = (1001, 1002, 1003)
  day = assessed(Trip { stops: [stop("Paris", 1, 1)] }, policy).allowances[0]
  expect (day.breakfast.approved, day.lunch.approved, day.dinner.approved) == (751, 752, 752)
}

test "the policy says how much of a partial day is paid" {
  (percent, cents) = each((0, 0), (1, 80), (50, 4000), (99, 7920), (100, 8000))
  policy = Policy { ..sample_policy(), partial_day_percent: percent }
  assessment = assessed(Trip { stops: [stop("Paris", 1, 3)] }, policy)
  expect paid_each_day(assessment) == [cents, 8000, cents]
}

test "a personal side trip earns nothing" {
  stops = [stop("Paris", 1, 2), stop("Nice", 2, 4, :personal), stop("London", 4, 5)]
  assessment = assessed(Trip { stops })
  expect paid_each_day(assessment) == [6000, 6000, 0, 10_000, 7500]
  expect outcome(assessment.allowances[2].incidentals) == (0, [(:personal, 400)])
}

test "staying on keeps the last day of work, as a partial day" {
  assessment = assessed(Trip {
    stops: [stop("Paris", 1, 5), stop("Paris", 5, 7, :personal)],
    receipts: [receipt(5, 2500), receipt(7, 19_000), hotel(1, 6, 102_000)],
  })

  expect paid_each_day(assessment) == [6000, 8000, 8000, 8000, 6000, 0, 0]
  expect outcomes(assessment)
    == [(2500, []), (0, [(:personal, 19_000)]), (68_000, [(:personal, 34_000)])]
}

test "arriving early doesn't make the first day of work a full one" {
  assessment = assessed(Trip { stops: [stop("Paris", 6, 8, :personal), stop("Paris", 8, 10)] })
  expect paid_each_day(assessment) == [0, 0, 6000, 8000, 6000]
  day = assessment.allowances[2]
  expect [day.breakfast, day.lunch, day.dinner, day.incidentals].flat_map(part => outcome(part).1)
    == [(:partial_day, 300), (:partial_day, 600), (:partial_day, 900), (:partial_day, 200)]
}

test "the day of leaving for a side trip is paid in full, at the rates of the place slept" {
  stops = [stop("Paris", 1, 3), stop("Nice", 3, 5, :personal), stop("Paris", 5, 7)]
  var policy = with_elsewhere()
  policy.places["Nice"] = modest_rates()
  expect paid_each_day(assessed(Trip { stops }, policy)) == [6000, 8000, 5000, 0, 8000, 8000, 6000]
}

test "a receipt is paid only on a business day of the trip" {
  stops = [stop("Paris", 2, 3), stop("Nice", 3, 5, :personal), stop("Paris", 5, 6)]
  assessment = assessed(Trip { stops, receipts: [1, 2, 3, 4, 6, 7].map(day => receipt(day, 900)) })
  expect outcomes(assessment) == [
    (0, [(:outside_trip, 900)]),
    (900, []),
    (900, []),
    (0, [(:personal, 900)]),
    (900, []),
    (0, [(:outside_trip, 900)]),
  ]
}

test "totals that don't fit are a failure" {
  var policy = sample_policy()
  edit rates = policy.places.get("Paris") else panic("Paris has rates")
  rates.dinner = Int.max_value()
  expect assessed(Trip { stops: [stop("Paris", 1, 1)] }, policy) fails :too_large
}

test "as each fault is corrected, the call names the next" {
  var trip = Trip {
    stops: [stop("Oslo", 1, 2), stop("Paris", 3, 3)],
    receipts: [
      Receipt { ..receipt(2, 1000), currency: "GBP" },
      Receipt { ..receipt(2, 2000, :meal(:dinner)), tip: 2001 },
      ticket(8900, [9], ""),
    ],
    hosted_meals: [meal_on(9, :lunch)],
    direct_fares: [DirectFare { journey: 0, amount: 5000 }],
  }

  expect assessed(trip) fails :stops_do_not_join(1)
  trip.stops[1].arrives = march(2)
  expect assessed(trip) fails :direct_fare_without_detour(0)
  trip.direct_fares.clear()
  expect assessed(trip) fails :unknown_journey(2)
  trip.receipts[2].expense = :ticket([0])
  expect assessed(trip) fails :tip_over_amount(1)
  trip.receipts[1].tip = 200
  expect assessed(trip) fails :no_exchange_rate("GBP", march(2))

  rates = [rate("GBP", 1, 100, 118)]
  expect assessed(trip, rates: rates) fails :unknown_place("Oslo")
  expect assessed(trip, with_elsewhere(), rates) fails :hosted_meal_outside_trip(0)
  trip.hosted_meals[0].date = march(2)
  expect outcomes(assessed(trip, with_elsewhere(), rates))
    == [(1180, []), (0, [(:covered_by_allowance, 2000)]), (8900, [])]
}
