// Worked examples of meal receipts, hosted meals and hotel breakfasts.

import /travel_claims { Trip }
import /src/policy { Policy }
import /src/samples { hotel, meal_on, outcome, receipt, sample_policy, stop }
import /src/verdict { Amount }
import ./helpers { assessed, in_paris, outcomes, paid_each_day }

test "a receipt for more than the meal's allowance is paid in its place" {
  assessment = in_paris([receipt(2, 3601, :meal(:dinner))])
  expect outcomes(assessment) == [(3601, [])]
  expect outcome(assessment.allowances[1].dinner) == (0, [(:paid_by_receipt, 3600)])
  expect paid_each_day(assessment) == [6000, 4400, 6000]
}

test "a receipt for no more than the allowance leaves the allowance standing" {
  cents: Amount = each(300, 3600)
  assessment = in_paris([receipt(2, cents, :meal(:dinner))])
  expect outcomes(assessment) == [(0, [(:covered_by_allowance, cents)])]
  expect paid_each_day(assessment) == [6000, 8000, 6000]
}

test "on a partial day a receipt only has to beat the reduced allowance" {
  expect outcomes(in_paris([receipt(1, 3000, :meal(:dinner))])) == [(3000, [])]
}

test "the allowance that a receipt has to beat is reduced by the policy's own percentage" {
  (percent, allowance) = each((50, 1800), (100, 3600))
  policy = Policy { ..sample_policy(), partial_day_percent: percent }
  dinners = [receipt(1, allowance, :meal(:dinner)), receipt(3, allowance + 1, :meal(:dinner))]
  assessment = assessed(Trip { stops: [stop("Paris", 1, 3)], receipts: dinners }, policy)
  expect assessment.receipts.map(item => Int(item.verdict.approved)) == [0, allowance + 1]
  expect assessment.allowances.map(day => Int(day.dinner.approved)) == [allowance, 3600, 0]
}

test "receipts for one meal count together, and share its cap" {
  expect outcomes(in_paris([receipt(2, 3000, :meal(:dinner)), receipt(2, 2500, :meal(:dinner))]))
    == [(3000, []), (2000, [(:over_meal_cap, 500)])]
}

test "one meal's receipts that don't fit are a failure" {
  dinners = [receipt(2, Int.max_value(), :meal(:dinner)), receipt(2, 1, :meal(:dinner))]
  expect in_paris(dinners) fails :too_large
}

test "where the meal cap is 0, only the allowance is paid" {
  trip = Trip { stops: [stop("Nice", 1, 3)], receipts: [receipt(2, 9000, :meal(:dinner))] }
  expect outcomes(assessed(trip)) == [(0, [(:covered_by_allowance, 9000)])]
  expect paid_each_day(assessed(trip)) == [4500, 6000, 4500]
}

test "a hosted meal is taken off once, however often it's listed" {
  hosted_meals = [meal_on(2, :lunch), meal_on(1, :dinner), meal_on(2, :lunch)]
  assessment = assessed(Trip { stops: [stop("Paris", 1, 3)], hosted_meals })
  expect paid_each_day(assessment) == [3300, 5600, 6000]
  expect outcome(assessment.allowances[0].dinner)
    == (0, [(:partial_day, 900), (:paid_by_host, 2700)])
}

test "a hosted meal has to be on a day of the trip" {
  hosted_meals = [meal_on(2, :lunch), meal_on(each(1, 4), :lunch)]
  expect assessed(Trip {
    stops: [stop("Paris", 2, 3)],
    hosted_meals,
  }) fails :hosted_meal_outside_trip(1)
}

test "a hosted meal is paid neither way" {
  assessment = assessed(Trip {
    stops: [stop("Paris", 1, 3)],
    receipts: [receipt(2, 4000, :meal(:lunch))],
    hosted_meals: [meal_on(2, :lunch)],
  })

  expect outcomes(assessment) == [(0, [(:paid_by_host, 4000)])]
  expect outcome(assessment.allowances[1].lunch) == (0, [(:paid_by_host, 2400)])
}

test "a breakfast on a hotel bill isn't paid again, by allowance or by receipt" {
  bill = hotel(1, 2, 30_000, includes_breakfast: true)
  assessment = in_paris([receipt(2, 2000, :meal(:breakfast)), bill])
  expect outcomes(assessment) == [(0, [(:included_in_hotel, 2000)]), (30_000, [])]
  expect assessment.allowances.map(day => outcome(day.breakfast)) == [
    (900, [(:partial_day, 300)]),
    (0, [(:included_in_hotel, 1200)]),
    (0, [(:partial_day, 300), (:included_in_hotel, 900)]),
  ]
}

test "a breakfast that's both hosted and on a hotel bill is cut once, as hosted" {
  assessment = assessed(Trip {
    stops: [stop("Paris", 1, 3)],
    receipts: [hotel(1, 1, 15_000, includes_breakfast: true), receipt(2, 2000, :meal(:breakfast))],
    hosted_meals: [meal_on(2, :breakfast)],
  })

  expect outcomes(assessment) == [(15_000, []), (0, [(:paid_by_host, 2000)])]
  expect outcome(assessment.allowances[1].breakfast) == (0, [(:paid_by_host, 1200)])
}

test "the breakfast after a personal night keeps its allowance" {
  stops = [stop("Paris", 1, 2, :personal), stop("Paris", 2, 4)]
  assessment = assessed(Trip { stops, receipts: [hotel(1, 2, 30_000, includes_breakfast: true)] })
  expect assessment.allowances.map(day => day.breakfast.approved) == [0, 900, 0, 900]
}

test "a hotel bill that's refused takes no breakfast away" {
  bills = [hotel(1, 2, 36_000), hotel(1, 2, 5000, includes_breakfast: true)]
  expect paid_each_day(in_paris(bills)) == [6000, 8000, 6000]
}

test "a bill that's paid in part includes the breakfast after each of its business nights" {
  assessment = in_paris([hotel(1, 1, 18_000), hotel(1, 2, 20_000, includes_breakfast: true)])
  expect outcomes(assessment) == [(18_000, []), (10_000, [(:over_hotel_cap, 10_000)])]
  expect assessment.allowances.map(day => day.breakfast.approved) == [900, 0, 0]
}
