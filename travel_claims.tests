import sim
import time { Date }
import ./src/exchange { PositiveAmount }
import ./src/samples {
  hotel, march, meal_on, modest_rates, outcome, rate, receipt, sample_policy, stop, with_elsewhere,
}
import ./tests/helpers { assessed, in_paris, outcomes, paid_each_day }

test "each day earns the rate of the place slept, and the first and last a part of it" {
  assessment = assessed(Trip { stops: [stop("Paris", 1, 3), stop("London", 3, 4)] })
  expect paid_each_day(assessment) == [6000, 8000, 10_000, 7500]
  expect outcome(assessment.allowances[0].dinner) == (2700, [(:partial_day, 900)])
  expect assessment.totals == Totals { claimed: 36_000, approved: 31_500, refused: 4500 }
}

test "a trip of one day is reduced once" {
  expect paid_each_day(assessed(Trip { stops: [stop("Paris", 1, 1)] })) == [6000]
}

test "a personal stop doesn't change what a day trip earns, or need any rates" {
  stops = [stop("Nice", 1, 1), stop(each("London", "Home"), 1, 1, :personal)]
  expect paid_each_day(assessed(Trip { stops })) == [4500]
}

test "each part of a partial day is rounded to the nearest unit, and a half goes up" {
  var policy = sample_policy()
  edit rates = policy.places.get("Paris") else panic("Paris has rates")
  (rates.breakfast, rates.lunch, rates.dinner) = (1001, 1002, 1003)
  day = assessed(Trip { stops: [stop("Paris", 1, 1)] }, policy).allowances[0]
  expect (day.breakfast.approved, day.lunch.approved, day.dinner.approved) == (751, 752, 752)
}

test "the policy says how much of a partial day is paid" {
  (percent, cents) = each((0, 0), (1, 80), (50, 4000), (99, 7920), (100, 8000))
  policy = Policy { ..sample_policy(), partial_day_percent: percent }
  assessment = assessed(Trip { stops: [stop("Paris", 1, 3)] }, policy)
  expect paid_each_day(assessment) == [cents, 8000, cents]
}

test "a personal side trip earns nothing" {
  stops = [stop("Paris", 1, 2), stop("Nice", 2, 4, :personal), stop("London", 4, 5)]
  assessment = assessed(Trip { stops })
  expect paid_each_day(assessment) == [6000, 6000, 0, 10_000, 7500]
  expect outcome(assessment.allowances[2].incidentals) == (0, [(:personal, 400)])
}

test "staying on keeps the last day of work, as a partial day" {
  assessment = assessed(Trip {
    stops: [stop("Paris", 1, 5), stop("Paris", 5, 7, :personal)],
    receipts: [receipt(5, 2500), receipt(7, 19_000), hotel(1, 6, 102_000)],
  })

  expect paid_each_day(assessment) == [6000, 8000, 8000, 8000, 6000, 0, 0]
  expect outcomes(assessment)
    == [(2500, []), (0, [(:personal, 19_000)]), (68_000, [(:personal, 34_000)])]
}

test "arriving early doesn't make the first day of work a full one" {
  assessment = assessed(Trip { stops: [stop("Paris", 6, 8, :personal), stop("Paris", 8, 10)] })
  expect paid_each_day(assessment) == [0, 0, 6000, 8000, 6000]
  day = assessment.allowances[2]
  expect [day.breakfast, day.lunch, day.dinner, day.incidentals].flat_map(part => outcome(part).1)
    == [(:partial_day, 300), (:partial_day, 600), (:partial_day, 900), (:partial_day, 200)]
}

test "the day of leaving for a side trip is paid in full, at the rates of the place slept" {
  stops = [stop("Paris", 1, 3), stop("Nice", 3, 5, :personal), stop("Paris", 5, 7)]
  var policy = with_elsewhere()
  policy.places["Nice"] = modest_rates()
  expect paid_each_day(assessed(Trip { stops }, policy)) == [6000, 8000, 5000, 0, 8000, 8000, 6000]
}

test "a hosted meal is taken off once, however often it's listed" {
  hosted_meals = [meal_on(2, :lunch), meal_on(1, :dinner), meal_on(2, :lunch)]
  assessment = assessed(Trip { stops: [stop("Paris", 1, 3)], hosted_meals })
  expect paid_each_day(assessment) == [3300, 5600, 6000]
  expect outcome(assessment.allowances[0].dinner)
    == (0, [(:partial_day, 900), (:paid_by_host, 2700)])
}

test "a hosted meal has to be on a day of the trip" {
  hosted_meals = [meal_on(2, :lunch), meal_on(each(1, 4), :lunch)]
  expect assessed(Trip {
    stops: [stop("Paris", 2, 3)],
    hosted_meals,
  }) fails :hosted_meal_outside_trip(1)
}

test "a place that isn't listed needs the rates for elsewhere" {
  trip = Trip { stops: [stop("Oslo", 1, 2)] }
  var policy = sample_policy()
  expect assessed(trip, policy) fails :unknown_place("Oslo")

  policy.elsewhere = policy.places.get("Nice")
  expect paid_each_day(assessed(trip, policy)) == [4500, 4500]
}

test "a listed place keeps its own rates when there are rates for elsewhere" {
  var policy = sample_policy()
  policy.elsewhere = policy.places.get("Nice")
  trip = Trip { stops: [stop("Paris", 1, 3), stop("Oslo", 3, 4)] }
  expect paid_each_day(assessed(trip, policy)) == [6000, 8000, 6000, 4500]
}

fn two_days_in(place: Str, policy: Policy) -> Assessment {
  assessed(Trip { stops: [stop(place, 1, 2)] }, policy)
}

test "case, accents and outer spaces don't hide a listed place, which is reported as written" {
  place = each(" PARIS", "paris", "Pâris ")
  assessment =
    two_days_in(place, if each(true, false) { with_elsewhere() } else { sample_policy() })
  expect paid_each_day(assessment) == [6000, 6000]
  expect assessment.allowances.all(day => day.place == place)
}

test "a place that matches none gets the rates for elsewhere" {
  expect paid_each_day(two_days_in(each("Lyon", "Pa ris", ""), with_elsewhere())) == [3750, 3750]
}

test "a place that's spelled differently has the caps of its match" {
  receipts = [hotel(1, 1, 20_000), receipt(1, 6000, :meal(:dinner))]
  expect outcomes(assessed(Trip { stops: [stop("paris", 1, 2)], receipts }, with_elsewhere()))
    == [(18_000, [(:over_hotel_cap, 2000)]), (5000, [(:over_meal_cap, 1000)])]
}

test "a place that matches several has to be written exactly, even if their rates are the same" {
  var policy = with_elsewhere()
  policy.places["Córdoba"] = policy.places["Paris"]
  policy.places["Cordoba"] = policy.places["Nice"]
  expect paid_each_day(two_days_in("Córdoba", policy)) == [6000, 6000]
  expect paid_each_day(two_days_in("Cordoba", policy)) == [4500, 4500]
  expect paid_each_day(two_days_in("paris", policy)) == [6000, 6000]
  expect two_days_in("cordoba", policy) fails :unknown_place("cordoba")

  // A visit without a night needs no rates.
  stops = [stop("cordoba", 1, 1), stop("Paris", 1, 2)]
  expect paid_each_day(assessed(Trip { stops }, policy)) == [6000, 6000]

  policy.places["Cordoba"] = policy.places["Paris"]
  expect two_days_in("cordoba", policy) fails :unknown_place("cordoba")
}

test "totals that don't fit are a failure" {
  var policy = sample_policy()
  edit rates = policy.places.get("Paris") else panic("Paris has rates")
  rates.dinner = Int.max_value()
  expect assessed(Trip { stops: [stop("Paris", 1, 1)] }, policy) fails :too_large
}

test "a receipt is paid only on a business day of the trip" {
  stops = [stop("Paris", 2, 3), stop("Nice", 3, 5, :personal), stop("Paris", 5, 6)]
  assessment = assessed(Trip { stops, receipts: [1, 2, 3, 4, 6, 7].map(day => receipt(day, 900)) })
  expect outcomes(assessment) == [
    (0, [(:outside_trip, 900)]),
    (900, []),
    (900, []),
    (0, [(:personal, 900)]),
    (900, []),
    (0, [(:outside_trip, 900)]),
  ]
}

test "a foreign receipt claims its converted amount, which counts in the totals" {
  fare = Receipt { ..receipt(1, 2500), currency: "GBP" }
  trip = Trip { stops: [stop("London", 1, 1)], receipts: [fare] }
  assessment = assessed(trip, rates: [rate("GBP", 1, 100, 118)])
  expect assessment.receipts == [AssessedReceipt { receipt: fare, verdict: Verdict.in_full(2950) }]
  expect assessment.totals == Totals { claimed: 12_950, approved: 10_450, refused: 2500 }
  expect assessed(trip) fails :no_exchange_rate("GBP", march(1))
}

test "a foreign receipt needs an exchange rate even if nothing of it could be paid" {
  fare = Receipt { ..each(receipt(1, 0), receipt(9, 900)), currency: "GBP" }
  trip = Trip { stops: [stop("London", 1, 1)], receipts: [fare] }
  expect assessed(trip) fails :no_exchange_rate("GBP", _)
}

fn taxi_in_pounds(day: Int) -> Trip {
  Trip {
    stops: [stop("Paris", 1, 3)],
    receipts: [Receipt { ..receipt(day, 4000), currency: "GBP" }],
  }
}

test "equal rates don't conflict, and a conflict in an unused currency doesn't matter" {
  rates = [
    rate("GBP", 1, 100, 118),
    rate("GBP", 1, 1000, 1180),
    rate("JPY", 1, 100, 61),
    rate("JPY", 1, 100, 62),
  ]
  expect outcomes(assessed(taxi_in_pounds(2), rates: rates)) == [(4720, [])]
}

test "a conflict fails the call only if a receipt, paid or not, needs that rate" {
  rates = [rate("GBP", 1, 100, 118), rate("GBP", 1, 100, 119), rate("GBP", 3, 100, 120)]
  expect outcomes(assessed(taxi_in_pounds(3), rates: rates)) == [(4800, [])]
  trip = each(taxi_in_pounds(2), Trip { ..taxi_in_pounds(2), stops: [stop("Paris", 5, 6)] })
  expect assessed(trip, rates: rates) fails :conflicting_exchange_rates("GBP", march(1))
}

test "rates that no receipt needs never change the answer" (drawn: List<(u8, u8, PositiveAmount)>) {
  needed = rate("GBP", 2, 100, 118)
  unneeded = drawn
    .map(
      ((currency, day, home)) => rate(["GBP", "JPY", "EUR"][currency % 3], 1 + day % 5, 100, home)
    )
    .filter(other => other.currency != "GBP" or other.since < march(2) or other.since > march(3))
  at = Sim.below(unneeded.size + 1)

  var trip = taxi_in_pounds(3)
  trip.receipts.push(receipt(2, 900))
  expect assessed(trip, rates: unneeded[..at] + [needed] + unneeded[at..])
    == assessed(trip, rates: [needed])
}

test "each night is held to the cap of the place slept" {
  stops = [stop("Paris", 1, 3), stop("London", 3, 4)]
  assessment = assessed(Trip { stops, receipts: [hotel(1, 2, 36_001), hotel(3, 1, 22_000)] })
  expect outcomes(assessment) == [(36_000, [(:over_hotel_cap, 1)]), (22_000, [])]
}

test "one bill can be cut for nights outside the trip, personal nights and the cap" {
  stops = [stop("Paris", 2, 4), stop("Paris", 4, 5, :personal)]
  expect outcomes(assessed(Trip { stops, receipts: [hotel(1, 5, 100_002)] }))
    == [(36_000, [(:outside_trip, 40_001), (:personal, 20_000), (:over_hotel_cap, 4001)])]
}

test "bills for the same night share its cap, and a duplicate takes none of it" {
  bills = [hotel(1, 1, 10_000), hotel(1, 1, 10_000), hotel(1, 2, 18_000)]
  expect outcomes(assessed(Trip { stops: [stop("Paris", 1, 3)], receipts: bills }))
    == [(10_000, []), (0, [(:duplicate(0), 10_000)]), (17_000, [(:over_hotel_cap, 1000)])]
}

test "a business visit doesn't make the company pay for a personal night" {
  stops = [stop("Paris", 1, 1), stop("Nice", 1, 2, :personal)]
  expect outcomes(assessed(Trip { stops, receipts: [hotel(1, 1, 9000), receipt(1, 500)] }))
    == [(0, [(:personal, 9000)]), (500, [])]
}

test "a bill may have any number of nights" {
  bill = hotel(1, Int.max_value(), 5)
  expect outcomes(assessed(Trip { stops: [stop("Paris", 2, 4)], receipts: [bill] }))
    == [(2, [(:outside_trip, 3)])]
}

test "a receipt for more than the meal's allowance is paid in its place" {
  assessment = in_paris([receipt(2, 3601, :meal(:dinner))])
  expect outcomes(assessment) == [(3601, [])]
  expect outcome(assessment.allowances[1].dinner) == (0, [(:paid_by_receipt, 3600)])
  expect paid_each_day(assessment) == [6000, 4400, 6000]
}

test "a receipt for no more than the allowance leaves the allowance standing" {
  cents: Amount = each(300, 3600)
  assessment = in_paris([receipt(2, cents, :meal(:dinner))])
  expect outcomes(assessment) == [(0, [(:covered_by_allowance, cents)])]
  expect paid_each_day(assessment) == [6000, 8000, 6000]
}

test "on a partial day a receipt only has to beat the reduced allowance" {
  expect outcomes(in_paris([receipt(1, 3000, :meal(:dinner))])) == [(3000, [])]
}

test "the allowance that a receipt has to beat is reduced by the policy's own percentage" {
  (percent, allowance) = each((50, 1800), (100, 3600))
  policy = Policy { ..sample_policy(), partial_day_percent: percent }
  dinners = [receipt(1, allowance, :meal(:dinner)), receipt(3, allowance + 1, :meal(:dinner))]
  assessment = assessed(Trip { stops: [stop("Paris", 1, 3)], receipts: dinners }, policy)
  expect assessment.receipts.map(item => Int(item.verdict.approved)) == [0, allowance + 1]
  expect assessment.allowances.map(day => Int(day.dinner.approved)) == [allowance, 3600, 0]
}

test "receipts for one meal count together, and share its cap" {
  expect outcomes(in_paris([receipt(2, 3000, :meal(:dinner)), receipt(2, 2500, :meal(:dinner))]))
    == [(3000, []), (2000, [(:over_meal_cap, 500)])]
}

test "one meal's receipts that don't fit are a failure" {
  dinners = [receipt(2, Int.max_value(), :meal(:dinner)), receipt(2, 1, :meal(:dinner))]
  expect in_paris(dinners) fails :too_large
}

test "one bill isn't paid as two meals, or counted twice toward one" {
  bills = [receipt(2, 2000, :meal(:dinner)), receipt(2, 2000, :meal(each(:breakfast, :dinner)))]
  expect outcomes(in_paris(bills))
    == [(0, [(:covered_by_allowance, 2000)]), (0, [(:duplicate(0), 2000)])]
}

test "where the meal cap is 0, only the allowance is paid" {
  trip = Trip { stops: [stop("Nice", 1, 3)], receipts: [receipt(2, 9000, :meal(:dinner))] }
  expect outcomes(assessed(trip)) == [(0, [(:covered_by_allowance, 9000)])]
  expect paid_each_day(assessed(trip)) == [4500, 6000, 4500]
}

test "a hosted meal is paid neither way" {
  assessment = assessed(Trip {
    stops: [stop("Paris", 1, 3)],
    receipts: [receipt(2, 4000, :meal(:lunch))],
    hosted_meals: [meal_on(2, :lunch)],
  })

  expect outcomes(assessment) == [(0, [(:paid_by_host, 4000)])]
  expect outcome(assessment.allowances[1].lunch) == (0, [(:paid_by_host, 2400)])
}

test "a breakfast on a hotel bill isn't paid again, by allowance or by receipt" {
  bill = hotel(1, 2, 30_000, includes_breakfast: true)
  assessment = in_paris([receipt(2, 2000, :meal(:breakfast)), bill])
  expect outcomes(assessment) == [(0, [(:included_in_hotel, 2000)]), (30_000, [])]
  expect assessment.allowances.map(day => outcome(day.breakfast)) == [
    (900, [(:partial_day, 300)]),
    (0, [(:included_in_hotel, 1200)]),
    (0, [(:partial_day, 300), (:included_in_hotel, 900)]),
  ]
}

test "a breakfast that's both hosted and on a hotel bill is cut once, as hosted" {
  assessment = assessed(Trip {
    stops: [stop("Paris", 1, 3)],
    receipts: [hotel(1, 1, 15_000, includes_breakfast: true), receipt(2, 2000, :meal(:breakfast))],
    hosted_meals: [meal_on(2, :breakfast)],
  })

  expect outcomes(assessment) == [(15_000, []), (0, [(:paid_by_host, 2000)])]
  expect outcome(assessment.allowances[1].breakfast) == (0, [(:paid_by_host, 1200)])
}

test "the breakfast after a personal night keeps its allowance" {
  stops = [stop("Paris", 1, 2, :personal), stop("Paris", 2, 4)]
  assessment = assessed(Trip { stops, receipts: [hotel(1, 2, 30_000, includes_breakfast: true)] })
  expect assessment.allowances.map(day => day.breakfast.approved) == [0, 900, 0, 900]
}

test "a hotel bill that's refused takes no breakfast away" {
  bills = [hotel(1, 2, 36_000), hotel(1, 2, 5000, includes_breakfast: true)]
  expect paid_each_day(in_paris(bills)) == [6000, 8000, 6000]
}

test "a bill that's paid in part includes the breakfast after each of its business nights" {
  assessment = in_paris([hotel(1, 1, 18_000), hotel(1, 2, 20_000, includes_breakfast: true)])
  expect outcomes(assessment) == [(18_000, []), (10_000, [(:over_hotel_cap, 10_000)])]
  expect assessment.allowances.map(day => day.breakfast.approved) == [900, 0, 0]
}

test "a dinner that's also handed in as another expense isn't paid beside its allowance" {
  slip = Receipt { ..receipt(2, 9000), number: each("", "A7") }
  assessment = in_paris([slip, receipt(2, 9000, :meal(:dinner))])
  expect outcomes(assessment) == [(0, [(:duplicate(1), 9000)]), (5000, [(:over_meal_cap, 4000)])]
  expect outcome(assessment.allowances[1].dinner) == (0, [(:paid_by_receipt, 3600)])
}

test "a copy that says less doesn't hide a hotel bill's cap or its breakfasts" {
  slip = each(receipt(1, 90_000), hotel(1, 2, 90_000))
  assessment = in_paris([slip, hotel(1, 2, 90_000, includes_breakfast: true)])
  expect outcomes(assessment)
    == [(0, [(:duplicate(1), 90_000)]), (36_000, [(:over_hotel_cap, 54_000)])]
  expect assessment.allowances.map(day => day.breakfast.approved) == [900, 0, 0]
}

// A flight that's filed as another expense, and not as a ticket.
fn air_fare(date: Date, number: Str = "T-1") -> Receipt {
  Receipt { ..receipt(1, 40_000), date, merchant: "Air", number }
}

test "a numbered bill that's handed in with two dates is paid once, for the earlier" {
  expect outcomes(in_paris([air_fare(march(3)), air_fare(march(1))]))
    == [(0, [(:duplicate(1), 40_000)]), (40_000, [])]
}

test "a fare is paid for its day of travel, though a copy is dated by its purchase" {
  bought = Date.of(2027, 2, 8) else panic("that's a date")
  expect outcomes(in_paris([air_fare(bought), air_fare(march(3))]))
    == [(0, [(:outside_trip, 40_000)]), (40_000, [])]
}

test "fares without numbers on two dates are both paid" {
  expect outcomes(in_paris([air_fare(march(3), ""), air_fare(march(1), "")]))
    == [(40_000, []), (40_000, [])]
}

test "a hotel bill is paid once for its two dates, and another amount under its number is paid too" {
  bills = [hotel(4, 3, 45_000), hotel(1, 3, 45_000), receipt(4, 2200)]
  receipts = bills.map(bill => Receipt { ..bill, number: "1042" })
  expect outcomes(assessed(Trip { stops: [stop("Paris", 1, 6)], receipts }))
    == [(0, [(:duplicate(1), 45_000)]), (45_000, []), (2200, [])]
}

fn four_nights_in_paris(take receipts: List<Receipt>) -> Assessment {
  assessed(Trip { stops: [stop("Paris", 1, 5)], receipts })
}

test "a card slip from any day of a stay is a copy of the hotel bill" {
  bill = Receipt { ..hotel(1, 2, 39_000), number: each("1042", "") }
  expect outcomes(four_nights_in_paris([receipt(each(1, 2, 3), 39_000), bill]))
    == [(0, [(:duplicate(1), 39_000)]), (36_000, [(:over_hotel_cap, 3000)])]
}

test "a card slip from after check-out, or with its own number, isn't a copy of the hotel bill" {
  slip = each(receipt(4, 39_000), Receipt { ..receipt(3, 39_000), number: "77" })
  expect outcomes(four_nights_in_paris([slip, Receipt { ..hotel(1, 2, 39_000), number: "1042" }]))
    == [(39_000, []), (36_000, [(:over_hotel_cap, 3000)])]
}

test "a card slip from the day between two stays goes with the earlier" {
  bills = [hotel(1, 1, 15_000), hotel(2, 1, 15_000), receipt(2, 15_000), receipt(3, 15_000)]
  expect outcomes(in_paris(bills))
    == [(15_000, []), (15_000, []), (0, [(:duplicate(0), 15_000)]), (0, [(:duplicate(1), 15_000)])]
}

fn taxi_bill(merchant: Str, number: Str = "7") -> Receipt {
  Receipt { ..receipt(2, 4000), merchant, number }
}

test "invisible characters, and the outer spaces next to them, don't hide a copy" {
  pasted = each(
    taxi_bill("Taxi \u{200e}"),
    taxi_bill("\u{200f} Taxi"),
    taxi_bill("\u{feff}Ta\u{200b}xi"),
    taxi_bill("Taxi", "7 \u{200e}"),
    taxi_bill("Taxi", "\u{feff} \u{200b}"),
  )
  expect outcomes(in_paris([taxi_bill("Taxi"), pasted]))
    == [(4000, []), (0, [(:duplicate(0), 4000)])]
}

test "invisible characters don't hide a listed place, which is reported as written" {
  place = "Paris \u{200e}"
  assessment = assessed(Trip { stops: [stop(place, 1, 3)] }, with_elsewhere())
  expect paid_each_day(assessment) == [6000, 8000, 6000]
  expect assessment.allowances.all(day => day.place == place)
}

test "Armenian capitals don't hide a copy, in the usual spelling or the older" {
  bills = [taxi_bill("Երևան Տաքսի"), taxi_bill("ԵՐԵՎԱՆ ՏԱՔՍԻ"), taxi_bill("ԵՐԵՒԱՆ ՏԱՔՍԻ")]
  expect outcomes(in_paris(bills))
    == [(4000, []), (0, [(:duplicate(0), 4000)]), (0, [(:duplicate(0), 4000)])]
}

test "Armenian capitals don't hide a listed place" {
  var policy = with_elsewhere()
  policy.places["Երևան"] = policy.places["Paris"]
  expect paid_each_day(assessed(Trip { stops: [stop("ԵՐԵՎԱՆ", 1, 3)] }, policy))
    == [6000, 8000, 6000]
}
