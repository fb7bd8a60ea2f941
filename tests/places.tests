// Worked examples of which place's rates a day gets.

import /travel_claims { Assessment, Trip }
import /src/policy { Policy }
import /src/samples { hotel, receipt, sample_policy, stop, with_elsewhere }
import ./helpers { assessed, outcomes, paid_each_day }

test "a place that isn't listed needs the rates for elsewhere" {
  trip = Trip { stops: [stop("Oslo", 1, 2)] }
  var policy = sample_policy()
  expect assessed(trip, policy) fails :unknown_place("Oslo")

  policy.elsewhere = policy.places.get("Nice")
  expect paid_each_day(assessed(trip, policy)) == [4500, 4500]
}

test "a listed place keeps its own rates when there are rates for elsewhere" {
  var policy = sample_policy()
  policy.elsewhere = policy.places.get("Nice")
  trip = Trip { stops: [stop("Paris", 1, 3), stop("Oslo", 3, 4)] }
  expect paid_each_day(assessed(trip, policy)) == [6000, 8000, 6000, 4500]
}

fn two_days_in(place: Str, policy: Policy) -> Assessment {
  assessed(Trip { stops: [stop(place, 1, 2)] }, policy)
}

test "case, accents and outer spaces don't hide a listed place, which is reported as written" {
  place = each(" PARIS", "paris", "Pâris ")
  assessment =
    two_days_in(place, if each(true, false) { with_elsewhere() } else { sample_policy() })
  expect paid_each_day(assessment) == [6000, 6000]
  expect assessment.allowances.all(day => day.place == place)
}

test "a place that matches none gets the rates for elsewhere" {
  expect paid_each_day(two_days_in(each("Lyon", "Pa ris", ""), with_elsewhere())) == [3750, 3750]
}

test "a place that's spelled differently has the caps of its match" {
  receipts = [hotel(1, 1, 20_000), receipt(1, 6000, :meal(:dinner))]
  expect outcomes(assessed(Trip { stops: [stop("paris", 1, 2)], receipts }, with_elsewhere()))
    == [(18_000, [(:over_hotel_cap, 2000)]), (5000, [(:over_meal_cap, 1000)])]
}

test "a place that matches several has to be written exactly, even if their rates are the same" {
  var policy = with_elsewhere()
  policy.places["Córdoba"] = policy.places["Paris"]
  policy.places["Cordoba"] = policy.places["Nice"]
  expect paid_each_day(two_days_in("Córdoba", policy)) == [6000, 6000]
  expect paid_each_day(two_days_in("Cordoba", policy)) == [4500, 4500]
  expect paid_each_day(two_days_in("paris", policy)) == [6000, 6000]
  expect two_days_in("cordoba", policy) fails :unknown_place("cordoba")

  // A visit without a night needs no rates.
  stops = [stop("cordoba", 1, 1), stop("Paris", 1, 2)]
  expect paid_each_day(assessed(Trip { stops }, policy)) == [6000, 6000]

  policy.places["Cordoba"] = policy.places["Paris"]
  expect two_days_in("cordoba", policy) fails :unknown_place("cordoba")
}

test "a place is listed exactly only if it's the same character for character" {
  var policy = with_elsewhere()
  policy.places["Córdoba"] = policy.places["Paris"]
  policy.places["Cordoba"] = policy.places["London"]
  expect assessed(Trip { stops: [stop("Córdoba", 1, 3)] }, policy).totals.approved == 20_000

  place = each("Córdoba\u{200e}", "Córdoba ")
  expect assessed(Trip { stops: [stop(place, 1, 3)] }, policy) fails :unknown_place(place)
}

test "invisible characters don't hide a listed place, which is reported as written" {
  place = "Paris \u{200e}"
  assessment = assessed(Trip { stops: [stop(place, 1, 3)] }, with_elsewhere())
  expect paid_each_day(assessment) == [6000, 8000, 6000]
  expect assessment.allowances.all(day => day.place == place)
}

test "Armenian capitals don't hide a listed place" {
  var policy = with_elsewhere()
  policy.places["Երևան"] = policy.places["Paris"]
  expect paid_each_day(assessed(Trip { stops: [stop("ԵՐԵՎԱՆ", 1, 3)] }, policy))
    == [6000, 8000, 6000]
}
