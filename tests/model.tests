// Compares `assess` with a slow, plain reading of the rules, on generated trips. The model counts
// days from 0, and shares no code with the library.

import time { Date }
import /travel_claims { Trip, assess }
import /src/exchange { ExchangeRate }
import /src/itinerary { Purpose, Stop }
import /src/meals { DatedMeal, Meal }
import /src/policy { Percent, Policy, Rates }
import /src/receipts { Receipt }
import /src/samples { march, sample_policy }

// There are few choices of each thing, so that receipts often meet on one meal or one night.
type Few = Int where 0 <= it <= 2
type Kind = fare | meal(Meal) | hotel(extra_nights: Few, has_breakfast: Bool)

table Price | cents: Int {
  snack     | 301
  dinner    | 3600
  feast     | 4501
  room      | 40_001
}

table City | title: Str {
  paris    | "Paris"
  london   | "London"
  nice     | "Nice"
}

data Leg { city: City, nights: Few, purpose: Purpose }
data Bill { day: Int, kind: Kind, price: Price, number: Few, is_in_pounds: Bool }
data Model { legs: List<Leg>, bills: List<Bill>, hosted: List<(Int, Meal)>, percent: Percent }

fn Model.day_home(self) -> Int { @legs.sum(leg => leg.nights) }
fn Model.arrival(self, at: Int) -> Int { @legs[..at].sum(leg => leg.nights) }

fn Model.bed(self, night: Int) -> Leg? {
  for at, leg in @legs {
    if @arrival(at) <= night < @arrival(at) + leg.nights { return leg }
  }

  none
}

fn Model.governing(self, day: Int) -> Leg {
  @bed(day) else @bed(day - 1) else @legs[@legs.size - 1]
}

fn Model.rates(self, day: Int) -> Rates { sample_policy().places[@governing(day).city.title] }
fn Model.is_business_night(self, night: Int) -> Bool { @bed(night)?.purpose == :business }

fn Model.is_business_day(self, day: Int) -> Bool {
  for at, leg in @legs {
    if leg.nights == 0 and leg.purpose == :business and @arrival(at) == day { return true }
  }

  0 <= day <= @day_home() and @governing(day).purpose == :business
}

fn Model.earned(self, day: Int, rate: Int) -> Int {
  if not @is_business_day(day) { return 0 }
  if day == 0 or day == @day_home() { (rate * @percent + 50) / 100 } else { rate }
}

fn Model.meal_allowance(self, day: Int, meal: Meal) -> Int {
  rates = @rates(day)
  @earned(day, [rates.breakfast, rates.lunch, rates.dinner][Int(meal)])
}

// A pound is worth 1.18 euros at first, and 1.25 from day 2.
fn Bill.euros(self) -> Int {
  if not @is_in_pounds { return @price.cents }
  (@price.cents * (if @day < 2 { 118 } else { 125 }) + 50) / 100
}

// A number of 0 stands for a receipt without one.
fn Model.is_duplicate(self, at: Int) -> Bool {
  bill = @bills[at]
  for other_at, other in @bills {
    if (other.day, other.price, other.is_in_pounds) != (bill.day, bill.price, bill.is_in_pounds) {
      continue
    }

    if other.number == bill.number and other_at < at { return true }
    if other.number != 0 and bill.number == 0 { return true }
  }

  false
}

// What the first `count` bills ask for one night, dealing each bill out a cent at a time.
fn Model.asked_for_night(self, night: Int, count: Int) -> Int {
  var total = 0
  for at, bill in @bills[..count] {
    :hotel(extra, _) = bill.kind else continue
    if bill.day <= night <= bill.day + extra and not @is_duplicate(at) {
      total += (bill.euros() + extra - (night - bill.day)) / (extra + 1)
    }
  }

  total
}

fn Model.paid_for_hotel(self, at: Int) -> Int {
  var total = 0
  for night in @bills[at].day..=@bills[at].day + 2 {
    if not @is_business_night(night) { continue }
    cap = @rates(night).hotel_cap
    total += min(@asked_for_night(night, at + 1), cap) - min(@asked_for_night(night, at), cap)
  }

  total
}

fn Model.is_provided(self, day: Int, meal: Meal) -> Bool {
  for at, bill in @bills {
    :hotel(extra, true) = bill.kind else continue
    covers_last_night = bill.day <= day - 1 <= bill.day + extra and @is_business_night(day - 1)
    if meal == :breakfast and covers_last_night and @paid_for_hotel(at) > 0 { return true }
  }

  @hosted.has((day, meal))
}

// What the first `count` bills could be paid for one meal.
fn Model.allowable_for_meal(self, day: Int, meal: Meal, count: Int) -> Int {
  var total = 0
  for at, bill in @bills[..count] {
    if bill.day == day and bill.kind == :meal(meal) and not @is_duplicate(at) {
      total += bill.euros()
    }
  }

  if @is_business_day(day) { min(total, @rates(day).meal_cap) } else { 0 }
}

fn Model.receipts_win(self, day: Int, meal: Meal) -> Bool {
  @allowable_for_meal(day, meal, @bills.size) > @meal_allowance(day, meal)
}

fn Model.paid_for_bill(self, at: Int) -> Int {
  bill = @bills[at]
  match bill.kind {
    :fare => if @is_business_day(bill.day) and not @is_duplicate(at) { bill.euros() } else { 0 }
    :hotel(_, _) => @paid_for_hotel(at)
    :meal(meal) if @is_provided(bill.day, meal) or not @receipts_win(bill.day, meal) => 0
    :meal(meal) =>
      @allowable_for_meal(bill.day, meal, at + 1) - @allowable_for_meal(bill.day, meal, at)
  }
}

fn Model.paid_for_day(self, day: Int) -> List<Int> {
  meals = Meal.all.map(meal => if @is_provided(day, meal) or @receipts_win(day, meal) {
    0
  } else {
    @meal_allowance(day, meal)
  })

  meals + [@earned(day, @rates(day).incidentals)]
}

// Day 0 is March 30, so that most trips cross the end of a month.
fn date(day: Int) -> Date { march(30).plus_days(day) else panic("that's a date") }

fn Bill.receipt(self) -> Receipt {
  Receipt {
    expense: match @kind {
      :fare => :other
      :meal(meal) => :meal(meal)
      :hotel(extra, has_breakfast) => :hotel(nights: extra + 1, includes_breakfast: has_breakfast)
    },
    date: date(@day),
    merchant: "Chez Paul",
    number: if @number == 0 { "" } else { "{@number}" },
    currency: if @is_in_pounds { "GBP" } else { "EUR" },
    amount: @price.cents,
  }
}

fn Model.trip(self) -> Trip {
  Trip {
    stops: List.filled_by(@legs.size, at => Stop {
      place: @legs[at].city.title,
      arrives: date(@arrival(at)),
      leaves: date(@arrival(at + 1)),
      purpose: @legs[at].purpose,
    }),
    receipts: @bills.map(bill => bill.receipt()),
    hosted_meals: @hosted.map(((day, meal)) => DatedMeal { date: date(day), meal }),
  }
}

test "every amount agrees with a plain model" (first: Leg, drawn: Model) {
  var model = Model { ..drawn, legs: [first] + drawn.legs.first_items(4) }
  day_count = model.day_home() + 1

  // Bills fall on the trip's days, and one day beyond each end.
  for edit bill in model.bills { bill.day = bill.day.floor_mod(day_count + 2) - 1 }
  model.hosted = drawn.hosted.first_items(3).map(((day, meal)) => (day.floor_mod(day_count), meal))

  policy = Policy { ..sample_policy(), partial_day_percent: model.percent }
  assessment = assess(model.trip(), policy, [
    ExchangeRate { currency: "GBP", since: date(2), foreign: 100, home: 125 },
    ExchangeRate { currency: "GBP", since: date(-1), foreign: 100, home: 118 },
  ])

  var total = 0
  expect assessment.allowances.size == day_count
  for day, allowance in assessment.allowances {
    parts = [allowance.breakfast, allowance.lunch, allowance.dinner, allowance.incidentals]
    expect allowance.date == date(day) and allowance.place == model.governing(day).city.title
    expect parts.map(part => Int(part.approved)) == model.paid_for_day(day)
    total += model.paid_for_day(day).sum()
  }

  expect assessment.receipts.size == model.bills.size
  for at, item in assessment.receipts {
    expect item.verdict.claimed == model.bills[at].euros()
    expect item.verdict.approved == model.paid_for_bill(at)
    total += model.paid_for_bill(at)
  }

  expect assessment.totals.approved == total
}
