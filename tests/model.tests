// Compares every amount and every reason that `assess` gives with a slow, plain reading of the
// rules. The model counts days from 0, and shares no code with the library.

import time { Date }
import /travel_claims { Assessment, Trip, assess }
import /src/exchange { ExchangeRate }
import /src/itinerary { Purpose, Stop }
import /src/journeys { DirectFare }
import /src/meals { DatedMeal, Meal }
import /src/policy { Percent, Policy, Rates }
import /src/receipts { Receipt }
import /src/samples { Outcome, march, outcome, sample_policy }
import /src/verdict { Amount, Reason }

// There are few choices of each thing, so that receipts often meet on one meal or one night.
type Few = Int where 0 <= it <= 2
type Kind = other | meal(Meal) | hotel(extra_nights: Few, has_breakfast: Bool) | ticket(List<Int>)

table Price | cents: Int {
  snack     | 301
  dinner    | 3600
  feast     | 4501
  room      | 40_001
}

// No tip is more than its bill's price.
table Tip | cents: Int {
  nothing | 0
  small   | 525
  large   | 1500
  lavish  | 40_001
}

// A place as the traveler writes it, and the listed one whose rates it gets.
table City | title: Str | listed: Str {
  paris    | "Paris"    | "Paris"
  london   | "London"   | "London"
  nice     | "Nice"     | "Nice"
  shouted  | " LONDON"  | "London"
}

data Leg { city: City, nights: Few, purpose: Purpose }

data Bill {
  day: Int,
  kind: Kind,
  price: Price,
  number: Few,
  is_in_pounds: Bool,
  tip: Tip = :nothing,
}

data Model {
  legs: List<Leg>,
  bills: List<Bill>,
  hosted: List<(Int, Meal)>,
  percent: Percent,
  // Each has a detour's first journey, and an amount.
  direct_fares: List<(Int, u16)> = [],
}

fn Model.day_home(self) -> Int { @legs.sum(leg => leg.nights) }
fn Model.arrival(self, at: Int) -> Int { @legs[..at].sum(leg => leg.nights) }

fn Model.bed(self, night: Int) -> Leg? {
  for at, leg in @legs {
    if @arrival(at) <= night < @arrival(at) + leg.nights { return leg }
  }

  none
}

fn Model.governing(self, day: Int) -> Leg {
  at_work = @legs.filter(leg => leg.purpose == :business)
  @bed(day) else @bed(day - 1) else at_work.last() else @legs[@legs.size - 1]
}

fn Model.rates(self, day: Int) -> Rates { sample_policy().places[@governing(day).city.listed] }
fn Model.is_business_night(self, night: Int) -> Bool { @bed(night)?.purpose == :business }

fn Model.is_business_day(self, day: Int) -> Bool {
  for at, leg in @legs {
    if leg.purpose == :business and @arrival(at) <= day <= @arrival(at + 1) { return true }
  }

  false
}

fn Model.earned(self, day: Int, rate: Int) -> Int {
  if not @is_business_day(day) { return 0 }
  at_work =
    List.filled_by(@day_home() + 1, other => Int(other)).filter(other => @is_business_day(other))
  if day == at_work.first() or day == at_work.last() { (rate * @percent + 50) / 100 } else { rate }
}

fn Model.meal_allowance(self, day: Int, meal: Meal) -> Int {
  rates = @rates(day)
  @earned(day, [rates.breakfast, rates.lunch, rates.dinner][Int(meal)])
}

// A pound is worth 1.18 euros at first, and 1.25 from day 2.
fn Bill.in_euros(self, cents: Int) -> Int {
  if not @is_in_pounds { return cents }
  (cents * (if @day < 2 { 118 } else { 125 }) + 50) / 100
}

fn Bill.euros(self) -> Int { @in_euros(@price.cents) }
fn Bill.tipped(self) -> Int { min(@tip.cents, @price.cents) }

// Finds the bill that's assessed in place of this one.
fn Model.original(self, at: Int) -> Size? {
  alike = @alike(at)
  if alike.first_where(other => @bills[at].is_slip_for(@bills[other])) is some(stay) {
    return @original(stay) else stay
  }

  number = @true_number(at, alike)
  copies = alike.filter(other => {
    @true_number(other, alike) == number and (number != 0 or @bills[other].day == @bills[at].day)
  })

  are_tickets = @bills[at].kind is :ticket(_) and @bills[copies[0]].kind is :ticket(_)
  best = if number == 0 and are_tickets { @first_for_its_journeys(at, copies) } else { copies[0] }
  if best == at { none } else { best }
}

// Of the tickets that are assessed among these, finds the first that shares a journey with this
// one.
fn Model.first_for_its_journeys(self, at: Int, copies: [Size]) -> Size {
  var assessed = List<Size>()
  for next in copies.sorted() {
    if not assessed.any(other => @bills[other].meets(@bills[next])) { assessed.push(next) }
  }

  assessed.first_where(other => @bills[other].meets(@bills[at])) else panic("a ticket meets itself")
}

fn Bill.meets(self, other: Bill) -> Bool {
  @kind is :ticket(mine)
    and other.kind is :ticket(theirs)
    and mine.any(journey => theirs.has(journey))
}

fn Bill.is_slip_for(self, stay: Bill) -> Bool {
  :hotel(extra, _) = stay.kind else return false
  @kind == :other and @number == 0 and stay.day <= @day <= stay.day + extra + 1
}

// An unnumbered bill has the number 0, and takes that of its own day's best bill that has one.
fn Model.true_number(self, at: Int, alike: [Size]) -> Int {
  if @bills[at].number != 0 { return @bills[at].number }
  for other in alike {
    bill = @bills[other]
    if bill.day == @bills[at].day and bill.number != 0 { return bill.number }
  }

  0
}

// Lists the bills for the same amount as this one, with the best first.
fn Model.alike(self, at: Int) -> List<Size> {
  var alike = List<Size>()
  for index, bill in @bills {
    if (bill.price, bill.is_in_pounds) == (@bills[at].price, @bills[at].is_in_pounds) {
      alike.push(index)
    }
  }

  alike.sorted_by(index => {
    bill = @bills[index]
    vagueness = (bill.kind is not :hotel(_, true), bill.kind == :other, bill.kind is :ticket(_))
    (vagueness, not @is_for_business(bill), bill.day, bill.number == 0)
  })
}

fn Model.is_for_business(self, bill: Bill) -> Bool {
  if bill.kind is :ticket(_) { return true }
  :hotel(extra, _) = bill.kind else return @is_business_day(bill.day)
  [0, 1, 2].any(night => night <= extra and @is_business_night(bill.day + night))
}

fn Model.is_duplicate(self, at: Int) -> Bool { @original(at) is not none }

// Deals a hotel bill out to its nights, a cent at a time.
fn Bill.share_of(self, night: Int) -> Int {
  :hotel(extra, _) = @kind else return 0
  if @day <= night <= @day + extra { (@euros() + extra - (night - @day)) / (extra + 1) } else { 0 }
}

// What the first `count` bills ask for one night.
fn Model.asked_for_night(self, night: Int, count: Int) -> Int {
  var total = 0
  for at, bill in @bills[..count] {
    if not @is_duplicate(at) { total += bill.share_of(night) }
  }

  total
}

fn Model.paid_for_hotel(self, at: Int) -> Int {
  var total = 0
  for night in @bills[at].day..=@bills[at].day + 2 {
    if not @is_business_night(night) { continue }
    cap = @rates(night).hotel_cap
    total += min(@asked_for_night(night, at + 1), cap) - min(@asked_for_night(night, at), cap)
  }

  total
}

// Says who else pays for a meal, if anyone does.
fn Model.provider(self, day: Int, meal: Meal) -> Reason? {
  if @hosted.has((day, meal)) { return :paid_by_host }
  for at, bill in @bills {
    :hotel(extra, true) = bill.kind else continue
    covers_last_night = bill.day <= day - 1 <= bill.day + extra and @is_business_night(day - 1)
    if meal == :breakfast and covers_last_night and @paid_for_hotel(at) > 0 {
      return :included_in_hotel
    }
  }

  none
}

// What the first `count` bills could be paid for one meal.
fn Model.allowable_for_meal(self, day: Int, meal: Meal, count: Int) -> Int {
  var total = 0, tips = 0
  for at, bill in @bills[..count] {
    if bill.day == day and bill.kind == :meal(meal) and not @is_duplicate(at) {
      total += bill.euros()
      tips += bill.in_euros(bill.tipped())
    }
  }

  if not @is_business_day(day) { return 0 }
  min(total, @rates(day).meal_cap + min(tips, @rates(day).tip_cap))
}

fn Model.receipts_win(self, day: Int, meal: Meal) -> Bool {
  @allowable_for_meal(day, meal, @bills.size) > @meal_allowance(day, meal)
}

fn paid_after(claimed: Int, cuts: [(Reason, Int)]) -> Outcome {
  (claimed - cuts.sum(cut => cut.1), cuts.filter(cut => cut.1 != 0))
}

fn refused(claimed: Int, reason: Reason) -> Outcome { paid_after(claimed, [(reason, claimed)]) }

fn Model.hotel_outcome(self, at: Int) -> Outcome {
  bill = @bills[at]
  if @original(at) is some(original) { return refused(bill.euros(), :duplicate(original)) }

  var outside = 0, personal = 0, business = 0
  for night in bill.day..=bill.day + 2 {
    match @bed(night)?.purpose {
      none => outside += bill.share_of(night)
      some(:personal) => personal += bill.share_of(night)
      some(:business) => business += bill.share_of(night)
    }
  }

  paid_after(bill.euros(), [
    (:outside_trip, outside),
    (:personal, personal),
    (:over_hotel_cap, business - @paid_for_hotel(at)),
  ])
}

// Home is none, and lies on both sides of the trip.
fn Model.place(self, at: Int) -> Str? { @legs.get(at)?.city.listed }

// Widens a journey to the first and last of its detour, if it's in one.
fn Model.detour(self, journey: Int) -> (Int, Int)? {
  var first = journey, last = journey
  while @legs.get(first - 1)?.purpose == :personal { first -= 1 }
  while @legs.get(last)?.purpose == :personal { last += 1 }
  if first == last { none } else { (first, last) }
}

fn Model.goes_nowhere(self, journey: Int) -> Bool { @place(journey - 1) == @place(journey) }

// Deals a ticket out, a cent at a time, to its journeys that go somewhere, or to all if none does.
fn Model.share_for(self, bill: Bill, journey: Int) -> Int {
  :ticket(named) = bill.kind else return 0
  is_local = named.all(other => @goes_nowhere(other))
  journeys = named.filter(other => is_local or not @goes_nowhere(other))
  later = journeys.count(other => other > journey)
  if journeys.has(journey) { (bill.euros() + later) / journeys.size } else { 0 }
}

// What is cut from a ticket's share for one journey, if anything can be.
fn Model.journey_cut(self, at: Int, journey: Int) -> (Reason, Int)? {
  (first, last) = try @detour(journey)
  share = @share_for(@bills[at], journey)
  ends = (@place(first - 1), @place(last))
  if ends.0 == ends.1 { return (:personal, share) }

  if @direct_fares.first_where(fare => fare.0 == first) is some(fare) {
    var asked = 0
    for index, bill in @bills[..at + 1] {
      if @is_duplicate(index) { continue }
      for other in first..=last {
        if index < at or other <= journey { asked += @share_for(bill, other) }
      }
    }

    return (:over_direct_fare, min(share, max(asked - fare.1, 0)))
  }

  for other in first..=last {
    if (@place(other - 1), @place(other)) == ends {
      return if other == journey { none } else { (:personal, share) }
    }
  }

  (:no_direct_fare, share)
}

fn Model.ticket_outcome(self, at: Int, journeys: [Int]) -> Outcome {
  claimed = @bills[at].euros()
  if @original(at) is some(original) { return refused(claimed, :duplicate(original)) }

  cuts = journeys.filter_map(journey => @journey_cut(at, journey))
  reasons: List<Reason> = [:personal, :no_direct_fare, :over_direct_fare]
  paid_after(
    claimed,
    reasons.map(reason => (reason, cuts.filter(cut => cut.0 == reason).sum(cut => cut.1))),
  )
}

fn Model.bill_outcome(self, at: Int) -> Outcome {
  bill = @bills[at]
  claimed = bill.euros()
  if bill.kind is :hotel(_, _) { return @hotel_outcome(at) }
  if bill.kind is :ticket(journeys) { return @ticket_outcome(at, journeys) }
  if bill.day < 0 or bill.day > @day_home() { return refused(claimed, :outside_trip) }
  if not @is_business_day(bill.day) { return refused(claimed, :personal) }
  if @original(at) is some(original) { return refused(claimed, :duplicate(original)) }

  :meal(meal) = bill.kind else return (claimed, [])
  if @provider(bill.day, meal) is some(reason) { return refused(claimed, reason) }
  if not @receipts_win(bill.day, meal) { return refused(claimed, :covered_by_allowance) }
  paid = @allowable_for_meal(bill.day, meal, at + 1) - @allowable_for_meal(bill.day, meal, at)
  paid_after(claimed, [(:over_meal_cap, claimed - paid)])
}

// One part of a day's allowance. Incidentals have no meal.
fn Model.part_outcome(self, day: Int, rate: Int, part: Meal?) -> Outcome {
  if not @is_business_day(day) { return refused(rate, :personal) }

  earned = @earned(day, rate)
  var cuts: List<(Reason, Int)> = [(:partial_day, rate - earned)]
  if part is some(meal) {
    if @provider(day, meal) is some(reason) {
      cuts.push((reason, earned))
    } else if @receipts_win(day, meal) {
      cuts.push((:paid_by_receipt, earned))
    }
  }

  paid_after(rate, cuts)
}

fn Model.day_outcomes(self, day: Int) -> List<Outcome> {
  rates = @rates(day)
  [
    @part_outcome(day, rates.breakfast, :breakfast),
    @part_outcome(day, rates.lunch, :lunch),
    @part_outcome(day, rates.dinner, :dinner),
    @part_outcome(day, rates.incidentals, none),
  ]
}

// Day 0 is March 30, so that most trips cross the end of a month.
fn date(day: Int) -> Date { march(30).plus_days(day) else panic("that's a date") }

fn Bill.receipt(self) -> Receipt {
  Receipt {
    expense: match @kind {
      :other => :other
      :meal(meal) => :meal(meal)
      :hotel(extra, has_breakfast) => :hotel(nights: extra + 1, includes_breakfast: has_breakfast)
      :ticket(journeys) => :ticket(journeys)
    },
    date: date(@day),
    merchant: "Chez Paul",
    number: if @number == 0 { "" } else { "{@number}" },
    currency: if @is_in_pounds { "GBP" } else { "EUR" },
    amount: @price.cents,
    tip: @tipped(),
  }
}

fn Model.trip(self) -> Trip {
  Trip {
    stops: List.filled_by(@legs.size, at => Stop {
      place: @legs[at].city.title,
      arrives: date(@arrival(at)),
      leaves: date(@arrival(at + 1)),
      purpose: @legs[at].purpose,
    }),
    receipts: @bills.map(bill => bill.receipt()),
    hosted_meals: @hosted.map(((day, meal)) => DatedMeal { date: date(day), meal }),
    direct_fares: @direct_fares.map(((journey, amount)) => DirectFare { journey, amount }),
  }
}

fn Model.assessed(self, policy: Policy = sample_policy()) -> Assessment {
  assess(@trip(), Policy { ..policy, partial_day_percent: @percent }, [
    ExchangeRate { currency: "GBP", since: date(2), foreign: 100, home: 125 },
    ExchangeRate { currency: "GBP", since: date(-1), foreign: 100, home: 118 },
  ])
}

fn expect_agreement(model: Model) {
  assessment = model.assessed()
  var total = 0
  expect assessment.allowances.size == model.day_home() + 1
  for day, allowance in assessment.allowances {
    parts = [allowance.breakfast, allowance.lunch, allowance.dinner, allowance.incidentals]
    expect allowance.date == date(day) and allowance.place == model.governing(day).city.title
    expect parts.map(part => outcome(part)) == model.day_outcomes(day)
    total += model.day_outcomes(day).sum(part => part.0)
  }

  expect assessment.receipts.size == model.bills.size
  for at, item in assessment.receipts {
    expect item.verdict.claimed == model.bills[at].euros()
    expect outcome(item.verdict) == model.bill_outcome(at)
    total += model.bill_outcome(at).0
  }

  expect assessment.totals.approved == total
}

fn on_one_trip(first: Leg, drawn: Model) -> Model {
  var model = Model { ..drawn, legs: [first] + drawn.legs.first_items(4) }
  day_count = model.day_home() + 1

  // Bills fall on the trip's days, and one day beyond each end.
  for edit bill in model.bills { bill.day = bill.day.floor_mod(day_count + 2) - 1 }
  model.hosted = drawn.hosted.first_items(3).map(((day, meal)) => (day.floor_mod(day_count), meal))

  // A ticket names some of the trip's journeys, once each.
  journey_count = model.legs.size + 1
  for edit bill in model.bills {
    :ticket(numbers) = bill.kind else continue
    journeys = Set.of((numbers + [bill.day]).map(number => Int(number.floor_mod(journey_count))))
    bill.kind = :ticket(journeys.keys())
  }

  // A detour has at most one direct fare.
  var fares = Map<Int, u16>()
  for (number, amount) in drawn.direct_fares.first_items(2) {
    if model.detour(number.floor_mod(journey_count)) is some(detour) { fares[detour.0] = amount }
  }

  model.direct_fares = fares.map((journey, amount) => (journey, amount))
  model
}

test "every amount and reason agrees with a plain model" (first: Leg, drawn: Model) {
  expect_agreement(on_one_trip(first, drawn))
}

test "bills for one amount agree with the model, whatever their dates" (first: Leg, drawn: Model) {
  bills =
    drawn.bills.first_items(8).map(bill => Bill { ..bill, price: :feast, is_in_pounds: false })
  expect_agreement(on_one_trip(first, Model { ..drawn, bills }))
}

// Generated trips seldom have several grounds to cut one amount, so this tries every way for them
// to meet: on the first day, a middle one, the day home and outside the trip.
test "every pair of bills on a two-night trip agrees with the model" {
  kinds: List<Kind> = [
    :other,
    :meal(:breakfast),
    :hotel(0, true),
    :hotel(2, true),
    :hotel(1, false),
  ]
  var bills = List<Bill>()
  for day in -1..=2 {
    for kind in kinds {
      for price in [Price.snack, :room] {
        bills.push(Bill { day, kind, price, number: 0, is_in_pounds: false })
      }
    }
  }

  legs: List<Leg> = [
    Leg { city: :paris, nights: 1, purpose: each(Purpose.all) },
    Leg { city: :london, nights: 1, purpose: each(Purpose.all) },
  ]
  hosted = List.filled_by(each(0, 3), day => (Int(day), Meal.breakfast))
  for first in bills {
    for second in bills {
      expect_agreement(Model { legs, bills: [first, second], hosted, percent: 60 })
    }
  }
}

test "every three bills that look alike agree with the model" {
  kinds: List<Kind> = [
    :other,
    :meal(:breakfast),
    :hotel(0, false),
    :hotel(0, true),
    :ticket([0]),
    :ticket([1]),
  ]
  numbers: List<Few> = [0, 1, 2]
  bills = kinds.flat_map(kind => numbers.map(number => Bill {
    day: 0,
    kind,
    price: :feast,
    number,
    is_in_pounds: false,
  }))

  legs: List<Leg> = [Leg { city: :paris, nights: 1, purpose: :business }]
  for first in bills {
    for second in bills {
      for third in bills {
        expect_agreement(Model { legs, bills: [first, second, third], hosted: [], percent: 60 })
      }
    }
  }
}

// Generated trips seldom have a slip that several stays could take.
test "a slip on each day agrees with the model, beside every three stays for its amount" {
  slips = [4, 3, 2, 1, 0, -1].map(day => Bill {
    day,
    kind: :other,
    price: :feast,
    number: 0,
    is_in_pounds: false,
  })

  kinds: List<Kind> = [:hotel(0, false), :hotel(2, false), :hotel(0, true)]
  stays = [-1, 0, 1, 2].flat_map(day => kinds.map(kind => Bill { ..slips[0], day, kind }))
  legs = List.filled(2, Leg { city: :paris, nights: 2, purpose: :business })
  number: Few = each(0, 1, 2)
  for first in stays {
    for second in stays {
      for third in stays {
        bills = slips + [first, Bill { ..second, number: 1 }, Bill { ..third, number }]
        expect_agreement(Model { legs, bills, hosted: [], percent: 60 })
      }
    }
  }
}

// Generated trips seldom have several equal tickets from one day. These share a direct fare too.
test "every four unnumbered tickets that look alike agree with the model" {
  choices: List<List<Int>> = [[0], [1], [2], [1, 0], [0, 2], [2, 1], [0, 1, 2]]
  tickets = choices.map(journeys => Bill {
    day: 0,
    kind: :ticket(journeys),
    price: :feast,
    number: 0,
    is_in_pounds: false,
  })

  var piles: List<List<Bill>> = [[]]
  for _ in 0..4 {
    piles = piles.flat_map(bills => tickets.map(bill => bills + [bill]))
  }

  legs: List<Leg> = [
    Leg { city: :paris, nights: 1, purpose: :business },
    Leg { city: each(:paris, :nice), nights: 0, purpose: :personal },
  ]
  for bills in piles {
    expect_agreement(Model { legs, bills, hosted: [], percent: 60, direct_fares: [(1, 5000)] })
  }
}

// Generated trips seldom have a straight journey, or several tickets that meet on one direct fare.
test "tickets on every trip of four stops agree with the model" {
  choices = City.all.flat_map(city => Purpose.all.map(purpose => Leg { city, nights: 0, purpose }))
  tickets: List<(Price, List<Int>)> = [
    (:snack, [3, 1]),
    (:snack, [2]),
    (:feast, [4, 0, 2, 1, 3]),
    (:dinner, [0, 4]),
    (:room, [2, 3]),
  ]
  bills = tickets.map(((price, journeys)) => Bill {
    day: -1,
    kind: :ticket(journeys),
    price,
    number: 1,
    is_in_pounds: false,
  })

  var trips: List<List<Leg>> = [[]]
  for _ in 0..4 {
    trips = trips.flat_map(legs => choices.map(leg => legs + [leg]))
  }

  amount: u16 = each(0, 1000, 5000)
  for legs in trips {
    var model = Model { legs, bills, hosted: [], percent: 60 }
    expect_agreement(model)
    for journey in reverse 0..legs.size {
      if model.detour(journey)?.0 != journey { continue }
      model.direct_fares.push((journey, amount))
      expect_agreement(model)
    }
  }
}

fn Model.without_tips(self) -> Model {
  Model { ..self, bills: @bills.map(bill => Bill { ..bill, tip: :nothing }) }
}

fn expect_tips_cost_nothing(model: Model) {
  total = model.assessed().totals.approved
  expect model.without_tips().assessed().totals.approved <= total
  for at, bill in model.bills {
    var unsaid = copy model
    unsaid.bills[at] = Bill { ..bill, tip: :nothing }
    expect unsaid.assessed().totals.approved <= total
  }
}

test "saying what was a tip never lowers the approved total" (first: Leg, drawn: Model) {
  model = on_one_trip(first, Model { ..drawn, bills: drawn.bills.first_items(8) })
  expect_tips_cost_nothing(model)
}

test "tip caps change nothing on a trip without tips" (first: Leg, drawn: Model, tip_cap: Amount) {
  model = on_one_trip(first, drawn).without_tips()
  expect model.assessed(with_tip_caps(tip_cap)) == model.assessed(with_tip_caps(0))
}

fn with_tip_caps(tip_cap: Amount) -> Policy {
  var policy = sample_policy()
  for _, edit rates in policy.places { rates.tip_cap = tip_cap }
  policy
}

// Generated trips seldom have several tips on one meal. The second bill is a copy of the first if
// their prices are the same.
test "every three tipped bills for one meal agree with the model, and lose nothing by their tips" {
  legs: List<Leg> = [Leg { city: each(:paris, :nice), nights: 2, purpose: :business }]
  (day, meal) = each((0, Meal.breakfast), (1, Meal.dinner))
  bills = [Price.snack, :dinner, :feast].flat_map(price => Tip.all.map(tip => Bill {
    day,
    kind: :meal(meal),
    price,
    number: 1,
    is_in_pounds: price == :feast,
    tip,
  }))

  for first in bills {
    for second in bills {
      for third in bills {
        all = [first, second, Bill { ..third, number: 2 }]
        model = Model { legs, bills: all, hosted: [], percent: 60 }
        expect_agreement(model)
        expect_tips_cost_nothing(model)
      }
    }
  }
}
