// Turns an itinerary into days, each with the place whose rates govern it.

must only panic explicitly

part proofs/itinerary

import time { Date }
import ./problem { Problem }
import ./receipts { Nights }
import ./rules
import ./terms { day_trip_stop, is_business_day, is_day_home, is_partial_day, is_spent_on }

pub type Purpose = business | personal

// A place on the itinerary. The traveler sleeps there each night from `arrives` until `leaves`, so
// a stop that has the same date for both is a visit without a night.
pub data Stop { place: Text, arrives: Date, leaves: Date, purpose: Purpose }

pub data TravelDay {
  date: Date,
  // Where the traveler slept that night, or last slept if this is the day home.
  place: Text,
  purpose: Purpose,
  // The purpose of the night that follows. The day home has none.
  night: Purpose?,
  // This is the trip's first business day, or its last.
  is_partial: Bool,
}

fn Stop.nights(self) -> Int { time.days_between(@arrives, @leaves) }

pub spec fn Stop.has_night(self, date: Date) -> Bool {
  @arrives.day_number() <= date.day_number() < @leaves.day_number()
}

pub spec fn Stop.has_day(self, date: Date) -> Bool {
  @arrives.day_number() <= date.day_number() <= @leaves.day_number()
}

pub spec fn is_in_order(stops: [Stop]) -> Bool {
  (every stop in stops { stop.arrives.day_number() <= stop.leaves.day_number() })
    and every i in 1..stops.size { stops[i].arrives == stops[i - 1].leaves }
}

pub spec fn is_consecutive(days: [TravelDay], first: Date) -> Bool {
  every i, day in days { day.date.day_number() == first.day_number() + i }
}

// Each day but the last is followed by a night.
pub spec fn ends_at_home(days: [TravelDay]) -> Bool {
  days.size > 0
    and is_consecutive(days, days[0].date)
    and every i, day in days { (day.night is none) == (i == days.size - 1) }
}

spec fn follows_nights(days: [TravelDay], stops: [Stop]) -> Bool {
  every day in days, stop in stops {
    if stop.has_night(day.date) { day.place == stop.place and day.night == stop.purpose }
  }
}

// Says that `days` has the trip's business days, business nights and partial days, and no others.
spec fn describes(days: [TravelDay], stops: [Stop]) -> Bool {
  every day in days {
    (day.purpose == :business) == is_business_day(day.date, stops)
      and (day.night == :business) == is_spent_on(:business, day.date.day_number(), stops)
      and (day.night is none) == is_day_home(day.date, stops)
      and day.is_partial == is_partial_day(day.date, stops)
  }
}

// Says that `days` is what `travel_days` makes of `stops`.
pub spec fn are_days_of(days: [TravelDay], stops: [Stop]) -> Bool {
  stops.size > 0
    and is_in_order(stops)
    and days.size > 0
    and is_consecutive(days, stops[0].arrives)
    and days[days.size - 1].date == stops[stops.size - 1].leaves
    and describes(days, stops)
    and follows_nights(days, stops)
    and days[days.size - 1].place
      == if days.size > 1 { days[days.size - 2].place } else { stops[day_trip_stop(stops)].place }
}

// Lists every day from the first stop's arrival to the day home.
pub fn travel_days(stops: [Stop]) -> List<TravelDay> fails Problem {
  claim succeeds == (stops.size > 0 and is_in_order(stops))
  claim if succeeds { are_days_of(result, stops) }

  check_order(stops)
  beds = stop_for_each_night(stops)
  last_slept = beds.last() else stop_for_day_trip(stops)
  work = WorkDates(stops)
  start = stops[0].arrives.day_number()

  // The day home is the one that's past the last bed.
  days = List.filled_by(beds.size + 1, index => {
    date = Date.from_day_number(start + index)
    bed = beds.get(index)
    night = bed.map(at => stops[at].purpose)
    TravelDay {
      date,
      place: stops[bed else last_slept].place,
      purpose: work.purpose_of(date, night),
      night,
      is_partial: work.is_partial(date),
    }
  })

  proof days_follow_their_beds(days, beds, work, stops)
  days
}

// For each night of the trip, gives the index of the stop where it's spent.
fn stop_for_each_night(stops: [Stop]) -> List<Size> {
  proved require stops.size > 0 and is_in_order(stops)
  spec start = stops[0].arrives.day_number()

  claim are_beds(result, stops) and start + result.size == stops[stops.size - 1].leaves.day_number()

  var beds = List<Size>()
  for at, stop in stops {
    invariant start + beds.size == if at == 0 { start } else { stops[at - 1].leaves.day_number() }

    beds.grow_by(stop.nights(), at)
  }

  beds
}

// On a trip without a night, the last place of work stands in for the place slept.
fn stop_for_day_trip(stops: [Stop]) -> Int {
  stops.find_last_where(stop => stop.purpose == :business) else stops.size - 1
}

// The dates on which the trip's work begins and ends, and on which each business stop is left.
data WorkDates { begins: Date?, ends: Date?, departures: Set<Date> }

fn WorkDates.new(stops: [Stop]) -> WorkDates {
  claim are_work_dates(result, stops)

  var departures = Set<Date>()
  for stop in stops {
    if stop.purpose == :business { departures.add(stop.leaves) }
  }

  WorkDates {
    begins: stops.first_where(stop => stop.purpose == :business)?.arrives,
    ends: stops.last_where(stop => stop.purpose == :business)?.leaves,
    departures,
  }
}

// The day of leaving a business stop is a business day, wherever the traveler then sleeps.
fn WorkDates.purpose_of(self, date: Date, night: Purpose?) -> Purpose {
  if night == :business or @departures.has(date) { :business } else { :personal }
}

fn WorkDates.is_partial(self, date: Date) -> Bool { date == @begins or date == @ends }

// Finds a date in a list that `travel_days` made.
pub fn day_on(days: [TravelDay], date: Date) -> read TravelDay? {
  first = try days.first()
  days.get(time.days_between(first.date, date))
}

pub spec fn covers_business_night(days: [TravelDay], check_in: Date, nights: Int) -> Bool {
  any i, day in days {
    day.night == :business and 0 <= days[0].date.day_number() + i - check_in.day_number() < nights
  }
}

// A stay, as indexes of a trip's days. Its nights from `from` up to `to` are those of the trip, and
// `check_in` is negative if it begins before the trip.
pub data Stay { check_in: Int, from: Int, to: Int }

// Fits a stay to a list that `travel_days` made, whose last day has no night.
pub fn stay_on(days: [TravelDay], check_in: Date, nights: Nights) -> Stay {
  first = days.first() else panic("a trip has at least one day")
  start = time.days_between(first.date, check_in)
  Stay { check_in: start, from: max(start, 0), to: start + min(nights, days.size - 1 - start) }
}

// Says whether a stay covers a business night of a list that `travel_days` made.
pub fn has_business_night(days: [TravelDay], check_in: Date, nights: Nights) -> Bool {
  proved require ends_at_home(days)
  claim result == covers_business_night(days, check_in, nights)

  stay = stay_on(days, check_in, nights)
  for index in stay.from..stay.to {
    if days[index].night == :business { return true }
  }

  false
}

// Fails unless each night of the trip is spent in exactly one place. To guess at a gap or an
// overlap would be to guess at a day's rate.
fn check_order(stops: [Stop]) fails Problem {
  claim succeeds == (stops.size > 0 and is_in_order(stops))

  if stops.is_empty() { fail :no_stops }
  for index, stop in stops {
    if stop.nights() < 0 { fail :stop_runs_backward(index) }
    if index > 0 and stop.arrives != stops[index - 1].leaves { fail :stops_do_not_join(index) }
  }
}
