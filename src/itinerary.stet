// Turns an itinerary into days, each with the place whose rates govern it.

must only panic explicitly

import time { Date }
import ./problem { Problem }

pub type Purpose = business | personal

// A place on the itinerary. The traveler sleeps there each night from `arrives` until `leaves`, so
// a stop that has the same date for both is a visit without a night.
pub data Stop { place: Text, arrives: Date, leaves: Date, purpose: Purpose }

pub data TravelDay {
  date: Date,
  // Where the traveler slept that night, or last slept if this is the day home.
  place: Text,
  purpose: Purpose,
  // The purpose of the night that follows. The day home has none.
  night: Purpose?,
  is_partial: Bool,
}

fn Stop.nights(self) -> Int { time.days_between(@arrives, @leaves) }

// Lists every day from the first stop's arrival to the day home.
pub fn travel_days(stops: [Stop]) -> List<TravelDay> fails Problem {
  check_order(stops)
  first = stops[0]
  last = stops[stops.size - 1]
  visits = business_visits(stops)

  var days = List<TravelDay>()
  for stop in stops {
    for number in stop.arrives.day_number()..stop.leaves.day_number() {
      date = Date.from_day_number(number)
      days.push(TravelDay {
        date,
        place: stop.place,
        purpose: if visits.has(date) { :business } else { stop.purpose },
        night: stop.purpose,
        is_partial: date == first.arrives,
      })
    }
  }

  last_slept = stops.last_where(stop => stop.nights() > 0) else last
  days.push(TravelDay {
    date: last.leaves,
    place: last_slept.place,
    purpose: if visits.has(last.leaves) { :business } else { last_slept.purpose },
    night: none,
    is_partial: true,
  })

  days
}

// Finds a date in a list that `travel_days` made.
pub fn day_on(days: [TravelDay], date: Date) -> read TravelDay? {
  first = try days.first()
  days.get(time.days_between(first.date, date))
}

// Fails unless each night of the trip is spent in exactly one place. To guess at a gap or an
// overlap would be to guess at a day's rate.
fn check_order(stops: [Stop]) fails Problem {
  claim if succeeds { stops.size > 0 }

  if stops.is_empty() { fail :no_stops }
  for index, stop in stops {
    if stop.nights() < 0 { fail :stop_runs_backward(index) }
    if index > 0 and stop.arrives != stops[index - 1].leaves { fail :stops_do_not_join(index) }
  }
}

// Returns the dates of the business stops that have no night. Such a day is a business day wherever
// the traveler then sleeps.
fn business_visits(stops: [Stop]) -> Set<Date> {
  var dates = Set<Date>()
  for stop in stops {
    if stop.purpose == :business and stop.arrives == stop.leaves { dates.add(stop.arrives) }
  }

  dates
}
