// What an itinerary makes of each day and each night.

part of terms

// A trip without a night goes by its last business stop, or by its last stop if all are personal.
pub spec fn day_trip_stop(stops: [Stop]) -> Int {
  stops.find_last_where(stop => stop.purpose == :business) else stops.size - 1
}

pub spec fn is_day_home(date: Date, stops: [Stop]) -> Bool {
  stops.size > 0 and date.day_number() == stops[stops.size - 1].leaves.day_number()
}

// A night has the number of the day that it follows.
pub spec fn is_spent_on(purpose: Purpose, night: Int, stops: [Stop]) -> Bool {
  any stop in stops {
    stop.purpose == purpose and stop.arrives.day_number() <= night < stop.leaves.day_number()
  }
}

pub spec fn is_business_day(date: Date, stops: [Stop]) -> Bool {
  any stop in stops { stop.purpose == :business and stop.has_day(date) }
}

// A business day that has no business before it, or none after it.
pub spec fn is_partial_day(date: Date, stops: [Stop]) -> Bool {
  opaque
  day = date.day_number()
  has_earlier = any stop in stops {
    stop.purpose == :business and stop.arrives.day_number() < day
  }

  has_later = any stop in stops { stop.purpose == :business and stop.leaves.day_number() > day }
  is_business_day(date, stops) and not (has_earlier and has_later)
}
