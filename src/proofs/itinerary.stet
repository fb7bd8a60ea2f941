// Lemmas about an itinerary and its days.

part of itinerary

pub proof fn never_overlap(stops: [Stop]) {
  require is_in_order(stops)
  claim every later in 0..stops.size, earlier in 0..later {
    stops[earlier].leaves.day_number() <= stops[later].arrives.day_number()
  }

  if stops.size > 1 { never_overlap(stops[..stops.size - 1]) }
}

// Looking a date up in `days` tells whether the itinerary makes it a business day.
pub proof fn finds_business_days(days: [TravelDay], stops: [Stop]) {
  require are_days_of(days, stops)
  claim every date: Date {
    (day_on(days, date)?.purpose == :business) == is_business_day(date, stops)
  }

  never_overlap(stops)
}

pub proof fn side_trips_are_not_business(stops: [Stop]) {
  require is_in_order(stops)
  claim every date: Date {
    if rules.is_on_side_trip(date, stops) or rules.is_outside_trip(date, stops) {
      not is_business_day(date, stops)
    }
  }

  never_overlap(stops)
}

pub proof fn each_night_has_a_stop(stops: [Stop], night: Int) {
  require stops.size > 0, is_in_order(stops)
  claim if stops[0].arrives.day_number() <= night < stops[stops.size - 1].leaves.day_number() {
    any stop in stops {
      stop.arrives.day_number() <= night < stop.leaves.day_number()
    }
  }

  if stops.size > 1 { each_night_has_a_stop(stops[..stops.size - 1], night) }
}
