// Lemmas about an itinerary and its days.

part of itinerary

pub proof fn never_overlap(stops: [Stop]) {
  require is_in_order(stops)
  claim every later in 0..stops.size, earlier in 0..later {
    stops[earlier].leaves.day_number() <= stops[later].arrives.day_number()
  }

  if stops.size > 1 { never_overlap(stops[..stops.size - 1]) }
}

// Looking a date up in `days` tells whether the itinerary makes it a business day.
pub proof fn finds_business_days(days: [TravelDay], stops: [Stop]) {
  require are_days_of(days, stops)
  claim every date: Date {
    (day_on(days, date)?.purpose == :business) == is_business_day(date, stops)
  }

  never_overlap(stops)
}

pub proof fn side_trips_are_not_business(stops: [Stop]) {
  require is_in_order(stops)
  claim every date: Date {
    if rules.is_on_side_trip(date, stops) or rules.is_outside_trip(date, stops) {
      not is_business_day(date, stops)
    }
  }
}

pub proof fn each_night_has_a_stop(stops: [Stop], night: Int) {
  require stops.size > 0, is_in_order(stops)
  claim if stops[0].arrives.day_number() <= night < stops[stops.size - 1].leaves.day_number() {
    any stop in stops {
      stop.arrives.day_number() <= night < stop.leaves.day_number()
    }
  }

  if stops.size > 1 { each_night_has_a_stop(stops[..stops.size - 1], night) }
}

// Says that each night, counted from the first arrival, is spent at the stop that `beds` has for
// it.
spec fn are_beds(beds: [Size], stops: [Stop]) -> Bool {
  every night, at in beds {
    at < stops.size
      and stops[at].arrives.day_number()
        <= stops[0].arrives.day_number() + night
        < stops[at].leaves.day_number()
  }
}

spec fn are_work_dates(work: WorkDates, stops: [Stop]) -> Bool {
  work.begins == stops.first_where(stop => stop.purpose == :business)?.arrives
    and work.ends == stops.last_where(stop => stop.purpose == :business)?.leaves
    and every date: Date {
      work.departures.has(date)
        == any stop in stops { stop.purpose == :business and stop.leaves == date }
    }
}

proof fn days_follow_their_beds(days: [TravelDay], beds: [Size], work: WorkDates, stops: [Stop]) {
  require stops.size > 0, is_in_order(stops), are_beds(beds, stops), are_work_dates(work, stops)
  require stops[0].arrives.day_number() + beds.size == stops[stops.size - 1].leaves.day_number()
  require days.size == beds.size + 1, is_consecutive(days, stops[0].arrives)
  require every i, at in beds {
    days[i].place == stops[at].place and days[i].night == stops[at].purpose
  }

  require days[beds.size].night is none
  require every day in days {
    day.purpose == work.purpose_of(day.date, day.night)
      and day.is_partial == work.is_partial(day.date)
  }

  claim describes(days, stops) and follows_nights(days, stops)
  claim days[beds.size].date == stops[stops.size - 1].leaves

  never_overlap(stops)
  finds_partial_days(stops, work.begins, work.ends)
  time.epoch_day_round_trip(days[beds.size].date)
  time.epoch_day_round_trip(stops[stops.size - 1].leaves)
  prove every day in days {
    (day.night == :business) == is_spent_on(:business, day.date.day_number(), stops)
  }

  prove every day in days {
    (day.purpose == :business) == is_business_day(day.date, stops)
  } by {
    finds_day_at_work(stops, day.date)
  }
}

proof fn finds_partial_days(stops: [Stop], begins: Date?, ends: Date?) {
  require is_in_order(stops)
  require begins == stops.first_where(stop => stop.purpose == :business)?.arrives
  require ends == stops.last_where(stop => stop.purpose == :business)?.leaves
  claim every date: Date {
    is_partial_day(date, stops) == (date == begins or date == ends)
  }

  never_overlap(stops)
  prove every date: Date { Date.from_day_number(date.day_number()) == date } by {
    time.epoch_day_round_trip(date)
  }
}

proof fn finds_day_at_work(stops: [Stop], date: Date) {
  require is_in_order(stops)
  claim is_business_day(date, stops)
    == (is_spent_on(:business, date.day_number(), stops)
      or any stop in stops { stop.purpose == :business and stop.leaves == date })
}

// Looking a stay up in `days` tells whether the itinerary gives it a business night.
pub proof fn finds_business_nights(
  days: [TravelDay],
  stops: [Stop],
  check_in: Date,
  nights: Nights,
) {
  require are_days_of(days, stops)

  spec from = check_in.day_number()
  claim covers_business_night(days, check_in, nights)
    == any night in from..from + nights { is_spent_on(:business, night, stops) }

  never_overlap(stops)
  prove every night: Int {
    if is_spent_on(:business, night, stops) {
      index = night - days[0].date.day_number()
      0 <= index < days.size and days[index].night == :business
    }
  }
}
