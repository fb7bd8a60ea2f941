import ./samples { march, stop }

fn places(stops: [Stop]) -> List<Text> { travel_days(stops).map(day => day.place) }
fn purposes(stops: [Stop]) -> List<Purpose> { travel_days(stops).map(day => day.purpose) }

test "a day goes to the place slept, and the day home to the place last slept" {
  days = travel_days([stop("Paris", 1, 3), stop("London", 3, 4)])
  expect days.map(day => day.date) == [march(1), march(2), march(3), march(4)]
  expect days.map(day => day.place) == ["Paris", "Paris", "London", "London"]
  expect days.map(day => day.is_partial) == [true, false, false, true]
  expect days.map(day => day.night is none) == [false, false, false, true]
}

test "a visit without a night sets no day's place" {
  stops = [stop("Lille", 1, 1), stop("Paris", 1, 2), stop("London", 2, 2)]
  expect places(stops) == ["Paris", "Paris"]
}

test "a trip with no night is one partial day at its last business stop" {
  days = travel_days([stop("Lille", 1, 1), stop("Paris", 1, 1)])
  expect days.map(day => (day.place, day.is_partial)) == [("Paris", true)]
}

test "a trip with no night goes by a personal stop only if it has no other" {
  outing = stop("Nice", 1, 1, :personal)
  expect places([stop("Lille", 1, 1), outing, stop("Paris", 1, 1), outing]) == ["Paris"]
  expect places([stop("Lille", 1, 1, :personal), outing]) == ["Nice"]
}

test "a day is personal unless a business stop includes it" {
  expect purposes([stop("Paris", 1, 2), stop("Nice", 2, 4, :personal), stop("Paris", 4, 5)])
    == [:business, :business, :personal, :business, :business]
  expect purposes([stop("Paris", 1, 2), stop("Nice", 2, 3, :personal)])
    == [:business, :business, :personal]
}

test "the partial days are the first and last business days, if there are any" {
  (purpose, partial) =
    each((Purpose.business, List.filled(1, march(2))), (Purpose.personal, List<Date>()))
  stops = [
    stop("Nice", 1, 2, :personal),
    stop("Lille", 2, 2, purpose),
    stop("Nice", 2, 3, :personal),
  ]
  expect travel_days(stops).filter(day => day.is_partial).map(day => day.date) == partial
}

test "a business visit keeps the day, but not the night after it" {
  days = travel_days([stop("Paris", 1, 1), stop("Nice", 1, 3, :personal), stop("Lille", 3, 3)])
  expect days.map(day => day.purpose) == [:business, :personal, :business]
  expect days[0].night == :personal and days[0].place == "Nice"
}

test "a personal visit doesn't remove a business day" {
  expect purposes([stop("Nice", 1, 1, :personal), stop("Paris", 1, 2)]) == [:business, :business]
}

test "days run through a leap day" {
  arrives = Date.of(2028, 2, 28) else panic("that's a date")
  leaves = Date.of(2028, 3, 1) else panic("that's a date")
  days = travel_days([Stop { place: "Paris", arrives, leaves, purpose: :business }])
  expect days.map(day => "{day.date}") == ["2028-02-28", "2028-02-29", "2028-03-01"]
}

test "a stay keeps just the nights of the trip, so none after the day home" {
  days = travel_days([stop("Paris", 3, 6)])
  expect stay_on(days, march(4), 1) == Stay { check_in: 1, from: 1, to: 2 }
  expect stay_on(days, march(1), Int.max_value()) == Stay { check_in: -2, from: 0, to: 3 }

  outside = stay_on(days, march(each(1, 6, 9)), 2)
  expect outside.to <= outside.from
}

test "an itinerary has to account for each night once" {
  expect travel_days([]) fails :no_stops
  expect travel_days([stop("Paris", 1, 3), stop("Nice", 3, 2)]) fails :stop_runs_backward(1)
  expect travel_days([stop("Paris", 1, 3), stop("Nice", each(2, 4), 5)]) fails :stops_do_not_join(1)
  expect travel_days([stop("Nice", 3, 5), stop("Paris", 1, 3)]) fails :stops_do_not_join(1)
}
