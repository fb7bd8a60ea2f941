import ./samples { stop }

// Dates play no part in a detour.
fn work(place: Str) -> Stop { stop(place, 1, 1) }
fn visit(place: Str) -> Stop { stop(place, 1, 1, :personal) }

fn without_fares(stops: [Stop]) -> List<Coverage> { coverage_of(stops, DirectFares([], stops)) }

test "journeys between business stops are paid in full, even within one place" {
  expect without_fares([work("Paris"), work("Paris")]) == [:in_full, :in_full, :in_full]
}

test "a detour that ends where it began is personal, however the place is spelled" {
  expect without_fares([work("Paris"), visit(each("Nice", "Paris")), work(each("Paris", " PÂRIS"))])
    == [:in_full, :personal, :personal, :in_full]
}

test "home matches only home" {
  place = each("home", "Home", "")
  expect without_fares([visit(place)]) == [:personal, :personal]
  expect without_fares([work(place), visit("Nice")]) == [:in_full, :no_direct_fare, :no_direct_fare]
  expect without_fares([work("Nice"), visit(place)]) == [:in_full, :no_direct_fare, :no_direct_fare]
}

test "arriving early and staying on keep the journeys out and home" {
  expect without_fares([visit("paris"), work("Paris"), visit("PARIS ")])
    == [:in_full, :personal, :personal, :in_full]
}

test "a journey between a detour's ends has to go the right way" {
  stops = [work("Paris"), visit("Nice"), visit("Rome"), visit("Paris"), visit("Nice"), work("Rome")]
  expect without_fares(stops)[1..6].all(journey => journey == :no_direct_fare)
}

test "a journey's ends match as any other names do" {
  (one, other) = each(("Paris", "\u{feff}PÂRIS \u{200e}"), ("Երևան", "ԵՐԵՎԱՆ"))
  expect moves_of([work(one), visit(other)]) == [true, false, true]
  expect without_fares([work(one), visit("Nice"), work(other)])
    == [:in_full, :personal, :personal, :in_full]
}
