import ./samples { stop }

// Dates play no part in a detour.
fn work(place: Str) -> Stop { stop(place, 1, 1) }
fn visit(place: Str) -> Stop { stop(place, 1, 1, :personal) }

test "journeys between business stops are paid in full, even within one place" {
  expect coverage_of([work("Paris"), work("Paris")]) == [:in_full, :in_full, :in_full]
}

test "a detour that ends where it began is personal, however the place is spelled" {
  expect coverage_of([work("Paris"), visit(each("Nice", "Paris")), work(each("Paris", " PÂRIS"))])
    == [:in_full, :personal, :personal, :in_full]
}

test "home matches only home" {
  place = each("home", "Home", "")
  expect coverage_of([visit(place)]) == [:personal, :personal]
  expect coverage_of([work(place), visit("Nice")]) == [:in_full, :no_direct_fare, :no_direct_fare]
  expect coverage_of([work("Nice"), visit(place)]) == [:in_full, :no_direct_fare, :no_direct_fare]
}

test "arriving early and staying on keep the journeys out and home" {
  expect coverage_of([visit("paris"), work("Paris"), visit("PARIS ")])
    == [:in_full, :personal, :personal, :in_full]
}

test "a journey between a detour's ends has to go the right way" {
  stops = [work("Paris"), visit("Nice"), visit("Rome"), visit("Paris"), visit("Nice"), work("Rome")]
  expect coverage_of(stops)[1..6].all(journey => journey == :no_direct_fare)
}
