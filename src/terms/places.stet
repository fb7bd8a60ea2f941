// Which rates and caps a place has.

part of terms

// The listed places that have the same spelling as this one.
pub spec fn namesakes(place: Str, policy: Policy) -> [Text] {
  policy.places.keys().filter(name => spelling(name) == spelling(place))
}

// A place has its own rates, or else those of its one namesake. Only a place without any gets the
// rates for elsewhere.
pub spec fn rates_of(place: Str, policy: Policy) -> Rates? {
  opaque
  if policy.places.has(place) { return policy.places.get(place) }
  names = namesakes(place, policy)
  if names.size == 0 { return policy.elsewhere }
  if names.size == 1 { policy.places.get(names[0]) } else { none }
}

pub spec fn hotel_cap_in(place: Str, policy: Policy) -> Int {
  rates_of(place, policy)?.hotel_cap else 0
}

pub spec fn meal_cap_in(place: Str, policy: Policy) -> Int {
  rates_of(place, policy)?.meal_cap else 0
}

pub spec fn tip_cap_in(place: Str, policy: Policy) -> Int {
  rates_of(place, policy)?.tip_cap else 0
}
