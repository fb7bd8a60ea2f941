// Finds the policy's rates for the places of one trip.

must only panic explicitly

import ./itinerary { TravelDay }
import ./names { plain_spelling }
import ./policy { Percent, Policy, Rates }
import ./problem { Problem }
import ./terms { namesakes, rates_of, spelling }
import ./valid { has_rates }

// The policy as it applies to one trip. Matching a name is slow, so it's done once for each place.
pub type TripPolicy {
  // The places are spelled as the traveler wrote them.
  by_place: Map<Text, Rates>,
  pub readonly partial_day_percent: Percent,
  // The policy as it was passed in, which the claims speak of.
  pub readonly given: ProofOnly<Policy>,
}
  claim @partial_day_percent == @given.partial_day_percent
  claim every place, rates in @by_place { rates_of(place, @given) == rates }

pub fn TripPolicy.new(policy: Policy, days: [TravelDay]) -> TripPolicy fails Problem {
  claim succeeds == every day in days { has_rates(day.place, policy) }
  claim if succeeds { identical(result.given, policy) and result.covers(days) }

  var by_place = Map<Text, Rates>(), by_spelling = Map<Text, List<Text>>()
  for at, day in days {
    invariant by_spelling.is_empty() or is_index_of(by_spelling, policy)
    invariant every place, rates in by_place { rates_of(place, policy) == rates }
    invariant every done in days[..at] { by_place.has(done.place) }

    if by_place.has(day.place) { continue }

    // Most trips name their places exactly, and never need the index.
    if by_spelling.is_empty() and not policy.places.has(day.place) {
      by_spelling = index_by_spelling(policy)
    }

    by_place[day.place] =
      look_up(day.place, policy, by_spelling) else fail :unknown_place(day.place)
  }

  TripPolicy {
    by_place,
    partial_day_percent: policy.partial_day_percent,
    given: proof_only(policy),
  }
}

pub spec fn TripPolicy.covers(self, days: [TravelDay]) -> Bool {
  every day in days { @has(day.place) }
}

pub spec fn TripPolicy.has(self, place: Str) -> Bool { @by_place.has(place) }

pub fn TripPolicy.rates_in(self, place: Str) -> Rates {
  proved require @has(place)
  claim rates_of(place, @given) == result

  @by_place[place]
}

fn look_up(place: Str, policy: Policy, by_spelling: Map<Text, List<Text>>) -> Rates? {
  proved require policy.places.has(place) or is_index_of(by_spelling, policy)
  claim result == rates_of(place, policy)

  if policy.places.get(place) is some(rates) { return rates }
  match by_spelling.get(plain_spelling(place)) else [] {
    [] => policy.elsewhere
    [name] => policy.places.get(name)
    else => none
  }
}

spec fn is_index_of(by_spelling: Map<Text, List<Text>>, policy: Policy) -> Bool {
  every place: Text {
    (by_spelling.get(spelling(place)) else []) == namesakes(place, policy)
  }
}

fn index_by_spelling(policy: Policy) -> Map<Text, List<Text>> {
  claim is_index_of(result, policy)

  var by_spelling = Map<Text, List<Text>>()
  listed = policy.places.keys()
  for at, name in listed {
    invariant every key: Text {
      (by_spelling.get(key) else []) == listed[..at].filter(each => spelling(each) == key)
    }

    by_spelling.get_or_insert(plain_spelling(name), []).push(name)
  }

  by_spelling
}
