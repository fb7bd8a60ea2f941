// Finds the policy's rates for the places of one trip.

must only panic explicitly

import ./itinerary { TravelDay }
import ./names { plain_spelling }
import ./policy { Percent, Policy, Rates }
import ./problem { Problem }
import ./rules { namesakes, rates_of }
import ./valid { has_rates }

// The policy as it applies to one trip. Matching a name is slow, so it's done once for each place.
pub type TripPolicy {
  // The places are spelled as the traveler wrote them.
  by_place: Map<Text, Rates>,
  pub readonly partial_day_percent: Percent,
  // The policy as it was passed in, which the claims speak of.
  pub readonly given: ProofOnly<Policy>,
}
  claim @partial_day_percent == @given.partial_day_percent
  claim every place, rates in @by_place { rates_of(place, @given) == rates }

pub fn TripPolicy.new(policy: Policy, days: [TravelDay]) -> TripPolicy fails Problem {
  claim succeeds == every day in days { has_rates(day.place, policy) }
  claim if succeeds { identical(result.given, policy) and result.covers(days) }

  var by_place = Map<Text, Rates>(), by_spelling = Map<Text, List<Rates>>()
  for day in days {
    if by_place.has(day.place) { continue }
    if policy.places.get(day.place) is some(rates) {
      by_place[day.place] = rates
      continue
    }

    // Most trips name their places exactly, and never need this index.
    if by_spelling.is_empty() { by_spelling = index_by_spelling(policy) }
    matches = by_spelling.get(plain_spelling(day.place)) else []
    if matches.size > 1 { fail :unknown_place(day.place) }
    by_place[day.place] = matches.first() else policy.elsewhere else fail :unknown_place(day.place)
  }

  TripPolicy {
    by_place,
    partial_day_percent: policy.partial_day_percent,
    given: proof_only(policy),
  }
}

pub spec fn TripPolicy.covers(self, days: [TravelDay]) -> Bool {
  every day in days { @has(day.place) }
}

pub spec fn TripPolicy.has(self, place: Str) -> Bool { @by_place.has(place) }

pub fn TripPolicy.rates_in(self, place: Str) -> Rates {
  proved require @has(place)
  claim rates_of(place, @given) == result

  @by_place[place]
}

fn index_by_spelling(policy: Policy) -> Map<Text, List<Rates>> {
  var by_spelling = Map<Text, List<Rates>>()
  for name, rates in policy.places {
    by_spelling.get_or_insert(plain_spelling(name), []).push(rates)
  }

  by_spelling
}
