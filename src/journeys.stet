// Finds a trip's detours, and decides how each journey is paid. Journey n leads to stop n, and the
// last leads home.

must only panic explicitly

import ./due { Owed, Route }
import ./itinerary { Stop }
import ./names { plain_spelling }
import ./problem { Problem }
import ./rules { Stretch, is_personal_stop }
import ./valid { are_direct_fares }
import ./verdict { Amount }

// What going straight between a detour's two ends would have cost. A detour is a whole run of
// personal stops, and the journeys into, between and out of them.
pub data DirectFare {
  // The detour's first journey, which has the index of its first personal stop.
  journey: Int,
  // In the policy's currency. It caps the detour's tickets, and isn't itself claimed.
  amount: Amount,
}

// An amount for each detour that has a direct fare, by that detour's first journey.
pub type FaresByDetour = Map<Int, Amount>

// How a ticket's share for one journey is paid.
pub type Coverage =
  | in_full
  | personal
  | no_direct_fare
  // It's paid out of the direct fare of the detour that begins with this journey.
  | up_to_direct_fare(first: Int)

pub spec fn Coverage.owed(self) -> Owed {
  match self {
    :in_full => :whole
    :personal | :no_direct_fare => :nothing
    :up_to_direct_fare(first) => :capped(first)
  }
}

pub spec fn are_fares_of(fares: FaresByDetour, route: Route) -> Bool {
  every first in 0..route.stops.size { fares.get(first) == route.direct_fare(first) }
}

// Where a journey begins or ends. No stop is at home, whatever it's called.
type Place = home | away(spelling: Text)

pub fn fares_by_detour(fares: [DirectFare], stops: [Stop]) -> FaresByDetour fails Problem {
  claim succeeds == are_direct_fares(fares, stops)
  claim if succeeds { are_fares_of(result, Route { stops, fares }) }

  var by_detour = FaresByDetour()
  for index, fare in fares {
    begins_detour = is_personal(stops, fare.journey) and not is_personal(stops, fare.journey - 1)
    if not begins_detour { fail :direct_fare_without_detour(index) }
    if by_detour.has(fare.journey) { fail :second_direct_fare(index) }
    by_detour[fare.journey] = fare.amount
  }

  by_detour
}

// Lists the coverage of every journey, in order.
pub fn coverage_of(stops: [Stop], fares: FaresByDetour) -> List<Coverage> {
  var coverage = List<Coverage>()
  for last in 0..stops.size + 1 {
    if is_personal(stops, last) { continue }

    // These journeys lead from one business stop, or home, to the next.
    first = coverage.size
    if first == last {
      coverage.push(:in_full)
    } else {
      coverage.append(cover_detour(first, last, stops, fares))
    }
  }

  coverage
}

// Decides the journeys from `first` to `last`, which make up one detour.
fn cover_detour(first: Size, last: Size, stops: [Stop], fares: FaresByDetour) -> List<Coverage> {
  require first < last <= stops.size

  count = last - first + 1
  (from, to) = (place_at(stops, first - 1), place_at(stops, last))
  if from == to { return List.filled(count, Coverage.personal) }
  if fares.has(first) { return List.filled(count, Coverage.up_to_direct_fare(first)) }

  for journey in first..last + 1 {
    if place_at(stops, journey - 1) == from and place_at(stops, journey) == to {
      return List.filled_by(count, i => if first + i == journey {
        Coverage.in_full
      } else {
        :personal
      })
    }
  }

  List.filled(count, Coverage.no_direct_fare)
}

// Home comes before the first stop, and after the last.
fn place_at(stops: [Stop], index: Int) -> Place {
  stop = stops.get(index) else return :home
  :away(plain_spelling(stop.place))
}

fn is_personal(stops: [Stop], index: Int) -> Bool { stops.get(index)?.purpose == :personal }
