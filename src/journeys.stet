// Finds a trip's detours, and decides how each journey is paid. Journey n leads to stop n, and the
// last leads home.

must only panic explicitly

import ./due { Owed, Route, direct_fare }
import ./itinerary { Stop }
import ./names { plain_spelling }
import ./problem { Problem }
import ./terms { Stretch, goes_somewhere, goes_straight, is_personal_stop }
import ./valid { are_direct_fares }
import ./verdict { Amount }

// What going straight between a detour's two ends would have cost. A detour is a whole run of
// personal stops, and the journeys into, between and out of them.
pub data DirectFare {
  // The detour's first journey, which has the index of its first personal stop.
  journey: Int,
  // In the policy's currency. It caps the detour's tickets, and isn't itself claimed.
  amount: Amount,
}

// A trip's direct fares, once they've been checked.
pub type DirectFares {
  // Each is under its detour's first journey.
  pub readonly by_detour: Map<Int, Amount>,
  // The fares as they were passed in, which the claims speak of.
  pub readonly given: ProofOnly<List<DirectFare>>,
}
  claim every first: Int { @by_detour.get(first) == direct_fare(first, @given) }

// How a ticket's share for one journey is paid.
pub type Coverage =
  | in_full
  | personal
  | no_direct_fare
  // It's paid out of the direct fare of the detour that begins with this journey.
  | up_to_direct_fare(first: Int)

pub spec fn Coverage.owed(self) -> Owed {
  match self {
    :in_full => :whole
    :personal | :no_direct_fare => :nothing
    :up_to_direct_fare(first) => :capped(first)
  }
}

// Says that `coverage` has what is owed for each journey from `first` on.
pub spec fn covers(coverage: [Coverage], first: Int, route: Route) -> Bool {
  every i, each in coverage { each.owed() == route.owed(first + i) }
}

// Where a journey begins or ends. No stop is at home, whatever it's called.
type Place = home | away(spelling: Text)

pub fn DirectFares.new(fares: [DirectFare], stops: [Stop]) -> DirectFares fails Problem {
  claim succeeds == are_direct_fares(fares, stops)
  claim if succeeds { result.given == fares }

  var by_detour = Map<Int, Amount>()
  for index, fare in fares {
    invariant every done in fares[..index] { by_detour.get(done.journey) == done.amount }
    invariant every first, _ in by_detour {
      any done in fares[..index] { done.journey == first }
    }

    begins_detour = is_personal(stops, fare.journey) and not is_personal(stops, fare.journey - 1)
    if not begins_detour { fail :direct_fare_without_detour(index) }
    if by_detour.has(fare.journey) { fail :second_direct_fare(index) }
    by_detour[fare.journey] = fare.amount
  }

  DirectFares { by_detour, given: proof_only(copy fares) }
}

// Lists the coverage of every journey, in order.
pub fn coverage_of(stops: [Stop], fares: DirectFares) -> List<Coverage> {
  spec route = Route { stops, fares: fares.given }

  claim result.size == stops.size + 1 and covers(result, 0, route)

  var coverage = List<Coverage>()
  for last in 0..stops.size + 1 {
    invariant coverage.size <= last and covers(coverage, 0, route)
    invariant not is_personal_stop(coverage.size - 1, stops)

    // The journeys that are still undecided all lead to personal stops.
    invariant every i in coverage.size..last { is_personal_stop(i, stops) }

    if is_personal(stops, last) { continue }

    // These journeys lead from one business stop, or home, to the next.
    first = coverage.size
    if first == last {
      coverage.push(:in_full)
    } else {
      coverage.append(cover_detour(first, last, stops, fares))
    }
  }

  coverage
}

// Decides the journeys from `first` to `last`, which make up one detour.
fn cover_detour(first: Size, last: Size, stops: [Stop], fares: DirectFares) -> List<Coverage> {
  spec detour = Stretch { first, last }
  spec route = Route { stops, fares: fares.given }

  require first < last <= stops.size
  proved require detour.is_detour(stops)
  claim result.size == last - first + 1 and covers(result, first, route)

  proof due.finds_its_detour(detour, route)
  count = last - first + 1
  (from, to) = (place_at(stops, first - 1), place_at(stops, last))
  if from == to { return List.filled(count, Coverage.personal) }
  if fares.by_detour.has(first) { return List.filled(count, Coverage.up_to_direct_fare(first)) }

  for journey in first..last + 1 {
    invariant every other in first..journey { not goes_straight(other, detour, stops) }

    if place_at(stops, journey - 1) == from and place_at(stops, journey) == to {
      return List.filled_by(count, i => if first + i == journey {
        Coverage.in_full
      } else {
        :personal
      })
    }
  }

  List.filled(count, Coverage.no_direct_fare)
}

// Says of every journey, in order, whether it ends at another place than it began.
pub fn moves_of(stops: [Stop]) -> List<Bool> {
  claim are_moves_of(result, stops)

  places = List.filled_by(stops.size + 2, i => place_at(stops, i - 1))
  List.filled_by(stops.size + 1, journey => places[journey] != places[journey + 1])
}

pub spec fn are_moves_of(moves: [Bool], stops: [Stop]) -> Bool {
  moves.size == stops.size + 1
    and every journey, each in moves { each == goes_somewhere(journey, stops) }
}

// Home comes before the first stop, and after the last.
fn place_at(stops: [Stop], index: Int) -> Place {
  stop = stops.get(index) else return :home
  :away(plain_spelling(stop.place))
}

fn is_personal(stops: [Stop], index: Int) -> Bool { stops.get(index)?.purpose == :personal }
