// Finds a trip's detours, and decides how each journey is paid. Journey n leads to stop n, and the
// last leads home.

must only panic explicitly

import ./itinerary { Stop }
import ./names { plain_spelling }

// How a ticket's share for one journey is paid.
pub type Coverage = in_full | personal | no_direct_fare

// Where a journey begins or ends. No stop is at home, whatever it's called.
type Place = home | away(spelling: Text)

// Lists the coverage of every journey, in order.
pub fn coverage_of(stops: [Stop]) -> List<Coverage> {
  var coverage = List<Coverage>()
  for last in 0..stops.size + 1 {
    if is_personal(stops, last) { continue }

    // These journeys lead from one business stop, or home, to the next.
    first = coverage.size
    if first == last {
      coverage.push(:in_full)
    } else {
      coverage.append(cover_detour(first, last, stops))
    }
  }

  coverage
}

// Decides the journeys from `first` to `last`, which make up one detour.
fn cover_detour(first: Size, last: Size, stops: [Stop]) -> List<Coverage> {
  require first < last <= stops.size

  count = last - first + 1
  (from, to) = (place_at(stops, first - 1), place_at(stops, last))
  if from == to { return List.filled(count, Coverage.personal) }

  for journey in first..last + 1 {
    if place_at(stops, journey - 1) == from and place_at(stops, journey) == to {
      return List.filled_by(count, i => if first + i == journey {
        Coverage.in_full
      } else {
        :personal
      })
    }
  }

  List.filled(count, Coverage.no_direct_fare)
}

// Home comes before the first stop, and after the last.
fn place_at(stops: [Stop], index: Int) -> Place {
  stop = stops.get(index) else return :home
  :away(plain_spelling(stop.place))
}

fn is_personal(stops: [Stop], index: Int) -> Bool { stops.get(index)?.purpose == :personal }
