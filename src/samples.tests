// Short ways to write the tests' input.

import time { Date }
import ./itinerary { Purpose, Stop }

pub fn march(day: Int) -> Date { Date.of(2027, 3, day) else panic("March has no day {day}") }

pub fn stop(place: Str, arrives: Int, leaves: Int, purpose: Purpose = :business) -> Stop {
  Stop { place, arrives: march(arrives), leaves: march(leaves), purpose }
}
