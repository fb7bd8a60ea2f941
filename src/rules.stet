// The rules that `assess` is proved to keep, stated on its input and its answer. Nothing here runs.

import ./allowances { Allowance }
import ./itinerary { Stop }
import ./policy { Policy }

pub spec fn lists_each_day_once(allowances: [Allowance], stops: [Stop]) -> Bool {
  stops.size > 0
    and allowances.size > 0
    and allowances[allowances.size - 1].date == stops[stops.size - 1].leaves
    and every i, day in allowances { day.date.day_number() == stops[0].arrives.day_number() + i }
}

pub spec fn goes_by_place_slept(allowances: [Allowance], stops: [Stop]) -> Bool {
  home = allowances.size - 1
  (home < 1 or allowances[home].place == allowances[home - 1].place)
    and every day in allowances, stop in stops {
      if stop.has_night(day.date) { day.place == stop.place }
    }
}

pub spec fn claims_rates_of_place(day: Allowance, policy: Policy) -> Bool {
  (policy.places.get(day.place) else policy.elsewhere) is some(rates)
    and day.breakfast.claimed == rates.breakfast
    and day.lunch.claimed == rates.lunch
    and day.dinner.claimed == rates.dinner
    and day.incidentals.claimed == rates.incidentals
}
