// Short ways to assess a trip, and to read the answer.

import /travel_claims { Assessment, Trip, assess }
import /src/exchange { ExchangeRate }
import /src/policy { Policy }
import /src/receipts { Receipt }
import /src/samples { Outcome, outcome, sample_policy, stop }

pub fn assessed(
  trip: Trip,
  policy: Policy = sample_policy(),
  rates: [ExchangeRate] = [],
) -> Assessment {
  assess(trip, policy, rates)
}

// Assesses a business trip to Paris from 1 to 3 March. A full dinner's allowance there is 36.00,
// the meal cap is 50.00 and the tip cap is 8.00.
pub fn in_paris(take receipts: List<Receipt>, rates: [ExchangeRate] = []) -> Assessment {
  assessed(Trip { stops: [stop("Paris", 1, 3)], receipts }, rates: rates)
}

pub fn outcomes(assessment: Assessment) -> List<Outcome> {
  assessment.receipts.map(item => outcome(item.verdict))
}

pub fn paid_each_day(assessment: Assessment) -> List<Int> {
  assessment.allowances.map(
    day => [day.breakfast, day.lunch, day.dinner, day.incidentals].sum(part => part.approved)
  )
}
