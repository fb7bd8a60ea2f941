// Works out a day's allowance.

must only panic explicitly

import time { Date }
import ./itinerary { TravelDay }
import ./meals { DatedMeal, Meal, PaidMeals }
import ./policy { Percent, Policy }
import ./rules
import ./trip_policy { TripPolicy }
import ./verdict { Amount, Verdict }

// One day's allowance. Each part claims the full rate for `place`.
pub data Allowance {
  date: Date,
  // Where the traveler slept that night, or last slept if this is the day home.
  place: Text,
  breakfast: Verdict,
  lunch: Verdict,
  dinner: Verdict,
  incidentals: Verdict,
}

pub spec fn Allowance.claimed(self) -> Int {
  @breakfast.claimed + @lunch.claimed + @dinner.claimed + @incidentals.claimed
}

pub spec fn Allowance.approved(self) -> Int {
  @breakfast.approved + @lunch.approved + @dinner.approved + @incidentals.approved
}

pub spec fn Allowance.part(self, meal: Meal) -> Verdict {
  match meal {
    :breakfast => @breakfast
    :lunch => @lunch
    :dinner => @dinner
  }
}

// What `earned` approves.
pub spec fn share_of(rate: Int, day: TravelDay, percent: Int) -> Int {
  if day.purpose == :personal {
    0
  } else if day.is_partial {
    (rate * percent + 50) / 100
  } else {
    rate
  }
}

pub spec fn is_allowance_for(
  allowance: Allowance,
  day: TravelDay,
  policy: Policy,
  paid: PaidMeals,
) -> Bool {
  percent = policy.partial_day_percent
  allowance.date == day.date
    and allowance.place == day.place
    and rules.claims_rates_of_place(allowance, policy)
    and allowance.incidentals.approved == share_of(allowance.incidentals.claimed, day, percent)
    and every meal: Meal {
      part = allowance.part(meal)
      is_paid = paid.has(DatedMeal { date: day.date, meal })
      part.approved == if is_paid { 0 } else { share_of(part.claimed, day, percent) }
    }
}

pub spec fn are_allowances_for(
  allowances: [Allowance],
  days: [TravelDay],
  policy: Policy,
  paid: PaidMeals,
) -> Bool {
  opaque
  allowances.size == days.size
    and every i, day in days { is_allowance_for(allowances[i], day, policy, paid) }
}

pub fn allowances_for(days: [TravelDay], policy: TripPolicy, paid: PaidMeals) -> List<Allowance> {
  proved require policy.covers(days)
  claim are_allowances_for(result, days, policy.given, paid)

  days.map(day => allowance_for(day, policy, paid))
}

fn allowance_for(day: TravelDay, policy: TripPolicy, paid: PaidMeals) -> Allowance {
  proved require policy.has(day.place)
  claim is_allowance_for(result, day, policy.given, paid)

  rates = policy.rates_in(day.place)
  percent = policy.partial_day_percent
  Allowance {
    date: day.date,
    place: day.place,
    breakfast: meal_part(:breakfast, rates.breakfast, day, percent, paid),
    lunch: meal_part(:lunch, rates.lunch, day, percent, paid),
    dinner: meal_part(:dinner, rates.dinner, day, percent, paid),
    incidentals: earned(rates.incidentals, day, percent),
  }
}

fn meal_part(
  meal: Meal,
  rate: Amount,
  day: TravelDay,
  percent: Percent,
  paid: PaidMeals,
) -> Verdict {
  var verdict = earned(rate, day, percent)
  if paid.get(DatedMeal { date: day.date, meal }) is some(reason) { verdict.refuse(reason) }
  verdict
}

// Decides how much of a full day's rate this day earns.
pub fn earned(rate: Amount, day: TravelDay, partial_day_percent: Percent) -> Verdict {
  claim result.claimed == rate and result.approved == share_of(rate, day, partial_day_percent)

  var verdict = Verdict.in_full(rate)
  if day.purpose == :personal { verdict.refuse(:personal) }
  if day.is_partial {
    share = rate.mul_div(partial_day_percent, 100, :half_up) else never
    verdict.limit_to(share, :partial_day)
  }

  verdict
}
