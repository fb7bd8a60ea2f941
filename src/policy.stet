// The company's travel policy.

must only panic explicitly

import ./meals { Meal }
import ./problem { Problem }
import ./verdict { Amount }

pub type Percent = Int where 0 <= it <= 100

// What the company pays in one place, in the policy's currency.
pub data Rates {
  // A full day's allowance is `breakfast`, `lunch`, `dinner` and `incidentals` together.
  breakfast: Amount,
  lunch: Amount,
  dinner: Amount,
  incidentals: Amount,
  // The most that is paid for one night.
  hotel_cap: Amount,
  // The most that is paid for one meal's receipts. With 0, meals are paid by the allowance only.
  meal_cap: Amount,
}

pub fn Rates.for_meal(self, meal: Meal) -> Amount {
  match meal {
    :breakfast => @breakfast
    :lunch => @lunch
    :dinner => @dinner
  }
}

pub data Policy {
  // The currency of the rates, and of every amount in an assessment.
  currency: Text,
  // The rates for each place, whose name has to match a stop's exactly.
  places: Map<Text, Rates>,
  // The rates for any other place. Without them, sleeping in such a place is an error.
  elsewhere: Rates? = none,
  // How much of the allowance is paid on the first business day and the last.
  partial_day_percent: Percent,
}

pub fn Policy.rates_in(self, place: Str) -> Rates fails Problem {
  @places.get(place) else @elsewhere else fail :unknown_place(place)
}
