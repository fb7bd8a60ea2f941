// The company's travel policy.

must only panic explicitly

import ./meals { Meal }
import ./verdict { Amount }

pub type Percent = Int where 0 <= it <= 100

// What the company pays in one place, in the policy's currency.
pub data Rates {
  // A full day's allowance is `breakfast`, `lunch`, `dinner` and `incidentals` together.
  breakfast: Amount,
  lunch: Amount,
  dinner: Amount,
  incidentals: Amount,
  // The most that is paid for one night.
  hotel_cap: Amount,
  // The most that is paid for one meal's receipts, apart from the tips that `tip_cap` covers. If
  // both are 0, meals are paid by the allowance only.
  meal_cap: Amount,
  // The most that is paid for one meal's tips on top of `meal_cap`.
  tip_cap: Amount = 0,
}

pub fn Rates.for_meal(self, meal: Meal) -> Amount {
  match meal {
    :breakfast => @breakfast
    :lunch => @lunch
    :dinner => @dinner
  }
}

pub data Policy {
  // The currency of the rates, and of every amount in an assessment.
  currency: Text,
  // The rates for each place. A stop that isn't listed exactly is matched without regard to case,
  // accents, invisible characters or outer spaces, and it's an error if several places then match.
  places: Map<Text, Rates>,
  // The rates for any other place. Without them, sleeping in such a place is an error.
  elsewhere: Rates? = none,
  // How much of the allowance is paid on the first business day and the last.
  partial_day_percent: Percent,
}
