// Decides who or what pays for each meal.

must only panic explicitly

import time { Date }
import ./itinerary { TravelDay, day_on }
import ./problem { Problem }
import ./verdict { Reason }

pub type Meal = breakfast | lunch | dinner

// One meal on one day.
pub data DatedMeal { date: Date, meal: Meal }

// The meals that are already paid for, each with the reason to give for not paying it again.
pub type PaidMeals = Map<DatedMeal, Reason>

pub fn paid_by_host(hosted: [DatedMeal], days: [TravelDay]) -> PaidMeals fails Problem {
  claim succeeds == every meal in hosted { day_on(days, meal.date) is not none }
  claim if succeeds {
    every meal: DatedMeal { result.has(meal) == hosted.has(meal) }
  }

  var paid = PaidMeals()
  for index, meal in hosted {
    // If a mistyped date were ignored, the meal that was meant would be paid for twice.
    if day_on(days, meal.date) is none { fail :hosted_meal_outside_trip(index) }
    paid[meal] = :paid_by_host
  }

  paid
}
