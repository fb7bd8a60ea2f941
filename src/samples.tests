// Short ways to write the tests' input, and to read a verdict.

import time { Date }
import ./exchange { ExchangeRate, PositiveAmount }
import ./itinerary { Purpose, Stop }
import ./meals { DatedMeal, Meal }
import ./policy { Policy, Rates }
import ./receipts { Expense, Nights, Receipt }
import ./verdict { Amount, Reason, Verdict }

pub fn february(day: Int) -> Date {
  Date.of(2027, 2, day) else panic("February has no day {day}")
}

pub fn march(day: Int) -> Date { Date.of(2027, 3, day) else panic("March has no day {day}") }

pub fn stop(place: Str, arrives: Int, leaves: Int, purpose: Purpose = :business) -> Stop {
  Stop { place, arrives: march(arrives), leaves: march(leaves), purpose }
}

pub fn meal_on(day: Int, meal: Meal) -> DatedMeal { DatedMeal { date: march(day), meal } }

pub fn receipt(day: Int, cents: Amount, take expense: Expense = :other) -> Receipt {
  Receipt { expense, date: march(day), merchant: "Chez Paul", currency: "EUR", amount: cents }
}

pub fn hotel(
  check_in: Int,
  nights: Nights,
  cents: Amount,
  includes_breakfast: Bool = false,
) -> Receipt {
  receipt(check_in, cents, :hotel(nights: nights, includes_breakfast: includes_breakfast))
}

// It's bought weeks before any sample trip.
pub fn ticket(cents: Amount, take journeys: List<Int>, number: Str = "T-1") -> Receipt {
  Receipt {
    expense: :ticket(journeys),
    date: february(8),
    merchant: "Rail",
    number,
    currency: "EUR",
    amount: cents,
  }
}

pub fn rate(
  currency: Str,
  since: Int,
  foreign: PositiveAmount,
  home: PositiveAmount,
) -> ExchangeRate {
  ExchangeRate { currency, since: march(since), foreign, home }
}

// A full day comes to 80.00 in Paris, 100.00 in London and 60.00 in Nice.
pub fn sample_policy() -> Policy {
  Policy {
    currency: "EUR",
    places: Map.of_pairs([
      (
        "Paris",
        Rates {
          breakfast: 1200,
          lunch: 2400,
          dinner: 3600,
          incidentals: 800,
          hotel_cap: 18_000,
          meal_cap: 5000,
          tip_cap: 800,
        },
      ),
      (
        "London",
        Rates {
          breakfast: 1600,
          lunch: 2800,
          dinner: 4400,
          incidentals: 1200,
          hotel_cap: 22_000,
          meal_cap: 6000,
          tip_cap: 1200,
        },
      ),
      (
        "Nice",
        Rates {
          breakfast: 1000,
          lunch: 1800,
          dinner: 2800,
          incidentals: 400,
          hotel_cap: 12_000,
          meal_cap: 0,
          tip_cap: 2000,
        },
      ),
    ]),
    partial_day_percent: 75,
  }
}

// A full day comes to 50.00, which is less than at any listed place.
pub fn modest_rates() -> Rates {
  Rates { ..sample_policy().places["Nice"], lunch: 1600, dinner: 2000 }
}

pub fn with_elsewhere() -> Policy { Policy { ..sample_policy(), elsewhere: modest_rates() } }

// What is approved, and each amount that is cut with its reason.
pub type Outcome = (Int, List<(Reason, Int)>)

pub fn outcome(verdict: Verdict) -> Outcome {
  (verdict.approved, verdict.cuts.map(cut => (cut.reason, Int(cut.amount))))
}
