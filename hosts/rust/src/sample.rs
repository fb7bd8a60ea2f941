//! A policy in euros, and a trip to Paris and London with a personal day in Nice.
use stet_travel_claims::{
    DatedMeal, DirectFare, ExchangeRate, Expense, Meal, Policy, Purpose, Rates, Receipt, Stop,
    TimeDate, Trip,
};

pub fn march(day: i64) -> TimeDate {
    TimeDate { year: 2027, month: 3, day }
}

pub fn policy() -> Policy {
    let paris = Rates {
        breakfast: 12_00,
        lunch: 24_00,
        dinner: 36_00,
        incidentals: 8_00,
        hotel_cap: 180_00,
        meal_cap: 50_00,
        tip_cap: 8_00,
    };
    let london = Rates {
        breakfast: 16_00,
        lunch: 28_00,
        dinner: 44_00,
        incidentals: 12_00,
        hotel_cap: 220_00,
        meal_cap: 60_00,
        tip_cap: 12_00,
    };
    let elsewhere = Rates {
        breakfast: 10_00,
        lunch: 18_00,
        dinner: 28_00,
        incidentals: 4_00,
        hotel_cap: 120_00,
        meal_cap: 40_00,
        tip_cap: 6_00,
    };
    Policy {
        currency: "EUR".into(),
        places: [("Paris".into(), paris), ("London".into(), london)].into(),
        elsewhere: Some(elsewhere),
        partial_day_percent: 75,
    }
}

/// 100.00 pounds are worth 118.40 euros.
pub fn exchange_rates() -> Vec<ExchangeRate> {
    vec![ExchangeRate { currency: "GBP".into(), since: march(1), foreign: 100_00, home: 118_40 }]
}

pub fn trip() -> Trip {
    Trip {
        stops: vec![
            stop("Paris", 4, 6, Purpose::Business),
            stop("Nice", 6, 8, Purpose::Personal),
            stop("London", 8, 10, Purpose::Business),
        ],
        receipts: vec![
            receipt(7, "Taxi Riviera", "EUR", 32_00, Expense::Other),
            receipt(8, "Heathrow Express", "GBP", 25_00, Expense::Other),
            receipt(8, "HEATHROW EXPRESS", "GBP", 25_00, Expense::Other),
            receipt(
                4,
                "Hotel du Nord",
                "EUR",
                390_00,
                Expense::Hotel { nights: 2, includes_breakfast: true },
            ),
            Receipt {
                tip: 6_00,
                ..receipt(5, "Chez Paul", "EUR", 58_00, Expense::Meal(Meal::Dinner))
            },
            receipt(9, "Corner Cafe", "GBP", 6_50, Expense::Meal(Meal::Lunch)),
            Receipt {
                date: TimeDate { year: 2027, month: 2, day: 8 },
                ..ticket("Air Azur", 520_00, vec![0, 1, 2, 3])
            },
        ],
        hosted_meals: vec![DatedMeal { date: march(5), meal: Meal::Lunch }],
        // Journeys 1 and 2 go from Paris to London by way of Nice.
        direct_fares: vec![DirectFare { journey: 1, amount: 170_00 }],
    }
}

fn stop(place: &str, arrives: i64, leaves: i64, purpose: Purpose) -> Stop {
    Stop { place: place.into(), arrives: march(arrives), leaves: march(leaves), purpose }
}

pub fn receipt(day: i64, merchant: &str, currency: &str, amount: i64, expense: Expense) -> Receipt {
    Receipt {
        expense,
        date: march(day),
        merchant: merchant.into(),
        number: String::new(),
        currency: currency.into(),
        amount,
        tip: 0,
    }
}

pub fn ticket(merchant: &str, amount: i64, journeys: Vec<i64>) -> Receipt {
    receipt(1, merchant, "EUR", amount, Expense::Ticket { journeys })
}
